// Two people write a pipeline that reports the mean of some readings. Did they write the same one?

import wiring { Diagram }

type Wire = readings | number
type Value = readings(List<Int>) | number(Int)
type Step = clean | total | count | divide | drop_negative | drop_spikes
type Flow = Diagram<Step, Wire>

fn filter(step: Step) -> Flow { Flow.box(step, [:readings], [:readings]) }
fn measure(step: Step) -> Flow { Flow.box(step, [:readings], [:number]) }
fn divide() -> Flow { Flow.box(:divide, [:number, :number], [:number]) }

// Ann takes the total and the count side by side.
fn ann() -> Flow {
  filter(:clean)
    .then(Flow.duplicate(:readings))
    .then(measure(:total).beside(measure(:count)))
    .then(divide())
}

// Bo counts first, and crosses the count out of the way while he takes the total.
fn bo() -> Flow {
  filter(:clean)
    .then(Flow.duplicate(:readings))
    .then(Flow.wires([:readings]).beside(measure(:count)))
    .then(Flow.cross([:readings], [:number]))
    .then(Flow.wires([:number]).beside(measure(:total)))
    .then(Flow.cross([:number], [:number]))
    .then(divide())
}

data CannotRun { step: Step }

fn run(step: Step, values: [Value]) -> Value {
  match (step, values) {
    (:drop_negative, [:readings(all)]) => :readings(all.filter(reading => reading >= 0))
    (:drop_spikes, [:readings(all)]) => :readings(all.filter(reading => reading < 100))
    (:total, [:readings(all)]) => :number(all.sum())
    (:count, [:readings(all)]) => :number(all.size)
    (:divide, [:number(a), :number(b)]) if b != 0 => :number(a / b)
    else => fail CannotRun { step }
  }
}

fn print_stages(flow: Flow) {
  for stage, positions in flow.stages() {
    names = positions.map(at => match flow.boxes()[at].kind {
      :labeled(step) => "{step}"
      :duplicate => "copy"
      :discard => "discard"
    })

    Console.print("  stage {stage}: {names.join(", ")}")
  }
}

fn main() {
  Console.print("Ann's and Bo's pipelines are equal: {ann() == bo()}")
  print_stages(bo())

  cleaning = filter(:drop_negative).then(filter(:drop_spikes))
  detailed = ann().replace_where(box => box.has_label(:clean), cleaning)
  Console.print("With the cleaning spelled out:")
  print_stages(detailed)

  readings: List<Int> = [18, -1, 22, 950, 23]
  mean = detailed.evaluate([Value.readings(readings)], (box, values) => [run(box.label, values)])
  Console.print("{readings} gives {mean[0]}")

  _ = ann().then(filter(:clean)) catch e { Console.print("Cleaning the mean is refused: {e}") }
}
