# What the scripts that import the package share. They start in the package's folder.

package=$PWD
programs=$(mktemp -d)
trap 'rm -rf "$programs"' EXIT

# Makes the standard input the main file of a new program that imports the package, and moves to it.
new_program() {
  cd "$(mktemp -d "$programs/XXXXXX")"
  stet new . tool empty < /dev/null
  rm -f src/*.tests
  stet add "$package" local/wiring < /dev/null
  cat > src/main.stet
}

# The same, with a claim that has nothing to do with diagrams. The program has to be released, and
# then to print $1.
releases_and_prints() {
  new_program
  cat >> src/main.stet <<'END'

fn next(number: u8) -> Int {
  claim result > number

  Int(number) + 1
}
END

  stet release
  printed=$(out/main)
  if [ "$printed" != "$1" ]; then
    printf 'It printed:\n%s\nand should have printed:\n%s\n' "$printed" "$1" >&2
    exit 1
  fi
}

# What `make_every_call` prints if it gets to its end. Its `flow` copies a value, gives one copy to
# `step` and discards the other, and `replaced` has `step` put in its own place.
every_answer() {
  # `replaced` equals `flow`. Of `step` and `flow`, one equals `step`. The copy is in one stage and
  # the other two boxes are in the next. Evaluating passes the 2 through.
  echo 'true 1 [[0], [1, 2]] [2]'

  # Both are the same flow as `step`. One box has a partner. That's box 1, the only one in a flow
  # stage. The output's origin isn't the input.
  echo '2 1 [[1]] false'
}

# Like `releases_and_prints`, for a program that's given `make_every_call` too. $1 is how many of
# its calls of that have to get to the end.
releases_and_makes_every_call() {
  releases_and_prints "$(for _ in $(seq "$1"); do every_answer; done)" <<END
import local/wiring { Diagram }

$(cat)

fn make_every_call<Label: Equal + Copy + Owned, Type: Equal + Copy + Owned>(
  label: Label,
  wire: Type,
) {
  step = Diagram<Label, Type>.box(label, [wire], [wire])
  flow = Diagram<Label, Type>.duplicate(wire)
    .then(Diagram.cross([wire], [wire]))
    .then(step.beside(Diagram.discard(wire)))
    .then(Diagram.wires([wire]))
    .then(Diagram.route([wire], [0]))
  replaced = flow.replace(1, step).replace_where(box => box.has_label(label), step)
  outputs = replaced.evaluate([next(1)], (_, values) => values)
  count = count_equal(step, [step, flow])
  Console.print("{replaced == flow} {count} {replaced.stages()} {outputs}")
  paired = (flow.flow_matching(replaced) else []).count(partner => partner is not none)
  Console.print("{count_same(step, [step, flow])} {paired} {flow.flow_stages()} {flow.origins().outputs == [:input(0)]}")
}

// This claim doesn't rest on comparing, though its function compares.
fn count_equal<Label: Equal + Copy + Owned, Type: Equal + Copy + Owned>(
  wanted: Diagram<Label, Type>,
  flows: [Diagram<Label, Type>],
) -> Int {
  claim 0 <= result <= flows.size

  var count = 0
  for flow in flows {
    if flow == wanted { count += 1 }
  }

  count
}

// The same, for comparing flows.
fn count_same<Label: Equal + Copy + Owned, Type: Equal + Copy + Owned>(
  wanted: Diagram<Label, Type>,
  flows: [Diagram<Label, Type>],
) -> Int {
  claim 0 <= result <= flows.size

  var count = 0
  for flow in flows {
    if flow.is_same_flow(wanted) { count += 1 }
  }

  count
}
END
}
