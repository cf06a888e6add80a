#!/bin/sh
# Programs with the kinds of label that users write are released, and compare diagrams rightly,
# though they have an unrelated claim.
set -eu
. test/support/importer.sh

# Labels are formulas.
releases_and_prints '2 true false' <<'END'
import local/wiring { Diagram }

type Formula = constant(F64) | sum(List<Formula>)
type Flow = Diagram<Formula, Text>

fn sum(a: F64, b: F64) -> Flow { Flow.box(:sum([:constant(a), :constant(b)]), ["n"], ["n"]) }

fn main() {
  box = sum(0.5, 1.0)
  longer = box.then(Flow.wires(["n"]))
  Console.print("{next(1)} {box == longer} {box == sum(1.0, 0.5)}")
}
END

# Labels hold trees of settings.
releases_and_prints '2 true [1, 0] false' <<'END'
import local/wiring { Diagram }

type Setting = number(F64) | text(Text) | list(List<Setting>) | table(Map<Text, Setting>)
data Step { name: Text, setting: Setting }
type Flow = Diagram<Step, Text>

fn gain(factor: F64) -> Flow {
  Flow.box(Step { name: "gain", setting: :number(factor) }, ["n"], ["n"])
}

fn main() {
  (a, b, cross) = (gain(0.5), gain(2.0), Flow.cross(["n"], ["n"]))
  (stacked, swapped) = (a.beside(b), b.beside(a))
  crossed = cross.then(swapped).then(cross)
  partners = stacked.matching(crossed) else []
  Console.print("{next(1)} {stacked == crossed} {partners} {stacked == swapped}")
}
END

# Labels have an `==` of their own, which could overflow.
releases_and_prints '2 true false' <<'END'
import local/wiring { Diagram }

type Fraction { top: Int, bottom: Int }

Fraction is Equal {
  fn equals(self, other: Self) -> Bool { @top * other.bottom == other.top * @bottom }
}

type Flow = Diagram<Fraction, Text>

fn scale(top: Int, bottom: Int) -> Flow { Flow.box(Fraction { top, bottom }, ["n"], ["n"]) }

fn main() {
  Console.print("{next(1)} {scale(1, 2) == scale(2, 4)} {scale(1, 2) == scale(2, 3)}")
}
END

# Labels hold diagrams of their own type.
releases_and_prints '2 true false' <<'END'
import local/wiring { Diagram }

type Step = named(Text) | group(Frozen<Flow>)
type Flow = Diagram<Step, Text>

fn op(name: Str) -> Flow { Flow.box(:named(name), ["n"], ["n"]) }
fn group(take flow: Flow) -> Flow { Flow.box(:group(Frozen.of(flow)), ["n"], ["n"]) }

fn main() {
  (f, g, h) = (op("f"), op("g"), op("h"))
  left = group(f.then(g).then(h))
  right = group(f.then(g.then(h)))
  Console.print("{next(1)} {left == right} {left == group(h.then(g).then(f))}")
}
END
