# Reviews

## 2027-01-09, at f2fdd3f
**No bug found.** The limits further down are for the owner to decide.

### What I tried
All of it was through programs that import the package.
- README.md's examples, and the 26 shapes in test/large.stet and test/large_flows.stet.
- Optional labels, types and values, NaNs, diagrams inside Lists, Maps and records, and a diagram
  joined to itself or put in place of its own box. A diagram can't be a Set's key or be made from
  JSON, so neither gets round its rules.
- Evaluating diagrams nested 1,000 deep, and passing ten million numbers through 20,000 steps.
- Flows of up to 20,000 steps with a known answer, each written in two random orders: trees, random
  graphs, grids, cubes, butterflies, all pairs, and a few cross-linked steps among thousands of
  plain branches. No answer was wrong, and only cross-linked steps with no outputs were too slow
  (see 1).
- Releasing 27 programs that have an unrelated claim. They had tuples, arrays, Decimals, ranged
  types, wildcard and recursive `==`s, labels that compare by `is_same_flow`, and closures with
  effects. Each was released and printed the right answers.

### For the owner to decide
Each of these is allowed by README.md, NOTES.md or a ticket, but could hurt a user. The worst is
first.

1. **`is_same_flow` can hang on an ordinary pipeline of 447 steps.** Stack 150 "read" steps, each
   with no inputs and one output. Route their results to 297 "check" steps, each with two inputs and
   no outputs, which read (0, 1), (0, 2), (1, 2), (1, 3) and so on up to (148, 149). Write it again
   with `(i + 75) % 150` in place of each number i in the routing's list. `==` says true in under 1
   ms, but `is_same_flow` hadn't answered after five minutes. With 100 reads it took 1 s. This is
   README.md's exponential case, though "many" is only a few hundred, the shape is just a sliding
   window, and the diagrams are equal. Different labels, or leading the reads to outputs, did make
   such windows quick.
2. **A slip in a routing's list gives wrong values with no warning.** [0, 0, 2] for [0, 1, 2] turns
   10, 20, 30 into 10, 10, 30. This is the open question in NOTES.md.
3. **`then` doesn't put effects in order unless a wire joins them.** Take "load" then "write", which
   has no outputs, and then "read", which has no ports. They run as load, read, write. And with no
   ports on either, "write" then "read" equals "read" then "write", though each runs in the order
   that it's written. That follows from SPEC.md, but README.md doesn't warn of it.
4. **A diagram that's shared between labels is compared again at each use.** Start from one box. At
   each level, put the last diagram in a `Frozen` label, and chain that box to itself. `==` on two
   of these took 0.2 s at 20 levels and 13 s at 26, and doubles with each level. Stet's own `==`
   doubles on a shared tree too, but rule 8 in NOTES.md and "nested to any depth" could be read as
   ruling it out.
5. **Many separate jobs take quadratic time.** For 50,000 jobs of "load N" then "save", in opposite
   orders, `==` took 9 s and `is_same_flow` took 16 s. In the same order, `==` took 7 ms and
   `is_same_flow` still took 16 s.
6. **A wire type whose `==` has a wildcard can hide a mismatch.** If "any" equals every type, a box
   that gives "text", then a straight wire of "any", then a box that takes "number" is accepted. The
   result has a wire from "text" straight to "number".
7. **Float labels.** With a NaN label, regrouping a chain gives an unequal diagram. Boxes labeled
   0.0 and -0.0 are equal, but evaluate to Infinity and -Infinity if each divides 1 by its label.
8. **A wire type that holds a diagram of its own type still stops a release** that has an unrelated
   claim, as README.md says. Nine of the package's claims aren't proved.
