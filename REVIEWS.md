# Reviews

## 2027-01-09, at f2fdd3f
**No bug found.** The limits further down are for the owner to decide.

### What I tried
All of it was through programs that import the package.
- README.md's examples, and the 26 shapes in test/large.stet and test/large_flows.stet.
- Optional labels, types and values, NaNs, diagrams inside Lists, Maps and records, and a diagram
  joined to itself or put in place of its own box. A diagram can't be a Set's key or be made from
  JSON, so neither gets round its rules.
- Evaluating diagrams nested 1,000 deep, and passing ten million numbers through 20,000 steps.
- Flows of up to 20,000 steps with a known answer, each written in two random orders: trees, random
  graphs, grids, cubes, butterflies, all pairs, and a few cross-linked steps among thousands of
  plain branches. No answer was wrong, and only cross-linked steps with no outputs were too slow
  (see 1).
- Releasing 27 programs that have an unrelated claim. They had tuples, arrays, Decimals, ranged
  types, wildcard and recursive `==`s, labels that compare by `is_same_flow`, and closures with
  effects. Each was released and printed the right answers.

### For the owner to decide
Each of these is allowed by README.md, NOTES.md or a ticket, but could hurt a user. The worst is
first.

1. **`is_same_flow` can hang on an ordinary pipeline of 447 steps.** Stack 150 "read" steps, each
   with no inputs and one output. Route their results to 297 "check" steps, each with two inputs and
   no outputs, which read (0, 1), (0, 2), (1, 2), (1, 3) and so on up to (148, 149). Write it again
   with `(i + 75) % 150` in place of each number i in the routing's list. `==` says true in under 1
   ms, but `is_same_flow` hadn't answered after five minutes. With 100 reads it took 1 s. This is
   README.md's exponential case, though "many" is only a few hundred, the shape is just a sliding
   window, and the diagrams are equal. Different labels, or leading the reads to outputs, did make
   such windows quick.
2. **A slip in a routing's list gives wrong values with no warning.** [0, 0, 2] for [0, 1, 2] turns
   10, 20, 30 into 10, 10, 30. This is the open question in NOTES.md.
3. **`then` doesn't put effects in order unless a wire joins them.** Take "load" then "write", which
   has no outputs, and then "read", which has no ports. They run as load, read, write. And with no
   ports on either, "write" then "read" equals "read" then "write", though each runs in the order
   that it's written. That follows from SPEC.md, but README.md doesn't warn of it.
4. **A diagram that's shared between labels is compared again at each use.** Start from one box. At
   each level, put the last diagram in a `Frozen` label, and chain that box to itself. `==` on two
   of these took 0.2 s at 20 levels and 13 s at 26, and doubles with each level. Stet's own `==`
   doubles on a shared tree too, but rule 8 in NOTES.md and "nested to any depth" could be read as
   ruling it out.
5. **Many separate jobs take quadratic time.** For 50,000 jobs of "load N" then "save", in opposite
   orders, `==` took 9 s and `is_same_flow` took 16 s. In the same order, `==` took 7 ms and
   `is_same_flow` still took 16 s.
6. **A wire type whose `==` has a wildcard can hide a mismatch.** If "any" equals every type, a box
   that gives "text", then a straight wire of "any", then a box that takes "number" is accepted. The
   result has a wire from "text" straight to "number".
7. **Float labels.** With a NaN label, regrouping a chain gives an unequal diagram. Boxes labeled
   0.0 and -0.0 are equal, but evaluate to Infinity and -Infinity if each divides 1 by its label.
8. **A wire type that holds a diagram of its own type still stops a release** that has an unrelated
   claim, as README.md says. Nine of the package's claims aren't proved.

## 2027-01-09, at 99ae734
**No bug found.** This review looked where the one above didn't, and adds five limits.

### What I tried
All of it was through programs that import the package.
- Fourteen ways to grow a diagram to 200,000 boxes, as in a field, a List, a Map or a closure, or by
  a routing made from its own outputs. Each took under 0.1 s. A refused join left the old diagram as
  it was.
- 400 flows of 10,000 steps and no outputs, in which one value feeds up to 40 kinds of small random
  branch. Each was the same flow as a shuffled copy, and evaluating it called a function with
  effects once for each step, on the right values. Comparing it with that copy and with an altered
  one took about 0.1 s at most.
- Builds for JavaScript and WebAssembly, `stet run`, and a user's `stet test`, on large diagrams.
  Sixteen tasks also used one diagram at the same time.
- A failure partway through an evaluation, the wording of each failure, and the least and greatest
  Int in a routing's list.
- Getting round a diagram's rules by editing what `boxes()` returns, by saving it as bytes, or by
  having a test generate one. Stet refuses each.
- Releasing 18 more programs that have an unrelated claim, and a package that's built on this one.
  They had labels that hold each other's diagrams, wire types that hold labels, an `==` that calls
  `replace`, JSON, big numbers, recursive evaluation, modules with the same names as the package's,
  and a claim on the very function that makes every call. Each was released, and each program
  printed the right answers.

### For the owner to decide
README.md or NOTES.md allows each of these, but it could hurt a user. The worst is first.

1. **`is_same_flow` can hang on just 206 steps.** This is the first limit above, in a smaller and
   plainer shape. Make a row of 26 "read" steps, each with no inputs and one output. Give each two
   neighbors three "check" steps, which read both and have no outputs. Make a row of 27 in the same
   way. Comparing `short.beside(long)` with `long.beside(short)` hadn't answered after three
   minutes. Rows of 22 and 23 took 3 s, and `==` said true for them. The call takes no limit on its
   work.
2. **With large labels, 10,000 steps don't compare in a few seconds,** as the ticket on flows asked.
   One value fed 10,000 steps with no outputs and different labels, written in the same order on
   both sides. `is_same_flow` took 0.2 s for Text labels, 2 s for records with four options, 12 s
   for labels that hold a diagram of three steps, and 92 s for diagrams of twenty that differ in
   their last step. `==` took 16 ms at most. README.md says that this can be quadratic, but its 0.4
   s doesn't say that it's for short labels.
3. **Evaluating separate jobs holds all their values at once,** since it goes stage by stage. 500
   jobs of "load" then "save", each with a value of 4 MB, took 1.9 GB, where one job at a time would
   need 4 MB. README.md gives the order, but doesn't warn of the memory.
4. **`replace` moves the later boxes, so a saved position can name the wrong one with no warning.**
   In "clean", "clean", "sum", replace box 0 and then box 1 by "trim" then "lower". The result is
   "trim", "trim", "lower", "clean", "sum". Going from the last position to the first, or using
   `replace_where`, avoids that. README.md doesn't warn of it.
5. **`stages()` puts the readers of a routing's copies one after another.** Routing one input to
   1,000 separate steps gives 1,000 stages, because the copies form a chain. A caller who runs each
   stage in parallel gains nothing. `flow_stages()` gives one stage.
