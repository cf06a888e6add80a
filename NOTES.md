# Notes

## Open questions
None.

## Rules that must always hold
1. Every wire has exactly one source and one destination. Both have the same type, and no box
   depends on itself.
2. Two diagrams are equal exactly when they make the same connections between the same boxes.
3. Regrouping a composition, crossing two wires twice, or writing a routing in place of the
   crossings and straight wires that it stands for never changes equality.
4. Joining mismatched types is refused at the first bad port, and a join that fits is never refused.
5. Each box lands in the earliest stage that its inputs allow. Each step lands in the earliest flow
   stage that its origins allow, and so in the same one as its partner.
6. Replacing a box gives the diagram that I'd have got by writing the replacement in its place.
7. Evaluating runs each box once, on the values that its wires bring it.
8. Two diagrams are the same flow exactly when they have the same ports, and their steps can be
   paired one for one so that partners have equal labels, port types and origins, and the diagrams'
   outputs have the same origins. A pairing that I'm given is such a pairing. So equal diagrams are
   always the same flow.
9. Diagrams that are the same flow evaluate to the same outputs, if my function has no effects,
   doesn't fail, and treats equal labels and types alike.
10. A routing has no steps, and each of its outputs has the type and the value of the input that's
    listed for it. Its list may repeat an input, which is then copied, or leave one out, which is
    then discarded. A list is refused exactly when it has a number that no input has, at the first
    such place, and no list causes a panic.
11. A comparison of either kind never compares the same two boxes twice, since a label may hold a
    diagram.
12. Comparing flows takes time in proportion to the diagrams if every step leads to an output, or if
    pairing the steps in the order that they're listed is right. Rows, rings and windows of checks,
    on up to 1,000 reads in all, take a few seconds at most, however they're written, either way
    round, and whatever the answer.
13. Adding a claim that has nothing to do with diagrams never stops a program's release, except
    where README.md says that it does. So nothing that every importer proves again may need a law of
    `==`, or need `==` to return.

## Other rules
- Labels that are equal count as the same, as 0.0 and -0.0 do.
- A label or a type that doesn't equal itself, such as a NaN, is accepted, but a wire of such a type
  can't be joined.
- If one side of a join has more ports than the other and the rest fit, the first spare port is the
  bad one.
- A routing's `boxes()` has its copies first, in the order of the places that repeat a number, and
  then its discards, in the order of the inputs.
- If `replace_where` chooses no box, it returns an equal diagram, whatever the replacement's ports.
