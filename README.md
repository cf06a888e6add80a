# wiring
Wiring diagrams as values: boxes and typed wires that compose in sequence and side by side, and that
are equal whenever they make the same connections.
