# heaps
Predicts which values can reach each instruction of a small program. It's being built: SPEC.md says
what it will do.
