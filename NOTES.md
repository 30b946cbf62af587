# Notes

## Open questions
- SPEC.md gives no format for instruction records. I chose JSON Lines, and a small language of
  integers, objects, jumps and calls. README.md defines it.
- Finding the warnings that collection eliminated takes a second analysis, without collection.
  SPEC.md doesn't say what to do if only that one reaches the state limit. The predictions don't
  depend on it, so they stand, and the report says that the comparison is missing.

## Rules that must always hold
1. Every value seen in a real run appears in the prediction.
2. If a real run can go wrong at an instruction, that instruction has a warning. So a warning that
   is listed as eliminated really is false.
3. A write replaces a summary's old value only when that summary stands for exactly one object.
4. Before states are merged, every summary that no live variable reaches is removed, and no other.
   The next object made at that place starts clean.
5. The analysis never stores more states than its limit. If it needs more, it says so and claims
   nothing is safe.
6. Collection never makes a prediction worse.
