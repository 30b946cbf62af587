# Notes

## Open questions
- SPEC.md gives no format for instruction records. I chose JSON Lines, and a small language of
  integers, objects, jumps and calls. README.md defines it.
- Finding the warnings that collection eliminated takes a second analysis, without collection.
  SPEC.md doesn't say what to do if only that one reaches the state limit. The predictions don't
  depend on it, so they stand, and the report says that the comparison is missing. It may then
  say "no run can go wrong" and exit with 0, though a limit was reached. The alternative is to exit
  with 3.
- SPEC.md asks for few stored states, but each chain of calls has its own. So 15 functions that each
  call the next twice, in 61 records, reach the default limit. Telling apart only the last few calls
  would finish, with blurrier predictions.
- SPEC.md limits states, and not time or memory. README.md lists the shapes that are costly well
  inside the limit. If memory runs out there's no report, even if only the comparison needed it.
  Should there be limits on those too, or an option to skip the comparison?

## Rules that must always hold
1. Every value seen in a real run appears in the prediction.
2. If a real run can go wrong at an instruction, that instruction has a warning. So a warning that
   is listed as eliminated really is false.
3. A write replaces a summary's old value only when that summary stands for exactly one object.
4. Before states are merged, every summary that no live variable reaches is removed, and no other.
   The next object made at that place starts clean.
5. The analysis never stores more states than its limit. If it needs more, it says so and claims
   nothing is safe.
6. Collection never makes a prediction worse.

## Other rules
- A record is refused if it has a member that its op doesn't take, the same member twice, or an
  escape for half of a surrogate pair.
- A name can't be empty, or have spaces or control characters. A variable can't be named `null` or
  an integer of any size.
- Blank lines are skipped, but count in line numbers.
- After a warning, only the values that wouldn't have gone wrong go on, so one mistake isn't
  reported again at each later use of that variable.
- An operand that's used twice, as in `n * n`, has each of its warnings once.
- A row's values are joined over all the calls that reach it. `{}` means that nothing is written,
  because the instruction always goes wrong or the call never returns.
- A "without collection" row appears only where it differs from the row above.
- The analysis without collection still removes the frames of calls that have returned.
- Only the states at merges count as stored. A branch or a return that's waiting to be followed
  doesn't count toward the limit.
- Each of the two analyses may store as many states as the limit. Needing exactly that many is fine.
