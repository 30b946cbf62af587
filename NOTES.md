# Notes

## Rules that must always hold
1. At every call depth, every value seen in a real run appears in the prediction, and every
   instruction at which a real run can go wrong has a warning. So a warning that is listed as
   eliminated really is false.
2. A write replaces a summary's old value only when that summary stands for exactly one object.
   Learning narrows a summary's field only when it stands for exactly the one object that was
   tested.
3. Before states are merged, every summary that no live variable reaches is removed, and no other.
   The next object made at that place starts clean.
4. The analysis never stores more states than its limit. If it needs more, it says so and claims
   nothing is safe.
5. Collection never makes a prediction worse.
6. Learning never makes a prediction worse. It adds no value, warning or stored state to those that
   `--no-learning` gives, and sentinels add none to what is learned without them.
7. A call depth that's at least as long as the longest chain of calls gives exactly the report that
   leaving out the option gives.
8. Skipping the comparison changes no prediction, warning or exit code.

## Other rules
These are the ones that neither SPEC.md nor README.md gives.

### Records and options
- A record is refused if it has a member that its op doesn't take, the same member twice, or an
  escape for half of a surrogate pair.
- A name can't be empty, or have spaces or control characters. A variable can't be named `null` or
  an integer of any size.
- Blank lines are skipped, but count in line numbers.
- A depth is written in digits alone, and may be of any size. One that's negative, missing or not a
  whole number is refused, with exit code 2.

### The report
- After a warning, only the values that wouldn't have gone wrong go on, so one mistake isn't
  reported again at each later use of that variable.
- An operand that's used twice, as in `n * n`, has each of its warnings once.
- The analysis without collection still removes the frames of calls that have returned.
- With `--no-comparison`, the report has no "without collection" rows, says "not compared" for the
  eliminated warnings, and gives one count of states.

### The state limit
- Each of the two analyses may store exactly as many states as the limit. Only the states at merges
  count, and not a branch or a return that's waiting to be followed, or a return that's kept for
  later callers.
- If only the comparison reaches the limit, the predictions, the warnings and the exit code stand,
  and the report says that the comparison is unknown.
- The message for the limit suggests a larger `--max-states` or a smaller `--call-depth`. At depth 0
  it suggests only the first, even for a program with no calls.

### Learning
- A path ends if a value that it remembers has no members left, even if no live variable holds it.
  But a field that's left with no values ends the path only when it's next loaded.
- What's remembered is forgotten at each call, and wherever a state is stored. That includes a label
  whose other ways in are never taken.
- A variable that was `set` from a constant counts as that constant in a repeated comparison.
- An operand that's narrowed to one integer or one sentinel after its comparison counts as that from
  then on, so it can rule out a tag or the sentinel later.
- The rule for tags also covers a field that could hold any integer, so after a load, `5 < t` and
  `t < 3` together end a path.
- A repeated load is still a load, so it also teaches by what the fields hold the second time.
- Whether a load's object can mean just one is asked again whenever it or the loaded value is
  narrowed. The answer is no once its line has made another object, even if the first was collected.
- Only `store` counts as writing a field. `new` doesn't, so earlier loads still teach after it.
- Once an object is a sentinel for a comparison, what its line makes later doesn't change that, for
  the comparison or its repeats.
- A run of 100,000 loads, tests and branches with no merge should take a few seconds at most, if
  it's ordinary code. That doesn't cover thousands of branches that each show something of thousands
  of earlier values, whether or not their sets shrink.
