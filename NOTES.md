# Notes

## Open questions
- The last rule below excuses only branches that narrow thousands of earlier values. A branch that
  shows thousands of them to be all positive, or all negative, can be as slow when they had already
  lost 0, and so aren't narrowed. README.md lists that shape. Should the exception cover it too?

## Rules that must always hold
1. At every call depth, every value seen in a real run appears in the prediction.
2. At every call depth, if a real run can go wrong at an instruction, that instruction has a
   warning. So a warning that is listed as eliminated really is false.
3. A write replaces a summary's old value only when that summary stands for exactly one object.
4. Before states are merged, every summary that no live variable reaches is removed, and no other.
   The next object made at that place starts clean.
5. The analysis never stores more states than its limit. If it needs more, it says so and claims
   nothing is safe.
6. Collection never makes a prediction worse.
7. A call depth that's at least as long as the longest chain of calls gives exactly the report that
   leaving out the option gives.
8. Skipping the comparison changes no prediction, warning or exit code.
9. Learning never makes a prediction worse. It adds no value, warning or stored state to those that
   `--no-learning` gives.
10. Learning never narrows a summary's field unless that summary stands for exactly the one object
    that was tested.
11. Learning from a sentinel never makes a prediction worse.
12. Sentinels change nothing in the report that `--no-learning` gives.

## Other rules
- The records are JSON Lines, and stay in the format that README.md defines.
- A record is refused if it has a member that its op doesn't take, the same member twice, or an
  escape for half of a surrogate pair.
- A name can't be empty, or have spaces or control characters. A variable can't be named `null` or
  an integer of any size.
- Blank lines are skipped, but count in line numbers.
- After a warning, only the values that wouldn't have gone wrong go on, so one mistake isn't
  reported again at each later use of that variable.
- An operand that's used twice, as in `n * n`, has each of its warnings once.
- A row's values are joined over all the calls that reach it. `{}` means that nothing is written,
  because the instruction always goes wrong, the call never returns, or learning ends the path.
- A "without collection" row appears only where it differs from the row above.
- The analysis without collection still removes the frames of calls that have returned.
- Only the states at merges count as stored. A branch or a return that's waiting to be followed
  doesn't count toward the limit, and nor does a return that's kept for later callers.
- Each of the two analyses may store as many states as the limit. Needing exactly that many is fine.
- If only the comparison reaches the state limit, the predictions, the warnings and the exit code
  stand, and the report says that the comparison is unknown.
- There are no limits on time or memory. README.md lists the costly shapes.
- Long chains of calls are met by `--call-depth N`. The command never picks a depth by itself, so
  without the option the whole chain counts.
- Chains that end in the same N calls count as one, in both analyses. A recursive call doesn't
  lengthen the chain, so it pushes no other call out of it.
- A function returns to each call that may be waiting for it. The caller goes on in its own chain,
  with its own variables.
- A depth that's negative, missing or not a whole number is refused, with exit code 2. It's written
  in digits alone, and may be of any size.
- The message for the state limit suggests a larger `--max-states` or a smaller `--call-depth`. At
  depth 0 it suggests only the first, even for a program with no calls.
- With `--no-comparison`, the analysis without collection isn't run. The report has no "without
  collection" rows, says "not compared" for the eliminated warnings, and gives one count of states.
- What a branch, an assertion or an instruction that could go wrong shows of its operand is passed
  on through copies, comparisons, tags, fields and repeats, until nothing more goes. A path ends if
  a value that it remembers has no members left, even if no live variable holds it.
- Both analyses learn, at every depth. `--no-learning` turns it off in both.
- What's remembered is forgotten at each call, and wherever a state is stored. That includes a label
  whose other ways in are never taken.
- A variable that was `set` from a constant counts as that constant in a repeated comparison.
- However many tags there are, after `t = e.tag`, `e` loses an object once every value that its
  field could have held is ruled out for `t`. If no object is left, the path ends.
- A value is ruled out if `t` no longer has it, or if it contradicts the known result of an `equal`
  or a `less`, in either order, between `t` and an operand that holds just one integer. Several
  tests add up, and an operand that's narrowed to one integer after its test counts from then on.
- That goes for a field that could hold any integer too, so `5 < t` and `t < 3` together end a path.
  A set still lists eight nonzero integers at most, so such a test can narrow `e` and not `t`.
- A repeated load is still a load, so it also teaches by what the fields hold the second time.
- Whether a load's object can mean just one is asked again whenever it or the loaded value is
  narrowed. The answer is no once its line has made another object, even if the first was collected.
- Only `store` counts as writing a field. `new` doesn't, so earlier loads still teach after it.
- A field that's left with no values ends the path only when it's next loaded.
- In `equal`, a sentinel works as null does, in either order. If one operand holds it and nothing
  else, the other loses it where the result is 0. If both do, the result is just 1. That's part of
  learning, and is passed on like the rest.
- An object is a sentinel for a comparison if its summary stands for exactly one object when the
  comparison runs. What its line makes later doesn't change that, for the comparison or its repeats.
- Objects from one line aren't told apart, so a sentinel whose summary stands for many guards
  nothing.
- An operand that's narrowed to just a sentinel after the comparison rules it out of the other then.
- Learning is exact, with no limit on its steps.
- A run of 100,000 loads, tests and branches with no merge should take a few seconds at most, if
  it's ordinary code. That doesn't cover thousands of branches that each narrow thousands of earlier
  values.
