# heaps
Predicts which values can reach each instruction of a small program, for every input, and warns
where a run could go wrong. All the objects made at one place share one summary. Before states are
merged, the summaries that no live variable reaches are collected, so the next object made there
starts clean. The report shows which false warnings that eliminated.

    stet build
    tmp/main examples/factory.jsonl

That program calls a factory twice, and the first box is dead before the second is made:

```text
 line  instruction             possible values
    1  empty = box(null)       -> empty {object@7}
    2  full = box(6)           -> full {object@7}
    3  n = full.item           full {object@7} -> n {6}
         without collection:   full {object@7} -> n {null, 6}
    4  n = n * 7               n {6} -> n {42}
         without collection:   n {null, 6} -> n {42}
    5  return n                n {42}

    6  function box(item)
    7  made = new(item: item)  item {null, 6} -> made {object@7}
    8  return made             made {object@7}

No warnings: no run of this program can go wrong.

False warnings that collection eliminated: 1
  line 4: n may be null, but an integer is needed

Stored states: 5 (5 without collection)
```

A row shows the variables that an instruction reads and, after `->`, the one that it writes.
`object@7` is any object made on line 7. With no file, the program is read from standard input.

| Option | What it does |
|-|-|
| `--max-states N` | Sets the state limit, which is 100,000 by default |
| `--call-depth N` | Counts chains of calls that end in the same N calls as one. Without it, the whole chain counts |
| `--no-comparison` | Skips the analysis without collection. The predictions, the warnings and the exit code stay the same |
| `--no-learning` | Lets a test narrow only its own operand, in both analyses |

| Exit code | Meaning |
|-|-|
| 0 | No run can go wrong |
| 1 | There are warnings |
| 2 | The options or the records can't be used |
| 3 | The state limit was reached, so nothing is predicted and nothing is known to be safe |
| 4 | The report couldn't be written |

## Learning from tests
A branch, an assertion or an instruction that could go wrong narrows its operand, and that's passed
on. In examples/guard.jsonl, the branch on `c` narrows `t`, and so `e`. With `--no-learning`, line
12 has a false warning that `x` may be null.

```text
 line  instruction               possible values
    1  n = input                 -> n {any integer}
    2  e = new(tag: 1, size: 4)  -> e {object@2}
    3  if n jump to 6            n {any integer}
    4  e = new(tag: 2)           -> e {object@4}
    6  t = e.tag                 e {object@2, object@4} -> t {1, 2}
    7  c = t == 1                t {1, 2} -> c {0, 1}
    8  if c jump to 11           c {0, 1}
    9  return e                  e {object@4}
   11  x = e.size                e {object@2} -> x {4}
   12  x = x * x                 x {4} -> x {16}
   13  return x                  x {16}
```

These rules are applied until nothing more goes. If they leave a variable with no values, the path
ends.
- **Copies.** A variable that was `set` from another is narrowed with it, in both directions.
- **Comparisons.** Once the result of `equal` or `less` is known, each operand keeps only the values
  that could give that result.
- **Tags.** After `t = e.tag`, `e` loses an object once every value that its field could have held
  is ruled out. A value is ruled out if `t` no longer has it, or if it contradicts the result of an
  `equal` or a `less` between `t` and an operand that holds just one integer. So tests add up, and
  work with any number of tags, even where `t` is shown as any integer.
- **Fields.** If `e` can mean just one object, its summary's field is narrowed with `t`. That
  outlasts merges and calls.
- **Repeats.** The same load or comparison, of the same values in the same order, gives a copy of
  the first result.

The last two stop applying to a load once a `store` writes a field of that name, in any object.
What's remembered is about values and not names, so `c = c == 0` negates a test.

**A sentinel guards as null does.** An object needs no mark to be one, but its summary has to stand
for exactly one object when the `equal` runs. If one operand holds the sentinel and nothing else,
the other loses it where the result is 0. If both do, the result is just 1. That's passed on by the
same rules. examples/sentinel.jsonl sums a list that ends in the object from line 1, which has no
fields. With `--no-learning`, its walk has false warnings on lines 12 and 13.

```text
 line  instruction             possible values
   10  c = h == end            h {object@1, object@5} end {object@1} -> c {0, 1}
   11  if c jump to 17         c {0, 1}
   12  v = h.v                 h {object@5} -> v {any integer}
   13  s = s + v               s {any integer} v {any integer} -> s {any integer}
   14  h = h.next              h {object@5} -> h {object@1, object@5}
   15  jump to 10              reached
```

**These guards still teach nothing:**
- Differing from a sentinel whose summary stands for many objects, as when one factory makes both it
  and the cells. The value could still be another of them. Give the sentinel a `new` of its own.
- A test in a helper function, as in `c = is_null(p)`. Only the narrowed sets go through a call.
- A test whose result is branched on after a call, or after paths merge, as when `a and b` is put in
  a variable first.
- The bound of a long loop. Sets have no ranges, so once a counter has more than eight nonzero
  values, `i < 100` leaves it as any integer. `0 < n` does rule out 0.
- A test of arithmetic, as in `n - 1 == 0`, which says nothing of `n`.
- A test of a field of one of many objects, if the field is loaded again after a merge, a call or a
  write to a field of that name.

## Programs with many calls
Each chain of calls has its own states, so 16 functions that each call the next twice already reach
the state limit. If yours does, **try `--call-depth 1` first.** A function's states are then told
apart only by the line that called it. If that gives warnings that you doubt, try 2. With 0, each
place where paths merge has one state. A depth as long as the longest chain changes nothing.

**A small depth blurs values.** It never loses a real value or a warning, but callers that share a
state get each other's results and heaps, and that can add false warnings. If `outer` only passes
its argument through `inner`, then at depth 1 `outer(0)` and `outer(5)` both give `{0, 5}`. At depth
0, the two boxes above both hold `{null, 6}`, so collection no longer eliminates the false warning.

**It can also cost time,** since a shared function is explored again when a caller brings it new
values or objects. Each further level has more states, though. These are the times for 100 functions
that each call five of the next ten, which get no prediction without a depth:

| Depth | States | With only integers | If each function holds an object while it calls |
|-|-|-|-|
| 0 | 600 | 0.01 s | 0.3 s |
| 1 | 2,800 | 0.03 s | 1.3 s |
| 2 | 13,000 | 0.1 s | 8 s |
| 3 | 60,000 | 1 s | 43 s |

`--no-comparison` about halves those. A program that fits without a depth can be slower with one, as
the last rows of the table under "How it works" show.

## Instruction records
Each line is a JSON object whose `"op"` is one of those below. An *operand* is a variable's name, a
64-bit integer or `null`. `"to"` names the variable that gets the result.

| `"op"` | Other members | What it does |
|-|-|-|
| `set` | `to`, `value` | Copies an operand |
| `input` | `to` | Reads any integer |
| `add`, `sub`, `mul`, `div` | `to`, `left`, `right` | Integer arithmetic, which wraps. `div` rounds toward 0 |
| `less` | `to`, `left`, `right` | Compares integers, and gives 1 or 0 |
| `equal` | `to`, `left`, `right` | Compares any values, objects by identity, and gives 1 or 0 |
| `new` | `to`, optional `fields` | Makes an object. `fields` maps names to operands |
| `load` | `to`, `object`, `field` | Reads a field |
| `store` | `object`, `field`, `value` | Writes a field |
| `label` | `name` | Names the next instruction, within its function |
| `jump` | `label` | Goes to a label |
| `branch` | `if`, `label` | Goes to a label, unless the operand is 0 or null |
| `assert` | `value` | Goes wrong if the operand is 0 or null |
| `print` | `value` | Only reads the operand, so that the report shows it |
| `function` | `name`, `params` | Begins a function, with a list of parameter names |
| `call` | `function`, `args`, optional `to` | Calls a function with a list of operands. It may recurse |
| `return` | `value` | Returns, or ends the run if it's in the main code |

The main code comes first, and then the functions. Each ends with a `return` or a `jump`. Every call
has its own variables, and a variable or a field is null until it's written. A run also goes wrong,
and stops, if it divides by 0, computes with anything but an integer, or uses a field of anything
but an object.

## How it works
One state is stored for each place where paths merge, in each chain of calls. Recursive calls don't
lengthen the chain. Where a depth makes several chains one, a function returns to each call that may
be waiting for it, and the caller goes on in its own chain, with its own variables. A summary counts
its objects as one or many, and a write replaces the old value only if it can mean just one object.
A set lists up to eight nonzero integers, and beyond that has them all. The analysis then runs again
without collection, to compare, unless that's skipped.

| In src/ | |
|-|-|
| records, program, flow | Reading a program, and finding its live variables and merges |
| value, narrowing, sites, value_pool, faults | Sets of values, and what can go wrong with them |
| summary, heap, collector, calls | Summaries, the collector, and frames, which are summaries too |
| snapshots | The copies of heaps that states hold, which share their parts |
| analysis, walks, prediction | The search for a fixed point, and its result |
| facts, comparisons, loads, tags | What a path learns from its tests |
| undo_map, watchers | The tables that hold it, which can go back to a branch |
| shared_calls | Calls and returns where a depth lets several chains share a state |
| findings, report, main | The comparison, and the command |
| proofs/ | Why marking is right, and why the heap's operations are safe for real heaps |

90,000 records of factory calls take 0.2 s, and 100,000 loads, tests and branches with no merge
usually take under 1 s. So does a chain of 2,000 class tests. Learning has no limit on its steps, so
that doesn't cover thousands of branches that each narrow thousands of earlier values. The state
limit bounds neither time nor memory, and these shapes cost more. Doubling one costs about four
times as much, or more where that's noted.

| Shape | Time | Memory |
|-|-|-|
| 30,000 loops that each make an object | 6 s | 130 MB |
| A walk over a list whose 10,000 cells were made on different lines (if it writes to each cell, 4,000 take 3 s) | 2 s | 440 MB |
| 1,000 calls that each look up a key in such a list of 1,000 entries (time grows sevenfold, and is 0.1 s with `--call-depth 0`, but no less at depth 1) | 8 s | 20 MB |
| The same, if the keys that are sought come from the input | 30 s | 20 MB |
| The same, if a helper function compares the keys | 65 s | 240 MB |
| Objects from 10,000 lines, all passed to one function | 0.5 s | 50 MB |
| 20,000 fields written to one object, one at a time | 3 s | 3 GB |
| 10,000 fields of one object, each tested by a branch to one shared label (0.2 s with `--no-learning`) | 4 s | 2 GB |
| 2,500 branches with no merge that each narrow all the earlier values, as when a key in `{2, 3}` is sought among values in `{1, 2}`, or the same with sentinels (0.03 s with `--no-learning`) | 3 s | 13 MB |
| 5,000 steps with no merge that each read an `x` above `n`, and leave if `n` is the step's number, which shows that every earlier `x` is positive. That's slow even if they're known not to be 0, and several times slower if they were loaded | 5 s | 30 MB |
| 6,000 branches with no merge that each test another field of an object that may be either of two, and so narrow all the fields loaded before (0.03 s with `--no-learning`) | 3 s | 21 MB |
| 10,000 variables that are all live across as many merges | 3 s | 1.7 GB |
| 4,000 lines that may each add a cell to one list (time grows sevenfold) | 10 s | 110 MB |
| 2,000 lines that may each add a cell to a doubly linked list (time grows eightfold, and 1,000 take 860 MB if the lines run from the bottom up) | 32 s | 890 MB |
| 45 functions that all call each other (30 take 2 s, and 45 take 0.1 s at depth 1) | 19 s | 80 MB |
| At depth 1, 400 functions that each hold an object and call five later ones (time grows sevenfold) | 70 s | 200 MB |
| At depth 1, a chain of 20,000 functions that each hold an object (20 s and 180 MB with no depth) | 4 s | 160 MB |
| At depth 0, objects from 10,000 lines, all passed to one function that returns them | 9 s | 1.3 GB |
| At depth 0, 2,000 calls of one function, each holding a new object (time grows eightfold) | 36 s | 90 MB |

## What's proved
Each of these is about one step of the analysis, and holds if that step finishes. That the search
puts the steps together rightly is only tested. A *site* is a line that makes objects.

- **Values.** Joining two sets, narrowing one at a branch, and computing or comparing with them
  never leave out a value that their members could give. Arithmetic on two integers gives the exact
  answer, wrapped to 64 bits.
- **Learning.** Narrowing a set by a comparison's result adds no value to it, and keeps each one
  that could give that result. Narrowing a summary's fields adds no value, and changes nothing
  unless it stands for exactly one object. That this is the object that was tested is only tested.
- **Tags.** Given a range and the integers that are excluded, the search for another nonzero integer
  in a set finds one just if there is one. Working those out from a path's tests, and removing the
  objects that have no value left, are only tested.
- **Sentinels.** An object is taken for a sentinel just if both operands may hold it and it's
  counted as one. If both hold only that sentinel, the result is just 1. If one holds only it and
  they differ, the other loses it. That a repeated `equal` uses the sentinels from its first run is
  only tested.
- **Real heaps.** Say that the summaries *describe* a real heap if each object's summary has all of
  its values, and each site with two objects is counted as many. Then they still do after making an
  object, writing a field, narrowing an object's fields to sets that have their real values, or
  merging with another path. After a collection, they describe every object that the live variables
  can get to. Reading a field from the summaries gives a set with the real value in it. If two real
  values differ, then even with sentinels their comparison has 0, and narrowing by that keeps them.
- **Counts.** The first object at a site is counted as one, and a second makes it many. After a
  merge it's many just if it was on either path.
- **Writes.** Each possible target then holds the written value. That replaces the old value if
  there's one target and it's counted as one object. Nothing else is lost.
- **Collection.** It keeps every summary that a live variable reaches, unchanged, and removes all
  the others. A path is collected before it's stored or merged. A new object starts clean unless a
  live variable reaches an older one from its site.
- **Liveness.** A variable counts as live wherever some path reads it before writing it.
- **Merges.** A stored state keeps all the values of both states, and gives back just the heap that
  was put in it. If it has changed it's queued, and the search doesn't finish while one is queued.
  A walk's state is first explored with just its new objects. That it's always explored whole later
  is only tested.
- **Warnings.** An operand has a warning of a fault just if one of its predicted values would meet
  that fault. The eliminated warnings are just those that are given only without collection.
- **The limit.** No more states are stored at merges than it allows, and a merge gives up only when
  it needs one more. The verdict is "safe" only if the analysis with collection didn't give up and
  no predicted value would meet a fault. That the whole analysis gives up when a merge does is only
  tested.
- **The options.** Both analyses are given the same depth and the same choice about learning. That
  they obey those is only tested. Skipping the comparison changes no prediction, warning or verdict,
  and the analysis without collection then isn't run.

Learning keeps the fields that it has narrowed beside the summaries for a while, and loads read them
from there. Those reads, and putting the fields back before a write, a call or a merge, are only
tested.

## What's only tested
That every value of a real run appears in the prediction isn't proved as a whole. These have no
proof: reading the options and the records, which operations each instruction uses and with what,
calls and returns, which chains a depth counts as one, what a path remembers and how it passes that
on, finding the places where paths merge, recording what reaches an instruction, and printing the
report and exiting with the verdict's code. Nor is it proved that the search ends, that a set has no
needless value, or that no dead variable counts as live.

They're tested by examples, and on typical and odd random programs. With depths from 0 to 3, there
are also random programs that have many chains of calls, and others that are full of guards or of
sentinels. Some, with no calls, test the tags of up to twelve kinds of object:
- An interpreter runs each one, and every value and every crash has to be in the printed report.
- A slow, plain analyzer that collects after every step has to give exactly the same predictions,
  with collection and without, and the printed values and warnings have to be exactly its own.
- Collection must never make a prediction worse, and nor must a larger depth.
- Learning must add no value, warning or stored state to those of `--no-learning`.
- Sentinels must add no value to what the plain analyzer learns without them, and must change
  nothing with `--no-learning`.
- A depth as long as the longest chain has to give the same report as no depth.

Random walks down lists are compared with the plain analyzer too. It shares the sets of values with
the real one. So joining, comparing, narrowing and multiplying those are also tested against lists,
for every pair of sets drawn from seven values, and so are sets of up to 200 sites.

Programs with thousands of states, walks over long lists, and doubly linked lists are tested under a
limit on memory. Programs with many calls are tested at depths 0 and 1 under a limit on time, and so
are runs of 100,000 loads, tests and branches, chains of class tests, and lookups in long lists.

## What's checked at run time
- Each load and store checks that its objects' summaries are still there, and so does each return
  to a frame in the heap.
- Each new object or frame in the heap checks that its slots are in order, with no key twice.
