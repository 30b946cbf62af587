# heaps
`heaps` is a command for compiler writers who want to know which values can reach each instruction
of a small program, without running it on every input. It prints those values, and warns wherever a
run could go wrong.

It represents all the objects that one line makes by a single *summary*. Old objects would then blur
the predictions about new ones, so it garbage-collects its summaries: before two paths are merged,
it removes those that no live variable reaches, and the next object from that line starts clean. The
report shows which false warnings that eliminated.

Single steps of the analysis, such as collecting, merging and writing a field, are proved to keep
every real value. That the whole prediction covers every real run is only tested, on random
programs.
[What's proved](#whats-proved) and the section after it give the details.

## Running it
A program is a list of instruction records, one on each line. This one calls a factory twice, and
the first box is dead before the second is made. Run these commands in the project's folder:

```sh
stet build
tmp/main <<'END'
{"op":"call","to":"empty","function":"box","args":[null]}
{"op":"call","to":"full","function":"box","args":[6]}
{"op":"load","to":"n","object":"full","field":"item"}
{"op":"mul","to":"n","left":"n","right":7}
{"op":"return","value":"n"}
{"op":"function","name":"box","params":["item"]}
{"op":"new","to":"made","fields":{"item":"item"}}
{"op":"return","value":"made"}
END
```

The second command prints this report:

```text
 line  instruction             possible values
    1  empty = box(null)       -> empty {object@7}
    2  full = box(6)           -> full {object@7}
    3  n = full.item           full {object@7} -> n {6}
         without collection:   full {object@7} -> n {null, 6}
    4  n = n * 7               n {6} -> n {42}
         without collection:   n {null, 6} -> n {42}
    5  return n                n {42}

    6  function box(item)
    7  made = new(item: item)  item {null, 6} -> made {object@7}
    8  return made             made {object@7}

No warnings: no run of this program can go wrong.

False warnings that collection eliminated: 1
  line 4: n may be null, but an integer is needed

Stored states: 5 (5 without collection)
```

A row shows the variables that an instruction reads and, after `->`, the one that it writes. Their
values are joined over all the calls that reach it, and `object@7` is any object made on line 7. An
empty set, `{}`, means that nothing is written, because the instruction always goes wrong, the call
never returns, or what's learned ends the path.

The program is analyzed a second time without collection, for comparison. A "without collection" row
appears only where that gives other values. Here it would have mixed the first box's null into the
second box, and warned about line 4.

You can also name a file, as in `tmp/main examples/factory.jsonl`, which holds the same program.

| Option | What it does |
|-|-|
| `--max-states N` | Sets how many states may be stored where paths merge. The default is 100,000 |
| `--call-depth N` | Counts chains of calls that end in the same N calls as one, in both analyses. Without it, the whole chain counts, since the command never picks a depth by itself |
| `--no-comparison` | Skips the analysis without collection. The predictions, the warnings and the exit code stay the same |
| `--no-learning` | Lets a test narrow only its own operand, in both analyses. No object is then a sentinel |

| Exit code | Meaning |
|-|-|
| 0 | No run can go wrong |
| 1 | There are warnings |
| 2 | The options or the records can't be used |
| 3 | The state limit was reached, so nothing is predicted and nothing is known to be safe |
| 4 | The report couldn't be written |

## Instruction records
Each line is a JSON object whose `"op"` is one of those below. An *operand* is a variable's name, a
64-bit integer or `null`. `"to"` names the variable that gets the result.

| `"op"` | Other members | What it does |
|-|-|-|
| `set` | `to`, `value` | Copies an operand |
| `input` | `to` | Reads any integer |
| `add`, `sub`, `mul`, `div` | `to`, `left`, `right` | Integer arithmetic, which wraps. `div` rounds toward 0 |
| `less` | `to`, `left`, `right` | Compares integers, and gives 1 or 0 |
| `equal` | `to`, `left`, `right` | Compares any values, objects by identity, and gives 1 or 0 |
| `new` | `to`, optional `fields` | Makes an object. `fields` maps names to operands |
| `load` | `to`, `object`, `field` | Reads a field |
| `store` | `object`, `field`, `value` | Writes a field |
| `label` | `name` | Names the next instruction, within its function |
| `jump` | `label` | Goes to a label |
| `branch` | `if`, `label` | Goes to a label, unless the operand is 0 or null |
| `assert` | `value` | Goes wrong if the operand is 0 or null |
| `print` | `value` | Only reads the operand, so that the report shows it |
| `function` | `name`, `params` | Begins a function, with a list of parameter names |
| `call` | `function`, `args`, optional `to` | Calls a function with a list of operands. It may recurse |
| `return` | `value` | Returns, or ends the run if it's in the main code |

The main code comes first, and then the functions. Each ends with a `return` or a `jump`. Every call
has its own variables, and a variable or a field is null until it's written. A run also goes wrong,
and stops, if it divides by 0, computes with anything but an integer, or uses a field of anything
but an object.

## Learning from tests
A branch, an assertion or an instruction that could go wrong narrows the set of its operand. The
analysis *learns* by passing that on to other values, at every call depth and with or without
collection. In these rows from `tmp/main examples/guard.jsonl`, the branch on `c` narrows `t`, and
so `e`. With `--no-learning`, line 12 has a false warning that `x` may be null.

```text
 line  instruction               possible values
    1  n = input                 -> n {any integer}
    2  e = new(tag: 1, size: 4)  -> e {object@2}
    3  if n jump to 6            n {any integer}
    4  e = new(tag: 2)           -> e {object@4}
    6  t = e.tag                 e {object@2, object@4} -> t {1, 2}
    7  c = t == 1                t {1, 2} -> c {0, 1}
    8  if c jump to 11           c {0, 1}
    9  return e                  e {object@4}
   11  x = e.size                e {object@2} -> x {4}
   12  x = x * x                 x {4} -> x {16}
   13  return x                  x {16}
```

The rules below are applied until nothing more goes, with no limit on the steps that takes. If they
leave a variable with no values, the path ends.
- **Copies.** A variable that was `set` from another is narrowed with it, in both directions.
- **Comparisons.** Once the result of `equal` or `less` is known, each operand keeps only the values
  that could give that result.
- **Tags.** After `t = e.tag`, `e` loses an object once every value that its field could have held
  is ruled out. A value is ruled out if `t` no longer has it, or if it contradicts the result of an
  `equal` or a `less`, in either order, between `t` and an operand that holds just one integer. So
  tests add up, and work with any number of tags, even where `t` is still shown as any integer.
- **Fields.** If `e` can mean just one object, its summary's field is narrowed with `t`. That
  outlasts merges and calls.
- **Repeats.** The same load or comparison, of the same values in the same order, gives a copy of
  the first result.

The last two stop applying to a load once a `store` writes a field of that name, in any object.
What's remembered is about values and not names, so `c = c == 0` negates a test.

**A sentinel guards as null does.** A *sentinel* is an object whose summary stands for exactly one
object when an `equal` runs, and it needs no mark. If either operand holds the sentinel and nothing
else, the other loses it where the result is 0. If both do, the result is just 1. That's passed on
by the same rules. These rows from `tmp/main examples/sentinel.jsonl` sum a list that ends in the
object from line 1, which has no fields. With `--no-learning`, lines 12 and 13 have false warnings.

```text
 line  instruction             possible values
   10  c = h == end            h {object@1, object@5} end {object@1} -> c {0, 1}
   11  if c jump to 17         c {0, 1}
   12  v = h.v                 h {object@5} -> v {any integer}
   13  s = s + v               s {any integer} v {any integer} -> s {any integer}
   14  h = h.next              h {object@5} -> h {object@1, object@5}
   15  jump to 10              reached
```

**These guards still teach nothing:**
- Differing from an object teaches nothing if its summary stands for many, as when one factory makes
  both a list's end and its cells. The value could still be another of them. Give the end a `new` of
  its own, so that it's a sentinel.
- A test in a helper function, as in `c = is_null(p)`, says nothing of `p` in the caller. Only the
  narrowed sets go through a call.
- A test is forgotten if its result is branched on after a call, or after paths merge, as when
  `a and b` is put in a variable first.
- A branch on `p` doesn't narrow an earlier `c = p == null`. So `assert c` has a false warning even
  where that branch has shown `p` to be null. Branch on `c` instead, or repeat the comparison.
- The bound of a long loop doesn't narrow its counter. Sets have no ranges, so once `i` has more
  than eight nonzero values, `i < 100` leaves it as any integer. `0 < n` does rule out 0.
- A test of arithmetic, as in `n - 1 == 0`, says nothing of `n`.
- A test of a field of one of many objects doesn't narrow a later load of that field, if there's a
  merge, a call or a write to a field of that name in between.

## Programs with many calls
Each chain of calls has its own states, so 16 functions that each call the next twice already reach
the state limit. If yours does, **try `--call-depth 1` first.** A function's states are then told
apart only by the line that called it. If that gives warnings that you doubt, try 2. With 0, each
place where paths merge has one state. A depth as long as the longest chain changes nothing.

**A small depth blurs values.** It never loses a real value or a warning, but callers that share a
state get each other's results and heaps, and that can add false warnings. If `outer` only passes
its argument through `inner`, then at depth 1 `outer(0)` and `outer(5)` both give `{0, 5}`. At depth
0, the two boxes above both hold `{null, 6}`, so collection no longer eliminates the false warning.

**It can also cost time,** since a shared function is explored again when a caller brings it new
values or objects. Each further level has more states, though. These are the times for 100 functions
that each call five of the next ten, which get no prediction without a depth:

| Depth | States | With only integers | If each function holds an object while it calls |
|-|-|-|-|
| 0 | 600 | 0.01 s | 0.3 s |
| 1 | 2,800 | 0.03 s | 1.3 s |
| 2 | 13,000 | 0.1 s | 8 s |
| 3 | 60,000 | 1 s | 43 s |

`--no-comparison` about halves those. A program that fits without a depth can be slower with one, as
the last table of the next section shows.

## Programs that are slow or large
Ordinary programs are quick. 90,000 records of factory calls take 0.2 s, and 100,000 loads, tests
and branches with no merge usually take under 1 s. So does a chain of 2,000 class tests.

Nothing limits time or memory, though, not even the state limit, and the shapes below cost more.
Doubling one makes it cost about four times as much, and some grow faster. The times depend on the
machine, so take them as a guide. `--no-comparison` saves up to about half the time of most shapes,
and the tables name it only where it saves much more. It never changes a prediction, but
`--no-learning` and a small depth can add false warnings.

**Lists whose cells are made on many different lines** are costly to build and to walk. If a
function does the walking, try `--call-depth 0`.

| Shape | Cost | What helps |
|-|-|-|
| One walk over a list of 10,000 such cells | 2 s and 440 MB. If it writes to each cell, 4,000 cells take 3 s | |
| 1,000 calls that each look up a key in a list of 1,000 entries | 8 s and 20 MB. Time grows sevenfold | `--call-depth 0` takes 0.1 s, but depth 1 saves nothing |
| The same, if the keys that are sought come from the input | 30 s and 20 MB | `--call-depth 0` |
| The same, if a helper function compares the keys | 65 s and 240 MB | `--call-depth 0` |
| 1,200 calls that each append to one list, by walking to its end | 27 s | `--call-depth 0` takes 0.2 s |
| 4,000 lines that may each add a cell to one list | 10 s and 110 MB. Time grows sevenfold | |
| 2,000 lines that may each add a cell to a doubly linked list | 32 s and 890 MB. Time grows eightfold, and 1,000 lines take 860 MB if they run from the bottom up | |

**Thousands of lines that make short-lived objects** are costly for the comparison, since it never
removes their summaries. Try `--no-comparison`.

| Shape | Cost | What helps |
|-|-|-|
| 30,000 loops that each make an object | 6 s and 130 MB | `--no-comparison` |
| 5,000 loops that each copy a list | About two minutes | `--no-comparison` takes 0.1 s |
| Objects from 8,000 lines, all boxed by one factory | A report of 860 MB | `--no-comparison` gives one of 2 MB |
| Objects from 10,000 lines, all passed to one function | 0.5 s and 50 MB | |

**Long runs of branches with no merge** are costly if each branch shows something of thousands of
earlier values, whether or not their sets shrink. Try `--no-learning`.

| Shape | Cost | What helps |
|-|-|-|
| 2,500 branches that each narrow all the earlier values, as when a key in `{2, 3}` is sought among values in `{1, 2}`, or the same with sentinels | 3 s and 13 MB | `--no-learning` takes 0.03 s |
| 6,000 branches that each test another field of an object that may be either of two, and so narrow all the fields loaded before | 3 s and 21 MB | `--no-learning` takes 0.03 s |
| 5,000 steps that each read an `x` above `n`, and leave if `n` is the step's number, which shows that every earlier `x` is positive | 5 s and 30 MB, even if they're known not to be 0. It's several times slower if they were loaded | `--no-learning` |
| An unrolled search of 10,000 steps, in a list whose end points to itself | Over a minute | `--no-learning` |

**Thousands of fields in one object, or of variables that are live at once,** cost memory. An option
helps with only one of these.

| Shape | Cost | What helps |
|-|-|-|
| 20,000 fields written to one object, one at a time | 3 s and 3 GB | |
| 10,000 fields of one object, each tested by a branch to one shared label | 4 s and 2 GB | `--no-learning` takes 0.2 s |
| 10,000 variables that are all live across as many merges | 3 s and 1.7 GB | |
| Reading 20,000 inputs, and then branching on each | 2.4 GB | |

**Recursion, and functions that many callers share,** can be faster or slower with a depth. If one
setting is slow, try another.

| Shape | Cost | What helps |
|-|-|-|
| 45 functions that all call each other | 19 s and 80 MB, where 30 functions take 2 s | `--call-depth 1` takes 0.1 s |
| A recursive tree rewriter with 200 cases, each of which recurses twice and makes a node | 9 s, and 27 s at depth 1 | Leaving out the depth |
| At depth 1, 400 functions that each hold an object and call five later ones | 70 s and 200 MB. Time grows sevenfold | `--call-depth 0` |
| A chain of 20,000 functions that each hold an object | 20 s and 180 MB | `--call-depth 1` takes 4 s and 160 MB |
| At depth 0, objects from 10,000 lines, all passed to one function that returns them | 9 s and 1.3 GB | Depth 1, or none |
| At depth 0, 2,000 calls of one function, each holding a new object | 36 s and 90 MB. Time grows eightfold | Depth 1, or none |

## How it works
One state is stored for each place where paths merge, in each chain of calls. Recursive calls don't
lengthen the chain. Where a depth makes several chains one, a function returns to each call that may
be waiting for it, and the caller goes on in its own chain, with its own variables. A summary counts
its objects as one or many, and a write replaces the old value only if it can mean just one object.
A set lists up to eight nonzero integers, and beyond that has them all. The analysis then runs again
without collection, to compare, unless that's skipped.

| In src/ | What it's for |
|-|-|
| records, program, flow | Reading a program, and finding its live variables and merges |
| value, narrowing, ranges, witnesses, sites, value_pool | Sets of values |
| faults | What can go wrong with a value |
| summary, heap, collector, snapshots | Summaries, the collector, and the copies of heaps that states hold |
| analysis, agenda, states, walks | The search for a fixed point: which state is explored next, and how paths are merged |
| instructions, frames, calls, shared_calls | What each instruction does, including calls and returns at each depth |
| facts, symbol, comparisons, loads, tags, unlisted, triggers | What a path learns from its tests, and when a fact is applied again |
| checkpoints, undo_list, undo_map, watchers | The tables that hold what's learned, which can go back to a branch |
| recorder, prediction, findings, report, main | The results, the comparison, and the command |
| proofs/ | Why marking is right, why the heap's operations are safe for real heaps, and why skipping the comparison changes nothing else |

Most tests are in a .tests file beside the code that they test. src/reports/ has whole reports,
src/samples/ makes random programs, and the scripts in test/ run the built command. To check
everything, run `stet prove --thorough` and then `stet test --thorough --scripts`.

## What's proved
Each of these is about one step of the analysis, and holds if that step finishes. That the search
puts the steps together rightly is only tested. A *site* is a line that makes objects.

- **Values.** Joining two sets, narrowing one at a branch, and computing or comparing with them
  never leave out a value that their members could give. Arithmetic on two integers gives the exact
  answer, wrapped to 64 bits.
- **Learning.** Narrowing a set by a comparison's result adds no value to it, and keeps each one
  that could give that result. Narrowing a summary's fields adds no value, and changes nothing
  unless it stands for exactly one object. That this is the object that was tested is only tested.
- **Tags.** Given a range and the integers that are excluded, the search for another nonzero integer
  in a set finds one just if there is one. Working those out from a path's tests, and removing the
  objects that have no value left, are only tested.
- **Sentinels.** An object is taken for a sentinel just if both operands may hold it and it's
  counted as one. If both hold only that sentinel, the result is just 1. If one holds only it and
  they differ, the other loses it. That a repeated `equal` uses the sentinels from its first run is
  only tested.
- **Real heaps.** Say that the summaries *describe* a real heap if each object's summary has all of
  its values, and each site with two objects is counted as many. Then they still do after making an
  object, writing a field, narrowing an object's fields to sets that have their real values, or
  merging with another path. After a collection, they describe every object that the live variables
  can get to. Reading a field from the summaries gives a set with the real value in it. If two real
  values differ, then even with sentinels their comparison has 0, and narrowing by that keeps them.
- **Counts.** The first object at a site is counted as one, and a second makes it many. After a
  merge it's many just if it was on either path.
- **Writes.** Each possible target then holds the written value. That replaces the old value if
  there's one target and it's counted as one object. Nothing else is lost.
- **Collection.** It keeps every summary that a live variable reaches, unchanged, and removes all
  the others. A path is collected before it's stored or merged. A new object starts clean unless a
  live variable reaches an older one from its site.
- **Liveness.** A variable counts as live wherever some path reads it before writing it.
- **Merges.** A stored state keeps all the values of both states, and gives back just the heap that
  was put in it. If it has changed it's queued, and the search doesn't finish while one is queued.
  A walk's state is first explored with just its new objects. That it's always explored whole later
  is only tested.
- **Warnings.** An operand has a warning of a fault just if one of its predicted values would meet
  that fault. The eliminated warnings are just those that are given only without collection.
- **The limit.** No more states are stored at merges than it allows, and a merge gives up only when
  it needs one more. The verdict is "safe" only if the analysis with collection didn't give up and
  no predicted value would meet a fault. That the whole analysis gives up when a merge does is only
  tested.
- **The options.** Both analyses are given the same depth and the same choice about learning. That
  they obey those is only tested. Skipping the comparison changes no prediction, warning or verdict,
  and the analysis without collection then isn't run.

Learning keeps the fields that it has narrowed beside the summaries for a while, and loads read them
from there. Those reads, and putting the fields back before a write, a call or a merge, are only
tested.

## What's only tested
That every value of a real run appears in the prediction isn't proved as a whole. These have no
proof: reading the options and the records, which operations each instruction uses and with what,
calls and returns, which chains a depth counts as one, what a path remembers and how it passes that
on, finding the places where paths merge, recording what reaches an instruction, and printing the
report and exiting with the verdict's code. Nor is it proved that the search ends, that a set has no
needless value, or that no dead variable counts as live.

They're tested by examples, and on typical and odd random programs. With depths from 0 to 3, there
are also random programs that have many chains of calls, and others that are full of guards or of
sentinels. Some, with no calls, test the tags of up to twelve kinds of object:
- An interpreter runs each one, and every value and every crash has to be in the printed report.
- A slow, plain analyzer that collects after every step has to give exactly the same predictions,
  with collection and without, and the printed values and warnings have to be exactly its own.
- Collection must never make a prediction worse, and nor must a larger depth.
- Learning must add no value, warning or stored state to those of `--no-learning`.
- Sentinels must add no value to what the plain analyzer learns without them, and must change
  nothing with `--no-learning`.
- A depth as long as the longest chain has to give the same report as no depth.

Random walks down lists are compared with the plain analyzer too. It shares the sets of values with
the real one. So joining, comparing, narrowing and multiplying those are also tested against lists,
for every pair of sets drawn from seven values, and so are sets of up to 200 sites.

Programs with thousands of states, walks over long lists, and doubly linked lists are tested under a
limit on memory. Programs with many calls are tested at depths 0 and 1 under a limit on time, and so
are runs of 100,000 loads, tests and branches, chains of class tests, and lookups in long lists.

## What's checked at run time
- Each load and store checks that its objects' summaries are still there, and so does each return
  to a frame in the heap.
- Each new object or frame in the heap checks that its slots are in order, with no key twice.
