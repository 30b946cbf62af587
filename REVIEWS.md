# Reviews

## 2027-01-09, at a7f1f17
I found no wrong answer, missed warning or panic. I found three shapes that take minutes, and that
README.md doesn't list. The times are from four cores, with other runs going on.

### What I tried
- 76,000 random programs against an interpreter of my own, with and without learning, at each depth
  up to the longest chain. They had recursion, sentinels, tags, repeats and the extreme integers.
  Rules 1, 2, 6, 7 and 9 of NOTES.md held, and no larger depth gave a worse prediction.
- On 3,000 more: a limit of exactly the states needed, one fewer, and `--no-comparison`.
- Sentinels held in a field, passed through a recursion, made in a loop, and known only afterward.
- Odd records: a byte order mark, CR LF, escaped and repeated members, odd names and numbers, deep
  nesting and a cut record. Also odd options, a link, a folder, a pipe and the report as input.
- About 15 large shapes, each at doubling sizes.

### Bugs, worst first
Each input is printed by a Python script that begins with these lines:

```python
import json
def r(op, **m): print(json.dumps({"op": op, **m}))
def branch(c, label): r("branch", label=label, **{"if": c})
def leave(label, value): r("label", name=label); r("return", value=value)
```

**1. 100,000 tests and branches with no merge take four minutes.** This is an unrolled loop that
checks each index against a length `n`, and stops when it has done `n` steps.

```python
N = 25000
r("input", to="n")
for i in range(1, N + 1):
    r("input", to="x"); r("less", to="c", left="x", right="n"); branch("c", f"ok{i}")
    r("return", value=None); r("label", name=f"ok{i}")
    r("equal", to="c", left="n", right=i); branch("c", f"done{i}")
r("return", value=None)
for i in range(1, N + 1): leave(f"done{i}", "n")
```

- Right: "a few seconds at most", by the last rule in NOTES.md. Its exception doesn't apply, since
  no branch narrows an earlier `x`. With `n` at 1 or more, `x < n` leaves `x` as any integer.
- Seen: "No warnings" after 235 s, and 286 s on another run. N = 5,000 takes 5 s. With
  `--no-learning`, the full size takes 0.3 s.

**2. A chain of 2,000 class tests takes a minute and a half or more.** Each test loads the object's
class, and compares it with a class object, which is a sentinel.

```python
N = 2000
for i in range(N): r("new", to=f"K{i}")
r("input", to="z")
for i in range(N): r("equal", to="c", left="z", right=i); branch("c", f"make{i}")
r("return", value=0)
for i in range(N):
    r("label", name=f"make{i}"); r("new", to="o", fields={"cls": f"K{i}"}); r("jump", label="go")
r("label", name="go")
for i in range(N):
    r("load", to="k", object="o", field="cls")
    r("equal", to="c", left="k", right=f"K{i}"); branch("c", f"is{i}")
r("return", value=0)
for i in range(N): leave(f"is{i}", "o")
```

- Right: seconds. The chain is only 6,000 loads, tests and branches with no merge, and each branch
  narrows just `k` and `o`. README.md says that a repeated load gives a copy of the first. If the
  load is written only once, before the chain, the program takes 0.8 s.
- Seen: "No warnings" after 96 s, and 118 s on another run. Doubling N costs about ten times as
  much. With `--no-learning` it takes 2 s.

**3. Building a list by 1,200 calls of `append` takes 80 s.** That's 2,411 records and 2,401 states.
This one is the least clear, since NOTES.md sets no limit on time. But it does say that README.md
lists the costly shapes, and the nearest one there takes 19 s for 4,000 cells.

```python
N = 1200
r("new", to="h")
for i in range(N): r("new", to="c"); r("call", function="append", args=["h", "c"])
r("return", value=0)
r("function", name="append", params=["h", "c"])
r("label", name="top"); r("load", to="x", object="h", field="next"); branch("x", "on")
r("store", object="h", field="next", value="c"); r("return", value=0)
r("label", name="on"); r("set", to="h", value="x"); r("jump", label="top")
```

- Right: seconds, or else a row in README.md's table.
- Seen: "No warnings" after 80 s. Doubling N costs about ten times as much. It takes 12 s with
  `--no-learning`, and 0.3 s with `--call-depth 0`.

### For the owner to decide
- **A sentinel from the cells' own factory guards nothing.** With `end = cell(null, null)` and
  `h = cell(v, h)`, a correct walk gets two false warnings and exit code 1. The ticket says that any
  object can serve. This is the open question in NOTES.md.
- **A guard in a helper teaches nothing,** as README.md says. A load that `is_null(p)` guards gets a
  false warning. So does `assert c` after `c = p == null` and a branch that shows `p` to be null,
  which README.md doesn't list.
- **Nothing bounds time or memory,** and nothing is printed meanwhile. Two more unlisted shapes:
  - A recursive rewriter of trees, each of whose cases recurses twice and makes a node, takes 12 s
    with 200 cases and 150 s with 400. `--call-depth 1`, which README.md suggests first for many
    calls, makes it slower: 30 s with 200 cases.
  - Reading 20,000 inputs and then branching on each, with no merge, takes 10 s and 2.3 GB.

## 2027-01-09, at 6d439d8
A second look, where the review above didn't. I found no wrong answer, missed warning or panic
either. I found three more shapes that take minutes or gigabytes, and that README.md doesn't list.
NOTES.md sets no limit on time or memory, but it does say that README.md lists the costly shapes.
The times are from four cores, with other runs going on.

### What I tried
- 10,000 random programs against an analyzer of my own, written from the rules, to find needless
  values as well as missing ones. With learning and no depth, every row and count of states was the
  same, with collection and without.
- 59,000 more, of about 150 records, with nested loops, mutual recursion and calls that never
  return, at depths 0 to 2 and with none. Every value and crash of a real run was in the report.
  - Reordering their blocks and functions changed nothing. On a quarter of them, nor did adding up
    to 520 live objects and runs of 60 to 65 narrowed fields, which small programs never have.
  - Against older builds: `--no-learning` gave c492281's report byte for byte, and no prediction
    was worse than d9f7a71's. Those are rules 11 and 12 of NOTES.md.
- Names that resemble numbers, members that are null, UTF-16, and a full or closed output.
- About 40 large shapes, such as lookups, trees, list passes, an interpreter's loop and a record of
  320,000 fields. Eight kinds of program with 100 functions took at most 13 s at depth 1.

### Bugs, worst first
Each script begins with the same four lines as those of the review above.

**1. 1,000 lookups in a list of 1,000 entries take nearly three minutes.** That's 2,013 records and
2,001 states, and the list never changes once it's built.

```python
N = 1000
for i in range(N): r("new", to="h", fields={"key": i, "next": "h"})
for i in range(N): r("call", to="x", function="find", args=["h", i])
r("return", value=0)
r("function", name="find", params=["h", "k"])
r("label", name="top"); branch("h", "on"); r("return", value=None)
r("label", name="on"); r("load", to="a", object="h", field="key")
r("equal", to="c", left="a", right="k"); branch("c", "found")
r("load", to="h", object="h", field="next"); r("jump", label="top")
leave("found", "h")
```

- Right: seconds, or else a row in README.md's table. The nearest row is one walk over ten times as
  many cells, in 18 s.
- Seen: "No warnings" after 163 s, and 0.3 s with `--call-depth 0`. N = 500 takes 20 to 30 s, and
  about the same with `--no-learning` or with `--call-depth 1`, which README.md suggests first.

**2. 2,000 lines that may each add a cell to a doubly linked list take 11 GB.**

```python
N = 2000
r("new", to="h")
r("store", object="h", field="next", value="h"); r("store", object="h", field="prev", value="h")
for i in range(N):
    r("input", to="c"); branch("c", f"skip{i}")
    r("load", to="p", object="h", field="prev"); r("new", to="n", fields={"next": "h", "prev": "p"})
    r("store", object="p", field="next", value="n"); r("store", object="h", field="prev", value="n")
    r("label", name=f"skip{i}")
r("return", value=0)
```

- Right: something near README.md's row for "4,000 lines that may each add a cell to one list",
  which is 19 s and 170 MB, or else a row of its own. No row there is above 3 GB.
- Seen: "No warnings" after 41 to 66 s, with a peak of 10.9 GB, even with `--no-comparison`.
  N = 1,000 takes 1.5 GB. At that rate 3,000 needs over 30 GB, which I didn't run.

**3. The comparison turns 0.1 s into 72 s, for 5,000 loops that each copy a list.**

```python
N = 5000
r("label", name="read"); r("input", to="n")
r("new", to="h", fields={"item": "n", "next": "h"}); branch("n", "read")
for i in range(N):
    r("set", to="o", value=None); r("label", name=f"top{i}")
    r("equal", to="c", left="h", right=None); branch("c", f"end{i}")
    r("load", to="v", object="h", field="item"); r("new", to="o", fields={"item": "v", "next": "o"})
    r("load", to="h", object="h", field="next"); r("jump", label=f"top{i}")
    r("label", name=f"end{i}"); r("set", to="h", value="o")
r("return", value="h")
```

- Right: seconds. README.md gives 6 s for "30,000 loops that each make an object", and four times
  as much for each doubling. Its only word on what `--no-comparison` saves is "about halves".
- Seen: "No warnings" after 72 s, and 0.1 s with `--no-comparison`. N = 2,500 takes 10 s.

### For the owner to decide
- **With nine tags, a test for one of them no longer guards the other side.** Say that `e` is from
  one of nine lines, with tags 1 to 9, and all but the first have a `size`. After `t = e.tag`, where
  `t == 1` gives 0, `e.size + 1` gets a false warning and exit code 1. With eight tags there's none.
  It follows from the rules, since `t` is then any integer but 0. But syntax trees often have nine
  kinds of node, and README.md doesn't list this among the guards that teach nothing.
- **The exception to "a few seconds" covers a plain search.** Take a list whose end is an object
  that points to itself and has no `v`. An unrolled search repeats `t = h.v`, `c = t == key`, a
  branch to a return of its own, and `h = h.next`. Each match shows that no earlier `h` was the end,
  so NOTES.md excuses it. 25,000 steps take 249 s, or 0.5 s if the end has an input in `v` too.
- **The "without collection" rows can make a report of gigabytes.** Repeat `v = new(n: i)`,
  `b = box(v)`, `x = b.item` and `n = x.n` 16,000 times, with the factory in examples/. The report
  is 3.5 GB, and takes 4.4 GB of memory. With `--no-comparison` it's 4 MB. README.md doesn't say
  that a report can be so large.
