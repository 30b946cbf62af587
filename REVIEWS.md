# Reviews

## 2027-01-09, at a7f1f17
I found no wrong answer, missed warning or panic. I found three shapes that take minutes, and that
README.md doesn't list. The times are from four cores, with other runs going on.

### What I tried
- 76,000 random programs against an interpreter of my own, with and without learning, at each depth
  up to the longest chain. They had recursion, sentinels, tags, repeats and the extreme integers.
  Rules 1, 2, 6, 7 and 9 of NOTES.md held, and no larger depth gave a worse prediction.
- On 3,000 more: a limit of exactly the states needed, one fewer, and `--no-comparison`.
- Sentinels held in a field, passed through a recursion, made in a loop, and known only afterward.
- Odd records: a byte order mark, CR LF, escaped and repeated members, odd names and numbers, deep
  nesting and a cut record. Also odd options, a link, a folder, a pipe and the report as input.
- About 15 large shapes, each at doubling sizes.

### Bugs, worst first
Each input is printed by a Python script that begins with these lines:

```python
import json
def r(op, **m): print(json.dumps({"op": op, **m}))
def branch(c, label): r("branch", label=label, **{"if": c})
def leave(label, value): r("label", name=label); r("return", value=value)
```

**1. 100,000 tests and branches with no merge take four minutes.** This is an unrolled loop that
checks each index against a length `n`, and stops when it has done `n` steps.

```python
N = 25000
r("input", to="n")
for i in range(1, N + 1):
    r("input", to="x"); r("less", to="c", left="x", right="n"); branch("c", f"ok{i}")
    r("return", value=None); r("label", name=f"ok{i}")
    r("equal", to="c", left="n", right=i); branch("c", f"done{i}")
r("return", value=None)
for i in range(1, N + 1): leave(f"done{i}", "n")
```

- Right: "a few seconds at most", by the last rule in NOTES.md. Its exception doesn't apply, since
  no branch narrows an earlier `x`. With `n` at 1 or more, `x < n` leaves `x` as any integer.
- Seen: "No warnings" after 235 s, and 286 s on another run. N = 5,000 takes 5 s. With
  `--no-learning`, the full size takes 0.3 s.

**2. A chain of 2,000 class tests takes a minute and a half or more.** Each test loads the object's
class, and compares it with a class object, which is a sentinel.

```python
N = 2000
for i in range(N): r("new", to=f"K{i}")
r("input", to="z")
for i in range(N): r("equal", to="c", left="z", right=i); branch("c", f"make{i}")
r("return", value=0)
for i in range(N):
    r("label", name=f"make{i}"); r("new", to="o", fields={"cls": f"K{i}"}); r("jump", label="go")
r("label", name="go")
for i in range(N):
    r("load", to="k", object="o", field="cls")
    r("equal", to="c", left="k", right=f"K{i}"); branch("c", f"is{i}")
r("return", value=0)
for i in range(N): leave(f"is{i}", "o")
```

- Right: seconds. The chain is only 6,000 loads, tests and branches with no merge, and each branch
  narrows just `k` and `o`. README.md says that a repeated load gives a copy of the first. If the
  load is written only once, before the chain, the program takes 0.8 s.
- Seen: "No warnings" after 96 s, and 118 s on another run. Doubling N costs about ten times as
  much. With `--no-learning` it takes 2 s.

**3. Building a list by 1,200 calls of `append` takes 80 s.** That's 2,411 records and 2,401 states.
This one is the least clear, since NOTES.md sets no limit on time. But it does say that README.md
lists the costly shapes, and the nearest one there takes 19 s for 4,000 cells.

```python
N = 1200
r("new", to="h")
for i in range(N): r("new", to="c"); r("call", function="append", args=["h", "c"])
r("return", value=0)
r("function", name="append", params=["h", "c"])
r("label", name="top"); r("load", to="x", object="h", field="next"); branch("x", "on")
r("store", object="h", field="next", value="c"); r("return", value=0)
r("label", name="on"); r("set", to="h", value="x"); r("jump", label="top")
```

- Right: seconds, or else a row in README.md's table.
- Seen: "No warnings" after 80 s. Doubling N costs about ten times as much. It takes 12 s with
  `--no-learning`, and 0.3 s with `--call-depth 0`.

### For the owner to decide
- **A sentinel from the cells' own factory guards nothing.** With `end = cell(null, null)` and
  `h = cell(v, h)`, a correct walk gets two false warnings and exit code 1. The ticket says that any
  object can serve. This is the open question in NOTES.md.
- **A guard in a helper teaches nothing,** as README.md says. A load that `is_null(p)` guards gets a
  false warning. So does `assert c` after `c = p == null` and a branch that shows `p` to be null,
  which README.md doesn't list.
- **Nothing bounds time or memory,** and nothing is printed meanwhile. Two more unlisted shapes:
  - A recursive rewriter of trees, each of whose cases recurses twice and makes a node, takes 12 s
    with 200 cases and 150 s with 400. `--call-depth 1`, which README.md suggests first for many
    calls, makes it slower: 30 s with 200 cases.
  - Reading 20,000 inputs and then branching on each, with no merge, takes 10 s and 2.3 GB.
