// Whole reports that show what copies, comparisons and loads teach.
import server/scenarios { CommandResult, run_command }
import ../main { with_tool }
import ../shorthand

const negated_test: List<Text> = [
  "n = input",
  "branch skip n",
  "p = new v:1",
  "label skip",
  "q = set p",
  "c = equal q null",
  "c = equal c 0",
  "branch use c",
  "return p",
  "label use",
  "x = load v p",
  "return x",
]

test "a negated test of a copy guards the original" with scenarios {
  with_tool(() => {
    expect run_command("", input: shorthand.to_json(negated_test)) == CommandResult {
      stdout: """
         line  instruction            possible values
            1  n = input              -> n \{any integer}
            2  if n jump to 5         n \{any integer}
            3  p = new(v: 1)          -> p \{object@3}
            5  q = p                  p \{null, object@3} -> q \{null, object@3}
            6  c = q == null          q \{null, object@3} -> c \{0, 1}
            7  c = c == 0             c \{0, 1} -> c \{0, 1}
            8  if c jump to 11        c \{0, 1}
            9  return p               p \{null}
           11  x = p.v                p \{object@3} -> x \{1}
           12  return x               x \{1}

        No warnings: no run of this program can go wrong.

        False warnings that collection eliminated: 0

        Stored states: 2 (2 without collection)

        """,
    }
  })
}

test "without learning, a branch narrows only its own operand" with scenarios {
  with_tool(() => {
    expect run_command("--no-learning", input: shorthand.to_json(negated_test)) == CommandResult {
      exit_code: 1,
      stdout: """
         line  instruction            possible values
            1  n = input              -> n \{any integer}
            2  if n jump to 5         n \{any integer}
            3  p = new(v: 1)          -> p \{object@3}
            5  q = p                  p \{null, object@3} -> q \{null, object@3}
            6  c = q == null          q \{null, object@3} -> c \{0, 1}
            7  c = c == 0             c \{0, 1} -> c \{0, 1}
            8  if c jump to 11        c \{0, 1}
            9  return p               p \{null, object@3}
           11  x = p.v                p \{null, object@3} -> x \{1}
           12  return x               x \{1}

        Warnings: 1
          line 11: p may be null, but an object is needed

        False warnings that collection eliminated: 0

        Stored states: 2 (2 without collection)

        """,
    }
  })
}

test "--no-learning works with the other options" with scenarios {
  input = shorthand.to_json(negated_test)
  options = "--call-depth 0 --no-comparison --max-states 2"
  with_tool(() => {
    expect run_command(options, input: input).exit_code == 0
    result = run_command("{options} --no-learning", input: input)
    expect result.exit_code == 1
    expect result.stdout.ends_with("eliminated: not compared\n\nStored states: 2\n")
  })
}

test "a tested field stays narrowed through merges and calls" with scenarios {
  input = shorthand.to_json([
    "o = new",
    "label top",
    "t = load cache o",
    "branch ready t",
    "t = new v:3",
    "store cache o t",
    "label ready",
    "x = call read o",
    "g = input",
    "branch top g",
    "return x",
    "function read o",
    "t = load cache o",
    "x = load v t",
    "return x",
  ])

  with_tool(() => {
    expect run_command("--call-depth 1", input: input) == CommandResult {
      stdout: """
         line  instruction            possible values
            1  o = new()              -> o \{object@1}
            3  t = o.cache            o \{object@1} -> t \{null, object@5}
            4  if t jump to 8         t \{null, object@5}
            5  t = new(v: 3)          -> t \{object@5}
            6  o.cache = t            o \{object@1} t \{object@5}
            8  x = read(o)            o \{object@1} -> x \{3}
            9  g = input              -> g \{any integer}
           10  if g jump to 3         g \{any integer}
           11  return x               x \{3}

           12  function read(o)
           13  t = o.cache            o \{object@1} -> t \{object@5}
           14  x = t.v                t \{object@5} -> x \{3}
           15  return x               x \{3}

        No warnings: no run of this program can go wrong.

        False warnings that collection eliminated: 0

        Stored states: 5 (5 without collection)

        """,
    }
  })
}

test "what's remembered is about values, and a write stops it from applying to the field"
    with scenarios {
  input = shorthand.to_json([
    "o = new",
    "g = input",
    "branch skip g",
    "store n o 2",
    "label skip",
    "t = load n o",
    "u = set t",
    "c = equal t null",
    "t = input",
    "store n o null",
    "branch out c",
    "print u",
    "print t",
    "u = load n o",
    "u = add u 1",
    "label out",
    "return 0",
  ])

  with_tool(() => {
    expect run_command("", input: input) == CommandResult {
      exit_code: 1,
      stdout: """
         line  instruction            possible values
            1  o = new()              -> o \{object@1}
            2  g = input              -> g \{any integer}
            3  if g jump to 6         g \{any integer}
            4  o.n = 2                o \{object@1}
            6  t = o.n                o \{object@1} -> t \{null, 2}
            7  u = t                  t \{null, 2} -> u \{null, 2}
            8  c = t == null          t \{null, 2} -> c \{0, 1}
            9  t = input              -> t \{any integer}
           10  o.n = null             o \{object@1}
           11  if c jump to 17        c \{0, 1}
           12  print u                u \{2}
           13  print t                t \{any integer}
           14  u = o.n                o \{object@1} -> u \{null}
           15  u = u + 1              u \{null} -> u \{}
           17  return 0               reached

        Warnings: 1
          line 15: u may be null, but an integer is needed

        False warnings that collection eliminated: 0

        Stored states: 3 (3 without collection)

        """,
    }
  })
}

test "a test of a collected object says nothing about the next one from its line" with scenarios {
  input = shorthand.to_json([
    "n = set 0",
    "o = new v:0",
    "label top",
    "t = load v o",
    "o = new v:n",
    "branch some t",
    "jump next",
    "label some",
    "x = load v o",
    "y = div 6 x",
    "label next",
    "n = input",
    "g = input",
    "branch top g",
    "return 0",
  ])

  with_tool(() => {
    expect run_command("", input: input) == CommandResult {
      exit_code: 1,
      stdout: """
         line  instruction            possible values
            1  n = 0                  -> n \{0}
            2  o = new(v: 0)          -> o \{object@2}
            4  t = o.v                o \{object@2, object@5} -> t \{any integer}
            5  o = new(v: n)          n \{any integer} -> o \{object@5}
            6  if t jump to 9         t \{any integer}
            7  jump to 12             reached
            9  x = o.v                o \{object@5} -> x \{any integer}
           10  y = 6 / x              x \{any integer} -> y \{any integer}
           12  n = input              -> n \{any integer}
           13  g = input              -> g \{any integer}
           14  if g jump to 4         g \{any integer}
           15  return 0               reached

        Warnings: 1
          line 10: x may be 0, which can't be a divisor

        False warnings that collection eliminated: 0

        Stored states: 3 (3 without collection)

        """,
    }
  })
}

test "comparisons bound a short loop, rule out a zero and are repeated" with scenarios {
  input = shorthand.to_json([
    "i = set 1",
    "label top",
    "x = div 60 i",
    "i = add i 1",
    "c = less i 4",
    "branch top c",
    "n = input",
    "c = less 0 n",
    "assert c",
    "x = div i n",
    "ok = less 0 n",
    "assert ok",
    "c = equal n i",
    "branch same c",
    "return n",
    "label same",
    "return n",
  ])

  with_tool(() => {
    expect run_command("", input: input) == CommandResult {
      exit_code: 1,
      stdout: """
         line  instruction            possible values
            1  i = 1                  -> i \{1}
            3  x = 60 / i             i \{1, 2, 3} -> x \{20, 30, 60}
            4  i = i + 1              i \{1, 2, 3} -> i \{2, 3, 4}
            5  c = i < 4              i \{2, 3, 4} -> c \{0, 1}
            6  if c jump to 3         c \{0, 1}
            7  n = input              -> n \{any integer}
            8  c = 0 < n              n \{any integer} -> c \{0, 1}
            9  assert c               c \{0, 1}
           10  x = i / n              i \{4} n \{any integer but 0} -> x \{any integer}
           11  ok = 0 < n             n \{any integer but 0} -> ok \{1}
           12  assert ok              ok \{1}
           13  c = n == i             n \{any integer but 0} i \{4} -> c \{0, 1}
           14  if c jump to 17        c \{0, 1}
           15  return n               n \{any integer but 0}
           17  return n               n \{4}

        Warnings: 1
          line 9: c may be 0 or null, which fails the assertion

        False warnings that collection eliminated: 0

        Stored states: 2 (2 without collection)

        """,
    }
  })
}

test "a tag picks the object, and a repeat narrows an earlier load" with scenarios {
  input = shorthand.to_json([
    "g = input",
    "branch pair g",
    "e = new tag:1 v:5",
    "jump got",
    "label pair",
    "k = new v:1",
    "e = new tag:2 left:k",
    "label got",
    "early = load v e",
    "t = load tag e",
    "c = equal t 1",
    "branch num c",
    "k = load left e",
    "x = load v k",
    "return x",
    "label num",
    "x = load v e",
    "x = add x 1",
    "return early",
  ])

  with_tool(() => {
    expect run_command("", input: input) == CommandResult {
      stdout: """
         line  instruction               possible values
            1  g = input                 -> g \{any integer}
            2  if g jump to 6            g \{any integer}
            3  e = new(tag: 1, v: 5)     -> e \{object@3}
            4  jump to 9                 reached
            6  k = new(v: 1)             -> k \{object@6}
            7  e = new(tag: 2, left: k)  k \{object@6} -> e \{object@7}
            9  early = e.v               e \{object@3, object@7} -> early \{null, 5}
           10  t = e.tag                 e \{object@3, object@7} -> t \{1, 2}
           11  c = t == 1                t \{1, 2} -> c \{0, 1}
           12  if c jump to 17           c \{0, 1}
           13  k = e.left                e \{object@7} -> k \{object@6}
           14  x = k.v                   k \{object@6} -> x \{1}
           15  return x                  x \{1}
           17  x = e.v                   e \{object@3} -> x \{5}
           18  x = x + 1                 x \{5} -> x \{6}
           19  return early              early \{5}

        No warnings: no run of this program can go wrong.

        False warnings that collection eliminated: 0

        Stored states: 2 (2 without collection)

        """,
    }
  })
}

test "a repeated load is a copy, even from one of many objects" with scenarios {
  input = shorthand.to_json([
    "label top",
    "h = new next:h",
    "g = input",
    "branch top g",
    "label walk",
    "t = load next h",
    "c = equal t null",
    "branch out c",
    "h = load next h",
    "jump walk",
    "label out",
    "t = load next h",
    "return t",
  ])

  with_tool(() => {
    expect run_command("", input: input) == CommandResult {
      stdout: """
         line  instruction            possible values
            2  h = new(next: h)       h \{null, object@2} -> h \{object@2}
            3  g = input              -> g \{any integer}
            4  if g jump to 2         g \{any integer}
            6  t = h.next             h \{object@2} -> t \{null, object@2}
            7  c = t == null          t \{null, object@2} -> c \{0, 1}
            8  if c jump to 12        c \{0, 1}
            9  h = h.next             h \{object@2} -> h \{object@2}
           10  jump to 6              reached
           12  t = h.next             h \{object@2} -> t \{null}
           13  return t               t \{null}

        No warnings: no run of this program can go wrong.

        False warnings that collection eliminated: 0

        Stored states: 2 (2 without collection)

        """,
    }
  })
}

test "an unrolled loop leaves with each index" with scenarios {
  input = shorthand.to_json([
    "n = input", "x = input", "c = less x n", "branch ok1 c", "return null", "label ok1",
    "c = equal n 1", "branch done1 c", "x = input", "c = less x n", "branch ok2 c", "return null",
    "label ok2", "c = equal n 2", "branch done2 c", "x = input", "c = less x n", "branch ok3 c",
    "return null", "label ok3", "c = equal n 3", "branch done3 c", "return null", "label done1",
    "return n", "label done2", "return n", "label done3", "return n",
  ])

  with_tool(() => {
    expect run_command("", input: input) == CommandResult {
      stdout: """
         line  instruction            possible values
            1  n = input              -> n \{any integer}
            2  x = input              -> x \{any integer}
            3  c = x < n              x \{any integer} n \{any integer} -> c \{0, 1}
            4  if c jump to 7         c \{0, 1}
            5  return null            reached
            7  c = n == 1             n \{any integer} -> c \{0, 1}
            8  if c jump to 25        c \{0, 1}
            9  x = input              -> x \{any integer}
           10  c = x < n              x \{any integer} n \{any integer} -> c \{0, 1}
           11  if c jump to 14        c \{0, 1}
           12  return null            reached
           14  c = n == 2             n \{any integer} -> c \{0, 1}
           15  if c jump to 27        c \{0, 1}
           16  x = input              -> x \{any integer}
           17  c = x < n              x \{any integer} n \{any integer} -> c \{0, 1}
           18  if c jump to 21        c \{0, 1}
           19  return null            reached
           21  c = n == 3             n \{any integer} -> c \{0, 1}
           22  if c jump to 29        c \{0, 1}
           23  return null            reached
           25  return n               n \{1}
           27  return n               n \{2}
           29  return n               n \{3}

        No warnings: no run of this program can go wrong.

        False warnings that collection eliminated: 0

        Stored states: 1 (1 without collection)

        """,
    }
  })
}
