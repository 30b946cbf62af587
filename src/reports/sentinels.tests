// Whole reports that show what sentinels teach.
import server/scenarios { CommandResult, run_command }
import ../main { with_tool }
import ../shorthand

const boxed_sentinel: List<Text> = [
  "o = new",
  "b = new item:o",
  "t = load item b",
  "c = equal t o",
  "assert c",
  "return 0",
]

test "a sentinel that was loaded from a field equals itself" with scenarios {
  input = shorthand.to_json(boxed_sentinel)
  with_tool(() => {
    expect run_command("", input: input) == CommandResult {
      stdout: """
         line  instruction            possible values
            1  o = new()              -> o \{object@1}
            2  b = new(item: o)       o \{object@1} -> b \{object@2}
            3  t = b.item             b \{object@2} -> t \{object@1}
            4  c = t == o             t \{object@1} o \{object@1} -> c \{1}
            5  assert c               c \{1}
            6  return 0               reached

        No warnings: no run of this program can go wrong.

        False warnings that collection eliminated: 0

        Stored states: 1 (1 without collection)

        """,
    }
  })
}

test "without learning, no object is a sentinel" with scenarios {
  input = shorthand.to_json(boxed_sentinel)
  with_tool(() => {
    expect run_command("--no-learning", input: input) == CommandResult {
      exit_code: 1,
      stdout: """
         line  instruction            possible values
            1  o = new()              -> o \{object@1}
            2  b = new(item: o)       o \{object@1} -> b \{object@2}
            3  t = b.item             b \{object@2} -> t \{object@1}
            4  c = t == o             t \{object@1} o \{object@1} -> c \{0, 1}
            5  assert c               c \{0, 1}
            6  return 0               reached

        Warnings: 1
          line 5: c may be 0 or null, which fails the assertion

        False warnings that collection eliminated: 0

        Stored states: 1 (1 without collection)

        """,
    }
  })
}

test "a ring's head guards a walk, through a negated test" with scenarios {
  input = shorthand.to_json([
    "head = new",
    "store next head head",
    "label top",
    "v = input",
    "t = load next head",
    "n = new v:v next:t",
    "store next head n",
    "g = input",
    "branch top g",
    "s = set 0",
    "p = load next head",
    "label walk",
    "c = equal head p",
    "c = equal c 0",
    "branch body c",
    "return p",
    "label body",
    "v = load v p",
    "s = add s v",
    "p = load next p",
    "jump walk",
  ])

  with_tool(() => {
    expect run_command("", input: input) == CommandResult {
      stdout: """
         line  instruction             possible values
            1  head = new()            -> head \{object@1}
            2  head.next = head        head \{object@1}
            4  v = input               -> v \{any integer}
            5  t = head.next           head \{object@1} -> t \{object@1, object@6}
            6  n = new(v: v, next: t)  v \{any integer} t \{object@1, object@6} -> n \{object@6}
            7  head.next = n           head \{object@1} n \{object@6}
            8  g = input               -> g \{any integer}
            9  if g jump to 4          g \{any integer}
           10  s = 0                   -> s \{0}
           11  p = head.next           head \{object@1} -> p \{object@6}
           13  c = head == p           head \{object@1} p \{object@1, object@6} -> c \{0, 1}
           14  c = c == 0              c \{0, 1} -> c \{0, 1}
           15  if c jump to 18         c \{0, 1}
           16  return p                p \{object@1}
           18  v = p.v                 p \{object@6} -> v \{any integer}
           19  s = s + v               s \{any integer} v \{any integer} -> s \{any integer}
           20  p = p.next              p \{object@6} -> p \{object@1, object@6}
           21  jump to 13              reached

        No warnings: no run of this program can go wrong.

        False warnings that collection eliminated: 0

        Stored states: 3 (3 without collection)

        """,
    }
  })
}

test "a sentinel that was passed to a shared callee guards an integer" with scenarios {
  input = shorthand.to_json([
    "missing = new",
    "k = input",
    "r = set missing",
    "branch go k",
    "r = set 5",
    "label go",
    "x = call bump r missing",
    "return x",
    "function bump r m",
    "c = equal m r",
    "branch out c",
    "x = add r 1",
    "return x",
    "label out",
    "return 0",
  ])

  with_tool(() => {
    expect run_command("--call-depth 0", input: input) == CommandResult {
      stdout: """
         line  instruction            possible values
            1  missing = new()        -> missing \{object@1}
            2  k = input              -> k \{any integer}
            3  r = missing            missing \{object@1} -> r \{object@1}
            4  if k jump to 7         k \{any integer}
            5  r = 5                  -> r \{5}
            7  x = bump(r, missing)   r \{5, object@1} missing \{object@1} -> x \{0, 6}
            8  return x               x \{0, 6}

            9  function bump(r, m)
           10  c = m == r             m \{object@1} r \{5, object@1} -> c \{0, 1}
           11  if c jump to 15        c \{0, 1}
           12  x = r + 1              r \{5} -> x \{6}
           13  return x               x \{6}
           15  return 0               reached

        No warnings: no run of this program can go wrong.

        False warnings that collection eliminated: 0

        Stored states: 4 (4 without collection)

        """,
    }
  })
}

test "two sentinels are taken out of a tested field, in turn" with scenarios {
  input = shorthand.to_json([
    "empty = new",
    "gone = new",
    "s = new item:empty",
    "g = input",
    "branch look g",
    "store item s gone",
    "g = input",
    "branch look g",
    "store item s 7",
    "label look",
    "t = load item s",
    "c = equal t empty",
    "branch out c",
    "c = equal t gone",
    "branch out c",
    "g = input",
    "branch use g",
    "print g",
    "label use",
    "t = load item s",
    "x = mul t 2",
    "return x",
    "label out",
    "return t",
  ])

  with_tool(() => {
    expect run_command("--no-comparison", input: input) == CommandResult {
      stdout: """
         line  instruction            possible values
            1  empty = new()          -> empty \{object@1}
            2  gone = new()           -> gone \{object@2}
            3  s = new(item: empty)   empty \{object@1} -> s \{object@3}
            4  g = input              -> g \{any integer}
            5  if g jump to 11        g \{any integer}
            6  s.item = gone          s \{object@3} gone \{object@2}
            7  g = input              -> g \{any integer}
            8  if g jump to 11        g \{any integer}
            9  s.item = 7             s \{object@3}
           11  t = s.item             s \{object@3} -> t \{7, object@1, object@2}
           12  c = t == empty         t \{7, object@1, object@2} empty \{object@1} -> c \{0, 1}
           13  if c jump to 24        c \{0, 1}
           14  c = t == gone          t \{7, object@2} gone \{object@2} -> c \{0, 1}
           15  if c jump to 24        c \{0, 1}
           16  g = input              -> g \{any integer}
           17  if g jump to 20        g \{any integer}
           18  print g                g \{0}
           20  t = s.item             s \{object@3} -> t \{7}
           21  x = t * 2              t \{7} -> x \{14}
           22  return x               x \{14}
           24  return t               t \{object@1, object@2}

        No warnings: no run of this program can go wrong.

        False warnings that collection eliminated: not compared

        Stored states: 4

        """,
    }
  })
}

test "an operand that may be a sentinel or null rules out neither" with scenarios {
  input = shorthand.to_json([
    "end = new",
    "g = input",
    "branch a g",
    "p = new v:1",
    "jump b",
    "label a",
    "p = set end",
    "label b",
    "g = input",
    "branch c g",
    "end = set null",
    "label c",
    "c = equal p end",
    "branch out c",
    "v = load v p",
    "v = add v 1",
    "return v",
    "label out",
    "return p",
  ])

  with_tool(() => {
    expect run_command("", input: input) == CommandResult {
      exit_code: 1,
      stdout: """
         line  instruction            possible values
            1  end = new()            -> end \{object@1}
            2  g = input              -> g \{any integer}
            3  if g jump to 7         g \{any integer}
            4  p = new(v: 1)          -> p \{object@4}
            5  jump to 9              reached
            7  p = end                end \{object@1} -> p \{object@1}
            9  g = input              -> g \{any integer}
           10  if g jump to 13        g \{any integer}
           11  end = null             -> end \{null}
           13  c = p == end           p \{object@1, object@4} end \{null, object@1} -> c \{0, 1}
           14  if c jump to 19        c \{0, 1}
           15  v = p.v                p \{object@1, object@4} -> v \{null, 1}
           16  v = v + 1              v \{null, 1} -> v \{2}
           17  return v               v \{2}
           19  return p               p \{object@1}

        Warnings: 1
          line 16: v may be null, but an integer is needed

        False warnings that collection eliminated: 0

        Stored states: 3 (3 without collection)

        """,
    }
  })
}

test "a sentinel that's known later guards, but a branch leaves an earlier result" with scenarios {
  input = shorthand.to_json([
    "end = new",
    "cell = new v:1",
    "p = set end",
    "q = set end",
    "g = input",
    "branch a g",
    "p = set cell",
    "label a",
    "g = input",
    "branch b g",
    "q = set cell",
    "label b",
    "g = input",
    "branch z g",
    "r = set cell",
    "label z",
    "c = equal p q",
    "branch out c",
    "c = equal q end",
    "branch on c",
    "print p",
    "return 0",
    "label on",
    "x = load v p",
    "c = equal r null",
    "branch out r",
    "assert c",
    "return x",
    "label out",
    "return 0",
  ])

  with_tool(() => {
    expect run_command("", input: input) == CommandResult {
      exit_code: 1,
      stdout: """
         line  instruction            possible values
            1  end = new()            -> end \{object@1}
            2  cell = new(v: 1)       -> cell \{object@2}
            3  p = end                end \{object@1} -> p \{object@1}
            4  q = end                end \{object@1} -> q \{object@1}
            5  g = input              -> g \{any integer}
            6  if g jump to 9         g \{any integer}
            7  p = cell               cell \{object@2} -> p \{object@2}
            9  g = input              -> g \{any integer}
           10  if g jump to 13        g \{any integer}
           11  q = cell               cell \{object@2} -> q \{object@2}
           13  g = input              -> g \{any integer}
           14  if g jump to 17        g \{any integer}
           15  r = cell               cell \{object@2} -> r \{object@2}
           17  c = p == q             p \{object@1, object@2} q \{object@1, object@2} -> c \{0, 1}
           18  if c jump to 30        c \{0, 1}
           19  c = q == end           q \{object@1, object@2} end \{object@1} -> c \{0, 1}
           20  if c jump to 24        c \{0, 1}
           21  print p                p \{object@1}
           22  return 0               reached
           24  x = p.v                p \{object@2} -> x \{1}
           25  c = r == null          r \{null, object@2} -> c \{0, 1}
           26  if r jump to 30        r \{null, object@2}
           27  assert c               c \{0, 1}
           28  return x               x \{1}
           30  return 0               reached

        Warnings: 1
          line 27: c may be 0 or null, which fails the assertion

        False warnings that collection eliminated: 0

        Stored states: 5 (5 without collection)

        """,
    }
  })
}

test "a chain of class tests tells each object by its class" with scenarios {
  input = shorthand.to_json([
    "K0 = new", "K1 = new", "K2 = new", "z = input", "c = equal z 0", "branch make0 c",
    "c = equal z 1", "branch make1 c", "c = equal z 2", "branch make2 c", "return 0", "label make0",
    "o = new cls:K0", "jump go", "label make1", "o = new cls:K1", "jump go", "label make2",
    "o = new cls:K2", "jump go", "label go", "k = load cls o", "c = equal k K0", "branch is0 c",
    "k = load cls o", "c = equal k K1", "branch is1 c", "k = load cls o", "c = equal k K2",
    "branch is2 c", "return 0", "label is0", "return o", "label is1", "return o", "label is2",
    "return o",
  ])

  with_tool(() => {
    expect run_command("", input: input) == CommandResult {
      stdout: """
         line  instruction            possible values
            1  K0 = new()             -> K0 \{object@1}
            2  K1 = new()             -> K1 \{object@2}
            3  K2 = new()             -> K2 \{object@3}
            4  z = input              -> z \{any integer}
            5  c = z == 0             z \{any integer} -> c \{0, 1}
            6  if c jump to 13        c \{0, 1}
            7  c = z == 1             z \{any integer but 0} -> c \{0, 1}
            8  if c jump to 16        c \{0, 1}
            9  c = z == 2             z \{any integer but 0} -> c \{0, 1}
           10  if c jump to 19        c \{0, 1}
           11  return 0               reached
           13  o = new(cls: K0)       K0 \{object@1} -> o \{object@13}
           14  jump to 22             reached
           16  o = new(cls: K1)       K1 \{object@2} -> o \{object@16}
           17  jump to 22             reached
           19  o = new(cls: K2)       K2 \{object@3} -> o \{object@19}
           20  jump to 22             reached
           22  k = o.cls              o \{object@13, object@16, object@19} -> k \{object@1, object@2, object@3}
           23  c = k == K0            k \{object@1, object@2, object@3} K0 \{object@1} -> c \{0, 1}
           24  if c jump to 33        c \{0, 1}
           25  k = o.cls              o \{object@16, object@19} -> k \{object@2, object@3}
           26  c = k == K1            k \{object@2, object@3} K1 \{object@2} -> c \{0, 1}
           27  if c jump to 35        c \{0, 1}
           28  k = o.cls              o \{object@19} -> k \{object@3}
           29  c = k == K2            k \{object@3} K2 \{object@3} -> c \{1}
           30  if c jump to 37        c \{1}
           31  return 0               unreachable
           33  return o               o \{object@13}
           35  return o               o \{object@16}
           37  return o               o \{object@19}

        No warnings: no run of this program can go wrong.

        False warnings that collection eliminated: 0

        Stored states: 2 (2 without collection)

        """,
    }
  })
}
