// Whole reports for programs that build lists and walk down them.
import server/scenarios { CommandResult, run_command }
import ../main { row, with_tool }
import ../shorthand

test "each cell of a doubly linked list may follow any earlier one" with scenarios {
  input = shorthand.to_json([
    "h = new",
    "store next h h",
    "store prev h h",
    "c = input",
    "branch skip0 c",
    "p = load prev h",
    "n = new next:h prev:p",
    "store next p n",
    "store prev h n",
    "label skip0",
    "c = input",
    "branch skip1 c",
    "p = load prev h",
    "n = new next:h prev:p",
    "store next p n",
    "store prev h n",
    "label skip1",
    "c = input",
    "branch skip2 c",
    "p = load prev h",
    "n = new next:h prev:p",
    "store next p n",
    "store prev h n",
    "label skip2",
    "return 0",
  ])

  with_tool(() => {
    expect run_command("", input: input) == CommandResult {
      stdout: """
         line  instruction                possible values
            1  h = new()                  -> h \{object@1}
            2  h.next = h                 h \{object@1}
            3  h.prev = h                 h \{object@1}
            4  c = input                  -> c \{any integer}
            5  if c jump to 11            c \{any integer}
            6  p = h.prev                 h \{object@1} -> p \{object@1}
            7  n = new(next: h, prev: p)  h \{object@1} p \{object@1} -> n \{object@7}
            8  p.next = n                 p \{object@1} n \{object@7}
            9  h.prev = n                 h \{object@1} n \{object@7}
           11  c = input                  -> c \{any integer}
           12  if c jump to 18            c \{any integer}
           13  p = h.prev                 h \{object@1} -> p \{object@1, object@7}
           14  n = new(next: h, prev: p)  h \{object@1} p \{object@1, object@7} -> n \{object@14}
           15  p.next = n                 p \{object@1, object@7} n \{object@14}
           16  h.prev = n                 h \{object@1} n \{object@14}
           18  c = input                  -> c \{any integer}
           19  if c jump to 25            c \{any integer}
           20  p = h.prev                 h \{object@1} -> p \{object@1, object@7, object@14}
           21  n = new(next: h, prev: p)  h \{object@1} p \{object@1, object@7, object@14} -> n \{object@21}
           22  p.next = n                 p \{object@1, object@7, object@14} n \{object@21}
           23  h.prev = n                 h \{object@1} n \{object@21}
           25  return 0                   reached

        No warnings: no run of this program can go wrong.

        False warnings that collection eliminated: 0

        Stored states: 4 (4 without collection)

        """,
    }
  })
}

test "each lookup walks the list as far as its key" with scenarios {
  input = shorthand.to_json([
    "h = new key:0 next:h",
    "h = new key:1 next:h",
    "h = new key:2 next:h",
    "x = call find h 0",
    "x = call find h 1",
    "x = call find h 2",
    "return 0",
    "function find h k",
    "label top",
    "branch on h",
    "return null",
    "label on",
    "a = load key h",
    "c = equal a k",
    "branch found c",
    "h = load next h",
    "jump top",
    "label found",
    "return h",
  ])

  with_tool(() => {
    expect run_command("", input: input) == CommandResult {
      stdout: """
         line  instruction               possible values
            1  h = new(key: 0, next: h)  h \{null} -> h \{object@1}
            2  h = new(key: 1, next: h)  h \{object@1} -> h \{object@2}
            3  h = new(key: 2, next: h)  h \{object@2} -> h \{object@3}
            4  x = find(h, 0)            h \{object@3} -> x \{object@1}
            5  x = find(h, 1)            h \{object@3} -> x \{object@2}
            6  x = find(h, 2)            h \{object@3} -> x \{object@3}
            7  return 0                  reached

            8  function find(h, k)
           10  if h jump to 13           h \{object@1, object@2, object@3}
           11  return null               unreachable
           13  a = h.key                 h \{object@1, object@2, object@3} -> a \{0, 1, 2}
           14  c = a == k                a \{0, 1, 2} k \{0, 1, 2} -> c \{0, 1}
           15  if c jump to 19           c \{0, 1}
           16  h = h.next                h \{object@2, object@3} -> h \{object@1, object@2}
           17  jump to 10                reached
           19  return h                  h \{object@1, object@2, object@3}

        No warnings: no run of this program can go wrong.

        False warnings that collection eliminated: 0

        Stored states: 7 (7 without collection)

        """,
    }
  })
}

// The objects from these lines and all those between, as a report lists them.
fn objects(first: Int, last: Int) -> Text {
  List.filled_by(last - first + 1, i => "object@{first + i}").join(", ")
}

test "a walk round a ring, through shared callees, meets every cell" with scenarios {
  ring = objects(1, 6)
  input = shorthand.to_json([
    "last = new",
    "a = new next:last",
    "a = new next:a",
    "a = new next:a",
    "a = new next:a",
    "a = new next:a",
    "store next last a",
    "b = load next a",
    "b = load next b",
    "b = load next b",
    "label top",
    "c = equal a b",
    "branch same c",
    "a = call step a",
    "b = call step b",
    "jump top",
    "label same",
    "return b",
    "function step h",
    "h = call get h",
    "return h",
    "function get h",
    "h = load next h",
    "return h",
  ])

  with_tool(() => {
    expect run_command("--call-depth 1", input: input) == CommandResult {
      stdout: """
         line  instruction            possible values
            1  last = new()           -> last \{object@1}
            2  a = new(next: last)    last \{object@1} -> a \{object@2}
            3  a = new(next: a)       a \{object@2} -> a \{object@3}
            4  a = new(next: a)       a \{object@3} -> a \{object@4}
            5  a = new(next: a)       a \{object@4} -> a \{object@5}
            6  a = new(next: a)       a \{object@5} -> a \{object@6}
            7  last.next = a          last \{object@1} a \{object@6}
            8  b = a.next             a \{object@6} -> b \{object@5}
            9  b = b.next             b \{object@5} -> b \{object@4}
           10  b = b.next             b \{object@4} -> b \{object@3}
           12  c = a == b             a \{{ring}} b \{{ring}} -> c \{0, 1}
           13  if c jump to 18        c \{0, 1}
           14  a = step(a)            a \{{ring}} -> a \{{ring}}
           15  b = step(b)            b \{{ring}} -> b \{{ring}}
           16  jump to 12             reached
           18  return b               b \{{ring}}

           19  function step(h)
           20  h = get(h)             h \{{ring}} -> h \{{ring}}
           21  return h               h \{{ring}}

           22  function get(h)
           23  h = h.next             h \{{ring}} -> h \{{ring}}
           24  return h               h \{{ring}}

        No warnings: no run of this program can go wrong.

        False warnings that collection eliminated: 0

        Stored states: 9 (9 without collection)

        """,
    }
  })
}

test "a walk down more cells than a set's tail holds still tells the last by its field"
    with scenarios {
  (all, later) = (objects(1, 70), objects(1, 69))
  var cells = ""
  for line in 2..=70 {
    cells.add(row(line, "h = new(v: 1, next: h)  h \{object@{line - 1}} -> h \{object@{line}}"))
  }

  list: List<Text> = ["h = new v:0"] + List.filled(69, "h = new v:1 next:h")
  input = shorthand.to_json(
    list + [
      "label top",
      "g = input",
      "branch stop g",
      "n = load next h",
      "branch on n",
      "return 0",
      "label on",
      "h = set n",
      "jump top",
      "label stop",
      "v = load v h",
      "branch some v",
      "return h",
      "label some",
      "return v",
    ]
  )

  with_tool(() => {
    expect run_command("", input: input) == CommandResult {
      stdout: """
         line  instruction             possible values
            1  h = new(v: 0)           -> h \{object@1}
        {cells}   72  g = input               -> g \{any integer}
           73  if g jump to 81         g \{any integer}
           74  n = h.next              h \{{all}} -> n \{null, {later}}
           75  if n jump to 78         n \{null, {later}}
           76  return 0                reached
           78  h = n                   n \{{later}} -> h \{{later}}
           79  jump to 72              reached
           81  v = h.v                 h \{{all}} -> v \{0, 1}
           82  if v jump to 85         v \{0, 1}
           83  return h                h \{object@1}
           85  return v                v \{1}

        No warnings: no run of this program can go wrong.

        False warnings that collection eliminated: 0

        Stored states: 2 (2 without collection)

        """,
    }
  })
}
