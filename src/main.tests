// These tests run the real main on a simulated machine. So do those in reports/, with these
// helpers.
import server/scenarios { CommandResult, run_command }
import ./shorthand

const stop = `{"op":"return","value":null}`

pub fn with_tool(scene: fn()) {
  scenarios.run(main, autostart: false, files: [("stop", stop)], scene)
}

// One row of an expected report.
pub fn row(line: Int, rest: Str) -> Text { "{"{line}".pad_start(5)}  {rest}\n" }

test "a program is read from a file or from standard input" with scenarios {
  with_tool(() => {
    expect run_command("stop") == CommandResult {
      stdout: """
         line  instruction            possible values
            1  return null            reached

        No warnings: no run of this program can go wrong.

        False warnings that collection eliminated: 0

        Stored states: 1 (1 without collection)

        """,
    }

    expect run_command("", input: stop) == run_command("stop")
  })
}

test "input that can't be used exits with 2, and prints no report" with scenarios {
  with_tool(() => {
    expect run_command("x")
      == CommandResult { exit_code: 2, stderr: "heaps: \"x\": no such file or folder\n" }
    expect run_command("", input: `{"op":"jump","label":"away"}`)
      == CommandResult { exit_code: 2, stderr: "heaps: line 1: there's no label away\n" }
  })
}

test "a refused record is named by its line, and blank lines count" with scenarios {
  lines: List<Str> = [
    `{"op":"input","to":"n"}`,
    "",
    `{"op":"print","value":"n","to":"m"}`,
    `{"op":"return","value":"n"}`,
  ]

  with_tool(() => {
    expect run_command("", input: lines.join("\n") + "\n") == CommandResult {
      exit_code: 2,
      stderr: "heaps: line 3: \"to\": doesn't belong in this record\n",
    }
  })
}

test "a program that may go wrong exits with 1" with scenarios {
  input = shorthand.to_json([
    "n = input",
    "n = div n n",
    "x = load item n",
    "return x",
  ])

  with_tool(() => {
    expect run_command("", input: input) == CommandResult {
      exit_code: 1,
      stdout: """
         line  instruction            possible values
            1  n = input              -> n \{any integer}
            2  n = n / n              n \{any integer} -> n \{any integer}
            3  x = n.item             n \{any integer} -> x \{}
            4  return x               unreachable

        Warnings: 2
          line 2: n may be 0, which can't be a divisor
          line 3: n may be an integer, but an object is needed

        False warnings that collection eliminated: 0

        Stored states: 1 (1 without collection)

        """,
    }
  })
}

test "arithmetic wraps, and a value that may be of either kind has a warning at each use"
    with scenarios {
  input = shorthand.to_json([
    "a = sub -9223372036854775808 1",
    "b = div -9223372036854775808 -1",
    "d = div -7 2",
    "m = mul a 2",
    "p = set 3",
    "g = input",
    "branch got g",
    "p = new v:1",
    "label got",
    "g = input",
    "branch sum g",
    "x = load v p",
    "return x",
    "label sum",
    "x = mul p p",
    "return x",
  ])

  with_tool(() => {
    expect run_command("", input: input) == CommandResult {
      exit_code: 1,
      stdout: """
         line  instruction                    possible values
            1  a = -9223372036854775808 - 1   -> a \{9223372036854775807}
            2  b = -9223372036854775808 / -1  -> b \{-9223372036854775808}
            3  d = -7 / 2                     -> d \{-3}
            4  m = a * 2                      a \{9223372036854775807} -> m \{-2}
            5  p = 3                          -> p \{3}
            6  g = input                      -> g \{any integer}
            7  if g jump to 10                g \{any integer}
            8  p = new(v: 1)                  -> p \{object@8}
           10  g = input                      -> g \{any integer}
           11  if g jump to 15                g \{any integer}
           12  x = p.v                        p \{3, object@8} -> x \{1}
           13  return x                       x \{1}
           15  x = p * p                      p \{3, object@8} -> x \{9}
           16  return x                       x \{9}

        Warnings: 2
          line 12: p may be an integer, but an object is needed
          line 15: p may be an object, but an integer is needed

        False warnings that collection eliminated: 0

        Stored states: 2 (2 without collection)

        """,
    }
  })
}

const examples = embed "../examples/"

pub fn example(name: Str) -> Text {
  (_, bytes) = examples.first_where(((file, _)) => file == name) else panic("no such example")
  bytes.utf8_lossy()
}

test "the examples' reports show what collection and learning gained" with scenarios {
  name = each("loop", "factory", "guard", "sentinel")
  with_tool(() => {
    expect run_command("", input: example("{name}.jsonl"))
      == CommandResult { stdout: example("{name}.txt") }
  })
}

// Makes `e` by one of these records, whichever the input picks.
fn one_of(makers: [Text]) -> List<Text> {
  var picks = List<Text>(), blocks = List<Text>()
  for i, maker in makers {
    if i > 0 { picks.extend(["g = input", "branch make{i} g"]) }
    blocks.extend(["label make{i}", maker, "jump go"])
  }

  picks + blocks + ["label go"]
}

const sized_kinds = List.filled_by(7, i => "e = new tag:{i + 3} size:4")

test "a tag test guards with nine kinds of object" with scenarios {
  var picks: List<Text> = ["z = input"], makers: List<Text> = ["e = new tag:1", "jump go"]
  for tag in 2..=9 {
    picks.extend(["c = equal z {tag}", "branch make{tag} c"])
    makers.extend(["label make{tag}", "e = new tag:{tag} size:{tag}", "jump go"])
  }

  input = shorthand.to_json(
    picks + makers + [
      "label go", "t = load tag e", "c = equal t 1", "branch leaf c", "x = load size e",
      "x = add x 1", "return x", "label leaf", "return 0",
    ]
  )

  with_tool(() => {
    expect run_command("", input: input) == CommandResult {
      stdout: """
         line  instruction               possible values
            1  z = input                 -> z \{any integer}
            2  c = z == 2                z \{any integer} -> c \{0, 1}
            3  if c jump to 21           c \{0, 1}
            4  c = z == 3                z \{any integer} -> c \{0, 1}
            5  if c jump to 24           c \{0, 1}
            6  c = z == 4                z \{any integer} -> c \{0, 1}
            7  if c jump to 27           c \{0, 1}
            8  c = z == 5                z \{any integer} -> c \{0, 1}
            9  if c jump to 30           c \{0, 1}
           10  c = z == 6                z \{any integer} -> c \{0, 1}
           11  if c jump to 33           c \{0, 1}
           12  c = z == 7                z \{any integer} -> c \{0, 1}
           13  if c jump to 36           c \{0, 1}
           14  c = z == 8                z \{any integer} -> c \{0, 1}
           15  if c jump to 39           c \{0, 1}
           16  c = z == 9                z \{any integer} -> c \{0, 1}
           17  if c jump to 42           c \{0, 1}
           18  e = new(tag: 1)           -> e \{object@18}
           19  jump to 45                reached
           21  e = new(tag: 2, size: 2)  -> e \{object@21}
           22  jump to 45                reached
           24  e = new(tag: 3, size: 3)  -> e \{object@24}
           25  jump to 45                reached
           27  e = new(tag: 4, size: 4)  -> e \{object@27}
           28  jump to 45                reached
           30  e = new(tag: 5, size: 5)  -> e \{object@30}
           31  jump to 45                reached
           33  e = new(tag: 6, size: 6)  -> e \{object@33}
           34  jump to 45                reached
           36  e = new(tag: 7, size: 7)  -> e \{object@36}
           37  jump to 45                reached
           39  e = new(tag: 8, size: 8)  -> e \{object@39}
           40  jump to 45                reached
           42  e = new(tag: 9, size: 9)  -> e \{object@42}
           43  jump to 45                reached
           45  t = e.tag                 e \{object@18, object@21, object@24, object@27, object@30, object@33, object@36, object@39, object@42} -> t \{any integer but 0}
           46  c = t == 1                t \{any integer but 0} -> c \{0, 1}
           47  if c jump to 52           c \{0, 1}
           48  x = e.size                e \{object@21, object@24, object@27, object@30, object@33, object@36, object@39, object@42} -> x \{2, 3, 4, 5, 6, 7, 8, 9}
           49  x = x + 1                 x \{2, 3, 4, 5, 6, 7, 8, 9} -> x \{3, 4, 5, 6, 7, 8, 9, 10}
           50  return x                  x \{3, 4, 5, 6, 7, 8, 9, 10}
           52  return 0                  reached

        No warnings: no run of this program can go wrong.

        False warnings that collection eliminated: 0

        Stored states: 2 (2 without collection)

        """,
    }
  })
}

test "a path ends once each of nine tags is ruled out" with scenarios {
  var lines = one_of(List.filled_by(9, i => "e = new tag:{i + 1}")) + ["t = load tag e"]
  for tag in 1..=9 { lines.extend(["c = equal t {tag}", "branch out c"]) }
  input = shorthand.to_json(lines + ["assert 0", "label out", "return 0"])

  with_tool(() => {
    expect run_command("", input: input) == CommandResult {
      stdout: """
         line  instruction            possible values
            1  g = input              -> g \{any integer}
            2  if g jump to 21        g \{any integer}
            3  g = input              -> g \{any integer}
            4  if g jump to 24        g \{any integer}
            5  g = input              -> g \{any integer}
            6  if g jump to 27        g \{any integer}
            7  g = input              -> g \{any integer}
            8  if g jump to 30        g \{any integer}
            9  g = input              -> g \{any integer}
           10  if g jump to 33        g \{any integer}
           11  g = input              -> g \{any integer}
           12  if g jump to 36        g \{any integer}
           13  g = input              -> g \{any integer}
           14  if g jump to 39        g \{any integer}
           15  g = input              -> g \{any integer}
           16  if g jump to 42        g \{any integer}
           18  e = new(tag: 1)        -> e \{object@18}
           19  jump to 45             reached
           21  e = new(tag: 2)        -> e \{object@21}
           22  jump to 45             reached
           24  e = new(tag: 3)        -> e \{object@24}
           25  jump to 45             reached
           27  e = new(tag: 4)        -> e \{object@27}
           28  jump to 45             reached
           30  e = new(tag: 5)        -> e \{object@30}
           31  jump to 45             reached
           33  e = new(tag: 6)        -> e \{object@33}
           34  jump to 45             reached
           36  e = new(tag: 7)        -> e \{object@36}
           37  jump to 45             reached
           39  e = new(tag: 8)        -> e \{object@39}
           40  jump to 45             reached
           42  e = new(tag: 9)        -> e \{object@42}
           43  jump to 45             reached
           45  t = e.tag              e \{object@18, object@21, object@24, object@27, object@30, object@33, object@36, object@39, object@42} -> t \{any integer but 0}
           46  c = t == 1             t \{any integer but 0} -> c \{0, 1}
           47  if c jump to 66        c \{0, 1}
           48  c = t == 2             t \{any integer but 0} -> c \{0, 1}
           49  if c jump to 66        c \{0, 1}
           50  c = t == 3             t \{any integer but 0} -> c \{0, 1}
           51  if c jump to 66        c \{0, 1}
           52  c = t == 4             t \{any integer but 0} -> c \{0, 1}
           53  if c jump to 66        c \{0, 1}
           54  c = t == 5             t \{any integer but 0} -> c \{0, 1}
           55  if c jump to 66        c \{0, 1}
           56  c = t == 6             t \{any integer but 0} -> c \{0, 1}
           57  if c jump to 66        c \{0, 1}
           58  c = t == 7             t \{any integer but 0} -> c \{0, 1}
           59  if c jump to 66        c \{0, 1}
           60  c = t == 8             t \{any integer but 0} -> c \{0, 1}
           61  if c jump to 66        c \{0, 1}
           62  c = t == 9             t \{any integer but 0} -> c \{0, 1}
           63  if c jump to 66        c \{0, 1}
           64  assert 0               unreachable
           66  return 0               reached

        No warnings: no run of this program can go wrong.

        False warnings that collection eliminated: 0

        Stored states: 3 (3 without collection)

        """,
    }
  })
}

test "a less between copies splits nine kinds" with scenarios {
  small: List<Text> = ["e = new tag:1", "e = new tag:2"]
  input = shorthand.to_json(
    one_of(small + sized_kinds) + [
      "t = load tag e", "k = set 2", "u = set t", "c = less k u", "branch big c", "return e",
      "label big", "x = load size e", "x = add x 1", "return x",
    ]
  )

  with_tool(() => {
    expect run_command("", input: input) == CommandResult {
      stdout: """
         line  instruction               possible values
            1  g = input                 -> g \{any integer}
            2  if g jump to 21           g \{any integer}
            3  g = input                 -> g \{any integer}
            4  if g jump to 24           g \{any integer}
            5  g = input                 -> g \{any integer}
            6  if g jump to 27           g \{any integer}
            7  g = input                 -> g \{any integer}
            8  if g jump to 30           g \{any integer}
            9  g = input                 -> g \{any integer}
           10  if g jump to 33           g \{any integer}
           11  g = input                 -> g \{any integer}
           12  if g jump to 36           g \{any integer}
           13  g = input                 -> g \{any integer}
           14  if g jump to 39           g \{any integer}
           15  g = input                 -> g \{any integer}
           16  if g jump to 42           g \{any integer}
           18  e = new(tag: 1)           -> e \{object@18}
           19  jump to 45                reached
           21  e = new(tag: 2)           -> e \{object@21}
           22  jump to 45                reached
           24  e = new(tag: 3, size: 4)  -> e \{object@24}
           25  jump to 45                reached
           27  e = new(tag: 4, size: 4)  -> e \{object@27}
           28  jump to 45                reached
           30  e = new(tag: 5, size: 4)  -> e \{object@30}
           31  jump to 45                reached
           33  e = new(tag: 6, size: 4)  -> e \{object@33}
           34  jump to 45                reached
           36  e = new(tag: 7, size: 4)  -> e \{object@36}
           37  jump to 45                reached
           39  e = new(tag: 8, size: 4)  -> e \{object@39}
           40  jump to 45                reached
           42  e = new(tag: 9, size: 4)  -> e \{object@42}
           43  jump to 45                reached
           45  t = e.tag                 e \{object@18, object@21, object@24, object@27, object@30, object@33, object@36, object@39, object@42} -> t \{any integer but 0}
           46  k = 2                     -> k \{2}
           47  u = t                     t \{any integer but 0} -> u \{any integer but 0}
           48  c = k < u                 k \{2} u \{any integer but 0} -> c \{0, 1}
           49  if c jump to 52           c \{0, 1}
           50  return e                  e \{object@18, object@21}
           52  x = e.size                e \{object@24, object@27, object@30, object@33, object@36, object@39, object@42} -> x \{4}
           53  x = x + 1                 x \{4} -> x \{5}
           54  return x                  x \{5}

        No warnings: no run of this program can go wrong.

        False warnings that collection eliminated: 0

        Stored states: 2 (2 without collection)

        """,
    }
  })
}

test "an object with either of two tags goes only when both are ruled out" with scenarios {
  start: List<Text> = ["k = set 1", "g = input", "branch pick g", "k = set 2", "label pick"]
  either: List<Text> = ["e = new tag:k"]
  input = shorthand.to_json(
    start + one_of(either + sized_kinds) + [
      "t = load tag e", "c = equal 1 t", "branch out c", "print e", "c = equal t 2", "branch two c",
      "x = load size e", "x = add x 1", "return x", "label two", "x = load size e", "x = add x 2",
      "label out", "return 0",
    ]
  )

  with_tool(() => {
    expect run_command("", input: input) == CommandResult {
      exit_code: 1,
      stdout: """
         line  instruction               possible values
            1  k = 1                     -> k \{1}
            2  g = input                 -> g \{any integer}
            3  if g jump to 6            g \{any integer}
            4  k = 2                     -> k \{2}
            6  g = input                 -> g \{any integer}
            7  if g jump to 24           g \{any integer}
            8  g = input                 -> g \{any integer}
            9  if g jump to 27           g \{any integer}
           10  g = input                 -> g \{any integer}
           11  if g jump to 30           g \{any integer}
           12  g = input                 -> g \{any integer}
           13  if g jump to 33           g \{any integer}
           14  g = input                 -> g \{any integer}
           15  if g jump to 36           g \{any integer}
           16  g = input                 -> g \{any integer}
           17  if g jump to 39           g \{any integer}
           18  g = input                 -> g \{any integer}
           19  if g jump to 42           g \{any integer}
           21  e = new(tag: k)           k \{1, 2} -> e \{object@21}
           22  jump to 45                reached
           24  e = new(tag: 3, size: 4)  -> e \{object@24}
           25  jump to 45                reached
           27  e = new(tag: 4, size: 4)  -> e \{object@27}
           28  jump to 45                reached
           30  e = new(tag: 5, size: 4)  -> e \{object@30}
           31  jump to 45                reached
           33  e = new(tag: 6, size: 4)  -> e \{object@33}
           34  jump to 45                reached
           36  e = new(tag: 7, size: 4)  -> e \{object@36}
           37  jump to 45                reached
           39  e = new(tag: 8, size: 4)  -> e \{object@39}
           40  jump to 45                reached
           42  e = new(tag: 9, size: 4)  -> e \{object@42}
           43  jump to 45                reached
           45  t = e.tag                 e \{object@21, object@24, object@27, object@30, object@33, object@36, object@39, object@42} -> t \{any integer but 0}
           46  c = 1 == t                t \{any integer but 0} -> c \{0, 1}
           47  if c jump to 58           c \{0, 1}
           48  print e                   e \{object@21, object@24, object@27, object@30, object@33, object@36, object@39, object@42}
           49  c = t == 2                t \{any integer but 0} -> c \{0, 1}
           50  if c jump to 55           c \{0, 1}
           51  x = e.size                e \{object@24, object@27, object@30, object@33, object@36, object@39, object@42} -> x \{4}
           52  x = x + 1                 x \{4} -> x \{5}
           53  return x                  x \{5}
           55  x = e.size                e \{object@21} -> x \{null}
           56  x = x + 2                 x \{null} -> x \{}
           58  return 0                  reached

        Warnings: 1
          line 56: x may be null, but an integer is needed

        False warnings that collection eliminated: 0

        Stored states: 4 (4 without collection)

        """,
    }
  })
}

test "each cell of a doubly linked list may follow any earlier one" with scenarios {
  input = shorthand.to_json([
    "h = new",
    "store next h h",
    "store prev h h",
    "c = input",
    "branch skip0 c",
    "p = load prev h",
    "n = new next:h prev:p",
    "store next p n",
    "store prev h n",
    "label skip0",
    "c = input",
    "branch skip1 c",
    "p = load prev h",
    "n = new next:h prev:p",
    "store next p n",
    "store prev h n",
    "label skip1",
    "c = input",
    "branch skip2 c",
    "p = load prev h",
    "n = new next:h prev:p",
    "store next p n",
    "store prev h n",
    "label skip2",
    "return 0",
  ])

  with_tool(() => {
    expect run_command("", input: input) == CommandResult {
      stdout: """
         line  instruction                possible values
            1  h = new()                  -> h \{object@1}
            2  h.next = h                 h \{object@1}
            3  h.prev = h                 h \{object@1}
            4  c = input                  -> c \{any integer}
            5  if c jump to 11            c \{any integer}
            6  p = h.prev                 h \{object@1} -> p \{object@1}
            7  n = new(next: h, prev: p)  h \{object@1} p \{object@1} -> n \{object@7}
            8  p.next = n                 p \{object@1} n \{object@7}
            9  h.prev = n                 h \{object@1} n \{object@7}
           11  c = input                  -> c \{any integer}
           12  if c jump to 18            c \{any integer}
           13  p = h.prev                 h \{object@1} -> p \{object@1, object@7}
           14  n = new(next: h, prev: p)  h \{object@1} p \{object@1, object@7} -> n \{object@14}
           15  p.next = n                 p \{object@1, object@7} n \{object@14}
           16  h.prev = n                 h \{object@1} n \{object@14}
           18  c = input                  -> c \{any integer}
           19  if c jump to 25            c \{any integer}
           20  p = h.prev                 h \{object@1} -> p \{object@1, object@7, object@14}
           21  n = new(next: h, prev: p)  h \{object@1} p \{object@1, object@7, object@14} -> n \{object@21}
           22  p.next = n                 p \{object@1, object@7, object@14} n \{object@21}
           23  h.prev = n                 h \{object@1} n \{object@21}
           25  return 0                   reached

        No warnings: no run of this program can go wrong.

        False warnings that collection eliminated: 0

        Stored states: 4 (4 without collection)

        """,
    }
  })
}

test "each lookup walks the list as far as its key" with scenarios {
  input = shorthand.to_json([
    "h = new key:0 next:h",
    "h = new key:1 next:h",
    "h = new key:2 next:h",
    "x = call find h 0",
    "x = call find h 1",
    "x = call find h 2",
    "return 0",
    "function find h k",
    "label top",
    "branch on h",
    "return null",
    "label on",
    "a = load key h",
    "c = equal a k",
    "branch found c",
    "h = load next h",
    "jump top",
    "label found",
    "return h",
  ])

  with_tool(() => {
    expect run_command("", input: input) == CommandResult {
      stdout: """
         line  instruction               possible values
            1  h = new(key: 0, next: h)  h \{null} -> h \{object@1}
            2  h = new(key: 1, next: h)  h \{object@1} -> h \{object@2}
            3  h = new(key: 2, next: h)  h \{object@2} -> h \{object@3}
            4  x = find(h, 0)            h \{object@3} -> x \{object@1}
            5  x = find(h, 1)            h \{object@3} -> x \{object@2}
            6  x = find(h, 2)            h \{object@3} -> x \{object@3}
            7  return 0                  reached

            8  function find(h, k)
           10  if h jump to 13           h \{object@1, object@2, object@3}
           11  return null               unreachable
           13  a = h.key                 h \{object@1, object@2, object@3} -> a \{0, 1, 2}
           14  c = a == k                a \{0, 1, 2} k \{0, 1, 2} -> c \{0, 1}
           15  if c jump to 19           c \{0, 1}
           16  h = h.next                h \{object@2, object@3} -> h \{object@1, object@2}
           17  jump to 10                reached
           19  return h                  h \{object@1, object@2, object@3}

        No warnings: no run of this program can go wrong.

        False warnings that collection eliminated: 0

        Stored states: 7 (7 without collection)

        """,
    }
  })
}

test "tests of a tag that could be any integer add up, until the path ends" with scenarios {
  input = shorthand.to_json([
    "n = input",
    "e = new tag:n",
    "t = load tag e",
    "c = less 0 t",
    "assert c",
    "c = less t 3",
    "assert c",
    "c = equal t 1",
    "branch one c",
    "print t",
    "c = equal 2 t",
    "branch two c",
    "print e",
    "return 0",
    "label one",
    "return t",
    "label two",
    "return t",
  ])

  with_tool(() => {
    expect run_command("", input: input) == CommandResult {
      exit_code: 1,
      stdout: """
         line  instruction            possible values
            1  n = input              -> n \{any integer}
            2  e = new(tag: n)        n \{any integer} -> e \{object@2}
            3  t = e.tag              e \{object@2} -> t \{any integer}
            4  c = 0 < t              t \{any integer} -> c \{0, 1}
            5  assert c               c \{0, 1}
            6  c = t < 3              t \{any integer but 0} -> c \{0, 1}
            7  assert c               c \{0, 1}
            8  c = t == 1             t \{any integer but 0} -> c \{0, 1}
            9  if c jump to 16        c \{0, 1}
           10  print t                t \{any integer but 0}
           11  c = 2 == t             t \{any integer but 0} -> c \{0, 1}
           12  if c jump to 18        c \{0, 1}
           13  print e                unreachable
           14  return 0               unreachable
           16  return t               t \{1}
           18  return t               t \{2}

        Warnings: 2
          line 5: c may be 0 or null, which fails the assertion
          line 7: c may be 0 or null, which fails the assertion

        False warnings that collection eliminated: 0

        Stored states: 1 (1 without collection)

        """,
    }
  })
}

test "operands that are pinned after their tests rule out tags then" with scenarios {
  input = shorthand.to_json([
    "k = input",
    "j = input",
    "e = new tag:1",
    "g = input",
    "branch got g",
    "e = new tag:2",
    "g = input",
    "branch got g",
    "e = new tag:3",
    "g = input",
    "branch got g",
    "e = new tag:4",
    "g = input",
    "branch got g",
    "e = new tag:5",
    "g = input",
    "branch got g",
    "e = new tag:6",
    "g = input",
    "branch got g",
    "e = new tag:7",
    "g = input",
    "branch got g",
    "e = new tag:8",
    "g = input",
    "branch got g",
    "e = new tag:9",
    "g = input",
    "branch got g",
    "label got",
    "t = load tag e",
    "c = equal t k",
    "branch out c",
    "c = less j t",
    "assert c",
    "print e",
    "c = equal k 9",
    "assert c",
    "print e",
    "c = equal j 6",
    "assert c",
    "print e",
    "return 0",
    "label out",
    "return 1",
  ])

  with_tool(() => {
    expect run_command("", input: input) == CommandResult {
      exit_code: 1,
      stdout: """
         line  instruction            possible values
            1  k = input              -> k \{any integer}
            2  j = input              -> j \{any integer}
            3  e = new(tag: 1)        -> e \{object@3}
            4  g = input              -> g \{any integer}
            5  if g jump to 31        g \{any integer}
            6  e = new(tag: 2)        -> e \{object@6}
            7  g = input              -> g \{any integer}
            8  if g jump to 31        g \{any integer}
            9  e = new(tag: 3)        -> e \{object@9}
           10  g = input              -> g \{any integer}
           11  if g jump to 31        g \{any integer}
           12  e = new(tag: 4)        -> e \{object@12}
           13  g = input              -> g \{any integer}
           14  if g jump to 31        g \{any integer}
           15  e = new(tag: 5)        -> e \{object@15}
           16  g = input              -> g \{any integer}
           17  if g jump to 31        g \{any integer}
           18  e = new(tag: 6)        -> e \{object@18}
           19  g = input              -> g \{any integer}
           20  if g jump to 31        g \{any integer}
           21  e = new(tag: 7)        -> e \{object@21}
           22  g = input              -> g \{any integer}
           23  if g jump to 31        g \{any integer}
           24  e = new(tag: 8)        -> e \{object@24}
           25  g = input              -> g \{any integer}
           26  if g jump to 31        g \{any integer}
           27  e = new(tag: 9)        -> e \{object@27}
           28  g = input              -> g \{any integer}
           29  if g jump to 31        g \{any integer}
           31  t = e.tag              e \{object@3, object@6, object@9, object@12, object@15, object@18, object@21, object@24, object@27} -> t \{any integer but 0}
           32  c = t == k             t \{any integer but 0} k \{any integer} -> c \{0, 1}
           33  if c jump to 45        c \{0, 1}
           34  c = j < t              j \{any integer} t \{any integer but 0} -> c \{0, 1}
           35  assert c               c \{0, 1}
           36  print e                e \{object@3, object@6, object@9, object@12, object@15, object@18, object@21, object@24, object@27}
           37  c = k == 9             k \{any integer} -> c \{0, 1}
           38  assert c               c \{0, 1}
           39  print e                e \{object@3, object@6, object@9, object@12, object@15, object@18, object@21, object@24}
           40  c = j == 6             j \{any integer} -> c \{0, 1}
           41  assert c               c \{0, 1}
           42  print e                e \{object@21, object@24}
           43  return 0               reached
           45  return 1               reached

        Warnings: 3
          line 35: c may be 0 or null, which fails the assertion
          line 38: c may be 0 or null, which fails the assertion
          line 41: c may be 0 or null, which fails the assertion

        False warnings that collection eliminated: 0

        Stored states: 2 (2 without collection)

        """,
    }
  })
}

// The objects from these lines and all those between, as a report lists them.
fn objects(first: Int, last: Int) -> Text {
  List.filled_by(last - first + 1, i => "object@{first + i}").join(", ")
}

test "a walk round a ring, through shared callees, meets every cell" with scenarios {
  ring = objects(1, 6)
  input = shorthand.to_json([
    "last = new",
    "a = new next:last",
    "a = new next:a",
    "a = new next:a",
    "a = new next:a",
    "a = new next:a",
    "store next last a",
    "b = load next a",
    "b = load next b",
    "b = load next b",
    "label top",
    "c = equal a b",
    "branch same c",
    "a = call step a",
    "b = call step b",
    "jump top",
    "label same",
    "return b",
    "function step h",
    "h = call get h",
    "return h",
    "function get h",
    "h = load next h",
    "return h",
  ])

  with_tool(() => {
    expect run_command("--call-depth 1", input: input) == CommandResult {
      stdout: """
         line  instruction            possible values
            1  last = new()           -> last \{object@1}
            2  a = new(next: last)    last \{object@1} -> a \{object@2}
            3  a = new(next: a)       a \{object@2} -> a \{object@3}
            4  a = new(next: a)       a \{object@3} -> a \{object@4}
            5  a = new(next: a)       a \{object@4} -> a \{object@5}
            6  a = new(next: a)       a \{object@5} -> a \{object@6}
            7  last.next = a          last \{object@1} a \{object@6}
            8  b = a.next             a \{object@6} -> b \{object@5}
            9  b = b.next             b \{object@5} -> b \{object@4}
           10  b = b.next             b \{object@4} -> b \{object@3}
           12  c = a == b             a \{{ring}} b \{{ring}} -> c \{0, 1}
           13  if c jump to 18        c \{0, 1}
           14  a = step(a)            a \{{ring}} -> a \{{ring}}
           15  b = step(b)            b \{{ring}} -> b \{{ring}}
           16  jump to 12             reached
           18  return b               b \{{ring}}

           19  function step(h)
           20  h = get(h)             h \{{ring}} -> h \{{ring}}
           21  return h               h \{{ring}}

           22  function get(h)
           23  h = h.next             h \{{ring}} -> h \{{ring}}
           24  return h               h \{{ring}}

        No warnings: no run of this program can go wrong.

        False warnings that collection eliminated: 0

        Stored states: 9 (9 without collection)

        """,
    }
  })
}

test "a walk down more cells than a set's tail holds still tells the last by its field"
    with scenarios {
  (all, later) = (objects(1, 70), objects(1, 69))
  var cells = ""
  for line in 2..=70 {
    cells.add(row(line, "h = new(v: 1, next: h)  h \{object@{line - 1}} -> h \{object@{line}}"))
  }

  list: List<Text> = ["h = new v:0"] + List.filled(69, "h = new v:1 next:h")
  input = shorthand.to_json(
    list + [
      "label top",
      "g = input",
      "branch stop g",
      "n = load next h",
      "branch on n",
      "return 0",
      "label on",
      "h = set n",
      "jump top",
      "label stop",
      "v = load v h",
      "branch some v",
      "return h",
      "label some",
      "return v",
    ]
  )

  with_tool(() => {
    expect run_command("", input: input) == CommandResult {
      stdout: """
         line  instruction             possible values
            1  h = new(v: 0)           -> h \{object@1}
        {cells}   72  g = input               -> g \{any integer}
           73  if g jump to 81         g \{any integer}
           74  n = h.next              h \{{all}} -> n \{null, {later}}
           75  if n jump to 78         n \{null, {later}}
           76  return 0                reached
           78  h = n                   n \{{later}} -> h \{{later}}
           79  jump to 72              reached
           81  v = h.v                 h \{{all}} -> v \{0, 1}
           82  if v jump to 85         v \{0, 1}
           83  return h                h \{object@1}
           85  return v                v \{1}

        No warnings: no run of this program can go wrong.

        False warnings that collection eliminated: 0

        Stored states: 2 (2 without collection)

        """,
    }
  })
}
