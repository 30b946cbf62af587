// Whole reports for tags whose sets don't list their integers.
import server/scenarios { CommandResult, run_command }
import ../main { with_tool }
import ../shorthand

// Makes `e` by one of these records, whichever the input picks.
fn one_of(makers: [Text]) -> List<Text> {
  var picks = List<Text>(), blocks = List<Text>()
  for i, maker in makers {
    if i > 0 { picks.extend(["g = input", "branch make{i} g"]) }
    blocks.extend(["label make{i}", maker, "jump go"])
  }

  picks + blocks + ["label go"]
}

const sized_kinds = List.filled_by(7, i => "e = new tag:{i + 3} size:4")

test "a tag test guards with nine kinds of object" with scenarios {
  var picks: List<Text> = ["z = input"], makers: List<Text> = ["e = new tag:1", "jump go"]
  for tag in 2..=9 {
    picks.extend(["c = equal z {tag}", "branch make{tag} c"])
    makers.extend(["label make{tag}", "e = new tag:{tag} size:{tag}", "jump go"])
  }

  input = shorthand.to_json(
    picks + makers + [
      "label go", "t = load tag e", "c = equal t 1", "branch leaf c", "x = load size e",
      "x = add x 1", "return x", "label leaf", "return 0",
    ]
  )

  with_tool(() => {
    expect run_command("", input: input) == CommandResult {
      stdout: """
         line  instruction               possible values
            1  z = input                 -> z \{any integer}
            2  c = z == 2                z \{any integer} -> c \{0, 1}
            3  if c jump to 21           c \{0, 1}
            4  c = z == 3                z \{any integer} -> c \{0, 1}
            5  if c jump to 24           c \{0, 1}
            6  c = z == 4                z \{any integer} -> c \{0, 1}
            7  if c jump to 27           c \{0, 1}
            8  c = z == 5                z \{any integer} -> c \{0, 1}
            9  if c jump to 30           c \{0, 1}
           10  c = z == 6                z \{any integer} -> c \{0, 1}
           11  if c jump to 33           c \{0, 1}
           12  c = z == 7                z \{any integer} -> c \{0, 1}
           13  if c jump to 36           c \{0, 1}
           14  c = z == 8                z \{any integer} -> c \{0, 1}
           15  if c jump to 39           c \{0, 1}
           16  c = z == 9                z \{any integer} -> c \{0, 1}
           17  if c jump to 42           c \{0, 1}
           18  e = new(tag: 1)           -> e \{object@18}
           19  jump to 45                reached
           21  e = new(tag: 2, size: 2)  -> e \{object@21}
           22  jump to 45                reached
           24  e = new(tag: 3, size: 3)  -> e \{object@24}
           25  jump to 45                reached
           27  e = new(tag: 4, size: 4)  -> e \{object@27}
           28  jump to 45                reached
           30  e = new(tag: 5, size: 5)  -> e \{object@30}
           31  jump to 45                reached
           33  e = new(tag: 6, size: 6)  -> e \{object@33}
           34  jump to 45                reached
           36  e = new(tag: 7, size: 7)  -> e \{object@36}
           37  jump to 45                reached
           39  e = new(tag: 8, size: 8)  -> e \{object@39}
           40  jump to 45                reached
           42  e = new(tag: 9, size: 9)  -> e \{object@42}
           43  jump to 45                reached
           45  t = e.tag                 e \{object@18, object@21, object@24, object@27, object@30, object@33, object@36, object@39, object@42} -> t \{any integer but 0}
           46  c = t == 1                t \{any integer but 0} -> c \{0, 1}
           47  if c jump to 52           c \{0, 1}
           48  x = e.size                e \{object@21, object@24, object@27, object@30, object@33, object@36, object@39, object@42} -> x \{2, 3, 4, 5, 6, 7, 8, 9}
           49  x = x + 1                 x \{2, 3, 4, 5, 6, 7, 8, 9} -> x \{3, 4, 5, 6, 7, 8, 9, 10}
           50  return x                  x \{3, 4, 5, 6, 7, 8, 9, 10}
           52  return 0                  reached

        No warnings: no run of this program can go wrong.

        False warnings that collection eliminated: 0

        Stored states: 2 (2 without collection)

        """,
    }
  })
}

test "a path ends once each of nine tags is ruled out" with scenarios {
  var lines = one_of(List.filled_by(9, i => "e = new tag:{i + 1}")) + ["t = load tag e"]
  for tag in 1..=9 { lines.extend(["c = equal t {tag}", "branch out c"]) }
  input = shorthand.to_json(lines + ["assert 0", "label out", "return 0"])

  with_tool(() => {
    expect run_command("", input: input) == CommandResult {
      stdout: """
         line  instruction            possible values
            1  g = input              -> g \{any integer}
            2  if g jump to 21        g \{any integer}
            3  g = input              -> g \{any integer}
            4  if g jump to 24        g \{any integer}
            5  g = input              -> g \{any integer}
            6  if g jump to 27        g \{any integer}
            7  g = input              -> g \{any integer}
            8  if g jump to 30        g \{any integer}
            9  g = input              -> g \{any integer}
           10  if g jump to 33        g \{any integer}
           11  g = input              -> g \{any integer}
           12  if g jump to 36        g \{any integer}
           13  g = input              -> g \{any integer}
           14  if g jump to 39        g \{any integer}
           15  g = input              -> g \{any integer}
           16  if g jump to 42        g \{any integer}
           18  e = new(tag: 1)        -> e \{object@18}
           19  jump to 45             reached
           21  e = new(tag: 2)        -> e \{object@21}
           22  jump to 45             reached
           24  e = new(tag: 3)        -> e \{object@24}
           25  jump to 45             reached
           27  e = new(tag: 4)        -> e \{object@27}
           28  jump to 45             reached
           30  e = new(tag: 5)        -> e \{object@30}
           31  jump to 45             reached
           33  e = new(tag: 6)        -> e \{object@33}
           34  jump to 45             reached
           36  e = new(tag: 7)        -> e \{object@36}
           37  jump to 45             reached
           39  e = new(tag: 8)        -> e \{object@39}
           40  jump to 45             reached
           42  e = new(tag: 9)        -> e \{object@42}
           43  jump to 45             reached
           45  t = e.tag              e \{object@18, object@21, object@24, object@27, object@30, object@33, object@36, object@39, object@42} -> t \{any integer but 0}
           46  c = t == 1             t \{any integer but 0} -> c \{0, 1}
           47  if c jump to 66        c \{0, 1}
           48  c = t == 2             t \{any integer but 0} -> c \{0, 1}
           49  if c jump to 66        c \{0, 1}
           50  c = t == 3             t \{any integer but 0} -> c \{0, 1}
           51  if c jump to 66        c \{0, 1}
           52  c = t == 4             t \{any integer but 0} -> c \{0, 1}
           53  if c jump to 66        c \{0, 1}
           54  c = t == 5             t \{any integer but 0} -> c \{0, 1}
           55  if c jump to 66        c \{0, 1}
           56  c = t == 6             t \{any integer but 0} -> c \{0, 1}
           57  if c jump to 66        c \{0, 1}
           58  c = t == 7             t \{any integer but 0} -> c \{0, 1}
           59  if c jump to 66        c \{0, 1}
           60  c = t == 8             t \{any integer but 0} -> c \{0, 1}
           61  if c jump to 66        c \{0, 1}
           62  c = t == 9             t \{any integer but 0} -> c \{0, 1}
           63  if c jump to 66        c \{0, 1}
           64  assert 0               unreachable
           66  return 0               reached

        No warnings: no run of this program can go wrong.

        False warnings that collection eliminated: 0

        Stored states: 3 (3 without collection)

        """,
    }
  })
}

test "a less between copies splits nine kinds" with scenarios {
  small: List<Text> = ["e = new tag:1", "e = new tag:2"]
  input = shorthand.to_json(
    one_of(small + sized_kinds) + [
      "t = load tag e", "k = set 2", "u = set t", "c = less k u", "branch big c", "return e",
      "label big", "x = load size e", "x = add x 1", "return x",
    ]
  )

  with_tool(() => {
    expect run_command("", input: input) == CommandResult {
      stdout: """
         line  instruction               possible values
            1  g = input                 -> g \{any integer}
            2  if g jump to 21           g \{any integer}
            3  g = input                 -> g \{any integer}
            4  if g jump to 24           g \{any integer}
            5  g = input                 -> g \{any integer}
            6  if g jump to 27           g \{any integer}
            7  g = input                 -> g \{any integer}
            8  if g jump to 30           g \{any integer}
            9  g = input                 -> g \{any integer}
           10  if g jump to 33           g \{any integer}
           11  g = input                 -> g \{any integer}
           12  if g jump to 36           g \{any integer}
           13  g = input                 -> g \{any integer}
           14  if g jump to 39           g \{any integer}
           15  g = input                 -> g \{any integer}
           16  if g jump to 42           g \{any integer}
           18  e = new(tag: 1)           -> e \{object@18}
           19  jump to 45                reached
           21  e = new(tag: 2)           -> e \{object@21}
           22  jump to 45                reached
           24  e = new(tag: 3, size: 4)  -> e \{object@24}
           25  jump to 45                reached
           27  e = new(tag: 4, size: 4)  -> e \{object@27}
           28  jump to 45                reached
           30  e = new(tag: 5, size: 4)  -> e \{object@30}
           31  jump to 45                reached
           33  e = new(tag: 6, size: 4)  -> e \{object@33}
           34  jump to 45                reached
           36  e = new(tag: 7, size: 4)  -> e \{object@36}
           37  jump to 45                reached
           39  e = new(tag: 8, size: 4)  -> e \{object@39}
           40  jump to 45                reached
           42  e = new(tag: 9, size: 4)  -> e \{object@42}
           43  jump to 45                reached
           45  t = e.tag                 e \{object@18, object@21, object@24, object@27, object@30, object@33, object@36, object@39, object@42} -> t \{any integer but 0}
           46  k = 2                     -> k \{2}
           47  u = t                     t \{any integer but 0} -> u \{any integer but 0}
           48  c = k < u                 k \{2} u \{any integer but 0} -> c \{0, 1}
           49  if c jump to 52           c \{0, 1}
           50  return e                  e \{object@18, object@21}
           52  x = e.size                e \{object@24, object@27, object@30, object@33, object@36, object@39, object@42} -> x \{4}
           53  x = x + 1                 x \{4} -> x \{5}
           54  return x                  x \{5}

        No warnings: no run of this program can go wrong.

        False warnings that collection eliminated: 0

        Stored states: 2 (2 without collection)

        """,
    }
  })
}

test "an object with either of two tags goes only when both are ruled out" with scenarios {
  start: List<Text> = ["k = set 1", "g = input", "branch pick g", "k = set 2", "label pick"]
  either: List<Text> = ["e = new tag:k"]
  input = shorthand.to_json(
    start + one_of(either + sized_kinds) + [
      "t = load tag e", "c = equal 1 t", "branch out c", "print e", "c = equal t 2", "branch two c",
      "x = load size e", "x = add x 1", "return x", "label two", "x = load size e", "x = add x 2",
      "label out", "return 0",
    ]
  )

  with_tool(() => {
    expect run_command("", input: input) == CommandResult {
      exit_code: 1,
      stdout: """
         line  instruction               possible values
            1  k = 1                     -> k \{1}
            2  g = input                 -> g \{any integer}
            3  if g jump to 6            g \{any integer}
            4  k = 2                     -> k \{2}
            6  g = input                 -> g \{any integer}
            7  if g jump to 24           g \{any integer}
            8  g = input                 -> g \{any integer}
            9  if g jump to 27           g \{any integer}
           10  g = input                 -> g \{any integer}
           11  if g jump to 30           g \{any integer}
           12  g = input                 -> g \{any integer}
           13  if g jump to 33           g \{any integer}
           14  g = input                 -> g \{any integer}
           15  if g jump to 36           g \{any integer}
           16  g = input                 -> g \{any integer}
           17  if g jump to 39           g \{any integer}
           18  g = input                 -> g \{any integer}
           19  if g jump to 42           g \{any integer}
           21  e = new(tag: k)           k \{1, 2} -> e \{object@21}
           22  jump to 45                reached
           24  e = new(tag: 3, size: 4)  -> e \{object@24}
           25  jump to 45                reached
           27  e = new(tag: 4, size: 4)  -> e \{object@27}
           28  jump to 45                reached
           30  e = new(tag: 5, size: 4)  -> e \{object@30}
           31  jump to 45                reached
           33  e = new(tag: 6, size: 4)  -> e \{object@33}
           34  jump to 45                reached
           36  e = new(tag: 7, size: 4)  -> e \{object@36}
           37  jump to 45                reached
           39  e = new(tag: 8, size: 4)  -> e \{object@39}
           40  jump to 45                reached
           42  e = new(tag: 9, size: 4)  -> e \{object@42}
           43  jump to 45                reached
           45  t = e.tag                 e \{object@21, object@24, object@27, object@30, object@33, object@36, object@39, object@42} -> t \{any integer but 0}
           46  c = 1 == t                t \{any integer but 0} -> c \{0, 1}
           47  if c jump to 58           c \{0, 1}
           48  print e                   e \{object@21, object@24, object@27, object@30, object@33, object@36, object@39, object@42}
           49  c = t == 2                t \{any integer but 0} -> c \{0, 1}
           50  if c jump to 55           c \{0, 1}
           51  x = e.size                e \{object@24, object@27, object@30, object@33, object@36, object@39, object@42} -> x \{4}
           52  x = x + 1                 x \{4} -> x \{5}
           53  return x                  x \{5}
           55  x = e.size                e \{object@21} -> x \{null}
           56  x = x + 2                 x \{null} -> x \{}
           58  return 0                  reached

        Warnings: 1
          line 56: x may be null, but an integer is needed

        False warnings that collection eliminated: 0

        Stored states: 4 (4 without collection)

        """,
    }
  })
}

test "tests of a tag that could be any integer add up, until the path ends" with scenarios {
  input = shorthand.to_json([
    "n = input",
    "e = new tag:n",
    "t = load tag e",
    "c = less 0 t",
    "assert c",
    "c = less t 3",
    "assert c",
    "c = equal t 1",
    "branch one c",
    "print t",
    "c = equal 2 t",
    "branch two c",
    "print e",
    "return 0",
    "label one",
    "return t",
    "label two",
    "return t",
  ])

  with_tool(() => {
    expect run_command("", input: input) == CommandResult {
      exit_code: 1,
      stdout: """
         line  instruction            possible values
            1  n = input              -> n \{any integer}
            2  e = new(tag: n)        n \{any integer} -> e \{object@2}
            3  t = e.tag              e \{object@2} -> t \{any integer}
            4  c = 0 < t              t \{any integer} -> c \{0, 1}
            5  assert c               c \{0, 1}
            6  c = t < 3              t \{any integer but 0} -> c \{0, 1}
            7  assert c               c \{0, 1}
            8  c = t == 1             t \{any integer but 0} -> c \{0, 1}
            9  if c jump to 16        c \{0, 1}
           10  print t                t \{any integer but 0}
           11  c = 2 == t             t \{any integer but 0} -> c \{0, 1}
           12  if c jump to 18        c \{0, 1}
           13  print e                unreachable
           14  return 0               unreachable
           16  return t               t \{1}
           18  return t               t \{2}

        Warnings: 2
          line 5: c may be 0 or null, which fails the assertion
          line 7: c may be 0 or null, which fails the assertion

        False warnings that collection eliminated: 0

        Stored states: 1 (1 without collection)

        """,
    }
  })
}

test "operands that are pinned after their tests rule out tags then" with scenarios {
  input = shorthand.to_json([
    "k = input",
    "j = input",
    "e = new tag:1",
    "g = input",
    "branch got g",
    "e = new tag:2",
    "g = input",
    "branch got g",
    "e = new tag:3",
    "g = input",
    "branch got g",
    "e = new tag:4",
    "g = input",
    "branch got g",
    "e = new tag:5",
    "g = input",
    "branch got g",
    "e = new tag:6",
    "g = input",
    "branch got g",
    "e = new tag:7",
    "g = input",
    "branch got g",
    "e = new tag:8",
    "g = input",
    "branch got g",
    "e = new tag:9",
    "g = input",
    "branch got g",
    "label got",
    "t = load tag e",
    "c = equal t k",
    "branch out c",
    "c = less j t",
    "assert c",
    "print e",
    "c = equal k 9",
    "assert c",
    "print e",
    "c = equal j 6",
    "assert c",
    "print e",
    "return 0",
    "label out",
    "return 1",
  ])

  with_tool(() => {
    expect run_command("", input: input) == CommandResult {
      exit_code: 1,
      stdout: """
         line  instruction            possible values
            1  k = input              -> k \{any integer}
            2  j = input              -> j \{any integer}
            3  e = new(tag: 1)        -> e \{object@3}
            4  g = input              -> g \{any integer}
            5  if g jump to 31        g \{any integer}
            6  e = new(tag: 2)        -> e \{object@6}
            7  g = input              -> g \{any integer}
            8  if g jump to 31        g \{any integer}
            9  e = new(tag: 3)        -> e \{object@9}
           10  g = input              -> g \{any integer}
           11  if g jump to 31        g \{any integer}
           12  e = new(tag: 4)        -> e \{object@12}
           13  g = input              -> g \{any integer}
           14  if g jump to 31        g \{any integer}
           15  e = new(tag: 5)        -> e \{object@15}
           16  g = input              -> g \{any integer}
           17  if g jump to 31        g \{any integer}
           18  e = new(tag: 6)        -> e \{object@18}
           19  g = input              -> g \{any integer}
           20  if g jump to 31        g \{any integer}
           21  e = new(tag: 7)        -> e \{object@21}
           22  g = input              -> g \{any integer}
           23  if g jump to 31        g \{any integer}
           24  e = new(tag: 8)        -> e \{object@24}
           25  g = input              -> g \{any integer}
           26  if g jump to 31        g \{any integer}
           27  e = new(tag: 9)        -> e \{object@27}
           28  g = input              -> g \{any integer}
           29  if g jump to 31        g \{any integer}
           31  t = e.tag              e \{object@3, object@6, object@9, object@12, object@15, object@18, object@21, object@24, object@27} -> t \{any integer but 0}
           32  c = t == k             t \{any integer but 0} k \{any integer} -> c \{0, 1}
           33  if c jump to 45        c \{0, 1}
           34  c = j < t              j \{any integer} t \{any integer but 0} -> c \{0, 1}
           35  assert c               c \{0, 1}
           36  print e                e \{object@3, object@6, object@9, object@12, object@15, object@18, object@21, object@24, object@27}
           37  c = k == 9             k \{any integer} -> c \{0, 1}
           38  assert c               c \{0, 1}
           39  print e                e \{object@3, object@6, object@9, object@12, object@15, object@18, object@21, object@24}
           40  c = j == 6             j \{any integer} -> c \{0, 1}
           41  assert c               c \{0, 1}
           42  print e                e \{object@21, object@24}
           43  return 0               reached
           45  return 1               reached

        Warnings: 3
          line 35: c may be 0 or null, which fails the assertion
          line 38: c may be 0 or null, which fails the assertion
          line 41: c may be 0 or null, which fails the assertion

        False warnings that collection eliminated: 0

        Stored states: 2 (2 without collection)

        """,
    }
  })
}
