// These tests run the real main on a simulated machine. So do those in reports/, with these
// helpers.
import server/scenarios { CommandResult, run_command }
import ./shorthand

const stop = `{"op":"return","value":null}`

pub fn with_tool(scene: fn()) {
  scenarios.run(main, autostart: false, files: [("stop", stop)], scene)
}

// One row of an expected report.
pub fn row(line: Int, rest: Str) -> Text { "{"{line}".pad_start(5)}  {rest}\n" }

test "a program is read from a file or from standard input" with scenarios {
  with_tool(() => {
    expect run_command("stop") == CommandResult {
      stdout: """
         line  instruction            possible values
            1  return null            reached

        No warnings: no run of this program can go wrong.

        False warnings that collection eliminated: 0

        Stored states: 1 (1 without collection)

        """,
    }

    expect run_command("", input: stop) == run_command("stop")
  })
}

test "input that can't be used exits with 2, and prints no report" with scenarios {
  with_tool(() => {
    expect run_command("x")
      == CommandResult { exit_code: 2, stderr: "heaps: \"x\": no such file or folder\n" }
    expect run_command("", input: `{"op":"jump","label":"away"}`)
      == CommandResult { exit_code: 2, stderr: "heaps: line 1: there's no label away\n" }
  })
}

test "a refused record is named by its line, and blank lines count" with scenarios {
  lines: List<Str> = [
    `{"op":"input","to":"n"}`,
    "",
    `{"op":"print","value":"n","to":"m"}`,
    `{"op":"return","value":"n"}`,
  ]

  with_tool(() => {
    expect run_command("", input: lines.join("\n") + "\n") == CommandResult {
      exit_code: 2,
      stderr: "heaps: line 3: \"to\": doesn't belong in this record\n",
    }
  })
}

test "a program that may go wrong exits with 1" with scenarios {
  input = shorthand.to_json([
    "n = input",
    "n = div n n",
    "x = load item n",
    "return x",
  ])

  with_tool(() => {
    expect run_command("", input: input) == CommandResult {
      exit_code: 1,
      stdout: """
         line  instruction            possible values
            1  n = input              -> n \{any integer}
            2  n = n / n              n \{any integer} -> n \{any integer}
            3  x = n.item             n \{any integer} -> x \{}
            4  return x               unreachable

        Warnings: 2
          line 2: n may be 0, which can't be a divisor
          line 3: n may be an integer, but an object is needed

        False warnings that collection eliminated: 0

        Stored states: 1 (1 without collection)

        """,
    }
  })
}

test "arithmetic wraps, and a value that may be of either kind has a warning at each use"
    with scenarios {
  input = shorthand.to_json([
    "a = sub -9223372036854775808 1",
    "b = div -9223372036854775808 -1",
    "d = div -7 2",
    "m = mul a 2",
    "p = set 3",
    "g = input",
    "branch got g",
    "p = new v:1",
    "label got",
    "g = input",
    "branch sum g",
    "x = load v p",
    "return x",
    "label sum",
    "x = mul p p",
    "return x",
  ])

  with_tool(() => {
    expect run_command("", input: input) == CommandResult {
      exit_code: 1,
      stdout: """
         line  instruction                    possible values
            1  a = -9223372036854775808 - 1   -> a \{9223372036854775807}
            2  b = -9223372036854775808 / -1  -> b \{-9223372036854775808}
            3  d = -7 / 2                     -> d \{-3}
            4  m = a * 2                      a \{9223372036854775807} -> m \{-2}
            5  p = 3                          -> p \{3}
            6  g = input                      -> g \{any integer}
            7  if g jump to 10                g \{any integer}
            8  p = new(v: 1)                  -> p \{object@8}
           10  g = input                      -> g \{any integer}
           11  if g jump to 15                g \{any integer}
           12  x = p.v                        p \{3, object@8} -> x \{1}
           13  return x                       x \{1}
           15  x = p * p                      p \{3, object@8} -> x \{9}
           16  return x                       x \{9}

        Warnings: 2
          line 12: p may be an integer, but an object is needed
          line 15: p may be an object, but an integer is needed

        False warnings that collection eliminated: 0

        Stored states: 2 (2 without collection)

        """,
    }
  })
}

const examples = embed "../examples/"

pub fn example(name: Str) -> Text {
  (_, bytes) = examples.first_where(((file, _)) => file == name) else panic("no such example")
  bytes.utf8_lossy()
}

test "the examples' reports show what collection and learning gained" with scenarios {
  name = each("loop", "factory", "guard", "sentinel")
  with_tool(() => {
    expect run_command("", input: example("{name}.jsonl"))
      == CommandResult { stdout: example("{name}.txt") }
  })
}
