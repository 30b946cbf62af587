// Whole reports with --call-depth.
import server/scenarios { CommandResult, run_command }
import ../main { example, row, with_tool }
import ../shorthand

test "a depth that isn't a whole number from 0 up is refused" with scenarios {
  depth = each("-1", "", "1.5", "deep", "--no-comparison")
  with_tool(() => {
    result = run_command("stop --call-depth {depth}")
    expect result.exit_code == 2 and result.stdout == ""
    expect result.stderr.contains("--call-depth")
  })
}

const two_levels: List<Text> = [
  "a = call outer 0",
  "b = call outer 5",
  "q = div 10 b",
  "return q",
  "function outer x",
  "y = call inner x",
  "return y",
  "function inner x",
  "return x",
]

test "a small depth blurs the values that pass through a shared callee" with scenarios {
  with_tool(() => {
    expect run_command("--call-depth 1", input: shorthand.to_json(two_levels)) == CommandResult {
      exit_code: 1,
      stdout: """
         line  instruction            possible values
            1  a = outer(0)           -> a \{0, 5}
            2  b = outer(5)           -> b \{0, 5}
            3  q = 10 / b             b \{0, 5} -> q \{2}
            4  return q               q \{2}

            5  function outer(x)
            6  y = inner(x)           x \{0, 5} -> y \{0, 5}
            7  return y               y \{0, 5}

            8  function inner(x)
            9  return x               x \{0, 5}

        Warnings: 1
          line 3: b may be 0, which can't be a divisor

        False warnings that collection eliminated: 0

        Stored states: 8 (8 without collection)

        """,
    }
  })
}

test "a depth that covers the longest chain blurs nothing, however large it is" with scenarios {
  option = each(
    "",
    "--call-depth 2",
    "--call-depth 9223372036854775807",
    "--call-depth 9223372036854775808",
    "--call-depth 99999999999999999999",
  )
  with_tool(() => {
    expect run_command(option, input: shorthand.to_json(two_levels)) == CommandResult {
      stdout: """
         line  instruction            possible values
            1  a = outer(0)           -> a \{0}
            2  b = outer(5)           -> b \{5}
            3  q = 10 / b             b \{5} -> q \{2}
            4  return q               q \{2}

            5  function outer(x)
            6  y = inner(x)           x \{0, 5} -> y \{0, 5}
            7  return y               y \{0, 5}

            8  function inner(x)
            9  return x               x \{0, 5}

        No warnings: no run of this program can go wrong.

        False warnings that collection eliminated: 0

        Stored states: 9 (9 without collection)

        """,
    }
  })
}

test "at depth 0, the calls of a factory blur each other" with scenarios {
  with_tool(() => {
    expect run_command("--call-depth 0", input: example("factory.jsonl")) == CommandResult {
      exit_code: 1,
      stdout: """
         line  instruction             possible values
            1  empty = box(null)       -> empty \{object@7}
            2  full = box(6)           -> full \{object@7}
            3  n = full.item           full \{object@7} -> n \{null, 6}
            4  n = n * 7               n \{null, 6} -> n \{42}
            5  return n                n \{42}

            6  function box(item)
            7  made = new(item: item)  item \{null, 6} -> made \{object@7}
            8  return made             made \{object@7}

        Warnings: 1
          line 4: n may be null, but an integer is needed

        False warnings that collection eliminated: 0

        Stored states: 4 (4 without collection)

        """,
    }
  })
}

test "at depth 1, a recursion stays in the chain of the call that began it" with scenarios {
  input = shorthand.to_json([
    "a = call last null",
    "b = call last 4",
    "q = div 8 b",
    "return q",
    "function last v",
    "g = input",
    "branch done g",
    "v = call last v",
    "label done",
    "return v",
  ])

  with_tool(() => {
    expect run_command("--call-depth 1", input: input) == CommandResult {
      stdout: """
         line  instruction            possible values
            1  a = last(null)         -> a \{null}
            2  b = last(4)            -> b \{4}
            3  q = 8 / b              b \{4} -> q \{2}
            4  return q               q \{2}

            5  function last(v)
            6  g = input              -> g \{any integer}
            7  if g jump to 10        g \{any integer}
            8  v = last(v)            v \{null, 4} -> v \{null, 4}
           10  return v               v \{null, 4}

        No warnings: no run of this program can go wrong.

        False warnings that collection eliminated: 0

        Stored states: 7 (7 without collection)

        """,
    }
  })
}

// Sixteen functions, of which each calls the next twice.
fn doubling_calls() -> Text {
  var lines: List<Text> = ["x = call f1 1", "return x"]
  for i in 1..16 {
    call = "a = call f{i + 1} a"
    lines.extend(["function f{i} a", call, call, "return a"])
  }

  shorthand.to_json(lines + ["function f16 a", "return a"])
}

test "the command never picks a depth by itself" with scenarios {
  with_tool(() => {
    expect run_command("", input: doubling_calls()) == CommandResult {
      exit_code: 3,
      stdout: """
        The analysis reached its state limit of 100000, and stopped before it had seen every path.
        It makes no predictions, and nothing is known to be safe. Try a larger --max-states or a smaller --call-depth.

        """,
    }
  })
}

test "a program with too many chains gets a report at depth 1" with scenarios {
  var rows = ""
  for i in 1..16 {
    call = "a = f{i + 1}(a)".pad_end(21)
    rows.add(row(4 * i - 1, "function f{i}(a)"))
    for line in [4 * i, 4 * i + 1] { rows.add(row(line, "{call}  a \{1} -> a \{1}")) }
    rows.add(row(4 * i + 2, "return a               a \{1}\n"))
  }

  with_tool(() => {
    options = "--call-depth 1 --no-comparison"
    expect run_command("{options} --max-states 90", input: doubling_calls()).exit_code == 3
    expect run_command(options, input: doubling_calls()) == CommandResult {
      stdout: """
         line  instruction            possible values
            1  x = f1(1)              -> x \{1}
            2  return x               x \{1}

        {rows}   63  function f16(a)
           64  return a               a \{1}

        No warnings: no run of this program can go wrong.

        False warnings that collection eliminated: not compared

        Stored states: 91

        """,
    }
  })
}
