// These tests run the real main on a simulated machine.
import server/scenarios { CommandResult, run_command }
import ./shorthand

const stop = `{"op":"return","value":null}`

fn with_tool(scene: fn()) {
  scenarios.run(main, autostart: false, files: [("stop", stop)], scene)
}

test "a program is read from a file or from standard input" with scenarios {
  with_tool(() => {
    expect run_command("stop") == CommandResult {
      stdout: """
         line  instruction            possible values
            1  return null            reached

        No warnings: no run of this program can go wrong.

        False warnings that collection eliminated: 0

        Stored states: 1 (1 without collection)

        """,
    }

    expect run_command("", input: stop) == run_command("stop")
  })
}

test "input that can't be used exits with 2, and prints no report" with scenarios {
  with_tool(() => {
    expect run_command("x")
      == CommandResult { exit_code: 2, stderr: "heaps: \"x\": no such file or folder\n" }
    expect run_command("", input: `{"op":"jump","label":"away"}`)
      == CommandResult { exit_code: 2, stderr: "heaps: line 1: there's no label away\n" }
  })
}

test "a program that may go wrong exits with 1" with scenarios {
  input = shorthand.to_json([
    "n = input",
    "n = div n n",
    "x = load item n",
    "return x",
  ])

  with_tool(() => {
    expect run_command("", input: input) == CommandResult {
      exit_code: 1,
      stdout: """
         line  instruction            possible values
            1  n = input              -> n \{any integer}
            2  n = n / n              n \{any integer} -> n \{any integer}
            3  x = n.item             n \{any integer} -> x \{}
            4  return x               unreachable

        Warnings: 2
          line 2: n may be 0, which can't be a divisor
          line 3: n may be an integer, but an object is needed

        False warnings that collection eliminated: 0

        Stored states: 1 (1 without collection)

        """,
    }
  })
}

const examples = embed "../examples/"

fn example(name: Str) -> Text {
  (_, bytes) = examples.first_where(((file, _)) => file == name) else panic("no such example")
  bytes.utf8_lossy()
}

test "the examples' reports show what collection gained" with scenarios {
  name = each("loop", "factory")
  with_tool(() => {
    expect run_command("", input: example("{name}.jsonl"))
      == CommandResult { stdout: example("{name}.txt") }
  })
}

// Only a stale field leads to the second merge, so it takes one more state without collection.
const stale_branch: List<Text> = [
  "x = set 0",
  "label top",
  "box = new",
  "stale = load item box",
  "store item box 1",
  "branch spin stale",
  "jump top",
  "label spin",
  "jump spin",
]

test "at the state limit, it says so, predicts nothing and exits with 3" with scenarios {
  with_tool(() => {
    expect run_command("--max-states 1", input: shorthand.to_json(stale_branch)) == CommandResult {
      exit_code: 3,
      stdout: """
        The analysis reached its state limit of 1, and stopped before it had seen every path.
        It makes no predictions, and nothing is known to be safe. Try a larger --max-states.

        """,
    }

    expect run_command("--max-states 0 stop").exit_code == 2
  })
}

test "each analysis reports its own number of states" with scenarios {
  with_tool(() => {
    result = run_command("--max-states 3", input: shorthand.to_json(stale_branch))
    expect result.stdout.ends_with("\nStored states: 2 (3 without collection)\n")
  })
}

test "the prediction stands if only the comparison reaches the limit" with scenarios {
  with_tool(() => {
    result = run_command("--max-states 2", input: shorthand.to_json(stale_branch))
    expect result.exit_code == 0
    expect result.stdout.ends_with("""
          9  jump to 9              unreachable

      No warnings: no run of this program can go wrong.

      False warnings that collection eliminated: unknown

      Stored states: 2 (without collection, the analysis reached its state limit)

      """)
  })
}

test "without the comparison, the report has only what collection predicts" with scenarios {
  with_tool(() => {
    expect run_command("--no-comparison", input: example("factory.jsonl")) == CommandResult {
      stdout: """
         line  instruction             possible values
            1  empty = box(null)       -> empty \{object@7}
            2  full = box(6)           -> full \{object@7}
            3  n = full.item           full \{object@7} -> n \{6}
            4  n = n * 7               n \{6} -> n \{42}
            5  return n                n \{42}

            6  function box(item)
            7  made = new(item: item)  item \{null, 6} -> made \{object@7}
            8  return made             made \{object@7}

        No warnings: no run of this program can go wrong.

        False warnings that collection eliminated: not compared

        Stored states: 5

        """,
    }
  })
}

test "without the comparison, only the analysis with collection meets the limit" with scenarios {
  input = shorthand.to_json(stale_branch)
  with_tool(() => {
    result = run_command("--no-comparison --max-states 2", input: input)
    expect result.exit_code == 0
    expect result.stdout.ends_with("eliminated: not compared\n\nStored states: 2\n")
    expect run_command("--no-comparison --max-states 1", input: input)
      == run_command("--max-states 1", input: input)
  })
}
