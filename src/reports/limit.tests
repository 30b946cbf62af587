// Whole reports at the state limit, and without the comparison.
import server/scenarios { CommandResult, run_command, write_file }
import ../main { example, with_tool }
import ../shorthand

// Only a stale field leads to the second merge, so it takes one more state without collection.
const stale_branch: List<Text> = [
  "x = set 0",
  "label top",
  "box = new",
  "stale = load item box",
  "store item box 1",
  "branch spin stale",
  "jump top",
  "label spin",
  "jump spin",
]

test "at the state limit, it says so, predicts nothing and exits with 3" with scenarios {
  with_tool(() => {
    expect run_command("--max-states 1", input: shorthand.to_json(stale_branch)) == CommandResult {
      exit_code: 3,
      stdout: """
        The analysis reached its state limit of 1, and stopped before it had seen every path.
        It makes no predictions, and nothing is known to be safe. Try a larger --max-states or a smaller --call-depth.

        """,
    }

    expect run_command("--max-states 0 stop").exit_code == 2
  })
}

test "each analysis reports its own number of states" with scenarios {
  with_tool(() => {
    result = run_command("--max-states 3", input: shorthand.to_json(stale_branch))
    expect result.stdout.ends_with("\nStored states: 2 (3 without collection)\n")
  })
}

test "the prediction stands if only the comparison reaches the limit" with scenarios {
  with_tool(() => {
    input = shorthand.to_json(stale_branch)
    write_file("stale.jsonl", input)
    result = run_command("--max-states 2 stale.jsonl")
    expect result == run_command("--max-states 2", input: input)
    expect result == CommandResult {
      stdout: """
         line  instruction            possible values
            1  x = 0                  -> x \{0}
            3  box = new()            -> box \{object@3}
            4  stale = box.item       box \{object@3} -> stale \{null}
            5  box.item = 1           box \{object@3}
            6  if stale jump to 9     stale \{null}
            7  jump to 3              reached
            9  jump to 9              unreachable

        No warnings: no run of this program can go wrong.

        False warnings that collection eliminated: unknown

        Stored states: 2 (without collection, the analysis reached its state limit)

        """,
    }
  })
}

test "without the comparison, the report has only what collection predicts" with scenarios {
  with_tool(() => {
    expect run_command("--no-comparison", input: example("factory.jsonl")) == CommandResult {
      stdout: """
         line  instruction             possible values
            1  empty = box(null)       -> empty \{object@7}
            2  full = box(6)           -> full \{object@7}
            3  n = full.item           full \{object@7} -> n \{6}
            4  n = n * 7               n \{6} -> n \{42}
            5  return n                n \{42}

            6  function box(item)
            7  made = new(item: item)  item \{null, 6} -> made \{object@7}
            8  return made             made \{object@7}

        No warnings: no run of this program can go wrong.

        False warnings that collection eliminated: not compared

        Stored states: 5

        """,
    }
  })
}

test "without the comparison, only the analysis with collection meets the limit" with scenarios {
  input = shorthand.to_json(stale_branch)
  with_tool(() => {
    result = run_command("--no-comparison --max-states 2", input: input)
    expect result.exit_code == 0
    expect result.stdout.ends_with("eliminated: not compared\n\nStored states: 2\n")
    expect run_command("--no-comparison --max-states 1", input: input)
      == run_command("--max-states 1", input: input)
  })
}

test "at depth 0, the message for the state limit suggests no smaller depth" with scenarios {
  input = shorthand.to_json(stale_branch)
  with_tool(() => {
    result = run_command("--max-states 1 --call-depth 0", input: input)
    expect result.exit_code == 3
    expect result.stdout.ends_with(" to be safe. Try a larger --max-states.\n")
    expect run_command("--max-states 1 --call-depth 1", input: input)
      == run_command("--max-states 1", input: input)
  })
}
