// These tests run the real main on a simulated machine.
import server/scenarios { CommandResult, run_command }

const stop = `{"op":"return","value":null}`

fn with_tool(scene: fn()) {
  scenarios.run(main, autostart: false, files: [("stop", stop)], scene)
}

test "a program is read from a file or from standard input" with scenarios {
  with_tool(() => {
    expect run_command("stop") == CommandResult { stdout: "1  return null\n" }
    expect run_command("", input: stop) == run_command("stop")
  })
}

test "input that can't be used exits with 2, and prints no report" with scenarios {
  with_tool(() => {
    expect run_command("x")
      == CommandResult { exit_code: 2, stderr: "heaps: \"x\": no such file or folder\n" }
    expect run_command("", input: `{"op":"jump","label":"away"}`)
      == CommandResult { exit_code: 2, stderr: "heaps: line 1: there's no label away\n" }
  })
}
