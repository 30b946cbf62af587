import ./helpers { program_of }
import ./records

// Describes each instruction by its live variables, with a star where paths merge.
fn described(lines: [Str]) -> List<Text> {
  program = records.read(lines.join("\n"))
  flow = Flow.new(program)
  List.filled_by(flow.live.size, address => {
    named = flow.live[address].filter(variable => variable != program.return_address())
    names = named.map(variable => program.variable_names[variable])
    "{if flow.is_merge[address] { "*" } else { "" }}{names.join(" ")}"
  })
}

test "a variable is live from its write to its last read" {
  expect described([
    `{"op":"input","to":"a"}`,
    `{"op":"add","to":"b","left":"a","right":"unset"}`,
    `{"op":"add","to":"b","left":"b","right":"b"}`,
    `{"op":"set","to":"a","value":1}`,
    `{"op":"return","value":"b"}`,
  ]) == ["*unset", "a unset", "b", "b", "b"]
}

test "a variable that the next iteration reads stays live, and one that it overwrites doesn't" {
  expect described([
    `{"op":"set","to":"kept","value":1}`,
    `{"op":"label","name":"top"}`,
    `{"op":"new","to":"box","fields":{"item":"kept"}}`,
    `{"op":"print","value":"box"}`,
    `{"op":"branch","if":1,"label":"top"}`,
    `{"op":"return","value":null}`,
  ]) == ["*", "*kept", "kept box", "kept", ""]
}

test "a label that only one path reaches isn't a merge" {
  expect described([
    `{"op":"branch","if":"a","label":"away"}`,
    `{"op":"return","value":"b"}`,
    `{"op":"label","name":"away"}`,
    `{"op":"return","value":"c"}`,
  ]) == ["*a b c", "b", "c"]
}

test "a call is recursive only if it can lead back to its own function" {
  program = program_of([
    "call even", "return 0",
    "function even", "call odd", "call leaf", "return 0",
    "function leaf", "return 0",
    "function odd", "call odd", "call even", "return 0",
  ])

  flow = Flow.new(program)
  expect flow.is_recursive == [false, false, true, false, false, false, true, true, false]
  expect flow.is_merge.all(is_merge => is_merge)
}
