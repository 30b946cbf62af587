fn listing(lines: [Str]) -> List<Text> {
  program = read(lines.join("\n"))
  program.instructions.map(each => "{each.line}: {program.instruction_text(each)}")
}

fn problem(lines: [Str]) -> Text {
  _ = read(lines.join("\n")) catch e { return "{e.line}: {e.problem}" }
  "accepted"
}

const stop = `{"op":"return","value":null}`

test "every kind of record is read" {
  expect listing([
    `{"op":"set","to":"x","value":-7}`,
    `{"op":"label","name":"top"}`,
    `{"op":"input","to":"y"}`,
    `{"op":"div","to":"z","left":"x","right":"y"}`,
    `{"op":"equal","to":"z","left":"z","right":null}`,
    `{"op":"new","to":"a"}`,
    `{"op":"new","to":"b","fields":{"item":1,"next":"a"}}`,
    `{"op":"load","to":"x","object":"b","field":"item"}`,
    `{"op":"store","object":"a","field":"next","value":"b"}`,
    `{"op":"branch","if":"z","label":"end"}`,
    `{"op":"jump","label":"top"}`,
    `{"op":"label","name":"end"}`,
    `{"op":"assert","value":"z"}`,
    `{"op":"print","value":"x"}`,
    stop,
  ])
    == [
      "1: x = -7",
      "3: y = input",
      "4: z = x / y",
      "5: z = z == null",
      "6: a = new()",
      "7: b = new(item: 1, next: a)",
      "8: x = b.item",
      "9: a.next = b",
      "10: if z jump to 13",
      "11: jump to 3",
      "13: assert z",
      "14: print x",
      "15: return null",
    ]
}

test "blank lines are counted, and a line may end with CR LF" {
  expect listing(["", " \r", "{stop}\r", ""]) == ["3: return null"]
}

test "a faulty record is refused, with its line" {
  expect problem([stop, `{"op":"fly"}`]) == `2: "op": isn't a known instruction`
  expect problem([`{"op":"print"`]) == `1: must be JSON, but ends too soon`
  expect problem([`[]`]) == `1: must be an object`
  expect problem([`{"op":"print"}`]) == `1: "value": must be a variable's name, an integer or null`
  expect problem([`{"op":"print","value":true}`])
    == `1: "value": must be a variable's name, an integer or null`
  expect problem([`{"op":"print","value":1.5}`]) == `1: "value": must be a 64-bit integer`
  expect problem([`{"op":"print","value":9223372036854775808}`])
    == `1: "value": must be a 64-bit integer`
  expect problem([`{"op":"print","value":1,"to":"x"}`]) == `1: "to": doesn't belong in this record`
  expect problem([`{"op":"input"}`]) == `1: "to": is needed`
  expect problem([`{"op":"input","to":"a\nb"}`])
    == `1: "to": must be a name, with no spaces or control characters`
  expect problem([`{"op":"new","to":"a","fields":{"":1}}`])
    == `1: "fields": has a field with an invalid name`
  expect problem([`{"op":"new","to":"a","fields":{"f":1,"f":2}}`])
    == `1: has a duplicate key in an object`
  expect problem([`{"op":"new","to":"a","fields":{"f":1,"\u0066":2}}`])
    == `1: has a duplicate key in an object`
}

test "a run can't leave the code" {
  unclosed = "the code must end with a return or a jump"
  label = `{"op":"label","name":"end"}`
  expect problem([]) == "1: the program must begin with its main code"
  expect problem([stop, `{"op":"print","value":1}`]) == "2: {unclosed}"
  expect problem([stop, label]) == "2: {unclosed}"
  expect problem([`{"op":"jump","label":"away"}`, stop]) == "1: there's no label away"
  expect problem([label, label, stop]) == `2: "name": is already a label`
}

const function_f = `{"op":"function","name":"f","params":["a"]}`

test "a call may come before its function, and may drop the result" {
  expect listing([
    `{"op":"call","to":"x","function":"f","args":[1]}`,
    `{"op":"call","function":"f","args":["x"]}`,
    stop,
    function_f,
    stop,
  ]) == ["1: x = f(1)", "2: f(x)", "3: return null", "5: return null"]
}

test "functions are kept apart, and calls have to match them" {
  unclosed = "the code must end with a return or a jump"
  label = `{"op":"label","name":"l"}`
  call = `{"op":"call","function":"f","args":[]}`
  expect problem([label, stop, function_f, label, stop]) == "accepted"
  expect problem([label, stop, function_f, `{"op":"jump","label":"l"}`]) == "4: there's no label l"
  expect problem([function_f, stop]) == "1: the program must begin with its main code"
  expect problem([call, function_f, stop]) == "1: {unclosed}"
  expect problem([stop, function_f]) == "2: {unclosed}"
  expect problem([call, stop]) == "1: there's no function f"
  expect problem([call, stop, function_f, stop]) == "1: f takes 1 argument"
  expect problem([stop, function_f, stop, function_f]) == `4: "name": is already a function`
  expect problem([stop, `{"op":"function","name":"f","params":["a","a"]}`])
    == `2: "params": has a name twice`
}

test "a constant in quotes isn't taken for a variable that's never set" {
  refusal = `1: "value": names a variable, so it can't be a constant in quotes`
  expect problem([`{"op":"return","value":"7"}`]) == refusal
  expect problem([`{"op":"return","value":"null"}`]) == refusal
  expect problem([`{"op":"return","value":"%7"}`]) == "accepted"
}

// Python writes these escapes for a name whose bytes aren't UTF-8.
test "names that differ only in half a surrogate pair aren't taken for one name" {
  expect problem([`{"op":"set","to":"v\udc80","value":0}`, `{"op":"return","value":"v\udc81"}`])
    == "1: has half of a surrogate pair, which isn't a character"
  expect listing([`{"op":"return","value":"\ud83d\ude00"}`, ""]) == ["1: return 😀"]
  expect listing([`{"op":"return","value":"\\udc80"}`]) == [`1: return \udc80`]
}

test "an integer in quotes is refused however large it is" {
  digits = each("9223372036854775808", "-9223372036854775809", "18446744073709551615")
  expect problem([`{"op":"return","value":"` + digits + `"}`])
    == `1: "value": names a variable, so it can't be a constant in quotes`
  expect problem([`{"op":"return","value":"` + digits + `x"}`]) == "accepted"
}
