// A short way for tests to write instruction records, as `[VARIABLE =] OP [NAME] OPERAND...`:
//
//     box = new item:7
//     x = load item box
//     branch top x
//
// The tests' own interpreter and analyzer work on these, so they share nothing with the reader.

pub data Record {
  op: Text,
  to: Text? = none,
  name: Text = "",  // a field, a label or a function
  operands: List<Text> = [],
  fields: List<Text> = [],  // for new, the field that each operand goes in
}

pub fn parse(lines: [Text]) -> List<Record> { lines.map(line => parse_line(line)) }

fn parse_line(line: Str) -> Record {
  var words = line.words().list(), record = Record { op: "" }
  if words.get(1) == "=" {
    record.to = words[0]
    words.remove_range(0, 2)
  }

  record.op = words.remove(0)
  if name_member(record.op) is not none { record.name = words.remove(0) }
  for word in words {
    (before, after) = word.cut(':')
    if after is not none { record.fields.push(before) }
    record.operands.push(after else before)
  }

  record
}

table name_member(op: Str) -> Str? {
  "load" or "store"     => "field"
  "jump" or "branch"    => "label"
  "call"                => "function"
  "label" or "function" => "name"
  else                  => none
}

fn operand_members(op: Str) -> List<Str> {
  match op {
    "load" | "store" => ["object", "value"]
    "branch" => ["if"]
    "set" | "assert" | "print" | "return" => ["value"]
    else => ["left", "right"]
  }
}

pub fn is_variable(operand: Str) -> Bool { operand != "null" and operand.to_int() is none }

// The position of the label that the jump or the branch at `from` names.
pub fn find_label(records: [Record], from: Int) -> Int {
  start = records[..from].find_last_where(each => each.op == "function") else 0
  start + find(records[start..], "label", records[from].name)
}

// The position of the function that the call at `from` names.
pub fn find_function(records: [Record], from: Int) -> Int {
  find(records, "function", records[from].name)
}

fn find(records: [Record], op: Str, name: Str) -> Int {
  records.find_where(each => each.op == op and each.name == name) else panic("a name is missing")
}

fn Record.json(self) -> Text {
  var members: List<Text> = ["\"op\":\"{@op}\""]
  if @to is some(to) { members.push("\"to\":\"{to}\"") }
  if name_member(@op) is some(member) { members.push("\"{member}\":\"{@name}\"") }

  operands = @operands.map(each => if is_variable(each) { "\"{each}\"" } else { "{each}" })
  if @op == "new" {
    pairs = List.filled_by(operands.size, i => "\"{@fields[i]}\":{operands[i]}")
    members.push("\"fields\":\{{pairs.join(",")}}")
  } else if @op is "call" | "function" {
    members.push("\"{if @op == "call" { "args" } else { "params" }}\":[{operands.join(",")}]")
  } else {
    for i, operand in operands { members.push("\"{operand_members(@op)[i]}\":{operand}") }
  }

  "\{{members.join(",")}}\n"
}

pub fn to_json(lines: [Text]) -> Text { parse(lines).map(record => record.json()).join("") }
