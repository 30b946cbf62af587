// Merges, and what collection keeps and removes.
import ./helpers { program_of }

test "a trillion paths need one state for each place where they merge" {
  var lines = List<Text>()
  for i in 0..40 {
    lines.extend(["c = input", "branch l{i} c", "x = new", "label l{i}"])
  }

  program = program_of(lines + ["return x"])
  expect analyze(program, Flow.new(program), :on, max_states: 41).stored_states == 41
  expect analyze(program, Flow.new(program), :on, max_states: 40) fails OutOfStates {}
}

test "the next object made at a site starts clean" {
  lines: List<Text> = [
    "label top",
    "box = new",
    "x = load item box",
    "print x",
    "store item box 7",
    "x = load item box",
    "y = add x 1",
    "jump top",
  ]

  expect findings(lines) == ["\{null}"]
  expect findings(lines, :off) == ["\{null, 7}", "7: null_for_integer"]
}

test "an object that dies after the last merge is collected before its site is used again" {
  expect findings([
    "box = new item:0",
    "label top",
    "n = load item box",
    "box = new item:1",
    "store item box 2",
    "print n",
    "jump top",
  ]) == ["\{0, 2}"]
}

test "a dead object on one path doesn't blur a live one on the other" {
  expect findings([
    "box = new item:1",
    "c = input",
    "branch merged c",
    "store item box 2",
    "box = set null",
    "label merged",
    "x = load item box",
    "print x",
    "return null",
  ]) == ["\{1}", "7: null_for_object"]
}

test "an object that only a field reaches is kept, so its site has many" {
  expect findings([
    "holder = new",
    "label top",
    "box = new item:1",
    "store item box 2",
    "x = load item box",
    "print x",
    "store kept holder box",
    "jump top",
  ]) == ["\{1, 2}"]
}
