// Calls and returns, when each chain of calls has its own states.
import ./helpers { program_of }

test "each call of a factory gets a clean object, once the last one is dead" {
  lines: List<Text> = [
    "a = call box null",
    "b = call box 7",
    "x = load item b",
    "print x",
    "return null",
    "function box item",
    "made = new item:item",
    "return made",
  ]

  expect findings(lines) == ["\{7}"]
  expect findings(lines, :off) == ["\{null, 7}"]
}

test "an object that only a caller holds is kept, and a callee has its own variables" {
  expect findings([
    "a = call box 1",
    "b = call box 2",
    "x = load item a",
    "print x",
    "return null",
    "function box item",
    "print a",
    "a = new item:item",
    "return a",
  ]) == ["\{1, 2}", "\{null}"]
}

test "a variable that a call overwrites doesn't keep its old object alive during the call" {
  expect findings([
    "a = call box 1",
    "x = load item a",
    "a = call box 2",
    "x = load item a",
    "print x",
    "return null",
    "function box item",
    "made = new item:item",
    "return made",
  ]) == ["\{2}"]
}

test "a recursion ends, and its callers get their own variables back" {
  expect findings([
    "kept = set 5",
    "n = input",
    "list = call build n",
    "print kept",
    "print list",
    "return null",
    "function build kept",
    "branch more kept",
    "return null",
    "label more",
    "less = sub kept 1",
    "rest = call build less",
    "print kept",
    "cell = new next:rest",
    "return cell",
  ]) == ["\{5}", "\{null, object@14}", "\{any integer but 0}"]
}

test "twenty functions that all call each other share one context" {
  var lines: List<Text> = ["call f0", "return null"]
  for i in 0..20 {
    lines.extend(["function f{i}", "c = input", "branch done c"])
    for callee in 0..20 { lines.push("call f{callee}") }
    lines.extend(["label done", "return null"])
  }

  program = program_of(lines)
  expect analyze(program, Flow.new(program), :on, max_states: 1000).stored_states == 2 + 20 * 21
}
