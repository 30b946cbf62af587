import ./helpers { SmallDepth, program_of }
import ./samples/typical

// The values that reach each print, and then the warnings.
pub fn findings(lines: [Text], collection: Collection = :on, depth: Depth? = none) -> List<Text> {
  program = program_of(lines)
  prediction = analyze(program, Flow.new(program), collection, max_states: 1000, depth: depth)
  var found = List<Text>()
  for address, instruction in program.instructions {
    if instruction.operation is not :print { continue }
    found.push(match prediction.reaches[address] {
      some(reach) => reach.operands[0].text(site => program.instructions[Int(site)].line)
      none => "unreachable"
    })
  }

  for warning in prediction.warnings(program) {
    found.push("{program.instructions[warning.address].line}: {warning.fault}")
  }

  found
}

// Shows the variable where `c` is 0, and then where it's 1.
pub fn both_sides(variable: Str) -> List<Text> {
  [
    "branch same c",
    "print {variable}",
    "return null",
    "label same",
    "print {variable}",
    "return null",
  ]
}

test "a branch on a constant takes one side" {
  expect findings([
    "x = mul 6 7",
    "branch away x",
    "print 1",
    "label away",
    "print x",
    "return null",
  ]) == ["unreachable", "\{42}"]
}

test "a loop that counts without end reaches a fixed point" {
  expect findings(["i = set 0", "label top", "i = add i 1", "print i", "jump top"])
    == ["\{any integer}"]
}

test "a test of a divisor rules out its warning" {
  expect findings([
    "n = input",
    "branch safe n",
    "print n",
    "return null",
    "label safe",
    "x = div 1 n",
    "return x",
  ]) == ["\{0}"]
}

test "a fault is reported once, and only the runs that survive it go on" {
  expect findings([
    "n = input",
    "branch use n",
    "box = new item:7",
    "label use",
    "x = load item box",
    "y = load item box",
    "print y",
    "z = add box 1",
    "print z",
    "return null",
  ]) == ["\{7}", "unreachable", "5: null_for_object", "8: object_for_integer"]
}

test "a write through one name is seen through another" {
  expect findings([
    "a = new item:1",
    "b = set a",
    "store item b 2",
    "x = load item a",
    "print x",
    "return null",
  ]) == ["\{2}"]
}

test "a write to the newest of two live objects leaves the older one's value" {
  expect findings([
    "label top",
    "older = set newer",
    "newer = new item:1",
    "branch both older",
    "jump top",
    "label both",
    "store item newer 2",
    "x = load item older",
    "print x",
    "return null",
  ]) == ["\{1, 2}"]
}

test "a trillion paths need one state for each place where they merge" {
  var lines = List<Text>()
  for i in 0..40 {
    lines.extend(["c = input", "branch l{i} c", "x = new", "label l{i}"])
  }

  program = program_of(lines + ["return x"])
  expect analyze(program, Flow.new(program), :on, max_states: 41).stored_states == 41
  expect analyze(program, Flow.new(program), :on, max_states: 40) fails OutOfStates {}
}

test "the next object made at a site starts clean" {
  lines: List<Text> = [
    "label top",
    "box = new",
    "x = load item box",
    "print x",
    "store item box 7",
    "x = load item box",
    "y = add x 1",
    "jump top",
  ]

  expect findings(lines) == ["\{null}"]
  expect findings(lines, :off) == ["\{null, 7}", "7: null_for_integer"]
}

test "an object that dies after the last merge is collected before its site is used again" {
  expect findings([
    "box = new item:0",
    "label top",
    "n = load item box",
    "box = new item:1",
    "store item box 2",
    "print n",
    "jump top",
  ]) == ["\{0, 2}"]
}

test "a dead object on one path doesn't blur a live one on the other" {
  expect findings([
    "box = new item:1",
    "c = input",
    "branch merged c",
    "store item box 2",
    "box = set null",
    "label merged",
    "x = load item box",
    "print x",
    "return null",
  ]) == ["\{1}", "7: null_for_object"]
}

test "an object that only a field reaches is kept, so its site has many" {
  expect findings([
    "holder = new",
    "label top",
    "box = new item:1",
    "store item box 2",
    "x = load item box",
    "print x",
    "store kept holder box",
    "jump top",
  ]) == ["\{1, 2}"]
}

test "each call of a factory gets a clean object, once the last one is dead" {
  lines: List<Text> = [
    "a = call box null",
    "b = call box 7",
    "x = load item b",
    "print x",
    "return null",
    "function box item",
    "made = new item:item",
    "return made",
  ]

  expect findings(lines) == ["\{7}"]
  expect findings(lines, :off) == ["\{null, 7}"]
}

test "an object that only a caller holds is kept, and a callee has its own variables" {
  expect findings([
    "a = call box 1",
    "b = call box 2",
    "x = load item a",
    "print x",
    "return null",
    "function box item",
    "print a",
    "a = new item:item",
    "return a",
  ]) == ["\{1, 2}", "\{null}"]
}

test "a variable that a call overwrites doesn't keep its old object alive during the call" {
  expect findings([
    "a = call box 1",
    "x = load item a",
    "a = call box 2",
    "x = load item a",
    "print x",
    "return null",
    "function box item",
    "made = new item:item",
    "return made",
  ]) == ["\{2}"]
}

test "a recursion ends, and its callers get their own variables back" {
  expect findings([
    "kept = set 5",
    "n = input",
    "list = call build n",
    "print kept",
    "print list",
    "return null",
    "function build kept",
    "branch more kept",
    "return null",
    "label more",
    "less = sub kept 1",
    "rest = call build less",
    "print kept",
    "cell = new next:rest",
    "return cell",
  ]) == ["\{5}", "\{null, object@14}", "\{any integer but 0}"]
}

test "twenty functions that all call each other share one context" {
  var lines: List<Text> = ["call f0", "return null"]
  for i in 0..20 {
    lines.extend(["function f{i}", "c = input", "branch done c"])
    for callee in 0..20 { lines.push("call f{callee}") }
    lines.extend(["label done", "return null"])
  }

  program = program_of(lines)
  expect analyze(program, Flow.new(program), :on, max_states: 1000).stored_states == 2 + 20 * 21
}

test "chains that end in the same calls count as one" {
  lines: List<Text> = [
    "a = call outer 1",
    "b = call outer 2",
    "c = call inner 3",
    "print b",
    "print c",
    "return null",
    "function outer x",
    "y = call inner x",
    "return y",
    "function inner x",
    "return x",
  ]

  expect findings(lines, depth: 0) == ["\{1, 2, 3}", "\{1, 2, 3}"]
  expect findings(lines, depth: 1) == ["\{1, 2}", "\{3}"]
  expect findings(lines, depth: 2) == ["\{2}", "\{3}"]
}

test "callers that share a callee go on in their own chains, with their own variables" {
  expect findings(
    [
      "a = call outer 1",
      "b = call outer 2",
      "print a",
      "print b",
      "return null",
      "function outer x",
      "call inner",
      "return x",
      "function inner",
      "x = set 9",
      "return x",
    ],
    depth: 1,
  ) == ["\{1}", "\{2}"]
}

// The callee has already returned once when the second call is made, and that heap has no box.
test "a caller gets back an object that's new to a shared callee, with what the callee wrote" {
  lines: List<Text> = [
    "call outer null",
    "box = new item:1",
    "call outer box",
    "x = load item box",
    "print x",
    "return null",
    "function outer target",
    "call inner target",
    "return null",
    "function inner target",
    "branch write target",
    "return null",
    "label write",
    "store item target 2",
    "return null",
  ]

  expect findings(lines, each(Collection.all), each(0, 1)) == ["\{1, 2}"]
  expect findings(lines, depth: 2) == ["\{2}"]
}

test "a recursive call pushes no other call out of the chain" {
  expect findings(
    [
      "a = call even 1",
      "b = call even 2",
      "print b",
      "return null",
      "function even x",
      "go = input",
      "branch done go",
      "x = call odd x",
      "label done",
      "return x",
      "function odd x",
      "x = call even x",
      "return x",
    ],
    depth: 1,
  ) == ["\{2}"]
}

// `a` and `b` go round a ring three cells apart, so the cells that they gain are never the same.
test "a state that was explored in parts is explored whole before the end" {
  ring: List<Text> = ["last = new", "a = new next:last"] + List.filled(4, "a = new next:a")
  start: List<Text> = ["store next last a", "b = load next a", "b = load next b", "b = load next b"]
  walk: List<Text> = ["label top", "c = equal a b", "branch same c", "a = load next a"]
  rest: List<Text> = ["b = load next b", "jump top", "label same", "print b", "return null"]
  expect findings(ring + start + walk + rest)
    == ["\{object@1, object@2, object@3, object@4, object@5, object@6}"]
}

fn predict(lines: [Text], depth: Depth?) -> Prediction {
  program = program_of(lines)
  analyze(program, Flow.new(program), :on, max_states: 100_000, depth: depth)
}

// The tests at each depth would show little if this failed.
test "each depth often matters in the layered programs" {
  depth = each(0..=3)
  all = List.filled_by(40, seed => typical.layered(seed))
  expect all.count(lines => predict(lines, depth) != predict(lines, depth + 1)) >= 10
}

test "at depth 0, each place where paths merge has one state" (seed: u32) {
  lines = typical.layered(seed)
  flow = Flow.new(program_of(lines))
  prediction = predict(lines, depth: 0)
  var merges = 0
  for address, reach in prediction.reaches {
    merges += Int(flow.is_merge[address] and reach is not none)
  }

  expect prediction.stored_states == merges
}
