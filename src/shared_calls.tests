// Calls and returns, when a depth counts several chains as one.
import ./helpers { program_of }
import ./samples/typical

test "chains that end in the same calls count as one" {
  lines: List<Text> = [
    "a = call outer 1",
    "b = call outer 2",
    "c = call inner 3",
    "print b",
    "print c",
    "return null",
    "function outer x",
    "y = call inner x",
    "return y",
    "function inner x",
    "return x",
  ]

  expect findings(lines, depth: 0) == ["\{1, 2, 3}", "\{1, 2, 3}"]
  expect findings(lines, depth: 1) == ["\{1, 2}", "\{3}"]
  expect findings(lines, depth: 2) == ["\{2}", "\{3}"]
}

test "callers that share a callee go on in their own chains, with their own variables" {
  expect findings(
    [
      "a = call outer 1",
      "b = call outer 2",
      "print a",
      "print b",
      "return null",
      "function outer x",
      "call inner",
      "return x",
      "function inner",
      "x = set 9",
      "return x",
    ],
    depth: 1,
  ) == ["\{1}", "\{2}"]
}

// The callee has already returned once when the second call is made, and that heap has no box.
test "a caller gets back an object that's new to a shared callee, with what the callee wrote" {
  lines: List<Text> = [
    "call outer null",
    "box = new item:1",
    "call outer box",
    "x = load item box",
    "print x",
    "return null",
    "function outer target",
    "call inner target",
    "return null",
    "function inner target",
    "branch write target",
    "return null",
    "label write",
    "store item target 2",
    "return null",
  ]

  expect findings(lines, each(Collection.all), each(0, 1)) == ["\{1, 2}"]
  expect findings(lines, depth: 2) == ["\{2}"]
}

test "a recursive call pushes no other call out of the chain" {
  expect findings(
    [
      "a = call even 1",
      "b = call even 2",
      "print b",
      "return null",
      "function even x",
      "go = input",
      "branch done go",
      "x = call odd x",
      "label done",
      "return x",
      "function odd x",
      "x = call even x",
      "return x",
    ],
    depth: 1,
  ) == ["\{2}"]
}

fn predict(lines: [Text], depth: Depth?) -> Prediction {
  program = program_of(lines)
  analyze(program, Flow.new(program), :on, max_states: 100_000, depth: depth)
}

// The tests at each depth would show little if this failed.
test "each depth often matters in the layered programs" {
  depth = each(0..=3)
  all = List.filled_by(40, seed => typical.layered(seed))
  expect all.count(lines => predict(lines, depth) != predict(lines, depth + 1)) >= 10
}

test "at depth 0, each place where paths merge has one state" (seed: u32) {
  lines = typical.layered(seed)
  flow = Flow.new(program_of(lines))
  prediction = predict(lines, depth: 0)
  var merges = 0
  for address, reach in prediction.reaches {
    merges += Int(flow.is_merge[address] and reach is not none)
  }

  expect prediction.stored_states == merges
}
