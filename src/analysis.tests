import ./helpers { SmallDepth, program_of }
import ./samples/typical

// The values that reach each print, and then the warnings.
fn findings(lines: [Text], collection: Collection = :on, depth: Depth? = none) -> List<Text> {
  program = program_of(lines)
  prediction = analyze(program, Flow.new(program), collection, max_states: 1000, depth: depth)
  var found = List<Text>()
  for address, instruction in program.instructions {
    if instruction.operation is not :print { continue }
    found.push(match prediction.reaches[address] {
      some(reach) => reach.operands[0].text(site => program.instructions[Int(site)].line)
      none => "unreachable"
    })
  }

  for warning in prediction.warnings(program) {
    found.push("{program.instructions[warning.address].line}: {warning.fault}")
  }

  found
}

test "a branch on a constant takes one side" {
  expect findings([
    "x = mul 6 7",
    "branch away x",
    "print 1",
    "label away",
    "print x",
    "return null",
  ]) == ["unreachable", "\{42}"]
}

test "a loop that counts without end reaches a fixed point" {
  expect findings(["i = set 0", "label top", "i = add i 1", "print i", "jump top"])
    == ["\{any integer}"]
}

test "a test of a divisor rules out its warning" {
  expect findings([
    "n = input",
    "branch safe n",
    "print n",
    "return null",
    "label safe",
    "x = div 1 n",
    "return x",
  ]) == ["\{0}"]
}

test "a fault is reported once, and only the runs that survive it go on" {
  expect findings([
    "n = input",
    "branch use n",
    "box = new item:7",
    "label use",
    "x = load item box",
    "y = load item box",
    "print y",
    "z = add box 1",
    "print z",
    "return null",
  ]) == ["\{7}", "unreachable", "5: null_for_object", "8: object_for_integer"]
}

test "a write through one name is seen through another" {
  expect findings([
    "a = new item:1",
    "b = set a",
    "store item b 2",
    "x = load item a",
    "print x",
    "return null",
  ]) == ["\{2}"]
}

test "a write to the newest of two live objects leaves the older one's value" {
  expect findings([
    "label top",
    "older = set newer",
    "newer = new item:1",
    "branch both older",
    "jump top",
    "label both",
    "store item newer 2",
    "x = load item older",
    "print x",
    "return null",
  ]) == ["\{1, 2}"]
}

test "a trillion paths need one state for each place where they merge" {
  var lines = List<Text>()
  for i in 0..40 {
    lines.extend(["c = input", "branch l{i} c", "x = new", "label l{i}"])
  }

  program = program_of(lines + ["return x"])
  expect analyze(program, Flow.new(program), :on, max_states: 41).stored_states == 41
  expect analyze(program, Flow.new(program), :on, max_states: 40) fails OutOfStates {}
}

test "the next object made at a site starts clean" {
  lines: List<Text> = [
    "label top",
    "box = new",
    "x = load item box",
    "print x",
    "store item box 7",
    "x = load item box",
    "y = add x 1",
    "jump top",
  ]

  expect findings(lines) == ["\{null}"]
  expect findings(lines, :off) == ["\{null, 7}", "7: null_for_integer"]
}

test "an object that dies after the last merge is collected before its site is used again" {
  expect findings([
    "box = new item:0",
    "label top",
    "n = load item box",
    "box = new item:1",
    "store item box 2",
    "print n",
    "jump top",
  ]) == ["\{0, 2}"]
}

test "a dead object on one path doesn't blur a live one on the other" {
  expect findings([
    "box = new item:1",
    "c = input",
    "branch merged c",
    "store item box 2",
    "box = set null",
    "label merged",
    "x = load item box",
    "print x",
    "return null",
  ]) == ["\{1}", "7: null_for_object"]
}

test "an object that only a field reaches is kept, so its site has many" {
  expect findings([
    "holder = new",
    "label top",
    "box = new item:1",
    "store item box 2",
    "x = load item box",
    "print x",
    "store kept holder box",
    "jump top",
  ]) == ["\{1, 2}"]
}

test "each call of a factory gets a clean object, once the last one is dead" {
  lines: List<Text> = [
    "a = call box null",
    "b = call box 7",
    "x = load item b",
    "print x",
    "return null",
    "function box item",
    "made = new item:item",
    "return made",
  ]

  expect findings(lines) == ["\{7}"]
  expect findings(lines, :off) == ["\{null, 7}"]
}

test "an object that only a caller holds is kept, and a callee has its own variables" {
  expect findings([
    "a = call box 1",
    "b = call box 2",
    "x = load item a",
    "print x",
    "return null",
    "function box item",
    "print a",
    "a = new item:item",
    "return a",
  ]) == ["\{1, 2}", "\{null}"]
}

test "a variable that a call overwrites doesn't keep its old object alive during the call" {
  expect findings([
    "a = call box 1",
    "x = load item a",
    "a = call box 2",
    "x = load item a",
    "print x",
    "return null",
    "function box item",
    "made = new item:item",
    "return made",
  ]) == ["\{2}"]
}

test "a recursion ends, and its callers get their own variables back" {
  expect findings([
    "kept = set 5",
    "n = input",
    "list = call build n",
    "print kept",
    "print list",
    "return null",
    "function build kept",
    "branch more kept",
    "return null",
    "label more",
    "less = sub kept 1",
    "rest = call build less",
    "print kept",
    "cell = new next:rest",
    "return cell",
  ]) == ["\{5}", "\{null, object@14}", "\{any integer but 0}"]
}

test "twenty functions that all call each other share one context" {
  var lines: List<Text> = ["call f0", "return null"]
  for i in 0..20 {
    lines.extend(["function f{i}", "c = input", "branch done c"])
    for callee in 0..20 { lines.push("call f{callee}") }
    lines.extend(["label done", "return null"])
  }

  program = program_of(lines)
  expect analyze(program, Flow.new(program), :on, max_states: 1000).stored_states == 2 + 20 * 21
}

test "chains that end in the same calls count as one" {
  lines: List<Text> = [
    "a = call outer 1",
    "b = call outer 2",
    "c = call inner 3",
    "print b",
    "print c",
    "return null",
    "function outer x",
    "y = call inner x",
    "return y",
    "function inner x",
    "return x",
  ]

  expect findings(lines, depth: 0) == ["\{1, 2, 3}", "\{1, 2, 3}"]
  expect findings(lines, depth: 1) == ["\{1, 2}", "\{3}"]
  expect findings(lines, depth: 2) == ["\{2}", "\{3}"]
}

test "callers that share a callee go on in their own chains, with their own variables" {
  expect findings(
    [
      "a = call outer 1",
      "b = call outer 2",
      "print a",
      "print b",
      "return null",
      "function outer x",
      "call inner",
      "return x",
      "function inner",
      "x = set 9",
      "return x",
    ],
    depth: 1,
  ) == ["\{1}", "\{2}"]
}

// The callee has already returned once when the second call is made, and that heap has no box.
test "a caller gets back an object that's new to a shared callee, with what the callee wrote" {
  lines: List<Text> = [
    "call outer null",
    "box = new item:1",
    "call outer box",
    "x = load item box",
    "print x",
    "return null",
    "function outer target",
    "call inner target",
    "return null",
    "function inner target",
    "branch write target",
    "return null",
    "label write",
    "store item target 2",
    "return null",
  ]

  expect findings(lines, each(Collection.all), each(0, 1)) == ["\{1, 2}"]
  expect findings(lines, depth: 2) == ["\{2}"]
}

test "a recursive call pushes no other call out of the chain" {
  expect findings(
    [
      "a = call even 1",
      "b = call even 2",
      "print b",
      "return null",
      "function even x",
      "go = input",
      "branch done go",
      "x = call odd x",
      "label done",
      "return x",
      "function odd x",
      "x = call even x",
      "return x",
    ],
    depth: 1,
  ) == ["\{2}"]
}

test "a copy is narrowed with its original, in both directions" {
  (tested, shown) = each(("a", "b"), ("b", "a"))
  expect findings([
    "a = input",
    "b = set a",
    "branch other {tested}",
    "print {shown}",
    "return null",
    "label other",
    "print {shown}",
    "return null",
  ]) == ["\{0}", "\{any integer but 0}"]
}

test "a variable that has been given another value isn't narrowed, but its earlier copies are" {
  expect findings([
    "a = input",
    "b = set a",
    "c = set b",
    "b = input",
    "x = div 1 a",
    "print b",
    "print c",
    "return null",
  ]) == ["\{any integer}", "\{any integer but 0}", "5: zero_divisor"]
}

test "a merge or a call forgets copies, and only the narrowed sets go on" {
  between: List<Text> = each(["go = input", "branch on go", "label on"], ["call f"])
  before: List<Text> = ["a = input", "b = set a", "c = input", "d = set c", "assert c"]
  after: List<Text> = ["assert a", "print b", "print d", "return null", "function f", "return null"]
  expect findings(before + between + after)[..2] == ["\{any integer}", "\{any integer but 0}"]
}

test "a comparison is applied again when an operand is narrowed later" {
  expect findings([
    "a = input",
    "b = input",
    "c = equal a b",
    "assert c",
    "c = equal a 7",
    "assert c",
    "print b",
    "return null",
  ])[0] == "\{7}"
}

test "narrowing an operand leaves an earlier result, but a path that contradicts it ends" {
  expect findings([
    "n = input",
    "c = equal n 0",
    "assert n",
    "print c",
    "branch never c",
    "return null",
    "label never",
    "print c",
    "return null",
  ])[..2] == ["\{0, 1}", "unreachable"]
}

test "arithmetic passes nothing back, and there are no ranges" {
  expect findings([
    "n = input",
    "m = add n 0",
    "assert m",
    "print n",
    "c = less 5 n",
    "assert c",
    "c = less n 3",
    "assert c",
    "print n",
    "return null",
  ])[..2] == ["\{any integer}", "\{any integer but 0}"]
}

test "integers that are listed later have to fit the comparisons before" {
  (guard, value, expected) = each(
    ("c = less 5 n", 6, "\{6}"),
    ("c = less 5 n", 5, "unreachable"),
    ("c = less n 5", 5, "unreachable"),
    ("c = equal other 0", 5, "unreachable"),
    ("c = equal other 0", 4, "\{4}"),
  )
  expect findings([
    "n = input",
    "other = equal n 5",
    guard,
    "assert c",
    "c = equal n {value}",
    "assert c",
    "print n",
    "return null",
  ])[0] == expected
}

// Leaves `e` as either of two objects, which are made on lines 1 and 4.
const either_object: List<Text> = [
  "e = new tag:1",
  "go = input",
  "branch got go",
  "e = new tag:2",
  "label got",
]

test "a tag tells which object it came from, by what the field held when it was loaded" {
  expect findings(
    either_object + [
      "t = load tag e",
      "store tag e 1",
      "c = equal t 1",
      "branch first c",
      "print e",
      "return null",
      "label first",
      "print e",
      "return null",
    ]
  ) == ["\{object@4}", "\{object@1}"]
}

// Leaves `t` as the tag of `e`, which is from line 1, 4, 7 and so on, with these tags in turn.
fn tagged(tags: [Text]) -> List<Text> {
  var lines = List<Text>()
  for tag in tags {
    lines.extend(["e = new tag:{tag}", "go = input", "branch got go"])
  }

  lines + ["label got", "t = load tag e"]
}

test "each side of a tag test has just the objects that could take it, however many kinds there are" {
  (count, limit) = (each(2, 8, 9, 40), each(0, 1, 2, 9, 41))
  (op, is_tag_first) = (each("equal", "less"), each(true, false))
  var sides = [List<Text>(), List<Text>()]
  for tag in 1..=count {
    (left, right) = if is_tag_first { (tag, limit) } else { (limit, tag) }
    holds = if op == "equal" { left == right } else { left < right }
    sides[Int(holds)].push("object@{3 * tag - 2}")
  }

  comparison: Text = if is_tag_first { "c = {op} t {limit}" } else { "c = {op} {limit} t" }
  expect findings(tagged(List.filled_by(count, i => "{i + 1}")) + [comparison] + both_sides("e"))
    == sides.map(side => if side.is_empty() { "unreachable" } else { "\{{side.join(", ")}}" })
}

test "an operand that's narrowed to one integer later rules out a tag then" {
  (before, after): (List<Text>, List<Text>) = each((["k = input"], []), ([], ["k = input"]))
  (comparison, pinned) = each(("equal t k", 9), ("equal k t", 9), ("less t k", 9), ("less k t", 1))
  result = Int(comparison.starts_with("less"))
  tags = List.filled_by(9, i => "{i + 1}")
  tests: List<Text> = ["c = {comparison}", "c = equal c {result}", "assert c"]
  pin: List<Text> = ["c = equal k {pinned}", "assert c", "x = load tag e", "print x", "return null"]
  expect findings(before + tagged(tags) + after + tests + pin)[0]
    == "\{{tags.filter(tag => tag != "{pinned}").join(", ")}}"
}

test "an object whose tag may be any integer goes only when the tests leave none" {
  (tests, expected): (List<Text>, Text) = each(
    (["less 5 t", "less t 3"], "unreachable"),
    (["less 0 t", "less t 3", "differs 1"], "\{any integer but 0}"),
    (["less 0 t", "less t 3", "differs 1", "differs 2"], "unreachable"),
    (["differs 1", "differs -1", "less -2 t", "less t 2"], "\{any integer}"),
    (["differs 1", "differs -1", "less -2 t", "less t 2", "differs 0"], "unreachable"),
    (["less {Int.max_value() - 1} t"], "\{any integer but 0}"),
    (["less {Int.max_value() - 1} t", "differs {Int.max_value()}"], "unreachable"),
    (["less t {Int.min_value() + 1}", "differs {Int.min_value()}"], "unreachable"),
  )
  var lines: List<Text> = ["n = input", "e = new tag:n", "t = load tag e"]
  for comparison in tests {
    if comparison.strip_prefix("differs ") is some(integer) {
      lines.extend(["c = equal t {integer}", "c = equal c 0", "assert c"])
    } else {
      lines.extend(["c = {comparison}", "assert c"])
    }
  }

  expect findings(lines + ["print t", "return null"])[0] == expected
}

test "a merge or a call forgets which tags were ruled out" {
  between: List<Text> = each(["go = input", "branch on go", "label on"], ["call f"])
  tags = List.filled_by(8, i => "{i + 3}") + ["n"]
  start: List<Text> = ["n = set 1", "go = input", "branch two go", "n = set 2", "label two"]
  first: List<Text> = ["c = less t 3", "assert c", "c = less 1 t", "assert c"]
  second: List<Text> = ["t = load tag e", "print t", "return null", "function f", "return null"]
  expect findings(start + tagged(tags) + first + second)[0] == "\{2}"
  expect findings(start + tagged(tags) + first + between + second)[0] == "\{1, 2}"
}

test "what's learned passes through variables that are no longer live" {
  expect findings(
    either_object + [
      "kept = set e",
      "e = load tag e",
      "e = less e 2",
      "e = equal e 0",
      "assert e",
      "print kept",
      "return null",
    ]
  )[0] == "\{object@4}"
}

// Tests the item of `a`, and shows the item of `b` after a merge.
fn item_after_test(opening: List<Text>, between: List<Text> = []) -> Text {
  tested: List<Text> = ["assert t", "go = input", "branch on go", "label on"]
  shown: List<Text> = ["x = load item b", "print x", "return null"]
  findings(opening + ["t = load item a"] + between + tested + shown)[0]
}

const one_box: List<Text> = ["n = input", "a = new item:n", "b = set a"]

test "a tested field is narrowed if it's in just one object" {
  expect item_after_test(one_box) == "\{any integer but 0}"
  expect item_after_test(one_box, ["store other a 1", "c = new item:0"]) == "\{any integer but 0}"
}

test "a tested field isn't narrowed once a field of that name is written, in any object" {
  expect item_after_test(one_box, ["store item b 0"]) == "\{0}"
  expect item_after_test(one_box, ["c = new", "store item c 1"]) == "\{any integer}"
}

test "a tested field isn't narrowed if its summary stands for many objects" {
  expect item_after_test(["label top", "n = input", "b = set a", "a = new item:n", "branch top n"])
    == "\{any integer}"
}

test "a field is narrowed once its object is known, even if that's after the test" {
  opening = one_box + ["go = input", "branch got go", "a = new item:n", "label got"]
  expect item_after_test(opening) == "\{any integer}"
  expect item_after_test(opening, ["assert t", "c = equal a b", "assert c"])
    == "\{any integer but 0}"
}

test "a load from a field that has no values left ends the path" {
  expect findings([
    "n = input",
    "a = new item:n",
    "holder = new box:a",
    "b = load box holder",
    "t = load item a",
    "u = load item b",
    "assert t",
    "branch done u",
    "print u",
    "x = load item a",
    "print x",
    "label done",
    "return null",
  ])[..2] == ["\{0}", "unreachable"]
}

test "a comparison is a repeat only with the same operands, or copies, in the same order" {
  (again, expected) = each(
    ("equal n 5", "\{0}"),
    ("equal m five", "\{0}"),
    ("equal 5 n", "\{0, 1}"),
    ("equal n sum", "\{0, 1}"),
    ("less n 5", "\{0, 1}"),
  )
  expect findings([
    "n = input",
    "m = set n",
    "five = set 5",
    "sum = add 2 3",
    "c = equal n 5",
    "branch done c",
    "d = {again}",
    "print d",
    "label done",
    "return null",
  ]) == [expected]
}

test "a repeat narrows the first result to what it would have given" {
  expect findings([
    "n = input",
    "c = equal n 0",
    "assert n",
    "d = equal n 0",
    "print c",
    "return null",
  ])[0] == "\{0}"
}

test "a load is a repeat until a field of that name is written" {
  (between, expected) =
    each(("store other e 1", "\{any integer but 0}"), ("store item other 1", "\{any integer}"))
  expect findings([
    "label top",
    "n = input",
    "e = new item:n next:e",
    "branch top n",
    "other = new",
    "t = load item e",
    "assert t",
    between,
    "u = load item e",
    "print u",
    "return null",
  ])[0] == expected
}

// Leaves both `p` and `q` as either the sentinel `end`, from line 1, or a cell from line 2.
const end_or_cell: List<Text> = [
  "end = new",
  "cell = new",
  "p = set end",
  "q = set end",
  "go = input",
  "branch first go",
  "p = set cell",
  "label first",
  "go = input",
  "branch second go",
  "q = set cell",
  "label second",
]

// Shows the variable where `c` is 0, and then where it's 1.
fn both_sides(variable: Str) -> List<Text> {
  [
    "branch same c",
    "print {variable}",
    "return null",
    "label same",
    "print {variable}",
    "return null",
  ]
}

test "a value that differs from a sentinel loses it, in either order" {
  operands = each("p end", "end p")
  expect findings(end_or_cell + ["c = equal {operands}"] + both_sides("p"), each(Collection.all))
    == ["\{object@2}", "\{object@1}"]
}

test "an operand that may be either of two sentinels rules out neither" {
  expect findings(end_or_cell + ["c = equal p q"] + both_sides("p"))
    == ["\{object@1, object@2}", "\{object@1, object@2}"]
}

test "an operand that's narrowed to a sentinel later rules it out then" {
  operands = each("p q", "q p")
  expect findings(
    end_or_cell
      + ["c = equal {operands}", "c = equal c 0", "assert c", "c = equal q end"]
      + both_sides("p")
  )[..2] == ["\{object@1}", "\{object@2}"]
}

test "a sentinel equals itself, however it got to the test" {
  route: List<Text> =
    each(["p = set end"], ["box = new item:end", "p = load item box"], ["p = call same end"])
  after: List<Text> = ["c = equal p end", "print c", "return null", "function same x", "return x"]
  before: List<Text> = ["end = new"]
  expect findings(before + route + after, depth: each(0, 1)) == ["\{1}"]
}

test "an object that shares its summary with others is no sentinel" {
  lines: List<Text> = ["end = call make", "p = call make", "c = equal p end"]
  expect findings(lines + both_sides("p") + ["function make", "made = new", "return made"])
    == ["\{object@11}", "\{object@11}"]
}

test "collection lets a line make a sentinel afresh" {
  lines: List<Text> = ["label top", "end = new", "c = equal end end", "print c", "jump top"]
  expect findings(lines) == ["\{1}"]
  expect findings(lines, :off) == ["\{0, 1}"]
}

test "a sentinel still guards, and so does a repeat, if its line makes another before the branch" {
  between = each("d = set c", "d = equal p end")
  expect findings([
    "end = call make 1 2",
    "p = set end",
    "go = input",
    "branch got go",
    "p = set 5",
    "label got",
    "call make p end",
    "return null",
    "function make p end",
    "c = equal p end",
    "made = new",
    between,
    "branch same d",
    "print p",
    "return made",
    "label same",
    "return end",
  ]) == ["\{1, 5}"]
}

// At the last call's branch, `a` and `b` have been collected, and their line has just one object.
test "two objects from one line may differ, even if it has only one by the branch" {
  expect findings([
    "a = call make 1 2",
    "b = call make 1 2",
    "x = call make a b",
    "print x",
    "return null",
    "function make a b",
    "c = equal a b",
    "made = new",
    "branch same c",
    "return made",
    "label same",
    "return null",
  ]) == ["\{null, object@8}"]
}

// `a` and `b` go round a ring three cells apart, so the cells that they gain are never the same.
test "a state that was explored in parts is explored whole before the end" {
  ring: List<Text> = ["last = new", "a = new next:last"] + List.filled(4, "a = new next:a")
  start: List<Text> = ["store next last a", "b = load next a", "b = load next b", "b = load next b"]
  walk: List<Text> = ["label top", "c = equal a b", "branch same c", "a = load next a"]
  rest: List<Text> = ["b = load next b", "jump top", "label same", "print b", "return null"]
  expect findings(ring + start + walk + rest)
    == ["\{object@1, object@2, object@3, object@4, object@5, object@6}"]
}

fn predict(lines: [Text], depth: Depth?) -> Prediction {
  program = program_of(lines)
  analyze(program, Flow.new(program), :on, max_states: 100_000, depth: depth)
}

// The tests at each depth would show little if this failed.
test "each depth often matters in the layered programs" {
  depth = each(0..=3)
  all = List.filled_by(40, seed => typical.layered(seed))
  expect all.count(lines => predict(lines, depth) != predict(lines, depth + 1)) >= 10
}

test "at depth 0, each place where paths merge has one state" (seed: u32) {
  lines = typical.layered(seed)
  flow = Flow.new(program_of(lines))
  prediction = predict(lines, depth: 0)
  var merges = 0
  for address, reach in prediction.reaches {
    merges += Int(flow.is_merge[address] and reach is not none)
  }

  expect prediction.stored_states == merges
}
