// What single instructions do, and helpers for the other tests that look at a prediction.
import ./helpers { program_of }

// The values that reach each print, and then the warnings.
pub fn findings(lines: [Text], collection: Collection = :on, depth: Depth? = none) -> List<Text> {
  program = program_of(lines)
  prediction = analyze(program, Flow.new(program), collection, max_states: 1000, depth: depth)
  var found = List<Text>()
  for address, instruction in program.instructions {
    if instruction.operation is not :print { continue }
    found.push(match prediction.reaches[address] {
      some(reach) => reach.operands[0].text(site => program.instructions[Int(site)].line)
      none => "unreachable"
    })
  }

  for warning in prediction.warnings(program) {
    found.push("{program.instructions[warning.address].line}: {warning.fault}")
  }

  found
}

// Shows the variable where `c` is 0, and then where it's 1.
pub fn both_sides(variable: Str) -> List<Text> {
  [
    "branch same c",
    "print {variable}",
    "return null",
    "label same",
    "print {variable}",
    "return null",
  ]
}

test "a branch on a constant takes one side" {
  expect findings([
    "x = mul 6 7",
    "branch away x",
    "print 1",
    "label away",
    "print x",
    "return null",
  ]) == ["unreachable", "\{42}"]
}

test "a loop that counts without end reaches a fixed point" {
  expect findings(["i = set 0", "label top", "i = add i 1", "print i", "jump top"])
    == ["\{any integer}"]
}

test "a test of a divisor rules out its warning" {
  expect findings([
    "n = input",
    "branch safe n",
    "print n",
    "return null",
    "label safe",
    "x = div 1 n",
    "return x",
  ]) == ["\{0}"]
}

test "a fault is reported once, and only the runs that survive it go on" {
  expect findings([
    "n = input",
    "branch use n",
    "box = new item:7",
    "label use",
    "x = load item box",
    "y = load item box",
    "print y",
    "z = add box 1",
    "print z",
    "return null",
  ]) == ["\{7}", "unreachable", "5: null_for_object", "8: object_for_integer"]
}

test "a write through one name is seen through another" {
  expect findings([
    "a = new item:1",
    "b = set a",
    "store item b 2",
    "x = load item a",
    "print x",
    "return null",
  ]) == ["\{2}"]
}

test "a write to the newest of two live objects leaves the older one's value" {
  expect findings([
    "label top",
    "older = set newer",
    "newer = new item:1",
    "branch both older",
    "jump top",
    "label both",
    "store item newer 2",
    "x = load item older",
    "print x",
    "return null",
  ]) == ["\{1, 2}"]
}
