// Makes random loops that compare objects.
import ./guards { object_or_null, objects, results }
import ./writer { Writer }

// A loop that compares a few objects, and makes others before it uses the results. So a site often
// has one object at a comparison, and many, or a different one, at the branch.
pub fn sentinels(seed: Int) -> List<Text> {
  start: List<Text> = ["a = new", "b = new next:a", "c = new next:b", "store next a c"]
  can_call = seed % 3 == 0
  var writer = Writer.new(seed, start)
  writer.add_object_loop(can_call, max_size: 16)
  if can_call {
    writer.lines.push("function f a b c")
    writer.add_object_loop(can_call, max_size: 6)
  }

  writer.lines
}

// The same kind of loop, which also walks down a list that's long enough to be explored in parts.
pub fn walks(seed: Int) -> List<Text> {
  can_call = seed % 3 == 0
  var writer = Writer.new(seed)
  for _ in 0..writer.rng.between(5, 8) { writer.lines.push("a = new next:a") }
  writer.lines.extend(["b = set a", "c = load next a"])
  writer.add_object_loop(can_call, max_size: 4, first: ["b = load next b"])
  if can_call {
    writer.lines.push("function f a b c")
    writer.add_object_loop(can_call, max_size: 3, first: ["a = load next a"])
  }

  writer.lines
}

fn Writer.add_object_loop(edit self, can_call: Bool, max_size: Int, first: [Text] = []) {
  @lines.push("label top")
  @lines.extend(first)
  for _ in 0..@rng.below(4) {
    (label, line) = (@new_label(), @object_change(can_call))
    @lines.extend(["go = input", "branch {label} go", line, "label {label}"])
  }

  var tests = results.map(_ => "equal {@pick(objects)} {@pick(objects)}")
  var exits = List<Text>()
  for i, result in results { @lines.push("{result} = {tests[i]}") }
  for _ in 0..@rng.between(3, max_size) {
    match @rng.below(12) {
      0..=3 => {
        line = @object_change(can_call)
        @lines.push(line)
      }
      4..=7 => {
        again = @rng.below(4) == 0
        action = if again {
          @pick(tests)
        } else {
          "equal {@pick(objects)} {object_or_null(edit self)}"
        }

        tests.push(action)
        @lines.push("{@pick(results)} = {action}")
      }
      else => @add_object_guard(edit exits)
    }
  }

  @lines.extend(["go = input", "branch top go", "return {@pick(objects)}"])
  @lines.append(exits)
}

fn Writer.object_change(edit self, can_call: Bool) -> Text {
  to = @pick(objects)
  match @rng.below(12) {
    0..=3 => "{to} = new next:{object_or_null(edit self)}"
    4..=6 => "{to} = set {object_or_null(edit self)}"
    7..=9 => "{to} = load next {@pick(objects)}"
    10 if can_call => "{to} = call f {object_or_null(edit self)} {@pick(objects)} {@pick(objects)}"
    else => "store next {to} {@pick(objects)}"
  }
}

// Shows the objects on both sides of a branch, either of which may be the one that goes on.
fn Writer.add_object_guard(edit self, edit exits: List<Text>) {
  (exit, tested) = (@new_label(), @pick(results))
  views = objects.map(each => "print {each}").filter(_ => @rng.below(3) > 0)
  if @rng.below(3) == 0 { @lines.push("{tested} = equal {tested} 0") }
  @lines.extend(["branch {exit} {tested}"] + views)
  exits.extend(["label {exit}"] + views + [@pick(["return a", "jump top"])])
}
