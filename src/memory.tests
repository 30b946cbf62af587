// Checks that large programs are analyzed in little memory.
import random
import tasks
import ./agreement { expect_same_reaches }
import ./analysis { Collection, analyze }
import ./flow { Flow }
import ./helpers { program_of }

// Returns how many states are stored. The test fails if that takes more memory than this.
fn states_within(megabytes: Int, lines: [Text], collection: Collection) -> Int {
  program = program_of(lines)
  flow = Flow.new(program)
  tasks.isolated(limits: tasks.Limits { memory: megabytes << 20 }, () => {
    analyze(program, flow, collection, max_states: 100_000).stored_states
  })
}

test "walking a list of 500 cells, each made on its own line, takes little memory" {
  cells: List<Text> = List.filled(500, "list = new next:list")
  walk: List<Text> = ["label top", "list = load next list", "branch top list", "return null"]
  expect states_within(16, cells + walk, :on) == 2
}

// The walk meets one more site in each round, so it needs a few new sets in each, and not hundreds.
test "a walk takes little memory, in whatever order the list's cells were made" (
  seed: u32,
  recurses: Bool,
) {
  var order = List.filled_by(400, cell => cell), rng = random.new(seed)
  var lines = order.map(cell => "c{cell} = new")
  rng.shuffle(edit order)
  for cell in order {
    lines.extend(["store next c{cell} list", "list = set c{cell}"])
  }

  if recurses {
    lines.extend(["call walk list", "return null", "function walk list"])
  }

  lines.extend(["label top", "list = load next list", "branch more list", "return null"])
  lines.push("label more")
  lines.extend(
    if recurses { ["call walk list", "return null"] } else { ["print list", "jump top"] }
  )
  expect states_within(8, lines, :on) == if recurses { 4 } else { 2 }
}

test "4,000 loops that each make an object take little memory, even without collection" {
  var lines = List<Text>()
  for i in 0..4000 {
    lines.extend(["label l{i}", "box = new", "go = input", "branch l{i} go"])
  }

  expect states_within(32, lines + ["return null"], :off) == 4000
}

// Each of 500 lines may add a cell to the list `h`, by these records.
fn growing_list(start: [Text], addition: [Text]) -> List<Text> {
  var lines = copy start
  for i in 0..500 {
    lines.extend(["go = input", "branch l{i} go"])
    lines.extend(addition)
    lines.push("label l{i}")
  }

  lines + ["return h"]
}

const empty_ring: List<Text> = ["h = new", "store next h h", "store prev h h"]

// Any later cell may be each one's `next`, so every state has hundreds of sets that are its own.
test "500 lines that may each add a cell to a doubly linked list take little memory" {
  addition: List<Text> = [
    "p = load prev h",
    "n = new next:h prev:p",
    "store next p n",
    "store prev h n",
  ]
  expect states_within(96, growing_list(empty_ring, addition), :on) == 501
}

test "sets that grow a little in each state take little memory, whatever the list's shape" {
  queue: List<Text> = ["h = new", "last = set h"]
  (start, addition): (List<Text>, List<Text>) = each(
    (empty_ring, ["p = load next h", "n = new next:p prev:h", "store prev p n", "store next h n"]),
    (queue, ["n = new", "store next last n", "last = set n"]),
    (queue, ["item = new", "n = new item:item", "store next last n", "last = set n"]),
    (queue, ["n = new prev:last", "store next last n", "last = set n"]),
  )
  expect states_within(96, growing_list(start, addition), each(Collection.all)) == 501
}

// Each field is tested and then used. The exits use the first field and the one that they tested.
fn wide_object_guards(field_count: Int) -> List<Text> {
  fields = List.filled_by(field_count, i => "f{i}:n")
  var main: List<Text> = ["n = input", "box = new {fields.join(" ")}"], exits = List<Text>()
  for i in 0..field_count {
    main.extend(["t = load f{i} box", "c = equal t 0", "branch l{i} c", "t = load f{i} box"])
    exits.extend(["label l{i}", "t = load f0 box", "t = load f{i} box", "return t"])
  }

  main + ["return null"] + exits
}

test "testing each of an object's 4,000 fields takes little memory" {
  expect states_within(16, wide_object_guards(4000), :on) == 1
}

test "more narrowed fields than a branch leaves unsettled are all kept" {
  set_time_limit(480s)
  expect_same_reaches(wide_object_guards(70), :on, none, learns: true)
}

// Stored states and waiting branches are all nearly the same here, so they should share their
// parts.
test "thousands of states take little memory, wherever they arise" (seed: u32) {
  set_time_limit(120s)
  var rng = random.new(seed), main = List<Text>(), exits = List<Text>(), functions = List<Text>()
  collection: Collection = if rng.below(2) == 0 { :on } else { :off }
  kinds = rng.sample([0, 1, 2, 3], rng.between(1, 4))
  for i in 0..3000 {
    main.push("list = new next:list")
    match kinds[rng.below(kinds.size)] {
      0 => main.extend(["label l{i}", "box = new", "go = input", "branch l{i} go"])
      1 => main.extend(["go = input", "branch l{i} go", "box = new", "label l{i}"])
      2 => {
        main.extend(["go = input", "branch l{i} go"])
        exits.extend(["label l{i}", "return list"])
      }
      else => {
        // Each function comes before the last, so its site isn't at either end of the heap.
        main.push("list = call f{i} list")
        functions = ["function f{i} list", "list = new next:list", "return list"] + functions
      }
    }
  }

  _ = states_within(28, main + ["return list"] + exits + functions, collection)
}
