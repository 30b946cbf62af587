// A slow, plain analyzer, which the real one has to agree with exactly. It stores a state for every
// record, collects after every step, and sweeps over all the states until none changes. It shares
// only the sets of values and their arithmetic with the real one. To learn, each state has its own
// memory, and every rule is tried on all of it until nothing changes.
import ./prediction { Reach }
import ./program { Operator }
import ./shorthand { Record, find_function, find_label, is_variable }
import ./value { Filter, Relation, Site, Value, compare, compute }

// Variables or fields. One that's missing is null.
type Slots = Map<Text, Value>

type Summary { is_many: Bool, slots: Slots }

// An object's site is its line. Frames are numbered from `first_frame`.
type State { variables: Slots = Map(), heap: Map<Site, Summary> = Map(), memory: Memory? = none }

// What's remembered since the last merge. A value is named after the variable that held it there,
// the constant that it is, or the line that made it, as in "line 7". Nothing is ever dropped.
type Memory {
  sets: Slots,
  names: Map<Text, Text> = Map(),
  comparisons: List<Comparison> = [],
  loads: List<Load> = [],
}

// `sentinels` has every site that had exactly one object when the comparison ran.
type Comparison { op: Text, left: Text, right: Text, result: Text, sentinels: Value }

// `held` is what the field could hold at each site when it was loaded. `lone` has the sites whose
// summaries have stood for one and the same object ever since.
type Load {
  object: Text,
  field: Text,
  result: Text,
  held: Map<Site, Value>,
  lone: List<Site>,
  is_overwritten: Bool = false,
}

// The positions of the last calls that led here, and of this record.
type Place { chain: List<Int>, at: Int }

type Plain {
  records: [Record],
  collects: Bool,
  depth: Int?,
  learns: Bool,
  uses_sentinels: Bool,
  is_merge: List<Bool>,
  live: List<Set<Text>>,
  states: Map<Place, State> = Map(),
  frames: List<Place> = [],
  reaches: Map<Int, Reach> = Map(),
  has_changed: Bool = true,
}

const first_frame = 1_000_000
const link = "return address"

// Returns what reaches each line that can be reached.
pub fn analyze(
  records: [Record],
  collects: Bool,
  depth: Int?,
  learns: Bool,
  uses_sentinels: Bool = true,
) -> Map<Int, Reach> {
  var plain = Plain {
    records,
    collects,
    depth,
    learns,
    uses_sentinels,
    is_merge: merges(records),
    live: live_variables(records),
  }

  plain.arrive(Place { chain: [], at: 0 }, State {})
  while replace(edit plain.has_changed, false) {
    for place in plain.states.keys() { plain.step(place, plain.states[place]) }
  }

  plain.reaches
}

fn live_variables(records: [Record]) -> List<Set<Text>> {
  var live = List.filled(records.size, Set<Text>())
  loop {
    before = copy live
    for at, record in reverse records {
      if record.op == "function" { continue }
      var names = Set<Text>()
      if record.op is not ("jump" | "return") { names.add_all(live[at + 1]) }
      if record.op is "jump" | "branch" { names.add_all(live[find_label(records, at)]) }
      if record.to is some(to) { names.swap_remove(to) }
      if record.op == "return" { names.add(link) }
      names.extend(record.operands.filter(operand => is_variable(operand)))
      live[at] = names
    }

    if live == before { return live }
  }
}

// The position of the first record from here on that isn't a label.
fn skip_labels(records: [Record], at: Int) -> Int {
  if records[at].op == "label" { skip_labels(records, at + 1) } else { at }
}

// An instruction is a merge if there are several ways to it. The start, a call and a return count
// as several.
fn merges(records: [Record]) -> List<Bool> {
  var ways = List.filled(records.size, 0)
  ways[skip_labels(records, 0)] = 2
  for at, record in records {
    if record.op is "jump" | "branch" { ways[skip_labels(records, find_label(records, at))] += 1 }
    if record.op is not ("jump" | "return" | "label") {
      ways[skip_labels(records, at + 1)] += if record.op is "call" | "function" { 2 } else { 1 }
    }
  }

  ways.map(count => count > 1)
}

fn get(slots: Slots, name: Str) -> Value {
  if name.to_int() is some(integer) { return Value.of(:integer(integer)) }
  slots.get(name) else Value.of(:null)
}

fn join_slots(a: Slots, b: Slots) -> Slots {
  Map.of(a.keys() + b.keys(), name => (name, get(a, name).join(get(b, name))))
}

fn State.add(edit self, site: Site, summary: Summary, is_another: Bool) {
  had = @heap.get(site) else {
    @heap[site] = summary
    return
  }

  is_many = is_another or had.is_many or summary.is_many
  @heap[site] = Summary { is_many, slots: join_slots(had.slots, summary.slots) }
}

fn State.narrow(edit self, operand: Str, filter: Filter) -> Bool {
  kept = get(@variables, operand).only(filter)
  if is_variable(operand) { @variables[operand] = kept }
  if edit @memory is some(memory) { memory.sets[memory.name_of(operand)] = kept }
  kept != Value.nothing() and @learn()
}

fn Memory.name_of(self, operand: Str) -> Text { @names.get(operand) else operand }

// Returns whether the path goes on.
fn State.learn(edit self) -> Bool {
  edit memory = @memory else return true
  loop {
    before = copy memory.sets
    for comparison in memory.comparisons { comparison.apply(edit memory.sets) }
    for load in memory.loads { load.narrow_object(memory.comparisons, edit memory.sets) }
    if memory.sets == before { break }
  }

  for load in memory.loads {
    sites = memory.sets[load.object].sites.list()
    if sites is [site] and load.lone.has(site) and not load.is_overwritten {
      edit slots = @heap[site].slots
      slots[load.field] = get(slots, load.field).meet(memory.sets[load.result])
    }
  }

  for name, edit value in @variables { value = get(memory.sets, memory.name_of(name)) }
  not memory.sets.any((_, value) => value == Value.nothing())
}

fn Comparison.apply(self, edit sets: Slots) {
  (for_left, for_right): (Relation, Relation) = match (@op, sets[@result].text(_ => 0)) {
    ("equal", "\{1}") => (:equal, :equal)
    ("equal", "\{0}") => (:unequal, :unequal)
    ("less", "\{1}") => (:ordered(:less), :ordered(:greater))
    ("less", "\{0}") => (:ordered(:at_least), :ordered(:at_most))
    else => return
  }

  sets[@left] = get(sets, @left).fitting(for_left, get(sets, @right), @sentinels)
  sets[@right] = get(sets, @right).fitting(for_right, get(sets, @left), @sentinels)
}

// The integer that a value holds, if it holds nothing else.
fn only_integer(sets: Slots, name: Str) -> Int? {
  set = get(sets, name)
  integer = if set.nonzero is :listed([first, ..]) { first } else { 0 }
  if set == Value.of(:integer(integer)) { integer } else { none }
}

// Whether this would have had another result than it's known to, if its operand were this integer.
fn Comparison.contradicts(self, name: Str, integer: Int, sets: Slots) -> Bool {
  left = if @left == name { integer } else { only_integer(sets, @left) else return false }
  right = if @right == name { integer } else { only_integer(sets, @right) else return false }
  holds = if @op == "equal" { left == right } else { left < right }
  @left != @right and only_integer(sets, @result) == Int(not holds)
}

// If any integer of the set fits the comparisons, one of these does: it's either listed, or at the
// edge of a gap between 0 and the other operands.
fn integers_to_try(set: Value, comparisons: [Comparison], sets: Slots) -> List<Int> {
  if set.nonzero is :listed(listed) { return listed + [0] }
  operands = comparisons.flat_map(each => [copy each.left, copy each.right])
  edges = operands.filter_map(name => only_integer(sets, name)) + [0]
  edges.flat_map(edge => [-1, 0, 1].filter_map(step => edge.checked_add(step)))
}

fn Load.narrow_object(self, comparisons: [Comparison], edit sets: Slots) {
  tests = comparisons.filter(each => each.left == @result or each.right == @result)
  var kept = Value.nothing()
  for site in sets[@object].sites.list() {
    left = @held[site].meet(sets[@result])
    if left.only(:integer) != left or integers_to_try(left, tests, sets).any(integer => {
      left.has(:integer(integer))
        and not tests.any(each => each.contradicts(@result, integer, sets))
    }) {
      kept = kept.join(Value.of(:object(site)))
    }
  }

  sets[@object] = kept
}

// The value that this instruction gives a copy of, if there is one.
fn Memory.earlier_name(self, record: Record, operands: [Text]) -> Text? {
  match record.op {
    "set" => operands[0]
    "load" => @loads.first_where(load => {
      load.object == operands[0] and load.field == record.name and not load.is_overwritten
    })?.result
    else => @comparisons.first_where(
      each => each.op == record.op and [each.left, each.right] == operands
    )?.result
  }
}

// The objects that can serve as sentinels in this instruction. A repeat has those of the first.
fn State.sentinels(self, record: Record) -> Value {
  memory = @memory else return Value.nothing()
  earlier = memory.earlier_name(record, record.operands.map(operand => memory.name_of(operand)))
  if memory.comparisons.first_where(each => each.result == earlier) is some(first) {
    return first.sentinels
  }

  var sentinels = Value.nothing()
  for site, summary in @heap {
    if not summary.is_many { sentinels = sentinels.join(Value.of(:object(site))) }
  }

  sentinels
}

// Remembers what an instruction did. Returns the value to write, or none if the path ends.
fn State.remember(
  edit self,
  record: Record,
  line: Int,
  written: Value,
  sentinels: Value,
) -> Value? {
  edit memory = @memory else return written
  operands = record.operands.map(operand => memory.name_of(operand))
  earlier = memory.earlier_name(record, operands)
  name = earlier else "line {line}"
  for edit load in memory.loads {
    if record.op == "store" and record.name == load.field { load.is_overwritten = true }
    if record.op == "new" { load.lone.retain(site => site != Site(line)) }
  }

  to = record.to else return written
  if record.op is "equal" | "less" {
    memory.comparisons.push(Comparison {
      op: record.op,
      left: operands[0],
      right: operands[1],
      result: name,
      sentinels,
    })
  }

  if record.op == "load" {
    sites = memory.sets[operands[0]].sites.list()
    held = Map.of(sites, site => (site, get(@heap[site].slots, record.name)))
    lone = sites.filter(site => not @heap[site].is_many)
    memory.loads.push(Load { object: operands[0], field: record.name, result: name, held, lone })
  }

  memory.sets[name] = if earlier is none { written } else { get(memory.sets, name).meet(written) }
  memory.names[to] = name
  if @learn() { (@memory else panic("it had one")).sets[name] } else { none }
}

fn Plain.arrive(edit self, target: Place, take state: State) {
  place = Place { ..target, at: skip_labels(@records, target.at) }
  if @is_merge[place.at] { state.memory = none }
  state.variables.retain((name, _) => @live[place.at].has(name))
  var reached = Set.of(state.variables.values().flat_map(value => value.sites.list()))
  loop {
    count = reached.size
    for site in reached.keys() {
      for _, value in state.heap[site].slots { reached.extend(value.sites.list()) }
    }

    if reached.size == count { break }
  }

  state.heap.retain((site, _) => reached.has(site) or (not @collects and Int(site) < first_frame))
  if edit state.memory is some(memory) {
    for edit load in memory.loads { load.lone.retain(site => state.heap.has(site)) }
  }

  // Only one path leads to a place with a memory, so the newer memory takes the older one's place.
  if @states.get(place) is some(stored) {
    state.variables = join_slots(state.variables, stored.variables)
    for site, summary in stored.heap { state.add(site, summary, is_another: false) }
    if state == stored { return }
  }

  @states[place] = state
  @has_changed = true
}

// The calls in the function that starts at this position.
fn Plain.calls_in(self, function: Int) -> List<Int> {
  var calls = List<Int>(), at = function + 1
  while at < @records.size and @records[at].op != "function" {
    if @records[at].op == "call" { calls.push(at) }
    at += 1
  }

  calls
}

fn Plain.is_recursive(self, call: Int) -> Bool {
  var found = Set<Int>(), pending: List<Int> = [call]
  while pending.pop() is some(next) {
    pending.extend(@calls_in(find_function(@records, next)).filter(each => found.add(each)))
  }

  found.has(call)
}

// Finishes the instruction at this place, by writing to its variable if it has one.
fn Plain.finish(edit self, place: Place, take state: State, written: Value) {
  if @records[place.at].to is some(to) {
    state.variables[to] = written
    edit reach = @reaches[place.at + 1]
    reach.written = reach.written.join(written)
  }

  @arrive(Place { ..place, at: place.at + 1 }, state)
}

fn Plain.step(edit self, place: Place, take state: State) {
  record = @records[place.at]
  line = place.at + 1
  if @learns and @is_merge[place.at] { state.memory = Memory { sets: state.variables } }

  read = record.operands.map(operand => get(state.variables, operand))
  edit reach = @reaches.get_or_insert(line, Reach { operands: read, written: Value.nothing() })
  for i, value in read { reach.operands[i] = reach.operands[i].join(value) }

  filters: List<Filter> = match record.op {
    "load" | "store" => [:object]
    "add" | "sub" | "mul" | "less" => [:integer, :integer]
    "div" => [:integer, :divisor]
    "assert" => [:truthy]
    else => []
  }

  for i, filter in filters {
    if not state.narrow(record.operands[i], filter) { return }
  }

  operands = record.operands.map(operand => get(state.variables, operand))
  sentinels = if @uses_sentinels and record.op == "equal" {
    state.sentinels(record)
  } else {
    Value.nothing()
  }

  var written = Value.nothing()
  match record.op {
    "print" | "assert" => {}
    "set" => written = operands[0]
    "input" => written = Value.any_integer()
    "equal" => written = compare(operands[0], operands[1], sentinels)
    "new" => {
      slots = Map.of_pairs(List.filled_by(operands.size, i => (record.fields[i], operands[i])))
      state.add(Site(line), Summary { is_many: false, slots }, is_another: true)
      written = Value.of(:object(Site(line)))
    }
    "load" => for site in operands[0].sites.list() {
      written = written.join(get(state.heap[site].slots, record.name))
    }
    "store" => for site in operands[0].sites.list() {
      edit summary = state.heap[site]
      is_exact = operands[0].sites.count() == 1 and not summary.is_many
      kept = if is_exact { Value.nothing() } else { get(summary.slots, record.name) }
      summary.slots[record.name] = kept.join(operands[1])
    }
    "jump" => return @arrive(Place { ..place, at: find_label(@records, place.at) }, state)
    "branch" => {
      var taken = copy state
      if taken.narrow(record.operands[0], :truthy) {
        @arrive(Place { ..place, at: find_label(@records, place.at) }, taken)
      }

      if not state.narrow(record.operands[0], :falsy) { return }
    }
    "call" => return @call(place, state, operands)
    "return" => {
      for frame in get(state.variables, link).sites.list() {
        variables = state.heap[frame].slots
        @finish(@frames[Int(frame) - first_frame], State { ..state, variables }, operands[0])
      }

      return
    }
    else => {
      operator = Operator.from_name(record.op) else panic("unknown op")
      written = compute(operator, operands[0], operands[1])
    }
  }

  if state.remember(record, line, written, sentinels) is some(kept) { @finish(place, state, kept) }
}

fn Plain.call(edit self, place: Place, take state: State, arguments: [Value]) {
  @frames.push_unique(place)
  frame = Site(first_frame + (@frames.find(place) else panic("it was just added")))
  to = @records[place.at].to
  slots = state.variables.filter((name, _) => @live[place.at + 1].has(name) and name != to)
  state.add(frame, Summary { is_many: false, slots }, is_another: true)

  function = find_function(@records, place.at)
  state.variables = Map.of_pairs([(link, Value.of(:object(frame)))])
  for i, parameter in @records[function].operands { state.variables[parameter] = arguments[i] }
  var chain = if @is_recursive(place.at) { place.chain } else { place.chain + [place.at] }
  if @depth is some(depth) and chain.size > depth { chain.remove(0) }
  @arrive(Place { chain, at: function + 1 }, state)
}
