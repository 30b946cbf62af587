// Runs a program on sets of values, until no stored state changes.
//
// States are stored only where paths merge, one for each such place in each context. Between those,
// the variables are in registers, one heap is edited in place, and the path learns from its tests.
part shared_calls, walks

import ./agenda { Agenda, Work }
import ./calls { Calls, Depth, Place }
import ./facts { Comparison, Facts, Test }
import ./faults
import ./flow { Flow }
import ./heap { AbstractHeap, Collector, Search, Snapshot }
import ./prediction { Prediction, Reach }
import ./program { Address, Function, Operand, Operator, Program, Variable }
import ./summary { Count, Pool, Slot }
import ./symbol { Symbol }
import ./value { Filter, Site, Value }
import ./value_pool { ValueId, nothing_id, null_id }

// Whether summaries that no live variable reaches are removed.
pub type Collection = on | off

pub type StateLimit = Int where it >= 1

pub data OutOfStates {}

// `variables` has a value for each variable that's live at the place, in Flow's order.
type State { place: Place, variables: List<ValueId>, snapshot: Snapshot }

spec fn State.is_copy_of(self, path: Search) -> Bool {
  @snapshot.heap == path.heap and @variables == path.roots
}

// Whether this has all the values of both, and only the summaries that one of them has.
spec fn State.is_merge_of(
  self,
  stored: State,
  heap: AbstractHeap,
  values: [ValueId],
  pool: Pool,
) -> Bool {
  @snapshot.heap.covers(stored.snapshot.heap, pool)
    and @snapshot.heap.covers(heap, pool)
    and every site: Site {
      @snapshot.heap.has(site) == (stored.snapshot.heap.has(site) or heap.has(site))
    }
    and every i, value in values {
      @variables.get(i) is some(merged)
        and stored.variables.get(i) is some(earlier)
        and pool.values.covers(merged, value)
        and pool.values.covers(merged, earlier)
    }
}

// Joins a path's heap and live values into the state. Returns what then has to be explored, or
// none if it had them all already.
fn State.absorb(
  edit self,
  heap: AbstractHeap,
  take values: List<ValueId>,
  latest: Snapshot,
  edit pool: Pool,
) -> Work? {
  claim pool.extends(old pool) and @is_merge_of(old self, heap, old values, pool)
  claim result is not none or self == old self

  var merged = @snapshot.restore()
  has_heap_grown = merged.join(heap, edit pool)
  if has_heap_grown { @snapshot = merged.snapshot(latest) }

  join_each(edit values, @variables, edit pool)
  was = replace(edit @variables, values)
  if has_heap_grown { Work.whole } else if was != @variables { Work.new_objects(was) } else { none }
}

fn join_each(edit values: [ValueId], stored: [ValueId], edit pool: Pool) {
  claim pool.extends(old pool) and values.size <= stored.size
  claim every i, joined in values {
    pool.values.covers(joined, stored[i]) and pool.values.covers(joined, (old values)[i])
  }

  for i in 0..values.size {
    invariant pool.extends(old pool) and i <= stored.size and values[i..] == (old values)[i..]
    invariant every done in 0..i {
      pool.values.covers(values[done], stored[done])
        and pool.values.covers(values[done], (old values)[done])
    }

    values[i] = pool.join_values(stored[i], values[i])
  }
}

// A path that hasn't been followed yet.
type Fork = branch(Branch) | returned(State)

// The side of a branch on which the condition is true, before it has learned that. `variables` is
// in Flow's order. Each one that's waiting has a checkpoint in Facts.
type Branch { place: Place, condition: Symbol, variables: List<Symbol>, snapshot: Snapshot }

// A Reach while it's still growing.
type Seen { is_reached: Bool = false, operands: List<ValueId>, written: ValueId = nothing_id }

type Explorer {
  program: read Program,
  flow: read Flow,
  collection: Collection,
  max_states: StateLimit,
  pool: Pool = Pool.new(),
  calls: Calls,
  shared_callees: Map<Place, SharedCallee> = Map(),  // By their entries.
  collector: Collector = Collector.new(),
  // Only the live variables' registers mean anything.
  registers: SideTable<Variable, Symbol>,
  facts: Facts,
  heap: AbstractHeap = AbstractHeap.new(),
  // The last snapshot that was taken or restored, which the next will have most in common with.
  latest: Snapshot = Snapshot.empty(),
  forks: List<Fork> = [],
  stored: Map<Place, State> = Map(),
  agenda: Agenda = Agenda.new(),
  seen: List<Seen>,
}
  claim @stored.size <= @max_states

pub fn analyze(
  program: Program,
  flow: Flow,
  collection: Collection,
  max_states: StateLimit,
  depth: Depth? = none,
  learns: Bool = true,
) -> Prediction fails OutOfStates {
  claim if succeeds { result.stored_states <= max_states }

  var facts = Facts.new(learns)
  unset = facts.fresh(null_id)
  var explorer = Explorer {
    program,
    flow,
    collection,
    max_states,
    calls: Calls.new(first_frame: Site(program.instructions.size), depth: depth),
    registers: SideTable.filled(program.variable_names, unset),
    facts,
    seen: program.instructions.map(each => Seen { operands: each.operands.map(_ => nothing_id) }),
  }

  explorer.merge(calls.start)
  explorer.run()
  explorer.prediction()
}

fn Explorer.run(edit self) {
  // It doesn't finish while a state that has changed is still waiting to be explored, or has been
  // only in part.
  claim if succeeds { @agenda.statuses.is_empty() }

  while @agenda.next() is some((place, work)) {
    @facts.checkpoint(:clear)
    @restore(@stored[place])
    if work is :new_objects(since) { @keep_to_new_objects(place, since) }
    @follow(@step(place))
    while @forks.pop() is some(fork) {
      match take fork {
        :branch(branch) => @follow(@resume(branch))
        :returned(state) => {
          target = state.place
          @restore(state)
          @merge(target)
        }
      }
    }
  }
}

// Follows one path until it ends, or merges with others.
fn Explorer.follow(edit self, start: Place?) {
  var next = start
  while next is some(place) {
    if @flow.is_merge[place.address] {
      @settle()
      return @merge(place)
    }

    next = @step(place)
  }
}

fn Explorer.settle(edit self) { @facts.settle(edit @heap, edit @pool) }

fn Explorer.live_values(self, address: Address) -> List<ValueId> {
  @flow.live[address].map(variable => @value_in(variable))
}

fn Explorer.value_in(self, variable: Variable) -> ValueId { @facts.set_of(@registers[variable]) }

// Gives the variable a value of which only its set is known.
fn Explorer.put(edit self, variable: Variable, set: ValueId) {
  @registers[variable] = @facts.fresh(set)
}

fn Explorer.save(edit self, place: Place, take values: List<ValueId>) -> State {
  claim result.place == place and result.variables == old values and result.snapshot.heap == @heap
  claim identical(self, Explorer { ..old self, latest: @latest })

  State { place, variables: values, snapshot: @snapshot() }
}

fn Explorer.snapshot(edit self) -> Snapshot {
  @latest = @heap.snapshot(@latest)
  @latest
}

fn Explorer.restore(edit self, take state: State) {
  for i, variable in @flow.live[state.place.address] { @put(variable, state.variables[i]) }
  @heap = state.snapshot.restore()
  @latest = take state.snapshot
}

// What a collection at this address has to search: the heap, from each live variable.
spec fn Explorer.search_at(self, address: Address) -> Search {
  Search {
    heap: @heap,
    roots: (@flow.live.get(address) else []).map(variable => @value_in(variable)),
    first_site: if @collection is :on { 0 } else { @calls.first_frame },
    pool: @pool,
  }
}

// Garbage can only be noticed when states merge, or when its site makes another object. So
// collecting at those two moments is as good as collecting after every instruction.
fn Explorer.collect(edit self, address: Address) {
  claim (old self).search_at(address).leaves(@heap)
  claim identical(self, Explorer { ..old self, heap: @heap, collector: @collector })

  // Frames are removed even without collection, as any analysis pops its stack.
  first_site: Site = if @collection is :on { 0 } else { @calls.first_frame }
  roots = @live_values(address)
  @collector.collect(edit @heap, roots, first_site, @pool)
}

// Merges the current path into the state that's stored for this place.
fn Explorer.merge(edit self, place: Place) {
  // The path is collected first. Then it's stored, along with all that was stored there before.
  claim (old self).search_at(place.address).leaves(@heap)
  claim if succeeds {
    @stored.get(place) is some(now) and match (old @stored).get(place) {
      none => now.place == place and now.is_copy_of(@search_at(place.address))
      some(was) => now.is_merge_of(was, @heap, @search_at(place.address).roots, @pool)
    }
  }

  // If that changes what's stored, it's queued.
  claim if succeeds {
    @agenda.statuses.get(place) is some(:queued(_))
      or (@stored.get(place) == (old @stored).get(place) and identical(@agenda, old @agenda))
  }

  claim every other: Place {
    other == place
      or (@stored.get(other) == (old @stored).get(other)
        and @agenda.statuses.get(other) == (old @agenda).statuses.get(other))
  }

  // It gives up only if it needs a new state, and there's no room for one.
  claim fails == (not (old @stored).has(place) and (old @stored).size == @max_states)

  @collect(place.address)
  values = @live_values(place.address)
  work = if edit @stored.get(place) is some(stored) {
    stored.absorb(@heap, values, @latest, edit @pool) else return
  } else {
    if @stored.size >= @max_states { fail OutOfStates {} }
    state = @save(place, values)
    @stored[place] = state
    Work.whole
  }

  // A shared callee can wait if its callers can go on without it.
  @agenda.add(place, work, can_wait: @has_exit_from(place))
}

// Runs one instruction. Returns the next place, or none if this path ends here.
fn Explorer.step(edit self, place: Place) -> Place? {
  address = place.address
  instruction = @program.instructions[address]
  operands = instruction.operands
  @observe(address)

  // A run that goes wrong stops, so only the values that are accepted go on.
  for position, operand in operands {
    if not @narrow(operand, faults.accepted(instruction.operation, position)) { return none }
  }

  match instruction.operation {
    :set => {
      source = @symbol_of(operands[0])
      @bind(address, @facts.copy_of(source))
    }
    :input => @assign(address, @pool.add_value(Value.any_integer()))
    :compute(:less) => @bind(address, try @compare(operands, :less))
    :compute(operator) => @assign(address, @compute(operands, operator))
    :equal => @bind(address, try @compare(operands, :equal))
    :new(fields) => {
      if @heap.has(Site(address)) { @settle() }
      slots = List.filled_by(fields.size, i => slot(Int(fields[i]), @value_of(operands[i])))
      @assign(address, @allocate(address, Site(address), slots.sorted_by(each => each.key)))
      @facts.note(:made(Site(address)))
    }
    :load(field) => {
      object = @symbol_of(operands[0])
      @bind(address, try @facts.load(object, u32(Int(field)), edit @heap, edit @pool))
    }
    :store(field) => {
      sites = @sites_of(operands[0])
      stored = @value_of(operands[1])
      @facts.settle_field(sites, u32(Int(field)), edit @heap, edit @pool)
      @heap.store(sites, u32(Int(field)), stored, edit @pool)
      @facts.note(:wrote(u32(Int(field))))
    }
    :jump(target) => return place.at(target)
    :branch(target) => {
      @fork(operands[0], place.at(target))
      if not @narrow(operands[0], :falsy) { return none }
    }
    :assert | :print => {}
    :call(function) => return @call(place, @program.functions[function])
    :leave => {
      @leave(place, @value_of(operands[0]))
      return none
    }
  }

  place.at(address + 1)
}

fn slot(key: Int, value: ValueId) -> Slot { Slot { key: u32(key), value } }

// Makes an object or a frame for the instruction at this address, and returns it.
fn Explorer.allocate(edit self, address: Address, site: Site, take slots: List<Slot>) -> ValueId {
  // With collection, it starts clean unless a live variable reaches an older one from its site.
  claim if @collection is :on {
    is_shared = (old @heap).has(site) and (old self).search_at(address).reaches(site)
    @heap.count(site, @pool) == if is_shared { Count.many } else { :one }
      and (is_shared or @heap.find(site) is some(made) and @pool.summary(made).slots == old slots)
  }

  if @heap.has(site) { @collect(address) }
  @heap.allocate(site, slots, edit @pool)
  @pool.add_value(Value.of(:object(site)))
}

// Saves the variables that the caller will need in a frame, and returns the callee's entry.
fn Explorer.call(edit self, place: Place, callee: Function) -> Place {
  @settle()
  instruction = @program.instructions[place.address]
  arguments = instruction.operands.map(operand => @value_of(operand))
  saved = @flow.live[place.address + 1].filter(variable => variable != instruction.to)
  slots = saved.map(variable => slot(Int(variable), @value_in(variable)))
  (site, context) = @calls.enter(place, @flow.is_recursive[place.address])
  entry = Place { context, address: callee.entry }
  return_address = if @calls.is_shared(context) {
    @call_shared(place, entry, slots)
  } else {
    @allocate(place.address, site, slots)
  }

  for variable in @flow.live[callee.entry] { @put(variable, null_id) }
  for i, parameter in callee.parameters { @put(parameter, arguments[i]) }
  @put(@program.return_address(), return_address)
  entry
}

// Saves a path for each call that this may be returning to.
fn Explorer.leave(edit self, place: Place, returned: ValueId) {
  if place.context == calls.start.context { return }  // The main code has no caller.
  @settle()
  if @calls.is_shared(place.context) { return @leave_shared(place, returned) }

  for frame in @sites_of(:variable(@program.return_address())) {
    snapshot = @snapshot()
    @return_to(
      @calls.place_of(frame),
      @pool.summary(@heap.summary_at(frame)).slots,
      returned,
      snapshot,
    )
  }
}

// Saves the path that goes on after a call, with the caller's variables and the callee's heap.
fn Explorer.return_to(
  edit self,
  call: Place,
  slots: [Slot],
  returned: ValueId,
  take snapshot: Snapshot,
) {
  for saved in slots {
    @put(Variable.at(@program.variable_names, Int(saved.key)), saved.value)
  }

  if @program.instructions[call.address].to is not none { @assign(call.address, returned) }
  place = call.at(call.address + 1)
  @forks.push(:returned(State { place, variables: @live_values(place.address), snapshot }))
}

// Saves the path on which the condition is true, if it can be.
fn Explorer.fork(edit self, operand: Operand, place: Place) {
  condition = @symbol_of(operand)
  if @pool.values.get(@facts.set_of(condition)).is_within(:falsy) { return }

  @facts.settle_if_many(edit @heap, edit @pool)
  variables = @flow.live[place.address].map(variable => @registers[variable])
  snapshot = @snapshot()
  @facts.checkpoint(:save)
  @forks.push(:branch(Branch { place, condition, variables, snapshot }))
}

// Goes back to a branch, and takes it. Returns none if what's then learned shows that no run does.
fn Explorer.resume(edit self, take branch: Branch) -> Place? {
  @facts.checkpoint(:restore)
  for i, variable in @flow.live[branch.place.address] { @registers[variable] = branch.variables[i] }
  @heap = branch.snapshot.restore()
  @latest = take branch.snapshot
  if @learn(branch.condition, :truthy) { branch.place } else { none }
}

// Keeps just the operand's values that pass the filter, and returns whether the path goes on.
fn Explorer.narrow(edit self, operand: Operand, filter: Filter) -> Bool {
  filter is :anything or @learn(@symbol_of(operand), filter)
}

fn Explorer.learn(edit self, symbol: Symbol, filter: Filter) -> Bool {
  @facts.learn(symbol, @pool.only(@facts.set_of(symbol), filter), @heap, edit @pool)
}

fn Explorer.symbol_of(edit self, operand: Operand) -> Symbol {
  if operand is :variable(variable) { return @registers[variable] }
  constant = @value_of(operand)
  @facts.constant(constant)
}

fn Explorer.value_of(edit self, operand: Operand) -> ValueId {
  match operand {
    :variable(variable) => @value_in(variable)
    :integer(integer) => @pool.add_value(Value.of(:integer(integer)))
    :null => null_id
  }
}

fn Explorer.sites_of(edit self, operand: Operand) -> List<Site> {
  id = @value_of(operand)
  @pool.values.get(id).sites.list()
}

fn Explorer.compute(edit self, operands: [Operand], operator: Operator) -> ValueId {
  left = @value_of(operands[0])
  right = @value_of(operands[1])
  results = value.compute(operator, @pool.values.get(left), @pool.values.get(right))
  @pool.add_value(results)
}

fn Explorer.compare(edit self, operands: [Operand], test: Test) -> Symbol? {
  left = @symbol_of(operands[0])
  right = @symbol_of(operands[1])
  @facts.compare(Comparison { test, left, right }, @heap, edit @pool)
}

fn Explorer.observe(edit self, address: Address) {
  @seen[address].is_reached = true
  for i, operand in @program.instructions[address].operands {
    read = @value_of(operand)
    @seen[address].operands[i] = @pool.join_values(@seen[address].operands[i], read)
  }
}

fn Explorer.assign(edit self, address: Address, written: ValueId) {
  @bind(address, @facts.fresh(written))
}

fn Explorer.bind(edit self, address: Address, symbol: Symbol) {
  variable = @program.instructions[address].to else panic("this instruction has a variable")
  @registers[variable] = symbol
  @seen[address].written = @pool.join_values(@seen[address].written, @facts.set_of(symbol))
}

fn Explorer.prediction(self) -> Prediction {
  values = @pool.values
  reaches = @seen.map(seen => {
    if not seen.is_reached { return none }
    some(Reach {
      operands: seen.operands.map(id => copy values.get(id)),
      written: values.get(seen.written),
    })
  })

  Prediction { reaches, stored_states: @stored.size }
}
