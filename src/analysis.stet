// Runs a program on sets of values, until no stored state changes.
//
// States are stored only where paths merge, one for each such place. Between those, the variables
// are in registers and one heap is edited in place.
import ./faults
import ./flow { Flow }
import ./heap { AbstractHeap }
import ./prediction { Prediction, Reach }
import ./program { Address, Instruction, Operand, Program, Variable }
import ./summary { Pool, Slot }
import ./value { Filter, Site, Value }
import ./value_pool { ValueId, nothing_id, null_id }

// Whether summaries that no live variable reaches are removed.
pub type Collection = on | off

pub type StateLimit = Int where it >= 1

pub data OutOfStates {}

// `variables` has a value for each variable that's live at `address`, in Flow's order.
type State { address: Address, variables: List<ValueId>, heap: AbstractHeap }

type Stored { state: State, is_queued: Bool }

// A Reach while it's still growing.
type Seen { is_reached: Bool = false, operands: List<ValueId>, written: ValueId = nothing_id }

type Explorer {
  program: read Program,
  flow: read Flow,
  collection: Collection,
  max_states: StateLimit,
  pool: Pool = Pool.new(),
  // Only the live variables' registers mean anything.
  registers: SideTable<Variable, ValueId>,
  heap: AbstractHeap = AbstractHeap.new(),
  // The branches that were passed and haven't been followed yet.
  forks: List<State> = [],
  stored: Map<Address, Stored> = Map(),
  // The stored states that have changed since they were last explored.
  queue: Heap<Address> = Heap(),
  seen: List<Seen>,
}

pub fn analyze(
  program: Program,
  flow: Flow,
  collection: Collection,
  max_states: StateLimit,
) -> Prediction fails OutOfStates {
  var explorer = Explorer {
    program,
    flow,
    collection,
    max_states,
    registers: SideTable.filled(program.variable_names, null_id),
    seen: program.instructions.map(each => Seen { operands: each.operands.map(_ => nothing_id) }),
  }

  explorer.merge(0)
  explorer.run()
  explorer.prediction()
}

// Any order gives the same answer. This one lets a loop settle before the code that follows it.
fn comes_first(a: Address, b: Address) -> Bool { a < b }

fn Explorer.run(edit self) {
  while @queue.pop(comes_first) is some(address) {
    @stored[address].is_queued = false
    @restore(@stored[address].state)
    @follow(@step(address))
    while @forks.pop() is some(fork) {
      target = fork.address
      @restore(fork)
      @follow(target)
    }
  }
}

// Follows one path until it ends, or merges with others.
fn Explorer.follow(edit self, start: Address?) {
  var next = start
  while next is some(address) {
    if @flow.is_merge[address] { return @merge(address) }
    next = @step(address)
  }
}

fn Explorer.live_values(self, address: Address) -> List<ValueId> {
  @flow.live[address].map(variable => @registers[variable])
}

fn Explorer.restore(edit self, take state: State) {
  for i, variable in @flow.live[state.address] { @registers[variable] = state.variables[i] }
  @heap = take state.heap
}

// Garbage can only be noticed when states merge, or when its site makes another object. So
// collecting at those two moments is as good as collecting after every instruction.
fn Explorer.collect(edit self, address: Address) {
  if @collection is :on { @heap.collect(@live_values(address), @pool) }
}

// Merges the current path into the state that's stored for this address.
fn Explorer.merge(edit self, address: Address) {
  @collect(address)
  if edit @stored.get(address) is some(stored) {
    var changed = stored.state.heap.join(@heap, edit @pool)
    for i, variable in @flow.live[address] {
      joined = @pool.values.join(stored.state.variables[i], @registers[variable])
      changed = changed or joined != stored.state.variables[i]
      stored.state.variables[i] = joined
    }

    if not changed or stored.is_queued { return }
    stored.is_queued = true
  } else {
    if @stored.size >= @max_states { fail OutOfStates {} }
    state = State { address, variables: @live_values(address), heap: @heap }
    @stored[address] = Stored { state, is_queued: true }
  }

  @queue.push(address, comes_first)
}

// Runs one instruction. Returns the next address, or none if this path ends here.
fn Explorer.step(edit self, address: Address) -> Address? {
  instruction = @program.instructions[address]
  operands = instruction.operands
  @observe(address)

  // A run that goes wrong stops, so only the values that are accepted go on.
  for position, operand in operands {
    if not @narrow(operand, faults.accepted(instruction.operation, position)) { return none }
  }

  match instruction.operation {
    :set => @assign(address, @value_of(operands[0]))
    :input => @assign(address, @pool.values.add(Value.any_integer()))
    :compute(operator) => {
      @combine(address, (left, right) => value.compute(operator, left, right))
    }
    :equal => @combine(address, value.compare)
    :new(fields) => {
      var slots = List<Slot>()
      for i, field in fields {
        slots.push(Slot { key: u32(Int(field)), value: @value_of(operands[i]) })
      }

      if @heap.has(Site(address)) { @collect(address) }
      @heap.allocate(Site(address), slots.sorted_by(slot => slot.key), edit @pool)
      @assign(address, @pool.values.add(Value.of(:object(Site(address)))))
    }
    :load(field) => {
      sites = @sites_of(operands[0])
      @assign(address, @heap.load(sites, u32(Int(field)), edit @pool))
    }
    :store(field) => {
      sites = @sites_of(operands[0])
      stored = @value_of(operands[1])
      @heap.store(sites, u32(Int(field)), stored, edit @pool)
    }
    :jump(target) => return target
    :branch(target) => {
      @fork(operands[0], target)
      if not @narrow(operands[0], :falsy) { return none }
    }
    :assert | :print => {}
    :leave => return none
  }

  address + 1
}

// Saves the path on which the condition is true, if there is one, and leaves the current path as
// it was.
fn Explorer.fork(edit self, condition: Operand, target: Address) {
  whole = @value_of(condition)
  if @narrow(condition, :truthy) {
    @forks.push(State { address: target, variables: @live_values(target), heap: @heap })
  }

  if condition is :variable(variable) { @registers[variable] = whole }
}

// Keeps just the operand's values that pass the filter, and returns whether there are any.
fn Explorer.narrow(edit self, operand: Operand, filter: Filter) -> Bool {
  if filter is :anything { return true }

  whole = @value_of(operand)
  kept = @pool.values.only(whole, filter)
  if operand is :variable(variable) { @registers[variable] = kept }
  kept != nothing_id
}

fn Explorer.value_of(edit self, operand: Operand) -> ValueId {
  match operand {
    :variable(variable) => @registers[variable]
    :integer(integer) => @pool.values.add(Value.of(:integer(integer)))
    :null => null_id
  }
}

fn Explorer.sites_of(edit self, operand: Operand) -> List<Site> {
  id = @value_of(operand)
  @pool.values.get(id).sites
}

// Assigns a function of the instruction's two operands.
fn Explorer.combine(edit self, address: Address, result_of: fn(Value, Value) -> Value) {
  operands = @program.instructions[address].operands
  left = @value_of(operands[0])
  right = @value_of(operands[1])
  combined = result_of(@pool.values.get(left), @pool.values.get(right))
  @assign(address, @pool.values.add(combined))
}

fn Explorer.observe(edit self, address: Address) {
  @seen[address].is_reached = true
  for i, operand in @program.instructions[address].operands {
    read = @value_of(operand)
    @seen[address].operands[i] = @pool.values.join(@seen[address].operands[i], read)
  }
}

fn Explorer.assign(edit self, address: Address, written: ValueId) {
  variable = @program.instructions[address].to else panic("this instruction has a variable")
  @registers[variable] = written
  @seen[address].written = @pool.values.join(@seen[address].written, written)
}

fn Explorer.prediction(self) -> Prediction {
  values = @pool.values
  reaches = @seen.map(seen => {
    if not seen.is_reached { return none }
    some(Reach {
      operands: seen.operands.map(id => copy values.get(id)),
      written: values.get(seen.written),
    })
  })

  Prediction { reaches, stored_states: @stored.size }
}
