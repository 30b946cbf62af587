// Runs a program on sets of values, until no stored state changes.
//
// States are stored only where paths merge, one for each such place in each context. Between those,
// the variables are in registers, one heap is edited in place, and the path learns from its tests.
part frames, instructions, shared_calls, states, walks

import ./agenda { Agenda, Work }
import ./calls { Calls, Depth, Place }
import ./facts { Comparison, Facts, Test }
import ./faults
import ./flow { Flow }
import ./heap { AbstractHeap, Collector, Search, Snapshot }
import ./prediction { Prediction }
import ./program { Address, Function, Operand, Operator, Program, Variable }
import ./recorder { Recorder }
import ./summary { Count, Pool, Slot }
import ./symbol { Symbol }
import ./value { Filter, Site, Value }
import ./value_pool { ValueId, nothing_id, null_id }

// Whether summaries that no live variable reaches are removed.
pub type Collection = on | off

pub type StateLimit = Int where it >= 1

pub data OutOfStates {}

// A path that hasn't been followed yet.
type Fork = branch(Branch) | returned(State)

// The side of a branch on which the condition is true, before it has learned that. `variables` is
// in Flow's order. Each one that's waiting has a checkpoint in Facts.
type Branch { place: Place, condition: Symbol, variables: List<Symbol>, snapshot: Snapshot }

type Explorer {
  program: read Program,
  flow: read Flow,
  collection: Collection,
  max_states: StateLimit,
  pool: Pool = Pool.new(),
  calls: Calls,
  shared_callees: Map<Place, SharedCallee> = Map(),  // By their entries.
  collector: Collector = Collector.new(),
  // Only the live variables' registers mean anything.
  registers: SideTable<Variable, Symbol>,
  facts: Facts,
  heap: AbstractHeap = AbstractHeap.new(),
  // The last snapshot that was taken or restored, which the next will have most in common with.
  latest: Snapshot = Snapshot.empty(),
  forks: List<Fork> = [],
  stored: Map<Place, State> = Map(),
  agenda: Agenda = Agenda.new(),
  recorder: Recorder,
}
  claim @stored.size <= @max_states

pub fn analyze(
  program: Program,
  flow: Flow,
  collection: Collection,
  max_states: StateLimit,
  depth: Depth? = none,
  learns: Bool = true,
) -> Prediction fails OutOfStates {
  claim if succeeds { result.stored_states <= max_states }

  var facts = Facts.new(learns)
  unset = facts.fresh(null_id)
  var explorer = Explorer {
    program,
    flow,
    collection,
    max_states,
    calls: Calls.new(first_frame: Site(program.instructions.size), depth: depth),
    registers: SideTable.filled(program.variable_names, unset),
    facts,
    recorder: Recorder.new(program),
  }

  explorer.merge(calls.start)
  explorer.run()
  reaches = explorer.recorder.reaches(explorer.pool)
  Prediction { reaches, stored_states: explorer.stored.size }
}

fn Explorer.run(edit self) {
  // It doesn't finish while a state that has changed is still waiting to be explored, or has been
  // only in part.
  claim if succeeds { @agenda.statuses.is_empty() }

  while @agenda.next() is some((place, work)) {
    @facts.checkpoint(:clear)
    @restore(@stored[place])
    if work is :new_objects(since) { @keep_to_new_objects(place, since) }
    @follow(@step(place))
    while @forks.pop() is some(fork) {
      match take fork {
        :branch(branch) => @follow(@resume(branch))
        :returned(state) => {
          target = state.place
          @restore(state)
          @merge(target)
        }
      }
    }
  }
}

// Follows one path until it ends, or merges with others.
fn Explorer.follow(edit self, start: Place?) {
  var next = start
  while next is some(place) {
    if @flow.is_merge[place.address] {
      @settle()
      return @merge(place)
    }

    next = @step(place)
  }
}

fn Explorer.settle(edit self) { @facts.settle(edit @heap, edit @pool) }

fn Explorer.value_in(self, variable: Variable) -> ValueId { @facts.set_of(@registers[variable]) }

// Gives the variable a value of which only its set is known.
fn Explorer.put(edit self, variable: Variable, set: ValueId) {
  @registers[variable] = @facts.fresh(set)
}

// Saves the path on which the condition is true, if it can be.
fn Explorer.fork(edit self, operand: Operand, place: Place) {
  condition = @symbol_of(operand)
  if @pool.values.get(@facts.set_of(condition)).is_within(:falsy) { return }

  @facts.settle_if_many(edit @heap, edit @pool)
  variables = @flow.live[place.address].map(variable => @registers[variable])
  snapshot = @snapshot()
  @facts.checkpoint(:save)
  @forks.push(:branch(Branch { place, condition, variables, snapshot }))
}

// Goes back to a branch, and takes it. Returns none if what's then learned shows that no run does.
fn Explorer.resume(edit self, take branch: Branch) -> Place? {
  @facts.checkpoint(:restore)
  for i, variable in @flow.live[branch.place.address] { @registers[variable] = branch.variables[i] }
  @heap = branch.snapshot.restore()
  @latest = take branch.snapshot
  if @learn(branch.condition, :truthy) { branch.place } else { none }
}
