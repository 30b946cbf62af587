// What one path has learned about its values since it left a stored state.
//
// A variable holds a symbol, which stands for one value of a real run, and the symbol has the set
// that this value must be in. Copies share a symbol, so they're narrowed together, and a variable
// that's given another value just holds another symbol.
//
// Paths are followed depth first, so a branch that waits needs no copy of this. It saves a
// checkpoint, and what has been learned since is undone when its turn comes.
part comparisons, loads, tags, triggers

import ./checkpoints { Checkpoint }
import ./heap { AbstractHeap }
import ./summary { Pool, Slot }
import ./symbol { Symbol }
import ./undo_list { UndoList }
import ./undo_map { UndoMap }
import ./unlisted { Unlisted }
import ./value { Concrete, Order, Range, Relation, Site, Value, empty_range }
import ./value_pool { ValueId, nothing_id }
import ./watchers { Watchers }

// What gives the same value whenever it's asked for.
type Question = constant(ValueId) | compared(Comparison)

// Something that ties symbols together, so that narrowing one may narrow another.
type Fact =
  | compared(Comparison, result: Symbol)
  | bounded(Symbol)
  | check(Symbol, Condition)
  | tag(loaded: Symbol)
  | field(object: Symbol, key: u32)

pub type Facts {
  // Without learning, no symbol is shared and nothing is remembered of where one came from.
  learns: Bool,
  sets: UndoList<ValueId> = UndoList.new(),  // By symbol.
  answers: UndoMap<Question, Symbol> = UndoMap.new(),
  unlisted: Unlisted = Unlisted.new(),
  // The sentinels that a comparison's operands had in common when it first ran, if there were any.
  // They're kept because a site's count may later be about other objects than those compared.
  sentinels: UndoMap<Comparison, ValueId> = UndoMap.new(),
  loads: UndoList<Load> = UndoList.new(),
  latest_loads: UndoMap<(Symbol, u32), Size> = UndoMap.new(),  // By object and key.
  sources: UndoMap<Symbol, Size> = UndoMap.new(),  // The latest load of each loaded value.
  // How many loads there had been at the latest change of each kind.
  changes: UndoMap<Change, Size> = UndoMap.new(),
  // Narrowed fields that the heap doesn't have yet. Changing a summary copies all of it, so doing
  // that at each test of an object with thousands of fields would take gigabytes.
  unsettled: UndoMap<(Site, u32), ValueId> = UndoMap.new(),
  // The facts to apply again when a symbol is narrowed, and those that are due.
  watchers: Watchers<(Symbol, Trigger), Fact> = Watchers.new(),
  due: List<Fact> = [],
}

pub fn Facts.new(learns: Bool) -> Facts { Facts { learns } }

// Saves what's known, goes back to what was last saved, or forgets everything.
pub fn Facts.checkpoint(edit self, action: Checkpoint) {
  // The pattern has to name every field, so that the compiler notices a table that's left out.
  Facts {
    learns: _,
    due,
    sets,
    answers,
    unlisted,
    sentinels,
    loads,
    latest_loads,
    sources,
    changes,
    unsettled,
    watchers,
  } = edit self

  sets.checkpoint(action)
  answers.checkpoint(action)
  unlisted.checkpoint(action)
  sentinels.checkpoint(action)
  loads.checkpoint(action)
  latest_loads.checkpoint(action)
  sources.checkpoint(action)
  changes.checkpoint(action)
  unsettled.checkpoint(action)
  watchers.checkpoint(action)
  due.clear()  // A path that has ended may have left some.
}

pub fn Facts.set_of(self, symbol: Symbol) -> ValueId { @sets.items[Int(symbol)] }

// A symbol for a value of which only its set is known.
pub fn Facts.fresh(edit self, set: ValueId) -> Symbol {
  @sets.push(set)
  Symbol(@sets.items.size - 1)
}

pub fn Facts.copy_of(edit self, symbol: Symbol) -> Symbol {
  if @learns { symbol } else { @fresh(@set_of(symbol)) }
}

// The symbol for an integer or null, whose set has just that member.
pub fn Facts.constant(edit self, set: ValueId) -> Symbol {
  if @answers.get(:constant(set)) is some(known) { return known }
  symbol = @fresh(set)
  if @learns { @answers.put(:constant(set), symbol) }
  symbol
}

// Learns that the symbol's value is in this set too. Returns the symbol, if the path goes on.
fn Facts.confine(
  edit self,
  symbol: Symbol,
  set: ValueId,
  heap: AbstractHeap,
  edit pool: Pool,
) -> Symbol? {
  kept = pool.meet_values(@set_of(symbol), set)
  if @learn(symbol, kept, heap, edit pool) { symbol } else { none }
}

// Leaves the symbol with just these of its values, and passes that on until nothing more goes.
// Returns false if no run can be on this path, which then has to end.
pub fn Facts.learn(
  edit self,
  symbol: Symbol,
  kept: ValueId,
  heap: AbstractHeap,
  edit pool: Pool,
) -> Bool {
  var goes_on = @narrow(symbol, kept, pool)
  while goes_on and @due.pop() is some(fact) {
    goes_on = match fact {
      :compared(comparison, result) => @apply_comparison(comparison, result, edit pool)
      :bounded(bounded) => @apply_bounds(bounded, edit pool)
      :check(checked, condition) => {
        @check(checked, condition, pool)
        true
      }
      :tag(loaded) => @apply_tag(loaded, edit pool)
      :field(object, key) => {
        @apply_field(object, key, heap, edit pool)
        true
      }
    }
  }

  goes_on
}

// Returns whether the symbol has any values left.
fn Facts.narrow(edit self, symbol: Symbol, kept: ValueId, pool: Pool) -> Bool {
  if kept != @set_of(symbol) {
    @sets.put(Int(symbol), kept)
    @wake_narrowed(symbol, kept, pool)
  }

  kept != nothing_id
}

fn Facts.value_of(self, symbol: Symbol, pool: Pool) -> read Value {
  pool.values.get(@set_of(symbol))
}
