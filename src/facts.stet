// What one path has learned about its values since it left a stored state.
//
// A variable holds a symbol, which stands for one value of a real run, and the symbol has the set
// that this value must be in. Copies share a symbol, so they're narrowed together, and a variable
// that's given another value just holds another symbol.
//
// Paths are followed depth first, so a branch that waits needs no copy of this. It keeps a mark,
// and what has been learned since is undone when its turn comes.
part loads

import ./heap { AbstractHeap }
import ./summary { Pool }
import ./undo_map { UndoMap }
import ./value { Relation, Site, Value }
import ./value_pool { ValueId, nothing_id }
import ./watchers { Watchers }

pub type Symbol = distinct u32

pub table Test | if_true: Relation | if_false: Relation {
  equal        | :equal            | :unequal
  less         | :ordered(:less)   | :ordered(:at_least)
}

pub data Comparison { test: Test, left: Symbol, right: Symbol }

// What gives the same value whenever it's asked for.
type Question = constant(ValueId) | compared(Comparison)

// Something that ties symbols together, so that narrowing one may narrow another.
type Fact = compared(Comparison, result: Symbol) | tag(load: Size) | field(load: Size)

pub type Facts {
  // Without learning, no symbol is shared and nothing is remembered of where one came from.
  learns: Bool,
  sets: List<ValueId> = [],  // By symbol.
  // Each narrowing, with the set that it replaced.
  narrowings: List<(Symbol, ValueId)> = [],
  answers: UndoMap<Question, Symbol> = UndoMap.new(),
  loads: List<Load> = [],
  latest_loads: UndoMap<(Symbol, u32), Size> = UndoMap.new(),  // By object and key.
  // How many loads there had been at the latest change of each kind.
  changes: UndoMap<Change, Size> = UndoMap.new(),
  // The facts to apply again when a symbol is narrowed, and those that are due.
  watchers: Watchers<Symbol, Fact> = Watchers.new(),
  due: List<Fact> = [],
}

// A moment to go back to. The default is the one when nothing was known.
pub type Mark {
  sets: Size = 0,
  narrowings: Size = 0,
  answers: Size = 0,
  loads: Size = 0,
  latest_loads: Size = 0,
  changes: Size = 0,
  watchers: Size = 0,
}

pub fn Facts.new(learns: Bool) -> Facts { Facts { learns } }

pub fn Facts.mark(self) -> Mark {
  Mark {
    sets: @sets.size,
    narrowings: @narrowings.size,
    answers: @answers.mark(),
    loads: @loads.size,
    latest_loads: @latest_loads.mark(),
    changes: @changes.mark(),
    watchers: @watchers.mark(),
  }
}

pub fn Facts.rewind(edit self, mark: Mark) {
  for (symbol, was) in reverse @narrowings[mark.narrowings..] { @sets[Int(symbol)] = was }
  @narrowings.truncate(mark.narrowings)
  @sets.truncate(mark.sets)
  @answers.rewind(mark.answers)
  @loads.truncate(mark.loads)
  @latest_loads.rewind(mark.latest_loads)
  @changes.rewind(mark.changes)
  @watchers.rewind(mark.watchers)
  @due.clear()
}

pub fn Facts.forget(edit self) { @rewind(Mark {}) }

pub fn Facts.set_of(self, symbol: Symbol) -> ValueId { @sets[Int(symbol)] }

// A symbol for a value of which only its set is known.
pub fn Facts.fresh(edit self, set: ValueId) -> Symbol {
  @sets.push(set)
  Symbol(@sets.size - 1)
}

pub fn Facts.copy_of(edit self, symbol: Symbol) -> Symbol {
  if @learns { symbol } else { @fresh(@set_of(symbol)) }
}

// The symbol for an integer or null, whose set has just that member.
pub fn Facts.constant(edit self, set: ValueId) -> Symbol {
  if @answers.get(:constant(set)) is some(known) { return known }
  symbol = @fresh(set)
  if @learns { @answers.put(:constant(set), symbol) }
  symbol
}

// The symbol for a comparison's result, which is among these outcomes. Returns none if no run can
// be on this path.
pub fn Facts.compare(
  edit self,
  comparison: Comparison,
  outcomes: ValueId,
  edit heap: AbstractHeap,
  edit pool: Pool,
) -> Symbol? {
  if @answers.get(:compared(comparison)) is some(first) {
    return @confine(first, outcomes, edit heap, edit pool)
  }

  result = @fresh(outcomes)
  if @learns {
    @answers.put(:compared(comparison), result)
    @watchers.add(result, :compared(comparison, result))
  }

  result
}

// Learns that the symbol's value is in this set too. Returns the symbol, if the path goes on.
fn Facts.confine(
  edit self,
  symbol: Symbol,
  set: ValueId,
  edit heap: AbstractHeap,
  edit pool: Pool,
) -> Symbol? {
  kept = pool.meet_values(@set_of(symbol), set)
  if @learn(symbol, kept, edit heap, edit pool) { symbol } else { none }
}

// Leaves the symbol with just these of its values, and passes that on until nothing more goes.
// Returns false if no run can be on this path, which then has to end.
pub fn Facts.learn(
  edit self,
  symbol: Symbol,
  kept: ValueId,
  edit heap: AbstractHeap,
  edit pool: Pool,
) -> Bool {
  var goes_on = @narrow(symbol, kept)
  while goes_on and @due.pop() is some(fact) {
    goes_on = match fact {
      :compared(comparison, result) => @apply_comparison(comparison, result, edit pool)
      :tag(load) => @apply_tag(load, edit pool)
      :field(load) => {
        @apply_field(load, edit heap, edit pool)
        true
      }
    }
  }

  goes_on
}

// Returns whether the symbol has any values left.
fn Facts.narrow(edit self, symbol: Symbol, kept: ValueId) -> Bool {
  was = @set_of(symbol)
  if kept != was {
    @narrowings.push((symbol, was))
    @sets[Int(symbol)] = kept
    @watchers.copy_to(symbol, edit @due)
  }

  kept != nothing_id
}

fn Facts.value_of(self, symbol: Symbol, pool: Pool) -> read Value {
  pool.values.get(@set_of(symbol))
}

// The result is 0 or 1, and has been narrowed, so it's known.
fn Facts.apply_comparison(
  edit self,
  comparison: Comparison,
  result: Symbol,
  edit pool: Pool,
) -> Bool {
  Comparison { test, left, right } = comparison
  relation = if @value_of(result, pool).has_zero { test.if_false } else { test.if_true }
  for operand in [left, right] { @watchers.add(operand, :compared(comparison, result)) }
  @relate(left, relation, right, edit pool) and @relate(right, relation.flipped(), left, edit pool)
}

fn Facts.relate(
  edit self,
  symbol: Symbol,
  relation: Relation,
  other: Symbol,
  edit pool: Pool,
) -> Bool {
  kept = @value_of(symbol, pool).fitting(relation, @value_of(other, pool))
  @narrow(symbol, pool.add_value(kept))
}
