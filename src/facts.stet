// What one path has learned about its values since it left a stored state.
//
// A variable holds a symbol, which stands for one value of a real run, and the symbol has the set
// that this value must be in. Copies share a symbol, so they're narrowed together, and a variable
// that's given another value just holds another symbol.
//
// Paths are followed depth first, so a branch that waits needs no copy of this. It keeps a mark,
// and what has been learned since is undone when its turn comes.
import ./value_pool { ValueId, nothing_id }

pub type Symbol = distinct u32

pub type Facts {
  // Without learning, no symbol is shared and nothing is remembered of where one came from.
  learns: Bool,
  sets: List<ValueId> = [],  // By symbol.
  // Each narrowing, with the set that it replaced.
  narrowings: List<(Symbol, ValueId)> = [],
}

// A moment to go back to. The default is the one when nothing was known.
pub type Mark { sets: Size = 0, narrowings: Size = 0 }

pub fn Facts.new(learns: Bool) -> Facts { Facts { learns } }

pub fn Facts.mark(self) -> Mark { Mark { sets: @sets.size, narrowings: @narrowings.size } }

pub fn Facts.rewind(edit self, mark: Mark) {
  for (symbol, was) in reverse @narrowings[mark.narrowings..] { @sets[Int(symbol)] = was }
  @narrowings.truncate(mark.narrowings)
  @sets.truncate(mark.sets)
}

pub fn Facts.forget(edit self) { @rewind(Mark {}) }

pub fn Facts.set_of(self, symbol: Symbol) -> ValueId { @sets[Int(symbol)] }

// A symbol for a value of which only its set is known.
pub fn Facts.fresh(edit self, set: ValueId) -> Symbol {
  @sets.push(set)
  Symbol(@sets.size - 1)
}

pub fn Facts.copy_of(edit self, symbol: Symbol) -> Symbol {
  if @learns { symbol } else { @fresh(@set_of(symbol)) }
}

// Leaves the symbol with just these of its values. Returns false if no run can be on this path.
pub fn Facts.learn(edit self, symbol: Symbol, kept: ValueId) -> Bool {
  was = @set_of(symbol)
  if kept != was {
    @narrowings.push((symbol, was))
    @sets[Int(symbol)] = kept
  }

  kept != nothing_id
}
