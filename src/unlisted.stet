// What a path knows of a value whose set doesn't list its integers.
//
// Such a set can't lose just some of them, so its comparisons with single integers are kept here.
// They narrow the set if it comes to list its integers. Until then they matter only to a tag, whose
// object stays while it has a witness: an integer that its field could have held, and that isn't
// ruled out. The witnesses are remembered, so that they're sought again only when one may be lost.
import ./checkpoints { Checkpoint }
import ./symbol { Symbol }
import ./undo_map { UndoMap }
import ./value { Range, Value, empty_range }

type Known {
  // One range stands for all the results of `less`.
  bounds: Range = Range {},
  // This has every witness that an object is relying on.
  witness_span: Range = empty_range,
  // The witness for the fields that could hold any integer. The next is looked for beside it.
  witness_of_any: Int = 0,
}

pub type Unlisted {
  known: UndoMap<Symbol, Known> = UndoMap.new(),
  excluded: UndoMap<(Symbol, Int), Bool> = UndoMap.new(),  // By the results of `equal`.
  // Every integer that has been a witness, on any path. It only saves work, so it's never undone.
  all_witnesses: Set<Int> = Set(),
}

pub fn Unlisted.new() -> Unlisted { Unlisted {} }

pub inline fn Unlisted.checkpoint(edit self, action: Checkpoint) {
  Unlisted { known, excluded, all_witnesses: _ } = edit self
  known.checkpoint(action)
  excluded.checkpoint(action)
}

fn Unlisted.known_of(self, symbol: Symbol) -> Known { @known.get(symbol) else Known {} }

pub fn Unlisted.bounds(self, symbol: Symbol) -> Range { @known_of(symbol).bounds }

pub fn Unlisted.witness_span(self, symbol: Symbol) -> Range { @known_of(symbol).witness_span }

// Whether the integer may be one of the witnesses that have this span.
pub fn Unlisted.may_be_witness(self, integer: Int, span: Range) -> Bool {
  span.has(integer) and @all_witnesses.has(integer)
}

// Rules out the integers outside the range. Returns whether a witness may have been among them.
pub fn Unlisted.bound(edit self, symbol: Symbol, range: Range) -> Bool {
  known = @known_of(symbol)
  @known.put(symbol, Known { ..known, bounds: known.bounds.meet(range) })
  known.witness_span.meet(range) != known.witness_span
}

// Rules out one integer. Returns whether it may have been a witness.
pub fn Unlisted.exclude(edit self, symbol: Symbol, integer: Int) -> Bool {
  if @is_excluded(symbol, integer) { return false }
  @excluded.put((symbol, integer), true)
  @witness_span(symbol).has(integer)
}

fn Unlisted.is_excluded(self, symbol: Symbol, integer: Int) -> Bool {
  @excluded.get((symbol, integer)) is not none
}

// One search for a tag's witnesses, which goes through the sets that its field could have held.
pub type WitnessSearch { tag: Symbol, known: Known, found: List<Int> = [] }

pub fn Unlisted.start_search(self, tag: Symbol) -> WitnessSearch {
  WitnessSearch { tag, known: Known { ..@known_of(tag), witness_span: empty_range } }
}

// Returns whether the set has a witness.
pub fn Unlisted.find_witness(self, edit search: WitnessSearch, held: Value) -> Bool {
  tag = search.tag
  edit known = search.known
  witness = held.nonzero_within(
    known.bounds,
    known.witness_of_any,
    integer => @is_excluded(tag, integer),
  ) else return false

  known.witness_span = known.witness_span.including(witness)
  if held.nonzero is :all { known.witness_of_any = witness }
  search.found.push(witness)
  true
}

// Replaces the tag's witnesses with those that were found. Returns whether they may have changed.
pub fn Unlisted.finish_search(edit self, search: WitnessSearch) -> Bool {
  if search.found.is_empty() and @witness_span(search.tag) == empty_range { return false }
  @known.put(search.tag, search.known)
  @all_witnesses.extend(search.found)
  true
}
