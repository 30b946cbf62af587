// What the result of a comparison says about its operands.
part of facts

pub table Test | if_true: Relation | if_false: Relation {
  equal        | :equal            | :unequal
  less         | :ordered(:less)   | :ordered(:at_least)
}

// A comparison's result is taken to mean what it does in a real run.
pub proof fn each_result_has_its_meaning(
  a: Concrete,
  b: Concrete,
  x: Int,
  y: Int,
  sentinels: Value,
) {
  claim Test.equal.if_true.may_hold(a, b, sentinels) == (a == b)
  claim Test.equal.if_false.may_hold(a, b, sentinels)
    == (a != b or (a is :object(_) and not sentinels.has(a)))
  claim Test.less.if_true.may_hold(:integer(x), :integer(y), sentinels) == (x < y)
  claim Test.less.if_false.may_hold(:integer(x), :integer(y), sentinels) == not (x < y)
}

pub data Comparison { test: Test, left: Symbol, right: Symbol }

// The symbol for a comparison's result. Returns none if no run can be on this path.
pub fn Facts.compare(
  edit self,
  comparison: Comparison,
  heap: AbstractHeap,
  edit pool: Pool,
) -> Symbol? {
  if @answers.get(:compared(comparison)) is some(first) {
    return @confine(first, @outcomes(comparison, edit pool), heap, edit pool)
  }

  if @learns and comparison.test is :equal { @note_sentinels(comparison, heap, edit pool) }
  result = @fresh(@outcomes(comparison, edit pool))
  if @learns {
    @answers.put(:compared(comparison), result)
    @watch(result, :narrowed, :compared(comparison, result))
  }

  result
}

fn Facts.note_sentinels(edit self, comparison: Comparison, heap: AbstractHeap, edit pool: Pool) {
  found = heap.sentinels(@value_of(comparison.left, pool), @value_of(comparison.right, pool), pool)
  if found != Value.nothing() { @sentinels.put(comparison, pool.add_value(found)) }
}

fn Facts.sentinels_of(self, comparison: Comparison) -> ValueId {
  @sentinels.get(comparison) else nothing_id
}

// The results that the operands' sets allow.
fn Facts.outcomes(self, comparison: Comparison, edit pool: Pool) -> ValueId {
  left = @value_of(comparison.left, pool)
  right = @value_of(comparison.right, pool)
  outcomes = match comparison.test {
    :equal => value.compare(left, right, pool.values.get(@sentinels_of(comparison)))
    :less => value.compute(:less, left, right)
  }

  pool.add_value(outcomes)
}

// The result is 0 or 1, and has been narrowed, so it's known.
fn Facts.apply_comparison(
  edit self,
  comparison: Comparison,
  result: Symbol,
  edit pool: Pool,
) -> Bool {
  Comparison { test, left, right } = comparison
  relation = if @value_of(result, pool).has_zero { test.if_false } else { test.if_true }
  fact = Fact.compared(comparison, result)
  sentinels = @sentinels_of(comparison)
  @relate(left, relation, right, sentinels, fact, edit pool)
    and @relate(right, relation.flipped(), left, sentinels, fact, edit pool)
}

// Narrows one operand by the other, and has the fact applied again when that may narrow more.
fn Facts.relate(
  edit self,
  symbol: Symbol,
  relation: Relation,
  other: Symbol,
  sentinels: ValueId,
  fact: Fact,
  edit pool: Pool,
) -> Bool {
  match relation {
    :equal => @watch(symbol, :narrowed, fact)
    :unequal => @watch_unequal(symbol, other, sentinels, fact, edit pool)
    :ordered(order) => @watch_ordered(symbol, order, other, fact, pool)
  }

  kept =
    @value_of(symbol, pool).fitting(relation, @value_of(other, pool), pool.values.get(sentinels))
  @narrow(symbol, pool.add_value(kept), pool)
}

// The older operand may be in thousands of facts, so each waits until it reaches the integers that
// the newer lists or has as witnesses. All those that wait for the same range wait together.
fn Facts.watch_ordered(
  edit self,
  symbol: Symbol,
  order: Order,
  other: Symbol,
  fact: Fact,
  pool: Pool,
) {
  if @value_of(other, pool).is_constant() {
    @bound(symbol, order.range(@value_of(other, pool)))
  } else if symbol >= other {
    @watch_newer(symbol, fact, pool)
  } else {
    at_stake = @unlisted.witness_span(other).including_listed(@value_of(other, pool))
    range = order.reaching(at_stake)
    @watch(symbol, :listed, :may_list(symbol, range))
    @watch(symbol, :lists_within(range), fact)
  }
}

// A comparison's newer operand is in fewer facts, so they can all be applied again when it changes.
fn Facts.watch_newer(edit self, symbol: Symbol, fact: Fact, pool: Pool) {
  @watch(symbol, :listed, fact)
  if @is_unlisted_tag(symbol, pool) { @watch(symbol, :new_witnesses, fact) }
}

fn Facts.apply_may_list(edit self, symbol: Symbol, range: Range, pool: Pool) {
  if @value_of(symbol, pool).lists_within(range) { @wake(symbol, :lists_within(range)) }
}

// Being unequal rules a value out only when one operand is that constant or sentinel, and the other
// lists it or has it as a witness.
fn Facts.watch_unequal(
  edit self,
  symbol: Symbol,
  other: Symbol,
  sentinels: ValueId,
  fact: Fact,
  edit pool: Pool,
) {
  shared = @value_of(symbol, pool).meet(@value_of(other, pool))

  // Both have to list their integers, so it's enough to wait for the newer, and for the older to
  // reach its witnesses.
  if shared.nonzero is :all {
    if symbol >= other {
      @watch_newer(symbol, fact, pool)
    } else if @unlisted.witness_span(other) != empty_range {
      span = @unlisted.witness_span(other)
      @watch(symbol, :listed, :may_be_witness(symbol, span))
      @watch(symbol, :lists_within(span), fact)
    }
  }

  for constant in shared.constants() {
    if constant is :integer(integer) and @value_of(other, pool).is_constant() {
      @watch(symbol, :lists(integer), fact)
      if @is_unlisted_tag(symbol, pool) { @exclude(symbol, integer) }
    } else {
      @watch(symbol, :becomes(pool.add_value(Value.of(constant))), fact)
    }
  }

  // There may be thousands of sentinels, so all the facts that have the same ones wait together. If
  // the other operand is one already, the symbol is about to lose it, and that's all there is.
  if shared.overlaps(pool.values.get(sentinels)) and not @value_of(other, pool).is_one_site() {
    @watch(symbol, :one_site, :may_become(symbol, sentinels))
    @watch(symbol, :one_of(sentinels), fact)
  }
}

// The symbol has been narrowed to one site.
fn Facts.apply_may_become(edit self, symbol: Symbol, sentinels: ValueId, pool: Pool) {
  if @value_of(symbol, pool).overlaps(pool.values.get(sentinels)) {
    @wake(symbol, :one_of(sentinels))
  }
}

fn Facts.bound(edit self, symbol: Symbol, range: Range) {
  if @unlisted.bound(symbol, range) { @due.push(:tag(symbol)) }
  @watch(symbol, :listed, :bounded(symbol))
}

fn Facts.apply_bounds(edit self, symbol: Symbol, edit pool: Pool) -> Bool {
  kept = @value_of(symbol, pool).within(@unlisted.bounds(symbol))
  @narrow(symbol, pool.add_value(kept), pool)
}
