// When a fact is applied again.
//
// One symbol may be in thousands of facts, and be narrowed on the far side of as many branches, so
// each fact waits only for the narrowings that it can act on.
part of facts

type Trigger =
  | narrowed          // to anything
  | listed            // to a set that lists its integers
  | lists(Int)        // to a set that lists this one
  | becomes(ValueId)  // to just this constant
  | one_site          // to the objects of any one site
  | meets(Condition)  // to a set that `check` finds to meet it
  | new_witnesses     // not a narrowing, but a search for a tag's witnesses

// A narrowing that can't be looked up by the new set, since it's about a range or another set. All
// the facts that wait for the same one share a single check of it.
type Condition =
  | lists_within(Range)         // The set lists one of these integers.
  | lists_witness(span: Range)  // It lists what may be one of a tag's witnesses.
  | one_of(sentinels: ValueId)  // It's just one of these.

// What has to happen before a condition is worth checking.
table Condition.checked_on(self) -> Trigger {
  :lists_within(_) or :lists_witness(_) => :listed
  :one_of(_)                            => :one_site
}

fn Facts.watch(edit self, symbol: Symbol, trigger: Trigger, fact: Fact) {
  @watchers.add((symbol, trigger), fact)
}

fn Facts.watch_for(edit self, symbol: Symbol, condition: Condition, fact: Fact) {
  @watch(symbol, condition.checked_on(), :check(symbol, condition))
  @watch(symbol, :meets(condition), fact)
}

fn Facts.wake(edit self, symbol: Symbol, trigger: Trigger) {
  @watchers.copy_to((symbol, trigger), edit @due)
}

fn Facts.wake_narrowed(edit self, symbol: Symbol, kept: ValueId, pool: Pool) {
  set = pool.values.get(kept)
  @wake(symbol, :narrowed)
  if set.is_constant() { @wake(symbol, :becomes(kept)) }
  if set.is_one_site() { @wake(symbol, :one_site) }
  if set.nonzero is :listed(listed) {
    @wake(symbol, :listed)
    for integer in listed { @wake(symbol, :lists(integer)) }
  }
}

fn Facts.check(edit self, symbol: Symbol, condition: Condition, pool: Pool) {
  set = @value_of(symbol, pool)
  is_met = match condition {
    :lists_within(range) => set.lists_within(range)
    :lists_witness(span) => set.nonzero is :listed(listed)
      and listed.any(integer => @unlisted.may_be_witness(integer, span))
    :one_of(sentinels) => set.overlaps(pool.values.get(sentinels))
  }

  if is_met { @wake(symbol, :meets(condition)) }
}

// The rest of this file chooses what a comparison waits for on `symbol`, which is one of its
// operands. The same is done for the other.

// The older operand may be in thousands of facts, so each waits until it reaches the integers that
// the newer lists or has as witnesses.
fn Facts.watch_ordered(
  edit self,
  symbol: Symbol,
  order: Order,
  other: Symbol,
  fact: Fact,
  pool: Pool,
) {
  if not symbol.is_older_than(other) { return @watch_newer(symbol, fact, pool) }
  at_stake = @unlisted.witness_span(other).including_listed(@value_of(other, pool))
  @watch_for(symbol, :lists_within(order.reaching(at_stake)), fact)
}

// A comparison's newer operand is in fewer facts, so they can all be applied again when it changes.
fn Facts.watch_newer(edit self, symbol: Symbol, fact: Fact, pool: Pool) {
  @watch(symbol, :listed, fact)
  if @is_unlisted_tag(symbol, pool) { @watch(symbol, :new_witnesses, fact) }
}

// Being unequal rules a value out only when one operand is that constant or sentinel, and the other
// lists it or has it as a witness. So only the values that both operands have are waited for.
fn Facts.watch_unequal(
  edit self,
  symbol: Symbol,
  other: Symbol,
  sentinels: ValueId,
  fact: Fact,
  edit pool: Pool,
) {
  shared = @value_of(symbol, pool).meet(@value_of(other, pool))
  if shared.nonzero is :all { @watch_unlisted_integers(symbol, other, fact, pool) }
  for constant in shared.constants() { @watch_constant(symbol, constant, other, fact, edit pool) }
  if shared.overlaps(pool.values.get(sentinels)) {
    @watch_sentinels(symbol, sentinels, other, fact, pool)
  }
}

// Neither operand lists its integers. It's enough to wait for the newer to do so, and for the older
// to list one of the newer's witnesses.
fn Facts.watch_unlisted_integers(edit self, symbol: Symbol, other: Symbol, fact: Fact, pool: Pool) {
  if not symbol.is_older_than(other) { return @watch_newer(symbol, fact, pool) }
  span = @unlisted.witness_span(other)
  if span != empty_range { @watch_for(symbol, :lists_witness(span), fact) }
}

// If the other operand is that integer already, the symbol loses it as soon as it lists it.
// Otherwise nothing goes until one of them becomes the constant.
fn Facts.watch_constant(
  edit self,
  symbol: Symbol,
  constant: Concrete,
  other: Symbol,
  fact: Fact,
  edit pool: Pool,
) {
  if constant is :integer(integer) and @value_of(other, pool).is_constant() {
    @watch(symbol, :lists(integer), fact)
  } else {
    @watch(symbol, :becomes(pool.add_value(Value.of(constant))), fact)
  }
}

// There may be thousands of sentinels, so they aren't waited for one by one. If the other operand
// is one already, the symbol is about to lose it, and that's all there is.
fn Facts.watch_sentinels(
  edit self,
  symbol: Symbol,
  sentinels: ValueId,
  other: Symbol,
  fact: Fact,
  pool: Pool,
) {
  if not @value_of(other, pool).is_one_site() { @watch_for(symbol, :one_of(sentinels), fact) }
}
