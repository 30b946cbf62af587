// What the result of a comparison says about its operands.
part of facts

pub table Test | if_true: Relation | if_false: Relation {
  equal        | :equal            | :unequal
  less         | :ordered(:less)   | :ordered(:at_least)
}

// A comparison's result is taken to mean what it does in a real run.
pub proof fn each_result_has_its_meaning(
  a: Concrete,
  b: Concrete,
  x: Int,
  y: Int,
  sentinels: Value,
) {
  claim Test.equal.if_true.may_hold(a, b, sentinels) == (a == b)
  claim Test.equal.if_false.may_hold(a, b, sentinels)
    == (a != b or (a is :object(_) and not sentinels.has(a)))
  claim Test.less.if_true.may_hold(:integer(x), :integer(y), sentinels) == (x < y)
  claim Test.less.if_false.may_hold(:integer(x), :integer(y), sentinels) == not (x < y)
}

pub data Comparison { test: Test, left: Symbol, right: Symbol }

// The symbol for a comparison's result. Returns none if no run can be on this path.
pub fn Facts.compare(
  edit self,
  comparison: Comparison,
  heap: AbstractHeap,
  edit pool: Pool,
) -> Symbol? {
  if @answers.get(:compared(comparison)) is some(first) {
    return @confine(first, @outcomes(comparison, edit pool), heap, edit pool)
  }

  if @learns and comparison.test is :equal { @note_sentinels(comparison, heap, edit pool) }
  result = @fresh(@outcomes(comparison, edit pool))
  if @learns {
    @answers.put(:compared(comparison), result)
    @watch(result, :narrowed, :compared(comparison, result))
  }

  result
}

fn Facts.note_sentinels(edit self, comparison: Comparison, heap: AbstractHeap, edit pool: Pool) {
  found = heap.sentinels(@value_of(comparison.left, pool), @value_of(comparison.right, pool), pool)
  if found != Value.nothing() { @sentinels.put(comparison, pool.add_value(found)) }
}

fn Facts.sentinels_of(self, comparison: Comparison) -> ValueId {
  @sentinels.get(comparison) else nothing_id
}

// The results that the operands' sets allow.
fn Facts.outcomes(self, comparison: Comparison, edit pool: Pool) -> ValueId {
  left = @value_of(comparison.left, pool)
  right = @value_of(comparison.right, pool)
  outcomes = match comparison.test {
    :equal => value.compare(left, right, pool.values.get(@sentinels_of(comparison)))
    :less => value.compute(:less, left, right)
  }

  pool.add_value(outcomes)
}

// The result is 0 or 1, and has been narrowed, so it's known.
fn Facts.apply_comparison(
  edit self,
  comparison: Comparison,
  result: Symbol,
  edit pool: Pool,
) -> Bool {
  Comparison { test, left, right } = comparison
  relation = if @value_of(result, pool).has_zero { test.if_false } else { test.if_true }
  fact = Fact.compared(comparison, result)
  sentinels = @sentinels_of(comparison)
  @relate(left, relation, right, sentinels, fact, edit pool)
    and @relate(right, relation.flipped(), left, sentinels, fact, edit pool)
}

// Narrows one operand by the other, and has the fact applied again when that may narrow more.
fn Facts.relate(
  edit self,
  symbol: Symbol,
  relation: Relation,
  other: Symbol,
  sentinels: ValueId,
  fact: Fact,
  edit pool: Pool,
) -> Bool {
  match relation {
    :equal => @watch(symbol, :narrowed, fact)
    :unequal => {
      @exclude(symbol, @value_of(other, pool), pool)
      @watch_unequal(symbol, other, sentinels, fact, edit pool)
    }
    :ordered(order) => if @value_of(other, pool).is_constant() {
      @bound(symbol, order.range(@value_of(other, pool)))
    } else {
      @watch_ordered(symbol, order, other, fact, pool)
    }
  }

  kept =
    @value_of(symbol, pool).fitting(relation, @value_of(other, pool), pool.values.get(sentinels))
  @narrow(symbol, pool.add_value(kept), pool)
}

// The symbol is in this range, which its set can show only once it lists its integers.
fn Facts.bound(edit self, symbol: Symbol, range: Range) {
  if @unlisted.bound(symbol, range) { @due.push(:tag(symbol)) }
  @watch(symbol, :listed, :bounded(symbol))
}

fn Facts.apply_bounds(edit self, symbol: Symbol, edit pool: Pool) -> Bool {
  kept = @value_of(symbol, pool).within(@unlisted.bounds(symbol))
  @narrow(symbol, pool.add_value(kept), pool)
}
