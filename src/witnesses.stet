// The search for a witness, which is a nonzero integer of a set that a path hasn't ruled out.
// unlisted.stet keeps what has been ruled out, and says what a witness is for.
part of value

// A nonzero integer of the set that's in the range and isn't excluded. If the set doesn't list its
// integers, it's the nearest to `start`.
pub fn Value.nonzero_within(self, range: Range, start: Int, is_excluded: fn(Int) -> Bool) -> Int? {
  // What it finds is such an integer, and it misses none, however many the set has.
  claim if result is some(found) {
    @has(:integer(found)) and found != 0 and range.has(found) and not is_excluded(found)
  }

  claim every integer: Int {
    if @has(:integer(integer))
        and integer != 0
        and range.has(integer)
        and not is_excluded(integer) {
      result is not none
    }
  }

  :listed(listed) = @nonzero else return range.nearest_nonzero(start, is_excluded)
  listed.first_where(integer => range.has(integer) and not is_excluded(integer))
}

// The integer in the range that's nearest to `start`, of those that are neither 0 nor excluded.
fn Range.nearest_nonzero(self, start: Int, is_excluded: fn(Int) -> Bool) -> Int? {
  claim if result is some(found) { @has(found) and found != 0 and not is_excluded(found) }
  claim every integer: Int {
    if @has(integer) and integer != 0 and not is_excluded(integer) { result is not none }
  }

  if @low > @high { return none }

  var below = start.clamp(@low, @high), above = below
  loop {
    invariant every tried: Int {
      if below < tried < above { tried == 0 or is_excluded(tried) }
    }

    if above != 0 and not is_excluded(above) { return above }
    if below != 0 and not is_excluded(below) { return below }
    if below == @low and above == @high { return none }
    below -= Int(below > @low)
    above += Int(above < @high)
  }
}
