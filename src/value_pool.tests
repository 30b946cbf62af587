import ./value { Concrete }

test "ids join as their values do, whether or not the join is remembered" (
  members: List<Concrete>,
  filter: Filter,
) {
  var pool = ValuePool.new()
  for _ in 0..2 {
    var id = nothing_id, expected = Value.nothing()
    for member in members {
      member_id = pool.add(Value.of(member))
      id = pool.join(id, member_id)
      expected = expected.join(Value.of(member))
      expect pool.get(id) == expected
    }

    expect pool.only(id, filter) == pool.add(expected.only(filter))
  }
}

test "the fixed ids are right" {
  var pool = ValuePool.new()
  expect pool.add(Value.nothing()) == nothing_id
  expect pool.add(Value.of(:null)) == null_id
}
