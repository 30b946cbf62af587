fn set_of(members: [Concrete]) -> Value {
  var value = Value.nothing()
  for member in members { value = value.join(Value.of(member)) }
  value
}

fn shown(value: Value) -> Text { value.text(site => Int(site)) }

test "a set doesn't depend on the order in which it was joined" (members: List<Concrete>) {
  expect set_of(members) == set_of(members.reversed() + members)
  expect members.all(member => set_of(members).has(member))
}

test "a set is printed in order" {
  expect shown(Value.nothing()) == "\{}"
  expect shown(set_of([:object(9), :integer(3), :integer(0), :object(2), :null, :integer(-1)]))
    == "\{null, -1, 0, 3, object@2, object@9}"
}

test "eight nonzero integers are listed, and nine aren't" {
  eight = of_integers([1, 2, 3, 4, 5, 6, 7, 8])
  expect shown(eight.join(Value.of(:integer(0)))) == "\{0, 1, 2, 3, 4, 5, 6, 7, 8}"
  expect shown(eight.join(Value.of(:integer(9)))) == "\{any integer but 0}"
}

test "a branch splits a set" {
  value = Value.any_integer().join(set_of([:null, :object(4)]))
  expect shown(value.only(:truthy)) == "\{any integer but 0, object@4}"
  expect shown(value.only(:falsy)) == "\{null, 0}"
}

test apply {
  :add, Int.max_value(), 1  => Int.min_value()
  :sub, Int.min_value(), 1  => Int.max_value()
  :mul, 1 << 62, 4          => 0
  :div, -7, 2               => -3
  :div, 7, -1               => -7
  :div, Int.min_value(), -1 => Int.min_value()
  :div, 7, 0                => none
  :less, 2, 2               => 0
  :less, -3, 2              => 1
}

test "arithmetic tries every pair" {
  expect shown(compute(:div, of_integers([6, 12]), of_integers([0, 2, 3]))) == "\{2, 3, 4, 6}"
  expect shown(compute(:add, Value.any_integer(), of_integers([1]))) == "\{any integer}"
  expect shown(compute(:less, of_integers([1]), Value.any_integer())) == "\{0, 1}"
}

test "only a constant is sure to equal itself" {
  expect shown(compare(Value.of(:null), Value.of(:null))) == "\{1}"
  expect shown(compare(Value.of(:null), Value.of(:integer(0)))) == "\{0}"
  expect shown(compare(of_integers([1, 2]), of_integers([1, 2]))) == "\{0, 1}"
  expect shown(compare(Value.of(:object(1)), Value.of(:object(1)))) == "\{0, 1}"
  expect shown(compare(Value.of(:object(1)), Value.of(:object(2)))) == "\{0}"
}
