import random

fn set_of(members: [Concrete]) -> Value {
  var value = Value.nothing()
  for member in members { value = value.join(Value.of(member)) }
  value
}

fn shown(value: Value) -> Text { value.text(site => Int(site)) }

test "a set doesn't depend on the order in which it was joined" (members: List<Concrete>) {
  expect set_of(members) == set_of(members.reversed() + members)
  expect members.all(member => set_of(members).has(member))
}

test "a set is printed in order" {
  expect shown(Value.nothing()) == "\{}"
  expect shown(set_of([:object(9), :integer(3), :integer(0), :object(2), :null, :integer(-1)]))
    == "\{null, -1, 0, 3, object@2, object@9}"
}

test "eight nonzero integers are listed, and nine aren't" {
  eight = of_integers([1, 2, 3, 4, 5, 6, 7, 8])
  expect shown(eight.join(Value.of(:integer(0)))) == "\{0, 1, 2, 3, 4, 5, 6, 7, 8}"
  expect shown(eight.join(Value.of(:integer(9)))) == "\{any integer but 0}"
}

test "a branch splits a set" {
  value = Value.any_integer().join(set_of([:null, :object(4)]))
  expect shown(value.only(:truthy)) == "\{any integer but 0, object@4}"
  expect shown(value.only(:falsy)) == "\{null, 0}"
}

test apply {
  :add, Int.max_value(), 1  => Int.min_value()
  :sub, Int.min_value(), 1  => Int.max_value()
  :mul, 1 << 62, 4          => 0
  :div, -7, 2               => -3
  :div, 7, -1               => -7
  :div, Int.min_value(), -1 => Int.min_value()
  :div, 7, 0                => none
  :less, 2, 2               => 0
  :less, -3, 2              => 1
}

test "arithmetic tries every pair" {
  expect shown(compute(:div, of_integers([6, 12]), of_integers([0, 2, 3]))) == "\{2, 3, 4, 6}"
  expect shown(compute(:add, Value.any_integer(), of_integers([1]))) == "\{any integer}"
  expect shown(compute(:less, of_integers([1]), Value.any_integer())) == "\{0, 1}"
}

test "a constant is sure to equal itself, and an object that's no sentinel isn't" {
  expect shown(compare(Value.of(:null), Value.of(:null))) == "\{1}"
  expect shown(compare(Value.of(:null), Value.of(:integer(0)))) == "\{0}"
  expect shown(compare(of_integers([1, 2]), of_integers([1, 2]))) == "\{0, 1}"
  expect shown(compare(Value.of(:object(1)), Value.of(:object(1)))) == "\{0, 1}"
  expect shown(compare(Value.of(:object(1)), Value.of(:object(2)))) == "\{0}"
}

// The claims say that no member is lost, and the plain analyzer shares this module. So only the
// tests from here on would notice a set that gains a member that it shouldn't have.
const few: List<Concrete> = [
  :null,
  :integer(-2),
  :integer(0),
  :integer(1),
  :integer(3),
  :object(1),
  :object(2),
]

// Each bit of the mask chooses one of those.
fn subset(mask: Int) -> List<Concrete> {
  List.filled_by(few.size, i => i).filter(i => (mask >> i) % 2 == 1).map(i => copy few[i])
}

fn spelled(member: Concrete) -> Text {
  match member {
    :null => "null"
    :integer(integer) => "{integer}"
    :object(site) => "object@{site}"
  }
}

fn listing(members: [Concrete]) -> Text { "\{{members.map(spelled).join(", ")}}" }

test "small sets are joined, compared and computed with exactly" {
  for left_mask in 1..1 << few.size {
    for right_mask in 1..1 << few.size {
      (left, right) = (subset(left_mask), subset(right_mask))
      expect shown(set_of(left).join(set_of(right))) == listing(subset(left_mask | right_mask))

      var outcomes = List<Concrete>()
      if left.any(a => right.any(b => a != b or a is :object(_))) { outcomes.push(:integer(0)) }
      if left.any(a => right.has(a)) { outcomes.push(:integer(1)) }
      expect shown(compare(set_of(left), set_of(right))) == listing(outcomes)

      var products = List<Concrete>()
      for a in left {
        for b in right {
          if (a, b) is (:integer(x), :integer(y)) { products.push(:integer(x * y)) }
        }
      }

      expect compute(:mul, set_of(left), set_of(right)) == set_of(products)
    }
  }
}

test "sets with every integer are compared and printed exactly" {
  nonzero = Value.any_integer().only(:divisor)
  expect shown(compare(nonzero, nonzero)) == "\{0, 1}"
  expect shown(compare(nonzero, set_of([:integer(5)]))) == "\{0, 1}"
  expect shown(compare(nonzero, set_of([:null, :integer(0), :object(1)]))) == "\{0}"
  expect shown(nonzero.join(set_of([:null, :object(1)]))) == "\{null, any integer but 0, object@1}"
}

const relations: List<Relation> = [
  :equal,
  :unequal,
  :ordered(:less),
  :ordered(:at_most),
  :ordered(:greater),
  :ordered(:at_least),
]

fn may_stand(a: Concrete, relation: Relation, b: Concrete) -> Bool {
  match (a, relation, b) {
    (_, :equal, _) => a == b
    (_, :unequal, _) => a != b or a is :object(_)
    (:integer(x), :ordered(:less), :integer(y)) => x < y
    (:integer(x), :ordered(:at_most), :integer(y)) => x <= y
    (:integer(x), :ordered(:greater), :integer(y)) => x > y
    (:integer(x), :ordered(:at_least), :integer(y)) => x >= y
    else => false
  }
}

test "small sets keep exactly the members that fit a comparison" {
  relation = each(relations)
  for left_mask in 0..1 << few.size {
    for right_mask in 0..1 << few.size {
      (left, right) = (subset(left_mask), subset(right_mask))
      expect set_of(left).fitting(relation, set_of(right))
        == set_of(left.filter(a => right.any(b => may_stand(a, relation, b))))
      expect set_of(left).overlaps(set_of(right)) == ((left_mask & right_mask) != 0)
    }
  }
}

// The second object is a sentinel here, and the first isn't.
test "a sentinel is compared and ruled out exactly as a constant is" {
  sentinel = Value.of(:object(2))
  for left_mask in 1..1 << few.size {
    for right_mask in 1..1 << few.size {
      (left, right) = (subset(left_mask), subset(right_mask))
      differing = left.filter(a => right.any(b => a != b or a == :object(1)))
      expect set_of(left).fitting(:unequal, set_of(right), sentinel) == set_of(differing)
      expect set_of(left).fitting(:equal, set_of(right), sentinel)
        == set_of(subset(left_mask & right_mask))

      var outcomes = List<Concrete>()
      if not differing.is_empty() { outcomes.push(:integer(0)) }
      if left.any(a => right.has(a)) { outcomes.push(:integer(1)) }
      expect shown(compare(set_of(left), set_of(right), sentinel)) == listing(outcomes)
    }
  }
}

test "integers that aren't listed are kept whole while any of them fits" {
  all = Value.any_integer()
  (least, greatest) = (Int.min_value(), Int.max_value())
  expect shown(all.fitting(:ordered(:greater), of_integers([0]))) == "\{any integer but 0}"
  expect shown(all.fitting(:ordered(:less), of_integers([1]))) == "\{any integer}"
  expect shown(all.fitting(:ordered(:less), of_integers([least + 1]))) == "\{any integer but 0}"
  expect shown(all.fitting(:ordered(:less), of_integers([least]))) == "\{}"
  expect shown(all.fitting(:ordered(:greater), of_integers([greatest]))) == "\{}"
  expect shown(all.fitting(:unequal, of_integers([0]))) == "\{any integer but 0}"
  expect shown(all.fitting(:unequal, of_integers([5]))) == "\{any integer}"
  expect shown(all.fitting(:equal, of_integers([0, 5]))) == "\{0, 5}"
  expect shown(of_integers([0, 5]).fitting(:equal, all.only(:divisor))) == "\{5}"
  expect of_integers([least, 3, greatest]).fitting(:ordered(:less), all) == of_integers([least, 3])
}

// The sets above are too small to have a head.
test "large sets of sites work as lists do, and don't depend on how they were built" (seed: u32) {
  var rng = random.new(seed)
  every_site = List.filled_by(rng.between(60, 200), i => Site(i))
  (ours, theirs) =
    (every_site.filter(_ => rng.below(16) > 0), every_site.filter(_ => rng.below(2) > 0))
  (a, b) = (objects(ours), objects(theirs))
  expect a.sites.list() == ours and a == objects(ours.reversed())
  expect every_site.filter(site => a.has(:object(site))) == ours
  expect a.join(b) == objects(ours + theirs)
  expect a.meet(b) == objects(ours.filter(site => theirs.has(site)))
  expect a.without(b) == objects(ours.filter(site => not theirs.has(site)))
  expect a.overlaps(b) and not a.without(b).overlaps(b)
}

fn objects(sites: [Site]) -> Value { set_of(sites.map(site => :object(site))) }
