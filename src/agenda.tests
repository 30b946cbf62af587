fn at(address: Int) -> Place { calls.start.at(address) }

// Takes every turn that's left.
fn turns(take agenda: Agenda) -> List<(Int, Work)> {
  var taken = List<(Int, Work)>()
  while agenda.next() is some((place, work)) { taken.push((place.address, work)) }
  taken
}

test "a change that flows backward, or that can wait, comes in the next round" {
  var agenda = Agenda.new()
  agenda.add(at(5), :whole, can_wait: false)
  expect agenda.next() == (at(5), Work.whole)
  for address in [9, 2, 7, 6] { agenda.add(at(address), :whole, can_wait: address == 6) }
  expect turns(agenda).map(turn => turn.0) == [7, 9, 2, 6]
}

test "a state that grows twice has one turn, with all that changed since its last" {
  (first, second, both): (Work, Work, Work) = each(
    (:new_objects([1]), :new_objects([2]), :new_objects([1])),
    (:new_objects([1]), :whole, :whole),
    (:whole, :new_objects([2]), :whole),
  )
  var agenda = Agenda.new()
  for work in [first, second] { agenda.add(at(1), work, can_wait: false) }
  expect turns(agenda) == [(1, both)]
}

// Leaves the states at 1 and 2 explored in part.
fn after_two_parts() -> Agenda {
  var agenda = Agenda.new()
  for address in [1, 2] { agenda.add(at(address), :new_objects([]), can_wait: false) }
  for _ in 0..2 {
    _ = agenda.next()
    agenda.note_explored_in_part()
  }

  agenda
}

test "a state that was explored in part is explored whole after all the others" {
  var agenda = after_two_parts()
  agenda.add(at(3), :whole, can_wait: true)
  expect turns(agenda) == [(3, :whole), (1, :whole), (2, :whole)]
}

test "it's still explored whole if it grows while it waits for that turn" {
  var agenda = after_two_parts()
  expect agenda.next() == (at(1), Work.whole)
  agenda.add(at(2), :new_objects([]), can_wait: false)
  expect turns(agenda) == [(2, :whole)]
}
