// The stored states that still have to be explored, and the order in which they take their turns.
import ./calls { Place }
import ./value_pool { ValueId }

// How much of a state its next turn has to explore.
pub type Work =
  | whole
  // Only its variables have grown since they were these, so a part may do for now (walks.stet).
  | new_objects(since: List<ValueId>)

// Why a state is on the agenda. One that was explored in part, and hasn't grown since, has no turn
// until nothing else is queued.
pub type Status = queued(Work) | explored_in_part

type Turn { round: Int, place: Place }

pub type Agenda {
  // A state that isn't here has been explored whole, as it is now.
  pub readonly statuses: Map<Place, Status> = Map(),
  queue: Heap<Turn> = Heap(),
  turn: Turn = Turn { round: 0, place: calls.start },
}
  claim every place, status in @statuses {
    status is :explored_in_part or any turn in @queue.items() { turn.place == place }
  }

pub fn Agenda.new() -> Agenda { Agenda {} }

// Any order gives the same answer, but this one finds it quickly. A round goes through the code
// from top to bottom, and finishes a callee before going on with its caller.
fn comes_first(a: Turn, b: Turn) -> Bool {
  if a.round != b.round { return a.round < b.round }
  if a.place.context != b.place.context { return a.place.context > b.place.context }
  a.place.address < b.place.address
}

// Queues a state that has grown. A change that flows backward waits for the next round, so that
// many of them travel together. So does one that the caller says can wait.
pub fn Agenda.add(edit self, place: Place, take work: Work, can_wait: Bool) {
  claim @statuses.get(place) is some(:queued(_))
  claim every other: Place {
    other == place or @statuses.get(other) == (old @statuses).get(other)
  }

  if edit @statuses.get(place) is some(:queued(earlier)) {
    // If only the variables have grown again, what they were in the last turn still stands.
    if work is :whole { earlier = :whole }
    return
  }

  is_behind = place.context == @turn.place.context and place.address <= @turn.place.address
  @statuses[place] = :queued(work)
  @queue.push(Turn { round: @turn.round + Int(is_behind or can_wait), place }, comes_first)
}

// Takes the next state off the agenda.
pub fn Agenda.next(edit self) -> (Place, Work)? {
  claim result is not none or @statuses.is_empty()

  if @queue.is_empty() {
    for place in @statuses.keys() {
      @statuses[place] = :queued(:whole)
      @queue.push(Turn { round: @turn.round, place }, comes_first)
    }
  }

  @turn = try @queue.pop(comes_first)
  some(:queued(work)) = @statuses.swap_remove(@turn.place) else panic("a state has one turn")
  (@turn.place, work)
}

// Puts back the state whose turn it is, so that it's explored whole later.
pub fn Agenda.note_explored_in_part(edit self) { @statuses[@turn.place] = :explored_in_part }
