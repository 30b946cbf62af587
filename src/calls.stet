// Tells apart the chains of calls that lead to a function, so that its callers don't blur each
// other's results.
//
// A call saves the caller's live variables in a frame, which is a summary in the heap like any
// other, and passes the frame as the return address. So frames are counted and collected as objects
// are, and the frames of a recursion share a summary. The exception is a call into a shared
// context, whose frame is kept by shared_calls.stet.
import ./program { Address }
import ./value { Site }

// How many of a chain's last calls tell it apart from the others.
pub type Depth = Int where it >= 0

// A chain of calls, leaving out the recursive ones. If there's a depth, it's all the chains that
// end in the same calls. Its number is one more than that of the first call that led to it, so it's
// larger than its first caller's.
pub type Context = distinct u32

pub data Place { context: Context, address: Address }

pub const start = Place { context: 0, address: 0 }

pub fn Place.at(self, address: Address) -> Place { Place { ..self, address } }

// Numbers each place that makes a call. The sites below `first_frame` are for objects.
pub type Calls {
  pub readonly first_frame: Site,
  depth: Depth?,
  places: Set<Place> = Set(),
  // The context of the chains that end in each list of `depth` calls, with the latest first.
  endings: Map<List<Address>, Context> = Map(),
  shared: Set<Context> = Set(),
}

pub fn Calls.new(first_frame: Site, depth: Depth?) -> Calls { Calls { first_frame, depth } }

// Returns the site of a call's frame, and the context that the callee runs in.
pub fn Calls.enter(edit self, call: Place, is_recursive: Bool) -> (Site, Context) {
  claim @place_of(result.0) == call

  // A recursive call leaves the chain as it is, whatever the depth.
  claim if is_recursive { result.1 == call.context }

  @places.add(call)
  number = @places.position(call) else panic("it was just added")
  frame = @first_frame + Site(number)
  if is_recursive { return (frame, call.context) }

  own = Context(number + 1)
  ending = @ending(call) else return (frame, own)
  context = copy @endings.get_or_insert(ending, own)
  @shared.add(context)
  (frame, context)
}

// Whether the context's chains are at least as long as the depth, so that there may be several.
pub fn Calls.is_shared(self, context: Context) -> Bool { @shared.has(context) }

// The last `depth` calls of the chain that this call makes. Returns none if there's no depth or the
// chain is shorter, since no other chain can then share its context.
fn Calls.ending(self, call: Place) -> List<Address>? {
  depth = try @depth
  var ending = List<Address>(), next: Place? = call
  while ending.size < depth {
    place = try next
    ending.push(place.address)
    next = @first_call_into(place.context)
  }

  ending
}

fn Calls.first_call_into(self, context: Context) -> Place? {
  if context == start.context { none } else { @places.key_at(Int(context) - 1) }
}

pub fn Calls.place_of(self, frame: Site) -> Place { @places.key_at(Int(frame - @first_frame)) }
