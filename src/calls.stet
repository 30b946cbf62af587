// Tells apart the chains of calls that lead to a function, so that its callers don't blur each
// other's results.
//
// A call saves the caller's live variables in a frame, which is a summary in the heap like any
// other, and passes the frame as the return address. So frames are counted and collected as objects
// are, and the frames of a recursion share a summary.
import ./program { Address }
import ./value { Site }

// A chain of calls, leaving out the recursive ones. A context is larger than its caller's.
pub type Context = distinct u32

pub data Place { context: Context, address: Address }

pub const start = Place { context: 0, address: 0 }

pub fn Place.at(self, address: Address) -> Place { Place { ..self, address } }

// Numbers each place that makes a call. The sites below `first_frame` are for objects.
pub type Calls { pub readonly first_frame: Site, places: Set<Place> }

pub fn Calls.new(first_frame: Site) -> Calls { Calls { first_frame, places: Set() } }

// Returns the site of a call's frame, and the context that the callee runs in.
pub fn Calls.enter(edit self, call: Place, is_recursive: Bool) -> (Site, Context) {
  @places.add(call)
  number = @places.position(call) else panic("it was just added")
  (@first_frame + Site(number), if is_recursive { call.context } else { Context(number + 1) })
}

pub fn Calls.place_of(self, frame: Site) -> Place { @places.key_at(Int(frame - @first_frame)) }
