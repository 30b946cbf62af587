// Calls and returns in the contexts that several chains may share.
//
// Such a callee meets its callers one by one. If their frames were in the heap, each new one would
// change every state below the callee, and would have to pass through them all before it could be
// returned to. But a frame is never written, so it ends up the same in every state that has it. So
// these frames are kept once, beside the callee's returns, which gives the same predictions.
//
// The return address then holds the objects that the waiting callers hold, to keep them alive.
part of analysis

// `held` is the objects in the saved variables, and in those of the caller's own callers.
type Frame { slots: List<Slot>, held: ValueId }

// A path that got to a return. `held` is the callers' objects that it has summaries for.
type Exit { returned: ValueId, held: ValueId, snapshot: Snapshot }

// A function in one context, with the latest path to each of its calls and returns. Such a path
// comes from one stored state, which only grows. While just a part of that is explored, the latest
// path may lack what earlier ones had. But the state is explored whole in the end, and that path
// covers them all, and is paired with the other side like any that has changed.
type SharedCallee { frames: Map<Place, Frame> = Map(), exits: Map<Address, Exit> = Map() }

// Keeps a call's frame, and returns to it by the exits that are already known. Returns the callee's
// return address.
fn Explorer.call_shared(edit self, call: Place, entry: Place, take slots: List<Slot>) -> ValueId {
  held = objects_in(slots, edit @pool)
  frame = Frame { slots, held }
  edit callee = @shared_callees.get_or_insert(entry, SharedCallee {})
  if callee.frames.get(call) == frame { return held }

  callee.frames[call] = frame
  for exit in callee.exits.values() { @pair(call, frame, exit) }
  held
}

fn objects_in(slots: [Slot], edit pool: Pool) -> ValueId {
  // No object that a caller has saved is left out, and so collected while the caller waits.
  claim every saved in slots, site: Site {
    if (old pool).values.has(saved.value, :object(site)) { pool.values.has(result, :object(site)) }
  }

  var held = nothing_id
  for done, saved in slots {
    invariant pool.extends(old pool)
    invariant every earlier in slots[..done], site: Site {
      if (old pool).values.has(earlier.value, :object(site)) {
        pool.values.has(held, :object(site))
      }
    }

    objects = pool.only(saved.value, :object)
    held = pool.join_values(held, objects)
  }

  held
}

// Keeps the current path as an exit, and returns by it to each frame that's already known.
fn Explorer.leave_shared(edit self, place: Place, returned: ValueId) {
  exit = Exit { returned, held: @value_in(@program.return_address()), snapshot: @snapshot() }
  edit callee = @shared_callees[place.at(@program.entry_of(place.address))]
  callee.exits[place.address] = exit
  for call, frame in copy callee.frames { @pair(call, frame, exit) }
}

// If the exit lacks some of the frame's objects, they're still on their way through the callee, and
// will make a new exit when they arrive.
fn Explorer.pair(edit self, call: Place, frame: Frame, exit: Exit) {
  if @pool.join_values(exit.held, frame.held) == exit.held {
    @return_to(call, frame.slots, exit.returned, exit.snapshot)
  }
}

// Whether this is the entry of a shared callee that has already got to a return.
fn Explorer.has_exit_from(self, place: Place) -> Bool {
  @shared_callees.get(place) is some(callee) and not callee.exits.is_empty()
}
