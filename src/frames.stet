// Calls and returns. A call saves its caller's variables in a frame, and a return reads them back.
part of analysis

// Saves the variables that the caller will need in a frame, and returns the callee's entry.
fn Explorer.call(edit self, place: Place, callee: Function) -> Place {
  @settle()
  instruction = @program.instructions[place.address]
  arguments = instruction.operands.map(operand => @value_of(operand))
  saved = @flow.live[place.address + 1].filter(variable => variable != instruction.to)
  slots = saved.map(variable => slot(Int(variable), @value_in(variable)))
  (site, context) = @calls.enter(place, @flow.is_recursive[place.address])
  entry = Place { context, address: callee.entry }
  return_address = if @calls.is_shared(context) {
    @call_shared(place, entry, slots)
  } else {
    @allocate(place.address, site, slots)
  }

  for variable in @flow.live[callee.entry] { @put(variable, null_id) }
  for i, parameter in callee.parameters { @put(parameter, arguments[i]) }
  @put(@program.return_address(), return_address)
  entry
}

// Saves a path for each call that this may be returning to.
fn Explorer.leave(edit self, place: Place, returned: ValueId) {
  if place.context == calls.start.context { return }  // The main code has no caller.
  @settle()
  if @calls.is_shared(place.context) { return @leave_shared(place, returned) }

  for frame in @sites_of(:variable(@program.return_address())) {
    snapshot = @snapshot()
    @return_to(
      @calls.place_of(frame),
      @pool.summary(@heap.summary_at(frame)).slots,
      returned,
      snapshot,
    )
  }
}

// Saves the path that goes on after a call, with the caller's variables and the callee's heap.
fn Explorer.return_to(
  edit self,
  call: Place,
  slots: [Slot],
  returned: ValueId,
  take snapshot: Snapshot,
) {
  for saved in slots {
    @put(Variable.at(@program.variable_names, Int(saved.key)), saved.value)
  }

  if @program.instructions[call.address].to is not none { @assign(call.address, returned) }
  place = call.at(call.address + 1)
  @forks.push(:returned(State { place, variables: @live_values(place.address), snapshot }))
}
