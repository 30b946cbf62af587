// A walk down a list meets one more site in each round. Going over all the earlier ones each time
// would cost the square of the list's length, so a state whose variables have gained objects is
// first explored with just those.
//
// A part of a state leads only to values that the whole would lead to. The whole is still explored
// once nothing else is queued, so the predictions are the same.
part of analysis

// Takes the objects that were there in its last turn out of the state that has just been restored.
fn Explorer.keep_to_new_objects(edit self, place: Place, explored: [ValueId]) {
  for i, variable in @flow.live[place.address] {
    // A return needs all of its callers' objects, to be paired with their frames.
    if variable == @program.return_address() { continue }

    (was, now) = (@pool.values.get(explored[i]), @pool.values.get(@value_in(variable)))

    // Exploring in part costs the state another turn, so it has to leave out more than one site to
    // be worth it. That's only about time, since the predictions are the same either way.
    if 1 < was.sites.count() < now.sites.count() {
      gained = now.without(was.only(:object))
      @put(variable, @pool.add_value(gained))
      @agenda.note_explored_in_part()
    }
  }
}
