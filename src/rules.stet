// The rules that every change has to follow, whichever mutation, job or sign-up made it. If one is
// broken, nothing is saved. `proved require` has `stet prove` show that no mutation can break it.
part of state

pub State is saved_state.Stored {
  keeps_members = true
  keeps_jobs = true
  staff_role = Role.instructor.rank()  // The lowest rank for an export that takes `Staff`.

  fn rules(before: State, after: State, edit tx: saved_state.Tx) {
    // A new table won't compile until it's listed here.
    State { names, crews, places } = after
    is_instructor = roles.is_instructor(tx.role)

    only_own_name = names.all_changes(before.names, (id, _, _) => id == tx.user_id)
    tx.guard_rule("only an instructor sets someone else's name", is_instructor or only_own_name)

    same_crews = crews.all_changes(before.crews, (_, was, now) => was?.job == now?.job)
    kept_crews = tx.keeps_rule("only an instructor sets up a crew", is_instructor or same_crews)
    proved require kept_crews

    same_places = places.all_changes(before.places, (_, was, now) => was == now)
    kept_places =
      tx.keeps_rule("only an instructor says who is on a crew", is_instructor or same_places)
    proved require kept_places
  }
}
