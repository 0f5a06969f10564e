// The rules on who is on a crew, and on people's names.
part of state

fn keep_people_rules(before: State, after: State, edit tx: Tx) {
  only_instructor_places = tx.keeps_rule(
    "only an instructor says who is on a crew",
    roles.is_instructor(tx.role) or has_same_places(before, after),
  )
  proved require only_instructor_places

  only_instructor_names_others = tx.keeps_rule(
    "only an instructor sets someone else's name",
    roles.is_instructor(tx.role) or sets_only_own_name(before, after, tx),
  )
  proved require only_instructor_names_others
}

fn keep_people_invariants(before: State, after: State, edit checks: saved_state.Checks) {
  State { names, crews, places, .. } = after
  joins_open_crew =
    places.all_new_values(before.places, id => id, id => crews.get(id)?.is_filed == false)
  none_left_behind = crews.all_changes(before.crews, (id, _, now) => {
    now?.is_filed == false or places.count_by(it => it.crew, id) == 0
  })

  members_are_on_board = checks.keeps_rule(
    "people are only on crews that are on the board",
    joins_open_crew and none_left_behind,
  )
  proved require members_are_on_board

  // The board lists each crew's members, so one without a name would break it for everyone.
  joins_with_name = places.all_changes(before.places, (id, _, now) => now is none or names.has(id))
  keeps_name =
    names.all_changes(before.names, (id, _, now) => now is not none or not places.has(id))
  members_have_names =
    checks.keeps_rule("everyone on a crew has a name", joins_with_name and keeps_name)
  proved require members_have_names
}

// ## What each rule asks of a change

fn has_same_places(before: State, after: State) -> Bool {
  after.places.all_changes(before.places, (_, was, now) => was == now)
}

fn sets_only_own_name(before: State, after: State, tx: Tx) -> Bool {
  after.names.all_changes(before.names, (id, _, _) => id == tx.user_id)
}
