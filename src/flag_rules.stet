// What the rules about flags ask of a change. `State.rules` lists them with the rest.
part of state

fn flags_only_own_sheet(before: State, after: State, tx: Tx) -> Bool {
  after.flags.all_changes(before.flags, ((id, _), was, _) => {
    was is not none or before.places.get(tx.user_id) == id
  })
}

fn loses_no_flag(before: State, after: State) -> Bool {
  after.flags.all_changes(before.flags, (_, was, now) => {
    earlier = was else return true
    now?.raised == earlier.raised and (earlier.answer is none or now?.answer == earlier.answer)
  })
}

fn answers_no_flag(before: State, after: State) -> Bool {
  after.flags.all_changes(before.flags, (_, was, now) => was?.answer == now?.answer)
}

fn signs_each_mark(before: State, after: State, tx: Tx) -> Bool {
  after.flags.all_changes(before.flags, (_, was, now) => {
    (was?.raised == now?.raised or before.is_callers_mark(tx, now?.raised))
      and (was?.answer == now?.answer or before.is_callers_mark(tx, now?.answer))
  })
}

fn State.is_callers_mark(self, tx: Tx, mark: Mark?) -> Bool {
  @names.get(tx.user_id) is some(name)
    and mark == Mark { at: tx.now, author_id: tx.user_id, author: name }
}

fn flags_only_what_stands(before: State, after: State) -> Bool {
  after.flags.all_changes(before.flags, ((id, number), _, _) => {
    before.crews.get(id)?.is_filed == false and before.standing_course(id, number) is not none
  })
}

fn flags_change_no_wall(before: State, after: State) -> Bool {
  after.flags.all_changes(before.flags, (_, was, now) => was == now)
    or after.crews.all_changes(before.crews, (_, was, now) => was == now)
}

fn files_no_open_flag(before: State, after: State) -> Bool {
  after.crews.all_changes(before.crews, (id, was, now) => {
    was?.is_filed == true or now?.is_filed != true or before.flagged_courses(id).is_empty()
  })
}
