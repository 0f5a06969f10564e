// The rules on who flags a course and who answers, and on what a flag holds up.
part of state

fn keep_flag_rules(before: State, after: State, edit tx: Tx) {
  only_own_crew_flags =
    tx.keeps_rule("only its own crew flags a course", flags_only_own_sheet(before, after, tx))
  proved require only_own_crew_flags

  no_flag_is_lost =
    tx.keeps_rule("a flag or an answer is never changed or lost", loses_no_flag(before, after))
  proved require no_flag_is_lost

  only_instructor_answers = tx.keeps_rule(
    "only an instructor answers a flag",
    roles.is_instructor(tx.role) or answers_no_flag(before, after),
  )
  proved require only_instructor_answers

  flags_have_own_name = tx.keeps_rule(
    "a flag or an answer is signed in its author's own name",
    signs_each_mark(before, after, tx),
  )
  proved require flags_have_own_name

  flagged_course_stands = tx.keeps_rule(
    "only a standing course on the board is flagged or answered for",
    flags_only_what_stands(before, after),
  )
  proved require flagged_course_stands

  flag_leaves_wall = tx.keeps_rule("no flag changes a wall", flags_change_no_wall(before, after))
  proved require flag_leaves_wall

  open_flag_stops_filing =
    tx.keeps_rule("a crew with an open flag isn't filed", files_no_open_flag(before, after))
  proved require open_flag_stops_filing
}

// ## What each rule asks of a change

fn flags_only_own_sheet(before: State, after: State, tx: Tx) -> Bool {
  after.flags.all_changes(before.flags, ((id, _), was, _) => {
    was is not none or before.places.get(tx.user_id) == id
  })
}

fn loses_no_flag(before: State, after: State) -> Bool {
  after.flags.all_changes(before.flags, (_, was, now) => {
    earlier = was else return true
    now?.raised == earlier.raised and (earlier.answer is none or now?.answer == earlier.answer)
  })
}

fn answers_no_flag(before: State, after: State) -> Bool {
  after.flags.all_changes(before.flags, (_, was, now) => was?.answer == now?.answer)
}

fn signs_each_mark(before: State, after: State, tx: Tx) -> Bool {
  after.flags.all_changes(before.flags, (_, was, now) => {
    (was?.raised == now?.raised or before.is_callers_mark(tx, now?.raised))
      and (was?.answer == now?.answer or before.is_callers_mark(tx, now?.answer))
  })
}

fn State.is_callers_mark(self, tx: Tx, mark: Mark?) -> Bool {
  @names.get(tx.user_id) is some(name)
    and mark == Mark { at: tx.now, author_id: tx.user_id, author: name }
}

fn flags_only_what_stands(before: State, after: State) -> Bool {
  after.flags.all_changes(before.flags, ((id, number), _, _) => {
    before.crews.get(id)?.is_filed == false and before.standing_course(id, number) is not none
  })
}

fn flags_change_no_wall(before: State, after: State) -> Bool {
  after.flags.all_changes(before.flags, (_, was, now) => was == now)
    or after.crews.all_changes(before.crews, (_, was, now) => was == now)
}

fn files_no_open_flag(before: State, after: State) -> Bool {
  after.crews.all_changes(before.crews, (id, was, now) => {
    was?.is_filed == true or now?.is_filed != true or before.flagged_courses(id).is_empty()
  })
}
