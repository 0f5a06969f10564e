// The rules on which crews there are, and on samples and filing.
part of state

fn keep_crew_rules(before: State, after: State, edit tx: Tx) {
  only_instructor_sets_up = tx.keeps_rule(
    "only an instructor sets up a crew",
    roles.is_instructor(tx.role) or has_same_crews(before, after),
  )
  proved require only_instructor_sets_up

  no_crew_is_deleted = tx.keeps_rule("a crew is never deleted", deletes_no_crew(before, after))
  proved require no_crew_is_deleted

  samples_stay_samples = tx.keeps_rule(
    "a crew never becomes a sample, or stops being one",
    keeps_which_are_samples(before, after),
  )
  proved require samples_stay_samples

  samples_need_empty_board = tx.keeps_rule(
    "sample crews only go on an empty board",
    adds_samples_to_empty_board(before, after),
  )
  proved require samples_need_empty_board

  filed_crew_is_fixed =
    tx.keeps_rule("a filed crew can't be edited", leaves_filed_jobs(before, after))
  proved require filed_crew_is_fixed
}

// ## What each rule asks of a change

fn has_same_crews(before: State, after: State) -> Bool {
  after.crews.all_changes(before.crews, (_, was, now) => {
    was?.job == now?.job and was?.is_filed == now?.is_filed
  })
}

fn deletes_no_crew(before: State, after: State) -> Bool {
  after.crews.all_changes(before.crews, (_, _, now) => now is not none)
}

fn keeps_which_are_samples(before: State, after: State) -> Bool {
  after.crews.all_changes(before.crews, (_, was, now) => {
    was is none or was?.is_sample == now?.is_sample
  })
}

fn adds_samples_to_empty_board(before: State, after: State) -> Bool {
  after.crews.all_changes(before.crews, (_, was, now) => not is_new_sample(was, now))
    or before.has_empty_board()
}

fn State.has_empty_board(self) -> Bool {
  claim result == every id: Text { @crews.row(id)?.is_filed != false }

  for row in @crews.all() {
    if not row.value().is_filed { return false }
  }

  true
}

fn leaves_filed_jobs(before: State, after: State) -> Bool {
  after.crews.all_changes(before.crews, (_, was, now) => {
    was?.is_filed != true or was?.job == now?.job
  })
}
