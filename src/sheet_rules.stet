// The rules on what may be written on a sheet, and by whom.
part of state

fn keep_sheet_rules(before: State, after: State, edit tx: Tx) {
  each_change_is_signed = tx.keeps_rule(
    "every change to a wall is signed on its sheet",
    signs_each_change(before, after, tx),
  )
  proved require each_change_is_signed

  filed_sheet_is_closed =
    tx.keeps_rule("nothing is added to a filed sheet", leaves_filed_sheets(before, after))
  proved require filed_sheet_is_closed

  lines_are_only_appended =
    tx.keeps_rule("a sheet only gains lines at its end", only_appends(before, after))
  proved require lines_are_only_appended

  only_instructor_stamps = tx.keeps_rule(
    "only an instructor stamps a sheet",
    roles.is_instructor(tx.role) or adds_no_stamp(before, after),
  )
  proved require only_instructor_stamps

  only_own_crew_signs =
    tx.keeps_rule("only its own crew signs for a course", credits_only_own_crew(before, after, tx))
  proved require only_own_crew_signs

  lines_have_own_name = tx.keeps_rule(
    "a line is signed with its author's own name",
    signs_with_own_name(before, after, tx),
  )
  proved require lines_have_own_name
}

// ## What each rule asks of a change

fn signs_each_change(before: State, after: State, tx: Tx) -> Bool {
  after.crews.all_changes(before.crews, (id, was, now) => {
    is_new_sample(was, now) or after.has_lines_for_change(tx, id, was, now)
  })
}

// Whether the sheet's new lines are a true account of what the caller has just done to the wall.
// There's one, or for a whole course, one for each part that rose. If the wall and the sheet are as
// they were, there's nothing to tell.
fn State.has_lines_for_change(self, tx: Tx, id: Str, was: Crew?, now: Crew?) -> Bool {
  (earlier, last) = (line_count_of(was), line_count_of(now))
  if last == earlier { return wall_of(now) == wall_of(was) }
  expected = if completes_a_course(was, now) { courses_added(was, now) } else { 1 }
  if last - expected != earlier { return false }
  for number in earlier + 1..=last {
    line = @lines.get((id, number)) else return false
    if (line.author_id, line.at) != (tx.user_id, tx.now) { return false }
  }

  @lines.get((id, earlier + 1))?.before == wall_of(was)
    and @lines.get((id, last))?.after() == wall_of(now)
}

fn leaves_filed_sheets(before: State, after: State) -> Bool {
  after.crews.all_changes(before.crews, (_, was, now) => {
    was?.is_filed != true or line_count_of(now) == line_count_of(was)
  })
}

fn only_appends(before: State, after: State) -> Bool {
  after.lines.all_old_rows(before.lines, _ => false)
    and after.lines.all_changes(before.lines, ((id, number), _, _) => {
      line_count_of(before.crews.get(id)) < number <= line_count_of(after.crews.get(id))
    })
}

// The next three look at the new lines, so they also cover one that leaves the wall as it was.
fn adds_no_stamp(before: State, after: State) -> Bool {
  after.lines.all_changes(before.lines, (_, _, line) => line?.event is not some(:stripped(_, _)))
}

fn credits_only_own_crew(before: State, after: State, tx: Tx) -> Bool {
  after.lines.all_changes(before.lines, ((id, _), _, line) => {
    is_new_sample(before.crews.get(id), after.crews.get(id))
      or line?.event is not some(:laid(_, _))
      or before.places.get(tx.user_id) == id
  })
}

fn signs_with_own_name(before: State, after: State, tx: Tx) -> Bool {
  after.lines.all_changes(before.lines, ((id, _), _, line) => {
    is_new_sample(before.crews.get(id), after.crews.get(id))
      or (before.names.get(tx.user_id) is some(name) and line?.author == name)
  })
}
