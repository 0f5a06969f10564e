// The rules that every change has to follow, whichever mutation, job or sign-up made it. If one is
// broken, nothing is saved. `proved require` has `stet prove` show that no mutation can break it.
part of state

pub State is saved_state.Stored {
  keeps_members = true
  keeps_jobs = true
  staff_role = Role.instructor.rank()  // The lowest rank for an export that takes `Staff`.

  fn rules(before: State, after: State, edit tx: Tx) {
    // A new table won't compile until it's listed here, so that it isn't left without a rule.
    State { names, crews: _, places, lines: _, flags: _ } = after
    is_instructor = roles.is_instructor(tx.role)

    only_own_name = names.all_changes(before.names, (id, _, _) => id == tx.user_id)
    kept_names =
      tx.keeps_rule("only an instructor sets someone else's name", is_instructor or only_own_name)
    proved require kept_names

    kept_crews = tx.keeps_rule(
      "only an instructor sets up a crew",
      is_instructor or has_same_crews(before, after),
    )
    proved require kept_crews

    same_places = places.all_changes(before.places, (_, was, now) => was == now)
    kept_places =
      tx.keeps_rule("only an instructor says who is on a crew", is_instructor or same_places)
    proved require kept_places

    kept_standing = tx.keeps_rule(
      "only an instructor lowers a wall",
      is_instructor or lowers_no_wall(before, after),
    )
    proved require kept_standing

    kept_own =
      tx.keeps_rule("only its own crew adds to a wall", raises_only_own_wall(before, after, tx))
    proved require kept_own

    kept_pace = tx.keeps_rule("a wall rises one course at a time", skips_no_course(before, after))
    proved require kept_pace

    kept_marks = tx.keeps_rule(
      "lowering a part puts every earlier report of it out of date",
      outdates_earlier_reports(before, after),
    )
    proved require kept_marks

    kept_signed = tx.keeps_rule(
      "every change to a wall is signed on its sheet",
      signs_each_change(before, after, tx),
    )
    proved require kept_signed

    kept_filed =
      tx.keeps_rule("nothing is added to a filed sheet", leaves_filed_sheets(before, after))
    proved require kept_filed

    kept_history = tx.keeps_rule("a sheet only gains lines at its end", only_appends(before, after))
    proved require kept_history

    kept_stamps = tx.keeps_rule(
      "only an instructor stamps a sheet",
      is_instructor or adds_no_stamp(before, after),
    )
    proved require kept_stamps

    kept_credit = tx.keeps_rule(
      "only its own crew signs for a course",
      credits_only_own_crew(before, after, tx),
    )
    proved require kept_credit

    kept_authors = tx.keeps_rule(
      "a line is signed with its author's own name",
      signs_with_own_name(before, after, tx),
    )
    proved require kept_authors

    kept_all = tx.keeps_rule("a crew is never deleted", deletes_no_crew(before, after))
    proved require kept_all

    kept_samples = tx.keeps_rule(
      "a crew never becomes a sample, or stops being one",
      keeps_which_are_samples(before, after),
    )
    proved require kept_samples

    kept_apart = tx.keeps_rule(
      "sample crews only go on an empty board",
      adds_samples_to_empty_board(before, after),
    )
    proved require kept_apart

    kept_jobs = tx.keeps_rule("a filed crew can't be edited", leaves_filed_jobs(before, after))
    proved require kept_jobs

    kept_legible =
      tx.keeps_rule("what people type can be read", adds_only_legible_text(before, after))
    proved require kept_legible

    kept_flaggers =
      tx.keeps_rule("only its own crew flags a course", flags_only_own_sheet(before, after, tx))
    proved require kept_flaggers

    kept_flags =
      tx.keeps_rule("a flag or an answer is never changed or lost", loses_no_flag(before, after))
    proved require kept_flags

    kept_answers = tx.keeps_rule(
      "only an instructor answers a flag",
      is_instructor or answers_no_flag(before, after),
    )
    proved require kept_answers

    kept_marked = tx.keeps_rule(
      "a flag or an answer is signed in its author's own name",
      signs_each_mark(before, after, tx),
    )
    proved require kept_marked

    kept_live = tx.keeps_rule(
      "only a standing course on the board is flagged or answered for",
      flags_only_what_stands(before, after),
    )
    proved require kept_live

    kept_walls = tx.keeps_rule("no flag changes a wall", flags_change_no_wall(before, after))
    proved require kept_walls

    kept_unfiled =
      tx.keeps_rule("a crew with an open flag isn't filed", files_no_open_flag(before, after))
    proved require kept_unfiled
  }

  // A release also tests these on the rows that it starts with.
  fn invariants(before: State, after: State, edit checks: saved_state.Checks) {
    State { names, crews, places, .. } = after
    joins_open_crew =
      places.all_new_values(before.places, id => id, id => crews.get(id)?.is_filed == false)
    none_left_behind = crews.all_changes(before.crews, (id, _, now) => {
      now?.is_filed == false or places.count_by(it => it.crew, id) == 0
    })

    kept_open = checks.keeps_rule(
      "people are only on crews that are on the board",
      joins_open_crew and none_left_behind,
    )
    proved require kept_open

    // The board lists each crew's members, so one without a name would break it for everyone.
    joins_with_name =
      places.all_changes(before.places, (id, _, now) => now is none or names.has(id))
    keeps_name =
      names.all_changes(before.names, (id, _, now) => now is not none or not places.has(id))
    kept_named = checks.keeps_rule("everyone on a crew has a name", joins_with_name and keeps_name)
    proved require kept_named

    kept_real = checks.keeps_rule(
      "a line lays the next course, or takes something down",
      has_only_real_work(before, after),
    )
    proved require kept_real

    kept_sum =
      checks.keeps_rule("a sheet's lines add up to its wall", adds_up_to_wall(before, after))
    proved require kept_sum

    kept_stamp = checks.keeps_rule(
      "a crew's stamp is the latest strip on its sheet",
      has_latest_strip_as_stamp(before, after),
    )
    proved require kept_stamp

    proved require if before.has_true_sheets() and checks.have_passed() { after.has_true_sheets() }
  }
}

// ## What each rule asks of a change

fn has_same_crews(before: State, after: State) -> Bool {
  after.crews.all_changes(before.crews, (_, was, now) => {
    was?.job == now?.job and was?.is_filed == now?.is_filed
  })
}

fn lowers_no_wall(before: State, after: State) -> Bool {
  after.crews.all_changes(before.crews, (_, was, now) => not is_lowered(was, now))
}

fn raises_only_own_wall(before: State, after: State, tx: Tx) -> Bool {
  after.crews.all_changes(before.crews, (id, was, now) => {
    is_new_sample(was, now) or courses_added(was, now) == 0 or before.places.get(tx.user_id) == id
  })
}

fn skips_no_course(before: State, after: State) -> Bool {
  after.crews.all_changes(before.crews, (_, was, now) => {
    is_new_sample(was, now) or courses_added(was, now) <= 1 or completes_a_course(was, now)
  })
}

fn outdates_earlier_reports(before: State, after: State) -> Bool {
  after.crews.all_changes(before.crews, (_, was, now) => {
    was is none or Part.all.all(part => outdates_reports_if_lowered(was, now, part))
  })
}

fn signs_each_change(before: State, after: State, tx: Tx) -> Bool {
  after.crews.all_changes(before.crews, (id, was, now) => {
    is_new_sample(was, now) or after.has_lines_for_change(tx, id, was, now)
  })
}

fn leaves_filed_sheets(before: State, after: State) -> Bool {
  after.crews.all_changes(before.crews, (_, was, now) => {
    was?.is_filed != true or line_count_of(now) == line_count_of(was)
  })
}

fn only_appends(before: State, after: State) -> Bool {
  after.lines.all_old_rows(before.lines, _ => false)
    and after.lines.all_changes(before.lines, ((id, number), _, _) => {
      line_count_of(before.crews.get(id)) < number <= line_count_of(after.crews.get(id))
    })
}

// The next three look at the new lines, so they also cover one that leaves the wall as it was.
fn adds_no_stamp(before: State, after: State) -> Bool {
  after.lines.all_changes(before.lines, (_, _, line) => line?.event is not some(:stripped(_, _)))
}

fn credits_only_own_crew(before: State, after: State, tx: Tx) -> Bool {
  after.lines.all_changes(before.lines, ((id, _), _, line) => {
    is_new_sample(before.crews.get(id), after.crews.get(id))
      or line?.event is not some(:laid(_, _))
      or before.places.get(tx.user_id) == id
  })
}

fn signs_with_own_name(before: State, after: State, tx: Tx) -> Bool {
  after.lines.all_changes(before.lines, ((id, _), _, line) => {
    is_new_sample(before.crews.get(id), after.crews.get(id))
      or (before.names.get(tx.user_id) is some(name) and line?.author == name)
  })
}

fn deletes_no_crew(before: State, after: State) -> Bool {
  after.crews.all_changes(before.crews, (_, _, now) => now is not none)
}

fn keeps_which_are_samples(before: State, after: State) -> Bool {
  after.crews.all_changes(before.crews, (_, was, now) => {
    was is none or was?.is_sample == now?.is_sample
  })
}

fn adds_samples_to_empty_board(before: State, after: State) -> Bool {
  after.crews.all_changes(before.crews, (_, was, now) => not is_new_sample(was, now))
    or before.has_empty_board()
}

fn State.has_empty_board(self) -> Bool {
  claim result == every id: Text { @crews.row(id)?.is_filed != false }

  for row in @crews.all() {
    if not row.value().is_filed { return false }
  }

  true
}

fn leaves_filed_jobs(before: State, after: State) -> Bool {
  after.crews.all_changes(before.crews, (_, was, now) => {
    was?.is_filed != true or was?.job == now?.job
  })
}

// Nobody types a sample's words.
fn adds_only_legible_text(before: State, after: State) -> Bool {
  after.names.all_changes(before.names, (_, _, now) => now.map(name => is_legible(name)) != false)
    and after.crews.all_changes(before.crews, (_, was, now) => {
      job = now?.job else return true
      is_new_sample(was, now)
        or ((was?.job.name == job.name or is_legible(job.name))
          and (was?.job.stretch == job.stretch or is_legible(job.stretch)))
    })
    and after.lines.all_changes(before.lines, ((id, _), _, line) => {
      some(:stripped(_, reason) | :corrected(_, _, reason)) = line?.event else return true
      is_new_sample(before.crews.get(id), after.crews.get(id)) or is_legible(reason)
    })
}

// ## Comparing one crew before and after

// A sample crew arrives with a made-up history. From then on, it follows the same rules as the
// rest.
fn is_new_sample(was: Crew?, now: Crew?) -> Bool { was is none and now?.is_sample == true }

fn courses_added(was: Crew?, now: Crew?) -> Int { wall_of(now).courses_above(wall_of(was)) }
fn is_lowered(was: Crew?, now: Crew?) -> Bool { wall_of(was).courses_above(wall_of(now)) > 0 }

// Whether the course just above the score has gone up wherever it was missing, and no other has.
fn completes_a_course(was: Crew?, now: Crew?) -> Bool {
  course = wall_of(was).score() + 1
  Part.all.all(part => wall_of(now).height(part) == max(course, wall_of(was).height(part)))
}

// A report has to quote both `last_lowerings`, so neither may return to a value that it has had.
fn outdates_reports_if_lowered(was: Crew?, now: Crew?, part: Part) -> Bool {
  (earlier, later) = (last_lowerings(was, part), last_lowerings(now, part))
  later.0 >= earlier.0
    and later.1 >= earlier.1
    and (later != earlier or wall_of(now).height(part) >= wall_of(was).height(part))
}

// The lines that last stripped the wall, and last corrected this part.
fn last_lowerings(crew: Crew?, part: Part) -> (Int, Int) {
  (crew?.last_strip else 0, crew?.last_corrections.line_for(part) else 0)
}

// Whether the sheet's new lines are a true account of what the caller has just done to the wall.
// There's one, or for a whole course, one for each part that rose. If the wall and the sheet are as
// they were, there's nothing to tell.
fn State.has_lines_for_change(self, tx: Tx, id: Str, was: Crew?, now: Crew?) -> Bool {
  (earlier, last) = (line_count_of(was), line_count_of(now))
  if last == earlier { return wall_of(now) == wall_of(was) }
  expected = if completes_a_course(was, now) { courses_added(was, now) } else { 1 }
  if last - expected != earlier { return false }
  for number in earlier + 1..=last {
    line = @lines.get((id, number)) else return false
    if (line.author_id, line.at) != (tx.user_id, tx.now) { return false }
  }

  @lines.get((id, earlier + 1))?.before == wall_of(was)
    and @lines.get((id, last))?.after() == wall_of(now)
}
