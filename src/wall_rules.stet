// The rules on who raises and lowers a wall, and by how much.
part of state

fn keep_wall_rules(before: State, after: State, edit tx: Tx) {
  only_instructor_lowers = tx.keeps_rule(
    "only an instructor lowers a wall",
    roles.is_instructor(tx.role) or lowers_no_wall(before, after),
  )
  proved require only_instructor_lowers

  only_own_crew_adds =
    tx.keeps_rule("only its own crew adds to a wall", raises_only_own_wall(before, after, tx))
  proved require only_own_crew_adds

  rises_by_one_course =
    tx.keeps_rule("a wall rises one course at a time", skips_no_course(before, after))
  proved require rises_by_one_course

  lowering_outdates_reports = tx.keeps_rule(
    "lowering a part puts every earlier report of it out of date",
    outdates_earlier_reports(before, after),
  )
  proved require lowering_outdates_reports
}

// ## What each rule asks of a change

fn lowers_no_wall(before: State, after: State) -> Bool {
  after.crews.all_changes(before.crews, (_, was, now) => not is_lowered(was, now))
}

fn raises_only_own_wall(before: State, after: State, tx: Tx) -> Bool {
  after.crews.all_changes(before.crews, (id, was, now) => {
    is_new_sample(was, now) or courses_added(was, now) == 0 or before.places.get(tx.user_id) == id
  })
}

fn skips_no_course(before: State, after: State) -> Bool {
  after.crews.all_changes(before.crews, (_, was, now) => {
    is_new_sample(was, now) or courses_added(was, now) <= 1 or completes_a_course(was, now)
  })
}

fn outdates_earlier_reports(before: State, after: State) -> Bool {
  after.crews.all_changes(before.crews, (_, was, now) => {
    was is none or Part.all.all(part => outdates_reports_if_lowered(was, now, part))
  })
}

// ## Comparing one wall before and after

fn courses_added(was: Crew?, now: Crew?) -> Int { wall_of(now).courses_above(wall_of(was)) }
fn is_lowered(was: Crew?, now: Crew?) -> Bool { wall_of(was).courses_above(wall_of(now)) > 0 }

// Whether the course just above the score has gone up wherever it was missing, and no other has.
fn completes_a_course(was: Crew?, now: Crew?) -> Bool {
  course = wall_of(was).score() + 1
  Part.all.all(part => wall_of(now).height(part) == max(course, wall_of(was).height(part)))
}

// A report has to quote both `last_lowerings`, so neither may return to a value that it has had.
fn outdates_reports_if_lowered(was: Crew?, now: Crew?, part: Part) -> Bool {
  (earlier, later) = (last_lowerings(was, part), last_lowerings(now, part))
  later.0 >= earlier.0
    and later.1 >= earlier.1
    and (later != earlier or wall_of(now).height(part) >= wall_of(was).height(part))
}

// The lines that last stripped the wall, and last corrected this part.
fn last_lowerings(crew: Crew?, part: Part) -> (Int, Int) {
  (crew?.last_strip else 0, crew?.last_corrections.line_for(part) else 0)
}
