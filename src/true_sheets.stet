// What makes a sheet a true account of its wall. `State.invariants` asks this of every crew,
// samples too, and of the rows that a release starts with.
part of state

fn keep_sheet_invariants(before: State, after: State, edit checks: saved_state.Checks) {
  lines_are_real_work = checks.keeps_rule(
    "a line lays the next course, or takes something down",
    has_only_real_work(before, after),
  )
  proved require lines_are_real_work

  lines_add_up =
    checks.keeps_rule("a sheet's lines add up to its wall", adds_up_to_wall(before, after))
  proved require lines_add_up

  stamp_is_latest_strip = checks.keeps_rule(
    "a crew's stamp is the latest strip on its sheet",
    has_latest_strip_as_stamp(before, after),
  )
  proved require stamp_is_latest_strip
}

// ## A sheet, as a list of lines

// Read from the top, the lines build the wall from the ground, one real change at a time.
pub fn is_true_history(lines: [Line]) -> Bool {
  claim result == every i in 0..lines.size {
    lines[i].is_real_work() and lines[i].before == wall_at(lines, i)
  }

  for i, line in lines {
    if not line.is_real_work() or line.before != wall_at(lines, i) { return false }
  }

  true
}

// The wall as it stood once this many lines had been written.
pub fn wall_at(lines: [Line], count: Int) -> Wall {
  require 0 <= count <= lines.size

  if count == 0 { Wall {} } else { lines[count - 1].after() }
}

// A second line for a course that stands isn't, and nor is an order that takes nothing down.
pub fn Line.is_real_work(self) -> Bool {
  match @event {
    :laid(part, course) => course == @before.height(part) + 1
    :stripped(course, _) => course < @before.top()
    :corrected(part, course, _) => course < @before.height(part)
  }
}

// ## The same of the saved rows

pub spec fn State.has_true_sheets(self) -> Bool {
  every key: (Text, Int) {
    if @lines.row(key) is some(line) { @is_true_line(key.0, key.1, line) }
  }
    and every id: Text {
      if @crews.row(id) is some(crew) { @is_true_crew(id, crew) }
    }
}

pub proof fn new_state_has_true_sheets() { claim State {}.has_true_sheets() }

// The last line is there, and each line follows from the one above it.
proof fn has_no_gaps(db: State, id: Str, number: Int) {
  decreases db.saved_line_count(id) - number
  claim if db.has_true_sheets() and 1 <= number <= db.saved_line_count(id) {
    db.lines.row((id, number)) is not none
  }

  if 1 <= number < db.saved_line_count(id) { has_no_gaps(db, id, number + 1) }
}

spec fn State.is_true_line(self, id: Str, number: Int, line: Line) -> Bool {
  line.is_real_work()
    and @is_in_sequence(id, number, line)
    and @is_no_strip_after_stamp(id, number, line)
}

fn State.is_true_crew(self, id: Str, crew: Crew) -> Bool {
  @ends_at_wall(id, crew) and @stamp_is_a_strip(id, crew)
}

fn State.wall_at_line(self, id: Str, number: Int) -> Wall? {
  if number == 0 { Wall {} } else { @lines.get((id, number))?.after() }
}

fn State.is_in_sequence(self, id: Str, number: Int, line: Line) -> Bool {
  1 <= number <= line_count_of(@crews.get(id)) and @wall_at_line(id, number - 1) == line.before
}

fn State.ends_at_wall(self, id: Str, crew: Crew) -> Bool {
  @wall_at_line(id, crew.line_count) == crew.wall
}

fn State.is_no_strip_after_stamp(self, id: Str, number: Int, line: Line) -> Bool {
  line.event is not :stripped(_, _) or number <= (@crews.get(id)?.last_strip else 0)
}

fn State.stamp_is_a_strip(self, id: Str, crew: Crew) -> Bool {
  crew.last_strip == 0 or @lines.get((id, crew.last_strip))?.event is some(:stripped(_, _))
}

// ## What each invariant asks of the rows that have changed

fn has_only_real_work(before: State, after: State) -> Bool {
  after.lines.all_changes(before.lines, (_, _, now) => now is some(line) and line.is_real_work())
}

fn adds_up_to_wall(before: State, after: State) -> Bool {
  after.lines.all_changes(before.lines, ((id, number), _, now) => {
    before.is_broken(id) or (now is some(line) and after.is_in_sequence(id, number, line))
  })
    and after.crews.all_changes(before.crews, (id, _, now) => {
      before.is_broken(id) or (now is some(crew) and after.ends_at_wall(id, crew))
    })
}

fn has_latest_strip_as_stamp(before: State, after: State) -> Bool {
  after.lines.all_changes(before.lines, ((id, number), _, now) => {
    now is some(line) and after.is_no_strip_after_stamp(id, number, line)
  })
    and after.crews.all_changes(before.crews, (id, _, now) => {
      before.is_broken(id) or (now is some(crew) and after.stamp_is_a_strip(id, crew))
    })
}

// An invariant is proved from any rows at all, so it has to let off a crew that was already wrong.
// No saved crew ever is, since `has_true_sheets` makes no such exception.
fn State.is_broken(self, id: Str) -> Bool {
  @crews.get(id) is some(crew) and not @is_true_crew(id, crew)
}
