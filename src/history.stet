// The lines of a crew's sheet, as they're shown.
import fields
import server/backend { User }
import ../share/author { Author, Signature }
import ../share/wall { Course, Part, Wall }
import ./state { Event, Line, State, Viewer, is_true_history, wall_at }

// The line that took a course down, which is a correction or else a strip.
pub data Strike { line: Int, is_correction: Bool }

// Who flagged a line, and who said that it stands.
pub data ShownFlag { raised: Signature, answer: Signature? }

pub data Entry {
  key number: Int,
  at: Moment,
  author: Author,
  event: Event,
  before: Wall,
  after: Wall,
  struck_out: Strike?,  // For a course that has since come down.
  flag: ShownFlag?,
}

pub Entry is fields.Fields

// Gives the newest first.
export query entries(user: User, db: State, crew_id: Text) -> List<Entry> {
  claim if succeeds {
    result.size == db.saved_line_count(crew_id) and every i, entry in result {
      entry.number == result.size - i
        and db.saved_line(crew_id, entry.number) is some(line)
        and entry.shows(db, line)
        and entry.shows_flag(db, crew_id)
    }
  }

  claim if succeeds and db.has_true_sheets() {
    credits_all_that_stands(result, db.standing_wall(crew_id))
      and credits_nothing_else(result, db.standing_wall(crew_id))
      and credits_nothing_twice(result)
  }

  // Flags go by `line_stands`, so the lines that can be flagged are those that are shown standing.
  claim if succeeds and db.has_true_sheets() {
    every entry in result {
      db.line_stands(crew_id, entry.number)
        == (entry.event is :laid(_, _) and entry.struck_out is none)
    }
  }

  viewer = db.viewer(user)
  lines = db.sheet_lines(viewer, crew_id)
  prove every i in 0..lines.size {
    if db.has_true_sheets() {
      db.line_stands(crew_id, i + 1)
        == (lines[i].event is :laid(_, _) and strike_of(lines, i) is none)
    }
  } by {
    stands_until_struck_out(db, crew_id, lines, i)
  }

  entries_of(db, viewer, crew_id, lines).reversed()
}

spec fn Entry.shows(self, db: State, line: Line) -> Bool {
  (@at, @author, @event) == (line.at, db.saved_signature(line.mark()).author, line.event)
    and (@before, @after) == (line.before, line.after())
}

spec fn Entry.shows_flag(self, db: State, crew_id: Str) -> Bool {
  match db.saved_flag(crew_id, @number) {
    none => @flag is none
    some(saved) => @flag is some(shown)
      and shown.raised == db.saved_signature(saved.raised)
      and shown.answer == saved.answer.map(mark => db.saved_signature(mark))
  }
}

// A line credits someone with a course until it's struck out.
spec fn Entry.credits(self, part: Part, course: Course) -> Bool {
  @event == :laid(part, course) and @struck_out is none
}

spec fn credits_all_that_stands(shown: [Entry], wall: Wall) -> Bool {
  every part: Part, course: Course {
    if course <= wall.height(part) {
      any entry in shown { entry.credits(part, course) }
    }
  }
}

spec fn credits_nothing_else(shown: [Entry], wall: Wall) -> Bool {
  every entry in shown {
    if entry.event is :laid(part, course) and entry.struck_out is none {
      course <= wall.height(part)
    }
  }
}

spec fn credits_nothing_twice(shown: [Entry]) -> Bool {
  every i in 0..shown.size {
    every j in 0..shown.size {
      if shown[i].event is :laid(part, course)
          and shown[i].struck_out is none
          and shown[j].credits(part, course) {
        i == j
      }
    }
  }
}

fn entries_of(db: State, viewer: Viewer, crew_id: Str, lines: [Line]) -> List<Entry> {
  claim result.size == lines.size
  claim every i, entry in result {
    entry.number == i + 1
      and entry.shows(db, lines[i])
      and entry.shows_flag(db, crew_id)
      and entry.struck_out == strike_of(lines, i)
  }

  claim if is_true_history(lines) {
    credits_all_that_stands(result, wall_at(lines, lines.size))
      and credits_nothing_else(result, wall_at(lines, lines.size))
      and credits_nothing_twice(result)
  }

  prove every part: Part, course: Course {
    if is_true_history(lines) and course <= wall_at(lines, lines.size).height(part) {
      any i in 0..lines.size {
        lines[i].event == :laid(part, course)
          and stands_through(lines, part, course, i + 1, lines.size)
      }
    }
  } by {
    standing_course_has_a_line(lines, part, course, lines.size)
  }

  List.filled_by(lines.size, i => Entry {
    number: i + 1,
    at: lines[i].at,
    author: db.signature(viewer, lines[i].mark()).author,
    event: lines[i].event,
    before: lines[i].before,
    after: lines[i].after(),
    struck_out: strike_of(lines, i),
    flag: flag_on(db, viewer, crew_id, i + 1),
  })
}

fn flag_on(db: State, viewer: Viewer, crew_id: Str, number: Int) -> ShownFlag? {
  flag = try db.sheet_flag(viewer, crew_id, number)
  ShownFlag {
    raised: db.signature(viewer, flag.raised),
    answer: flag.answer.map(mark => db.signature(viewer, mark)),
  }
}

fn strike_of(lines: [Line], position: Int) -> Strike? {
  proved require 0 <= position < lines.size
  claim if lines[position].event is not :laid(_, _) { result is none }

  // This goes by the heights of the wall, and not by what the orders said.
  claim if is_true_history(lines) and lines[position].event is :laid(part, course) {
    match result {
      none => stands_through(lines, part, course, position + 1, lines.size)
      some(Strike { line: number, is_correction }) => position + 1 < number <= lines.size
        and stands_through(lines, part, course, position + 1, number - 1)
        and wall_at(lines, number).height(part) < course
        and is_correction == (lines[number - 1].event is :corrected(_, _, _))
    }
  }

  :laid(part, course) = lines[position].event else return none
  for later in position + 1..lines.size {
    match lines[later].event {
      :stripped(kept, _) if kept < course => return Strike { line: later + 1, is_correction: false }
      :corrected(chosen, kept, _) if chosen == part and kept < course => return Strike {
        line: later + 1,
        is_correction: true,
      }
      else => {}
    }
  }

  none
}

// A course that has come down and been laid again has several lines, and this is the latest.
pub fn line_that_laid(db: State, viewer: Viewer, crew_id: Str, part: Part, course: Course) -> Line {
  proved require course <= db.standing_wall(crew_id).height(part)

  // The course has stood ever since, so this is the line that the history doesn't strike out.
  claim if db.has_true_sheets() {
    succeeds and result.event == :laid(part, course) and any number: Int {
      db.saved_line(crew_id, number) == result and db.stands_since(crew_id, number, part, course)
    }
  }

  for i in reverse 0..db.crew(viewer, crew_id).line_count {
    invariant if db.has_true_sheets() { i >= 1 and db.stands_since(crew_id, i, part, course) }

    if db.sheet_line(viewer, crew_id, i + 1) is some(line) and line.event == :laid(part, course) {
      return line
    }
  }

  prove not db.has_true_sheets()  // So this panic can't be reached.
  panic("every course that stands has a line")
}

// Whether the course was up after each of the lines with these numbers.
spec fn stands_through(lines: [Line], part: Part, course: Int, first: Int, last: Int) -> Bool {
  every number in first..=last { course <= wall_at(lines, number).height(part) }
}

proof fn standing_course_has_a_line(lines: [Line], part: Part, course: Course, count: Int) {
  require is_true_history(lines) and 0 <= count <= lines.size
  claim if course <= wall_at(lines, count).height(part) {
    any i in 0..count {
      lines[i].event == :laid(part, course) and stands_through(lines, part, course, i + 1, count)
    }
  }

  if count > 0 { standing_course_has_a_line(lines, part, course, count - 1) }
}

proof fn stands_until_struck_out(db: State, crew_id: Str, lines: [Line], position: Int) {
  require 0 <= position < lines.size and lines.size == db.saved_line_count(crew_id)
  require every i, line in lines { db.saved_line(crew_id, i + 1) == line }
  claim if is_true_history(lines) {
    db.line_stands(crew_id, position + 1)
      == (lines[position].event is :laid(_, _) and strike_of(lines, position) is none)
  }
}
