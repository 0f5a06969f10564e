// Recording courses on a wall, and stripping them.
import calls { Seen }
import server/backend { Staff, Tx, User }
import ../share/wall { Course, Height, Part, Wall }
import ./state { Crew, Line, Reason, Report, State }

// A wall as someone saw it. With `last_strip`, one that has been stripped and rebuilt is different.
pub data Survey { key crew_id: Text, wall: Wall, last_strip: Int }

pub fn survey_of(crew_id: Str, crew: Crew) -> Survey {
  Survey { crew_id, wall: crew.wall, last_strip: crew.last_strip }
}

// What became of a report.
pub type Receipt = counted | already_counted(by: Text)

export mutation record(
  user: User,
  edit db: State,
  edit tx: Tx,
  crew_id: Text,
  report: Report,
) -> Receipt {
  if db.record(tx, crew_id, report) { return :counted }
  lines = db.sheet_lines(db.viewer(user), crew_id)
  :already_counted(line_that_laid(lines, report.part, report.course).author)
}

// A course that has been stripped and laid again has several lines, and this is the latest.
pub fn line_that_laid(lines: [Line], part: Part, course: Course) -> Line {
  lines.last_where(line => line.event == :laid(part, course))
    else panic("every course that stands has a line")
}

// An order that arrives late is refused, since it could take down work that she has never seen.
export mutation strip(
  staff: Staff,
  edit db: State,
  edit tx: Tx,
  seen: Seen<Survey>,
  course: Height,
  reason: Reason,
) {
  crew_id = seen.value.crew_id
  seen.check_unchanged(
    survey_of(crew_id, db.crew(db.staff_viewer(staff), crew_id)),
    message: "This wall has changed since you saw it. Check it, and then stamp the order again.",
  )
  db.strip(staff, tx, crew_id, course, reason)
}
