// Recording courses on a wall, and stripping them.
import calls { Seen }
import server/backend { Staff, Tx, User }
import ../share/wall { Height, Wall }
import ./history
import ./state { Crew, Reason, Report, State }

// A wall as someone saw it. With `last_strip`, one that has been stripped and rebuilt is different.
pub data Survey { key crew_id: Text, wall: Wall, last_strip: Int }

pub fn survey_of(crew_id: Str, crew: Crew) -> Survey {
  Survey { crew_id, wall: crew.wall, last_strip: crew.last_strip }
}

// What became of a report.
pub type Receipt = counted | already_counted(by: Text)

export mutation record(
  user: User,
  edit db: State,
  edit tx: Tx,
  crew_id: Text,
  report: Report,
) -> Receipt {
  if db.record(tx, crew_id, report) { return :counted }
  line = history.line_that_laid(db, db.viewer(user), crew_id, report.part, report.course)
  :already_counted(line.author)
}

// An order that arrives late is refused, since it could take down work that she has never seen.
export mutation strip(
  staff: Staff,
  edit db: State,
  edit tx: Tx,
  seen: Seen<Survey>,
  course: Height,
  reason: Reason,
) {
  crew_id = seen.value.crew_id
  seen.check_unchanged(
    survey_of(crew_id, db.crew(db.staff_viewer(staff), crew_id)),
    message: "This wall has changed since you saw it. Check it, and then stamp the order again.",
  )
  db.strip(staff, tx, crew_id, course, reason)
}
