// Recording courses on a wall.
import server/backend { Tx, User }
import ./state { Report, State }

// What became of a report.
pub type Receipt = counted | already_counted(by: Text)

export mutation record(
  user: User,
  edit db: State,
  edit tx: Tx,
  crew_id: Text,
  report: Report,
) -> Receipt {
  if db.record(tx, crew_id, report) { return :counted }
  lines = db.sheet_lines(db.viewer(user), crew_id)
  first_report = lines.last_where(line => line.event == :laid(report.part, report.course))
  :already_counted(first_report?.author else panic("every course that stands has a line"))
}
