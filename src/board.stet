// The scoreboard.
import fields
import extra/text_order
import server/backend { User }
import ../share/wall { Height, Wall }
import ./ranking { Place }
import ./state { Crew, Job, State, Viewer }

// An instructor's order to strip a wall.
pub data Stamp { course: Height, reason: Text, author: Text, at: Moment }

pub data Standing {
  key id: Text,
  job: Job,
  wall: Wall,
  place: Place,
  members: List<Text>,
  stamp: Stamp?,
  is_own: Bool,
  is_sample: Bool,
}

pub Standing is fields.Fields

// Gives the leaders first, or none to someone who is waiting to be put on a crew.
export query standings(user: User, db: State) -> List<Standing>? {
  viewer = try db.admit(user)
  crews = db.crews_on_board(viewer)
  scores: List<Int> = crews.map(((_, crew)) => crew.wall.score())
  var rows = crews.map(((id, crew)) => Standing {
    id,
    job: crew.job,
    wall: crew.wall,
    place: ranking.place_among(scores, crew.wall.score()),
    members: db.member_names(viewer, id),
    stamp: latest_stamp(db, viewer, id, crew),
    is_own: viewer.crew_id == id,
    is_sample: crew.is_sample,
  })

  // Sorts are stable, so crews that tie stay in the order of their names.
  text_order.sort_by(edit rows, row => row.job.name)
  rows.sort_by(row => row.place.number)
  rows
}

pub fn latest_stamp(db: State, viewer: Viewer, crew_id: Str, crew: Crew) -> Stamp? {
  proved require db.saved_crew(crew_id) == crew

  // The stamp is the sheet's latest strip, word for word, and every stripped wall has one.
  claim if result is some(stamp) {
    db.saved_line(crew_id, crew.last_strip) is some(line)
      and line.event is :stripped(course, reason)
      and stamp == Stamp { course, reason, author: line.author, at: line.at }
  }

  claim every number: Int {
    if db.has_true_sheets() and db.saved_line(crew_id, number)?.event is some(:stripped(_, _)) {
      result is not none and number <= crew.last_strip
    }
  }

  line = try db.sheet_line(viewer, crew_id, crew.last_strip)
  :stripped(course, reason) = line.event else {
    prove not db.has_true_sheets()  // So this panic can't be reached.
    panic("last_strip is the number of a strip")
  }

  Stamp { course, reason, author: line.author, at: line.at }
}
