// The scoreboard.
import fields
import extra/text_order
import server/backend { User }
import ../share/author { Author, Signature }
import ../share/wall { Height, Wall }
import ./legibility { as_read }
import ./ranking { Place }
import ./state { Crew, Job, LaidCourse, State, Viewer, all_stand }

// An instructor's order to strip a wall.
pub data Stamp { course: Height, reason: Text, author: Author, at: Moment }

pub data Standing {
  key id: Text,
  job: Job,
  wall: Wall,
  place: Place,
  members: List<Text>,
  stamp: Stamp?,
  flagged: List<LaidCourse>,  // The courses that have an open flag, lowest line first.
  is_own: Bool,
  is_sample: Bool,
}

pub Standing is fields.Fields

// Gives the leaders first, or none to someone who is waiting to be put on a crew.
export query standings(user: User, db: State) -> List<Standing>? {
  claim if succeeds and result is some(rows) { lists_each_crew(rows, db) and is_ranked(rows) }

  // No instructor is sent to look at a course that isn't there.
  claim if succeeds and db.has_true_sheets() and result is some(rows) {
    every row in rows { all_stand(row.flagged, row.wall) }
  }

  // Or a board that was kept from everyone would pass.
  claim succeeds and (result is none) == db.is_outsider(user)

  viewer = try db.admit(user)
  crews = db.crews_on_board(viewer)
  scores: List<Int> = crews.map(((_, crew)) => crew.wall.score())
  var rows = crews.map(((id, crew)) => Standing {
    id,
    job: crew.job,
    wall: crew.wall,
    place: ranking.place_among(scores, crew.wall.score()),
    members: db.member_names(viewer, id),
    stamp: latest_stamp(db, viewer, id, crew),
    flagged: db.open_flags(viewer, id),
    is_own: viewer.crew_id == id,
    is_sample: crew.is_sample,
  })

  prove every row in rows {
    scores.has(row.wall.score()) and row.place == ranking.place_among(scores, row.wall.score())
  }

  prove every a in rows, b in rows {
    (a.wall.score() > b.wall.score()) == (a.place.number < b.place.number)
  } by {
    ranking.higher_score_is_ahead(scores, a.wall.score(), b.wall.score())
    ranking.higher_score_is_ahead(scores, b.wall.score(), a.wall.score())
  }

  prove lists_each_crew(rows, db)
  rows.sort_by(row => (row.place.number, text_order.sort_key(as_read(row.job.name))))
  rows
}

spec fn lists_each_crew(rows: [Standing], db: State) -> Bool {
  every row in rows {
    db.saved_crew(row.id) is some(crew)
      and not crew.is_filed
      and (row.job, row.wall, row.is_sample) == (crew.job, crew.wall, crew.is_sample)
      and db.are_open_flags(row.id, row.flagged)
  }
    and every id: Text {
      if db.saved_crew(id)?.is_filed == false {
        any row in rows { row.id == id }
      }
    }
}

// Only the score decides a place, and no crew is listed above one that has scored more.
spec fn is_ranked(rows: [Standing]) -> Bool {
  every a in rows, b in rows {
    (a.wall.score() > b.wall.score()) == (a.place.number < b.place.number)
  } and every i in 1..rows.size { rows[i - 1].wall.score() >= rows[i].wall.score() }
}

pub fn latest_stamp(db: State, viewer: Viewer, crew_id: Str, crew: Crew) -> Stamp? {
  proved require db.saved_crew(crew_id) == crew

  // The stamp is the sheet's latest strip, word for word, and every stripped wall has one.
  claim if result is some(stamp) {
    db.saved_line(crew_id, crew.last_strip) is some(line)
      and line.event is :stripped(course, reason)
      and stamp
        == Stamp { course, reason, author: db.saved_signature(line.mark()).author, at: line.at }
  }

  claim every number: Int {
    if db.has_true_sheets() and db.saved_line(crew_id, number)?.event is some(:stripped(_, _)) {
      result is not none and number <= crew.last_strip
    }
  }

  line = try db.sheet_line(viewer, crew_id, crew.last_strip)
  :stripped(course, reason) = line.event else {
    prove not db.has_true_sheets()  // So this panic can't be reached.
    panic("last_strip is the number of a strip")
  }

  Signature { author, at } = db.signature(viewer, line.mark())
  Stamp { course, reason, author, at }
}
