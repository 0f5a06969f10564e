// Recording courses on a wall, and taking them down by a strip or a correction.
import calls { Seen }
import server/backend { Staff, Tx, User }
import ../share/author { Author }
import ../share/reports { Report, Survey, WholeReport }
import ../share/wall { Course, Height, Part }
import ./history
import ./state { Crew, Reason, State }

pub fn survey_of(crew_id: Str, crew: Crew) -> Survey {
  Survey {
    crew_id,
    wall: crew.wall,
    last_strip: crew.last_strip,
    last_corrections: crew.last_corrections,
  }
}

spec fn still_shows(seen: Survey, crew: Crew) -> Bool {
  (seen.wall, seen.last_strip, seen.last_corrections)
    == (crew.wall, crew.last_strip, crew.last_corrections)
}

// What became of a report.
pub type Receipt = counted | already_counted(by: Author)

export mutation record(
  user: User,
  edit db: State,
  edit tx: Tx,
  crew_id: Text,
  report: Report,
) -> Receipt {
  spec was = (old db).standing_wall(crew_id)
  claim if succeeds {
    db.standing_wall(crew_id) == was.raised_to(report.part, report.course)
      and (result == :counted) == (report.course > was.height(report.part))
  }

  // Or a server that refused every report would pass.
  claim if (old db).has_true_sheets() and tx.user_id == user.id {
    succeeds == (old db).takes_report(user.id, crew_id, report)
  }

  if db.record(tx, crew_id, report) { return :counted }
  viewer = db.viewer(user)
  line = history.line_that_laid(db, viewer, crew_id, report.part, report.course)
  :already_counted(db.signature(viewer, line.mark()).author)
}

// Returns false if all three parts already had the course.
export mutation record_whole(
  edit db: State,
  edit tx: Tx,
  crew_id: Text,
  report: WholeReport,
) -> Bool {
  spec was = (old db).standing_wall(crew_id)
  claim succeeds == (old db).takes_whole_report(tx.user_id, crew_id, report)
  claim if succeeds {
    db.has_laid_whole(old db, tx, crew_id, report.course)
      and result == (report.course > was.score())
  }

  // All that was missing of the course goes up, and no other course does.
  claim every part: Part, course: Course {
    if succeeds {
      (course <= db.standing_wall(crew_id).height(part))
        == (course <= was.height(part) or course == report.course)
    }
  }

  db.record_whole(tx, crew_id, report)
}

// An order that arrives late is refused, since it could take down work that she has never seen.
export mutation strip(
  staff: Staff,
  edit db: State,
  edit tx: Tx,
  seen: Seen<Survey>,
  course: Height,
  reason: Reason,
) {
  // What comes down is just what she was shown, and her reason is the sheet's new last line.
  spec id = seen.value.crew_id
  claim if succeeds {
    (old db).saved_crew(id) is some(crew)
      and still_shows(seen.value, crew)
      and db.standing_wall(id) == seen.value.wall.stripped_to(course)
      and db.saved_line(id, crew.line_count + 1)?.event == :stripped(course, reason)
  }

  claim every other: Text {
    other == id or db.saved_crew(other) == (old db).saved_crew(other)
  }

  crew_id = seen.value.crew_id
  seen.check_unchanged(
    survey_of(crew_id, db.crew(db.staff_viewer(staff), crew_id)),
    message: "This wall has changed since you saw it. Check it, and then stamp the order again.",
  )
  db.strip(staff, tx, crew_id, course, reason)
}

// Puts one part right. A late one is refused, as a late strip is.
export mutation correct(
  staff: Staff,
  edit db: State,
  edit tx: Tx,
  seen: Seen<Survey>,
  part: Part,
  course: Height,
  reason: Reason,
) {
  // The chosen part ends at the chosen height, and the others and the stamp stay as she saw them.
  spec id = seen.value.crew_id
  claim if succeeds {
    (old db).saved_crew(id) is some(crew)
      and still_shows(seen.value, crew)
      and db.saved_crew(id)?.last_strip == crew.last_strip
      and db.saved_line(id, crew.line_count + 1)?.event == :corrected(part, course, reason)
      and every any_part: Part {
        db.standing_wall(id).height(any_part)
          == if any_part == part { course } else { seen.value.wall.height(any_part) }
      }
  }

  claim every other: Text {
    other == id or db.saved_crew(other) == (old db).saved_crew(other)
  }

  crew_id = seen.value.crew_id
  seen.check_unchanged(
    survey_of(crew_id, db.crew(db.staff_viewer(staff), crew_id)),
    message: "This wall has changed since you saw it. Check it, and then correct it again.",
  )
  db.correct(staff, tx, crew_id, part, course, reason)
}
