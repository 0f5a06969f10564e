// A crew's sheet, which has its wall and the history of it.
import server/backend { User }
import ../share/author { Author, Signature }
import ../share/reports { Survey }
import ../share/wall { Course, Part }
import ./board { Stamp }
import ./history
import ./state { Job, State, Viewer }
import ./walls

// Who recorded the course that's now on top of a part.
pub data TopCourse { part: Part, course: Course, author: Author, at: Moment }

pub data Sheet {
  job: Job,
  survey: Survey,
  members: List<Text>,
  is_sample: Bool,
  is_filed: Bool,
  top_courses: List<TopCourse>,
  stamp: Stamp?,
  may_record: Bool,  // And flag a course.
  may_lower: Bool,   // By a strip or a correction. She may also answer a flag.
}

export query sheet(user: User, db: State, crew_id: Text) -> Sheet {
  viewer = db.viewer(user)
  crew = db.crew(viewer, crew_id)
  Sheet {
    job: crew.job,
    survey: walls.survey_of(crew_id, crew),
    members: db.member_names(viewer, crew_id),
    is_sample: crew.is_sample,
    is_filed: crew.is_filed,
    top_courses: Part.all.filter_map(part => top_course(db, viewer, crew_id, part)),
    stamp: board.latest_stamp(db, viewer, crew_id, crew),
    may_record: viewer.crew_id == crew_id,
    may_lower: viewer.is_instructor and not crew.is_filed,
  }
}

// The id of the crew that the user is on.
export query own_crew(user: User, db: State) -> Text? { db.admit(user)?.crew_id }

fn top_course(db: State, viewer: Viewer, crew_id: Str, part: Part) -> TopCourse? {
  course = try Course.of(db.crew(viewer, crew_id).wall.height(part))
  line = history.line_that_laid(db, viewer, crew_id, part, course)
  Signature { author, at } = db.signature(viewer, line.mark())
  TopCourse { part, course, author, at }
}
