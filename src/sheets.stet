// A crew's sheet, which has its wall and the history of it.
import server/backend { User }
import ./state { Job, State }
import ./walls { Survey }

pub data Sheet { job: Job, survey: Survey, may_record: Bool, may_strip: Bool }

export query sheet(user: User, db: State, crew_id: Text) -> Sheet {
  viewer = db.viewer(user)
  crew = db.crew(viewer, crew_id)
  Sheet {
    job: crew.job,
    survey: walls.survey_of(crew_id, crew),
    may_record: viewer.crew_id == crew_id,
    may_strip: viewer.is_instructor,
  }
}
