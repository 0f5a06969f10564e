// What an instructor does to set out the site.
import calls { Edit, Seen }
import server/backend { Staff, Tx }
import ./state { Crew, Job, State, Viewer }

pub data ListedCrew { key id: Text, job: Job, members: List<Text>, is_sample: Bool, is_filed: Bool }

fn listed(db: State, viewer: Viewer, id: Str, crew: Crew) -> ListedCrew {
  ListedCrew {
    id,
    job: crew.job,
    members: db.member_names(viewer, id),
    is_sample: crew.is_sample,
    is_filed: crew.is_filed,
  }
}

// In the order that they were set out.
export query list(staff: Staff, db: State) -> List<ListedCrew> {
  viewer = db.staff_viewer(staff)
  db.all_crews(viewer).map(((id, crew)) => listed(db, viewer, id, crew))
}

export mutation add(staff: Staff, edit db: State, edit tx: Tx, job: Job) -> Text {
  id = tx.new_id()
  db.add_crew(staff, id, job)
  id
}

export mutation update(staff: Staff, edit db: State, id: Text, change: Edit<Job>) -> Job {
  job = change.over(db.crew(db.staff_viewer(staff), id).job)
  db.set_job(staff, id, job)
  job
}

// For when a course is over. Nothing is ever deleted, so that the history stays readable.
export mutation file(staff: Staff, edit db: State, seen: Seen<ListedCrew>) {
  (viewer, id) = (db.staff_viewer(staff), seen.value.id)
  seen.check_unchanged(listed(db, viewer, id, db.crew(viewer, id)))
  db.file_crew(staff, id)
}

export mutation restore(staff: Staff, edit db: State, id: Text) { db.restore_crew(staff, id) }
