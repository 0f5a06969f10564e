// What an instructor does to set out the site.
import calls { Edit }
import server/backend { Staff, Tx }
import ./state { Job, State }

pub data ListedCrew { key id: Text, job: Job }

// In the order that they were set out.
export query list(staff: Staff, db: State) -> List<ListedCrew> {
  db.all_crews(db.staff_viewer(staff)).map(((id, crew)) => ListedCrew { id, job: crew.job })
}

export mutation add(staff: Staff, edit db: State, edit tx: Tx, job: Job) -> Text {
  id = tx.new_id()
  db.add_crew(staff, id, job)
  id
}

export mutation update(staff: Staff, edit db: State, id: Text, change: Edit<Job>) -> Job {
  job = change.over(db.crew(db.staff_viewer(staff), id).job)
  db.set_job(staff, id, job)
  job
}
