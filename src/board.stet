// The scoreboard.
import server/backend { User }
import ../share/wall { Wall }
import ./state { Job, State }

pub data Standing { key id: Text, job: Job, wall: Wall }

// Returns none to someone who is waiting to be put on a crew.
export query standings(user: User, db: State) -> List<Standing>? {
  viewer = try db.admit(user)
  db.all_crews(viewer).map(((id, crew)) => Standing { id, job: crew.job, wall: crew.wall })
}
