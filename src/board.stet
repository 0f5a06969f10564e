// The scoreboard.
import server/backend { User }
import ./state { Job, State }

pub data Standing { key id: Text, job: Job }

export query standings(user: User, db: State) -> List<Standing> {
  db.all_crews(user).map(((id, crew)) => Standing { id, job: crew.job })
}
