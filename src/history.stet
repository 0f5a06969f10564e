// The lines of a crew's sheet, as they're shown.
import fields
import server/backend { User }
import ../share/wall { Wall }
import ./state { Event, Line, State }

pub data Entry {
  key number: Int,
  at: Moment,
  author: Text,
  event: Event,
  before: Wall,
  after: Wall,
  stripped_at: Int?,  // For a course that has since come down, the number of that strip's line.
}

pub Entry is fields.Fields

// Gives the newest first.
export query entries(user: User, db: State, crew_id: Text) -> List<Entry> {
  entries_of(db.sheet_lines(db.viewer(user), crew_id)).reversed()
}

fn entries_of(lines: [Line]) -> List<Entry> {
  List.filled_by(lines.size, i => Entry {
    number: i + 1,
    at: lines[i].at,
    author: lines[i].author,
    event: lines[i].event,
    before: lines[i].before,
    after: lines[i].after(),
    stripped_at: strip_that_undid(lines, i),
  })
}

fn strip_that_undid(lines: [Line], position: Int) -> Int? {
  :laid(_, course) = lines[position].event else return none
  for later in position + 1..lines.size {
    if lines[later].event is :stripped(kept, _) and kept < course { return later + 1 }
  }

  none
}
