// What the server saves. rules.stet has the rules that every change has to follow, and access.stet
// says who may see what.
part access
part crew_changes
part crew_rules
part flag_changes
part flag_rules
part name_changes
part open_flags
part people_rules
part rules
part saved_rows
part sheet_rules
part signing
part true_sheets
part wall_changes
part wall_rules

import calls
import extra/text_order
import server/backend { Staff, Tx, User }
import server/members
import server/saved_state
import server/store
import ../share/author { Author, Signature }
import ../share/direction
import ../share/reports { Report, WholeReport }
import ../share/wall { Course, Height, LastCorrections, Part, Wall, max_courses }
import ./legibility { as_read, check_legible, is_legible, reading_key }
import ./roles { Role }

// A form shows the message that follows each `where`.
pub type UserName = Text
  where not it.is_blank() and it.char_count() <= 100, "Enter a name of up to 100 characters."

pub type CrewName = Text
  where not it.is_blank() and it.char_count() <= 40, "Enter a name of up to 40 characters."

pub type Stretch = Text
  where not it.is_blank() and it.char_count() <= 80, "Say where it is, in up to 80 characters."

pub type Planned = Int where 1 <= it <= max_courses, "Plan from 1 to 30 courses."

// What an instructor sets out for a crew to build.
pub data Job { name: CrewName, stretch: Stretch, planned: Planned }

pub data Crew {
  job: Job,
  wall: Wall = Wall {},
  line_count: Int = 0,
  last_strip: Int = 0,  // The number of the line that last stripped the wall, or 0 if none has.
  last_corrections: LastCorrections = LastCorrections {},
  is_sample: Bool = false,
  is_filed: Bool = false,  // A filed crew is off the board, and its sheet can only be read.
}
  where wall.top() <= job.planned
    and 0 <= last_strip <= line_count
    and last_corrections.latest() <= line_count

pub type Reason = Text
  where not it.is_blank() and it.char_count() <= 160, "Give a reason, in up to 160 characters."

pub type Event =
  | laid(part: Part, course: Course)
  | stripped(course: Height, reason: Reason)
  | corrected(part: Part, course: Height, reason: Reason)

// Who signed a line, a flag or an answer, and when. `author` is the name that they had then, which
// may have been someone else's, so show `State.signature` in its place.
pub data Mark { at: Moment, author_id: Text, author: Text }

// One line of a crew's sheet. Its first three fields are its `mark()`. They're loose because that's
// how lines are saved.
pub data Line { at: Moment, author_id: Text, author: Text, before: Wall, event: Event }

pub fn Line.after(self) -> Wall {
  // The rules and the code both call this, so only this claim would notice a mistake in it.
  claim every part: Part {
    result.height(part) == match @event {
      :laid(laid, course) => if laid == part {
        max(course, @before.height(part))
      } else {
        @before.height(part)
      }
      :stripped(course, _) => min(course, @before.height(part))
      :corrected(chosen, course, _) => if chosen == part {
        min(course, @before.height(part))
      } else {
        @before.height(part)
      }
    }
  }

  match @event {
    :laid(part, course) => @before.raised_to(part, course)
    :stripped(course, _) => @before.stripped_to(course)
    :corrected(part, course, _) => @before.corrected_to(part, course)
  }
}

fn Crew.with_line(self, line: Line) -> Crew {
  number = @line_count + 1
  written = Crew { ..self, wall: line.after(), line_count: number }
  match line.event {
    :laid(_, _) => written
    :stripped(_, _) => Crew { ..written, last_strip: number }
    :corrected(part, _, _) => Crew {
      ..written,
      last_corrections: @last_corrections.with_line(part, number),
    }
  }
}

// A crew's word that a line is a mistake. The only answer is an instructor's "It stands". Whether
// it's open isn't saved, but read off the sheet, so a flag closes when its course comes down.
pub data Flag { raised: Mark, answer: Mark? = none }

data PlaceIndexes { crew: store.Index<Text> }

PlaceIndexes is store.Indexes<Text, Text> {
  fn add_keys(edit self, _person_id: Text, crew_id: Text) { @crew.add(crew_id) }
}

// The tables are private, so other modules can only read them through access.stet.
pub type State {
  // By user id. Show these to others, and not email addresses.
  names: store.Table<Text, UserName> = store.Table(),
  crews: store.Table<Text, Crew> = store.Table(),  // by id
  // The id of the crew that each person is on, by user id.
  places: store.Table<Text, Text, store.InMemory, PlaceIndexes> = store.Table(),
  // By the crew's id and the line's number, which starts at 1.
  lines: store.Table<(Text, Int), Line> = store.Table(),
  flags: store.Table<(Text, Int), Flag> = store.Table(),  // by the key of their line
}

pub State is store.Tables

pub const database = saved_state.Database<State>.new()

// Users sign in with an email address that they've shown is theirs. Their session is in a cookie.
pub const store_options: saved_state.Options = saved_state.Options {
  members: members.Options {
    token_transport: :cookie,
    names: :confirmed_emails,
    // So that an instructor who leaves can be removed by another.
    top_role: Role.instructor.rank(),
  },
}
