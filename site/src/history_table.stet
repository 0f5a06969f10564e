// Everything that has happened to a wall. Work that has come down is struck out, and stays
// legible.
import extra/data_table
import ../../share/wall { Course, Part }
import ../../src/board { Stamp }
import ../../src/history { Entry }
import ./correction_dialog { Proposal }
import ./form_columns { drawn_column, one_page }
import ./line_flag { LineFlag }
import ./section { Section }
import ./stamp { RubberStamp }
import ./typed { AuthorName, Typed }
import ./wording

const columns = [
  drawn_column("line", "Line"),
  drawn_column("entry", "Entry"),
  drawn_column("signed", "Signed"),
  drawn_column("near", "Near"),
  drawn_column("hearting", "Hearting"),
  drawn_column("far", "Far"),
  drawn_column("score", "Score"),
]

pub view HistoryTable(
  crew_id: Str,
  entries: List<Entry>,
  planned: Course,
  may_flag: Bool,
  may_answer: Bool,
  on.correct: Proposal,
) {
  live table =
    data_table.table(entries, entry => "{entry.number}", columns, query: one_page(entries.size))

  if entries.is_empty() {
    <p class="empty">"Nothing has been recorded on this wall yet."</p>
  } else {
    <data_table.Table table={@table} label="History" class="ruled history" cards={false}>
      view cell(entry, field) {
        <EntryCell entry={entry} field={field} planned={planned}/>
        if field == "entry" and entry.event is :laid(part, course) {
          <LineFlag
            crew_id={crew_id}
            entry={entry}
            part={part}
            course={course}
            may_flag={may_flag}
            may_answer={may_answer}
            on.correct={on.correct(Proposal { part, course: course - 1 })}
          />
        }
      }
    </data_table.Table>
  }
}

view EntryCell(entry: Entry, field: Str, planned: Course) {
  if Part.from_name(field) is some(part) {
    "{entry.after.height(part)}"
  } else {
    match field {
      "line" => "{entry.number}"
      "entry" => <WhatHappened entry={entry} planned={planned}/>
      "signed" => <div>
        <AuthorName author={entry.author}/> " "
        <small class="muted when">{wording.when(entry.at)}</small>
      </div>
      else => <span class.moved={entry.after.score() != entry.before.score()}>
        "{entry.after.score()}"
      </span>
    }
  }
}

view WhatHappened(entry: Entry, planned: Course) {
  match entry.event {
    :laid(part, course) => {
      work = "{part.label}, course {course}"
      if entry.struck_out is some(strike) {
        <div class.corrected={strike.is_correction}>
          <del>{work}</del> " "
          <small class="struck">
            "{if strike.is_correction { "corrected" } else { "stripped" }} at line {strike.line}"
          </small>
        </div>
      } else {
        {work}
      }
    }
    :stripped(course, reason) => {
      <div class="strip-order">
        // The plan may have been lowered since, to less than what stood then.
        <Section
          wall={entry.before}
          planned={max(planned, entry.before.top())}
          lowering={:strip(course)}
        />
        <div>
          <RubberStamp stamp={Stamp { course, reason, author: entry.author, at: entry.at }}/>
          <small class="losses">"Took off {wording.losses(entry.before, entry.after)}."</small>
        </div>
      </div>
    }
    :corrected(part, course, reason) => {
      <div class="correction">
        <p>"{part.label} corrected to {wording.level_name(course)}"</p>
        <small><Typed text={reason}/></small>
      </div>
    }
  }
}
