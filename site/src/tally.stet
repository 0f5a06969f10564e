// The height of each part of a wall, and the buttons that record its next course.
import locale
import widgets/dialog
import widgets/toasts
import ../../share/wall { Course, Part }
import ../../src/sheets { Sheet }
import ../../src/walls
import ./typed { AuthorName }
import ./wording

pub view Tally(sheet: Sheet, part: Part) {
  live height = sheet.survey.wall.height(part)
  live is_lagging = sheet.survey.wall.is_held_back_by(part)

  <div class="tally" class.behind={@is_lagging}>
    <h2 class="caption">{part.label}</h2>
    <p class="figure">"{@height}"</p>
    <small class="muted">
      if sheet.top_courses.first_where(it => it.part == part) is some(top) {
        "by " <AuthorName author={top.author}/>
      } else {
        "Nothing laid"
      }
    </small>
    if sheet.may_record and @height < sheet.job.planned {
      course = @height + 1
      <button
        class="screen-only"
        class.primary={@is_lagging}
        aria-label="Record course {course} of the {part.noun}"
        on.click={await ask_and_record(sheet, part, course)}
      >
        "Record course {course}"
      </button>
    }
  </div>
}

// The report is made before the question is asked. If a crewmate records the same course while it's
// open, this is then a second report of that one, and not a report of the next.
fn ask_and_record(sheet: Sheet, part: Part, course: Course) {
  (crew_id, report) = (copy sheet.survey.crew_id, sheet.survey.report(part, course))
  question = "Is course {course} of the {part.noun} up?"
  outlook = wording.outlook(sheet.survey.wall, part, course)
  if not await ask(question, what_to_know(sheet, [part], outlook)) { return }
  match await Server.walls.record(crew_id, report) {
    :counted => toasts.show("Course {course} of the {part.noun} is recorded.", kind: :success)
    :already_counted(author) =>
      toasts.show("{author.in_words()} had already recorded course {course}. It counts once.")
  }
}

pub view WholeCourseButton(sheet: Sheet) {
  live course = sheet.survey.wall.score() + 1

  // On a finished wall it's hidden, and not removed. That would withdraw a crewmate's open question
  // about the last course, and they wouldn't be told that it counts once.
  if sheet.may_record {
    <button
      class="whole-course screen-only"
      hidden={@course > sheet.job.planned}
      on.click={await ask_and_record_whole(sheet, @course)}
    >
      "Record all of course {@course}"
    </button>
  }
}

// As for one part, the report is made before the question is asked.
fn ask_and_record_whole(sheet: Sheet, course: Course) {
  (crew_id, report) = (copy sheet.survey.crew_id, sheet.survey.whole_report(course))
  lacking = sheet.survey.wall.parts_lacking(course)
  question = "Is course {course} up on {wording.each_of(lacking)}?"
  outlook = "Course {course} brings your score to {course}."
  if not await ask(question, what_to_know(sheet, lacking, outlook)) { return }
  if await Server.walls.record_whole(crew_id, report) {
    toasts.show("Course {course} is recorded.", kind: :success)
  } else {
    toasts.show("Course {course} was already recorded. It counts once.")
  }
}

fn ask(question: Str, detail: Str) -> Bool {
  await dialog.confirm(question, detail: detail, accept: "Yes, record it", decline: "Not yet")
}

// A crewmate's report can move a button on to the next course just as it's pressed, so this starts
// by saying who last recorded one of these parts, and when.
fn what_to_know(sheet: Sheet, parts: [Part], outlook: Str) -> Text {
  var sentences = List<Text>()
  if sheet.top_courses.filter(it => parts.has(it.part)).max_by(it => it.at) is some(top) {
    now = Clock.now()
    ago = if now - top.at < 1m { "just now" } else { locale.relative_time(top.at, now) }
    sentences.push("{top.author.in_words()} recorded the course below it {ago}.")
  }

  sentences.push(outlook)
  sentences.push("Only an instructor can take it off again.")
  sentences.join(" ")
}
