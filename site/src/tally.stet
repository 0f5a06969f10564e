// The height of one part of a wall, with the button that records its next course.
import locale
import widgets/dialog
import widgets/toasts
import ../../share/wall { Course, Part }
import ../../src/sheets { Sheet }
import ../../src/state { Report }
import ../../src/walls
import ./wording

pub view Tally(sheet: Sheet, part: Part) {
  live height = sheet.survey.wall.height(part)
  live is_lagging = sheet.survey.wall.is_held_back_by(part)

  <div class="tally" class.behind={@is_lagging}>
    <h2 class="caption">{part.label}</h2>
    <p class="figure">"{@height}"</p>
    <small class="muted">
      if sheet.top_courses.first_where(it => it.part == part) is some(top) {
        "by {top.author}"
      } else {
        "Nothing laid"
      }
    </small>
    if sheet.may_record and @height < sheet.job.planned {
      course = @height + 1
      <button
        class="screen-only"
        class.primary={@is_lagging}
        aria-label="Record course {course} of the {part.noun}"
        on.click={await ask_and_record(sheet, part, course)}
      >
        "Record course {course}"
      </button>
    }
  </div>
}

// The report is made before the question is asked. If a crewmate records the same course while it's
// open, this is then a second report of that one, and not a report of the next.
fn ask_and_record(sheet: Sheet, part: Part, course: Course) {
  crew_id = copy sheet.survey.crew_id
  last_correction = sheet.survey.last_corrections.line_for(part)
  report = Report { part, course, last_strip: sheet.survey.last_strip, last_correction }
  question = "Is course {course} of the {part.noun} up?"
  detail = what_to_know(sheet, part, course)
  if not await dialog.confirm(
    question,
    detail: detail,
    accept: "Yes, record it",
    decline: "Not yet",
  ) {
    return
  }

  match await Server.walls.record(crew_id, report) {
    :counted => toasts.show("Course {course} of the {part.noun} is recorded.", kind: :success)
    :already_counted(author) =>
      toasts.show("{author} had already recorded course {course}. It counts once.")
  }
}

// A crewmate's report can move the button on to the next course just as it's pressed, so this
// starts by saying who recorded the last one, and when.
fn what_to_know(sheet: Sheet, part: Part, course: Course) -> Text {
  var sentences = List<Text>()
  if sheet.top_courses.first_where(it => it.part == part) is some(top) {
    now = Clock.now()
    ago = if now - top.at < 1m { "just now" } else { locale.relative_time(top.at, now) }
    sentences.push("{top.author} recorded the course below it {ago}.")
  }

  sentences.push(wording.outlook(sheet.survey.wall, part, course))
  sentences.push("Only an instructor can take it off again.")
  sentences.join(" ")
}
