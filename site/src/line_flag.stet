// Flagging a line of a sheet, and what became of its flag.
import icons { Icon }
import widgets/dialog
import widgets/toasts
import ../../share/wall { Course, Part }
import ../../src/flags
import ../../src/history { Entry, ShownFlag }
import ./typed { Signed }

const what_a_flag_does = "Everyone on the course will see your flag, and it can't be withdrawn. The course stays up unless an instructor takes it off."

pub view LineFlag(
  crew_id: Str,
  entry: Entry,
  part: Part,
  course: Course,
  may_flag: Bool,
  may_answer: Bool,
  on.correct,
) {
  live line = entry.number
  live stands = entry.struck_out is none

  if entry.flag is some(flag) {
    is_open = @stands and flag.answer is none
    <FlagNote flag={flag} is_open={is_open}/>
    if is_open and may_answer {
      <div class="row flag-answers screen-only">
        <button class="small" aria-label="Make a correction: line {@line}" on.click={on.correct()}>
          <Icon name={icons.pen_line}/>"Make a correction"
        </button>
        <button
          class="small"
          aria-label="It stands: line {@line}"
          on.click={await ask_and_let_stand(crew_id, @line, part, course)}
        >
          "It stands"
        </button>
      </div>
    }
  }

  // The button stays on a flagged line. If it went, so would a crewmate's open question, and they
  // wouldn't be told who had got in first.
  if @stands and may_flag {
    <button
      class="small flag-button screen-only"
      aria-label="Flag line {@line}"
      on.click={await ask_and_flag(crew_id, @line, part, course)}
    >
      <Icon name={icons.flag}/>"Flag"
    </button>
  }
}

view FlagNote(flag: ShownFlag, is_open: Bool) {
  <div class="flag-note" class.open={is_open}>
    <small>"Flagged by " <Signed author={flag.raised.author} at={flag.raised.at}/></small>
    if flag.answer is some(answer) {
      <small>"It stands, said " <Signed author={answer.author} at={answer.at}/></small>
    }
  </div>
}

fn ask_and_flag(crew_id: Str, line: Int, part: Part, course: Course) {
  question = "Flag course {course} of the {part.noun} as a mistake?"
  if not await dialog.confirm(question, detail: what_a_flag_does, accept: "Yes, flag it") { return }
  match await Server.flags.raise(crew_id, line) {
    :flagged => toasts.show("Line {line} is flagged.", kind: :success)
    :already_flagged(author) => toasts.show("{author.in_words()} had already flagged line {line}.")
  }
}

fn ask_and_let_stand(crew_id: Str, line: Int, part: Part, course: Course) {
  question = "Does course {course} of the {part.noun} stand?"
  detail = "Your answer closes the flag, and stays on the sheet."
  if await dialog.confirm(question, detail: detail, accept: "Yes, it stands") {
    await Server.flags.let_stand(crew_id, line)
  }
}
