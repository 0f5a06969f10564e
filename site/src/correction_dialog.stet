// The instructor's correction of one part, which shows what would come off before she signs it.
import calls
import widgets/dialog
import ../../share/wall { Height, Part }
import ../../src/sheets { Sheet }
import ../../src/walls
import ./layout { DialogButtons, Field }
import ./lowering_form { HeightOptions, Preview }
import ./typed { Typed }

// The part to correct, and the height at which it really stands.
pub data Proposal { part: Part, course: Height }

// Most slips are one press too many, so this offers to take off a part's top course.
pub fn one_course_off(sheet: Sheet, part: Part) -> Proposal {
  Proposal { part, course: max(0, sheet.survey.wall.height(part) - 1) }
}

pub view CorrectionDialog(sheet: Sheet, offered: Proposal, on.close) {
  live wall = sheet.survey.wall
  live decision = calls.deciding_on(sheet.survey)
  var chosen = offered

  <dialog.Dialog aria-label="Correct this wall" on.close={on.close()}>
    <h2>"Correct " <Typed text={sheet.job.name}/></h2>
    <form
      on.submit={
        await Server.walls.correct(@decision.seen, @chosen.part, @chosen.course, form)
        on.close()
      }
    >
      <Preview sheet={sheet} lowering={:correction(@chosen.part, @chosen.course)}>
        <label>
          "Part"
          <select value={@chosen.part} on.change={@chosen = one_course_off(sheet, value)}>
            // Her choice stays on the list, even if someone else takes that part down meanwhile.
            for part in Part.all if @wall.height(part) > 0 or part == @chosen.part {
              <option value={part.name}>{part.label}</option>
            }
          </select>
        </label>
        <label>
          "Really stands at"
          <select value={edit @chosen.course}>
            <HeightOptions below={@wall.height(@chosen.part)} chosen={@chosen.course}/>
          </select>
        </label>
      </Preview>
      <Field label="Reason" name="reason" required autocomplete="off"/>
      <p class="muted">"This adds a signed line to the sheet, and no stamp. It can't be undone."</p>
      <DialogButtons on.cancel={on.close()}>
        <button class="primary">"Sign the correction"</button>
      </DialogButtons>
    </form>
  </dialog.Dialog>
}
