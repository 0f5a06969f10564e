// The instructor's order to strip a wall, which shows what would come down before she stamps it.
import calls
import icons { Icon }
import widgets/dialog
import ../../share/wall { Height, Wall }
import ../../src/sheets { Sheet }
import ../../src/walls
import ./layout { DialogButtons, Field }
import ./lowering_form { HeightOptions, Preview }
import ./typed { Typed }

const usual_reasons: List<Text> = [
  "Hollow. Pack the hearting as you go.",
  "Running joint. One on two, two on one.",
  "Traced stones. Lay the length into the wall.",
  "Out of batter. Build to the line.",
]

pub view StripDialog(sheet: Sheet, on.close) {
  live decision = calls.deciding_on(sheet.survey)
  var course = likeliest_course(sheet.survey.wall)

  <dialog.Dialog aria-label="Strip this wall" on.close={on.close()}>
    <h2>"Strip " <Typed text={sheet.job.name}/></h2>
    <form
      on.submit={
        await Server.walls.strip(@decision.seen, @course, form)
        on.close()
      }
    >
      <Preview sheet={sheet} lowering={:strip(@course)}>
        <label>
          "Strip back to"
          <select value={edit @course}>
            <HeightOptions below={sheet.survey.wall.top()} chosen={@course}/>
          </select>
        </label>
      </Preview>
      <Field label="Reason" name="reason" list="usual-reasons" required autocomplete="off"/>
      <datalist id="usual-reasons">
        for reason in usual_reasons { <option value={reason}></option> }
      </datalist>
      <p class="muted">"Everyone on the course will see your stamp, and it can't be undone."</p>
      <DialogButtons on.cancel={on.close()}>
        <button class="danger"><Icon name={icons.stamp}/>"Stamp the order"</button>
      </DialogButtons>
    </form>
  </dialog.Dialog>
}

// That's back to where the wall is level, or if it's level now, one course down.
fn likeliest_course(wall: Wall) -> Height {
  if wall.is_level() { max(0, wall.top() - 1) } else { wall.score() }
}
