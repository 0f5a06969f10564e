// The instructor's order to strip a wall, which shows what would come down before she stamps it.
import calls
import icons { Icon }
import widgets/dialog
import ../../share/wall { Height, Wall }
import ../../src/sheets { Sheet }
import ../../src/walls
import ./layout { Field }
import ./section { Section }
import ./typed { Typed }
import ./wording

const usual_reasons: List<Text> = [
  "Hollow. Pack the hearting as you go.",
  "Running joint. One on two, two on one.",
  "Traced stones. Lay the length into the wall.",
  "Out of batter. Build to the line.",
]

pub view StripDialog(sheet: Sheet, on.close) {
  live wall = sheet.survey.wall
  live decision = calls.deciding_on(sheet.survey)
  var course = likeliest_course(sheet.survey.wall)

  <dialog.Dialog aria-label="Strip this wall" on.close={on.close()}>
    <h2>"Strip " <Typed text={sheet.job.name}/></h2>
    <form
      on.submit={
        await Server.walls.strip(@decision.seen, @course, form)
        on.close()
      }
    >
      <div class="preview">
        <Section wall={@wall} planned={sheet.job.planned} strip_to={@course}/>
        <div class="stack">
          <label>
            "Strip back to"
            <select value={edit @course}>
              // Her choice stays on the list, even if someone else strips the wall meanwhile.
              for choice in reverse 0..max(@wall.top(), @course + 1) {
                <option value="{choice}">{wording.level_name(choice)}</option>
              }
            </select>
          </label>
          <p class="losses" role="status">{wording.forecast(@wall, @wall.stripped_to(@course))}</p>
        </div>
      </div>
      <Field label="Reason" name="reason" list="usual-reasons" required autocomplete="off"/>
      <datalist id="usual-reasons">
        for reason in usual_reasons { <option value={reason}></option> }
      </datalist>
      <p class="muted">"Everyone on the course will see your stamp, and it can't be undone."</p>
      <footer>
        <button type="button" on.click={on.close()}>"Cancel"</button>
        <button class="danger"><Icon name={icons.stamp}/>"Stamp the order"</button>
      </footer>
    </form>
  </dialog.Dialog>
}

// That's back to where the wall is level, or if it's level now, one course down.
fn likeliest_course(wall: Wall) -> Height {
  if wall.is_level() { max(0, wall.top() - 1) } else { wall.score() }
}
