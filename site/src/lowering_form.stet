// What the forms for a strip and a correction share.
import ../../share/wall { Height }
import ../../src/sheets { Sheet }
import ./lowering { Lowering }
import ./section { Section }
import ./wording

// Shows what would come down, beside the lists that she chooses it from.
pub view Preview(sheet: Sheet, lowering: Lowering, children: view()) {
  live wall = sheet.survey.wall

  <div class="preview">
    <Section wall={@wall} planned={sheet.job.planned} lowering={lowering}/>
    <div class="stack">
      children()
      <p class="losses" role="status">{wording.forecast(@wall, lowering.leaves(@wall))}</p>
    </div>
  </div>
}

// The heights to choose from. Her choice stays on the list, even if someone else lowers the wall
// meanwhile.
pub view HeightOptions(below: Height, chosen: Height) {
  for choice in reverse 0..max(below, chosen + 1) {
    <option value="{choice}">{wording.level_name(choice)}</option>
  }
}
