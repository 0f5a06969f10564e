// The stamp that a strip leaves on a sheet.
import ../../src/board { Stamp }
import ./typed { Signed, Typed }
import ./wording

pub view RubberStamp(stamp: Stamp) {
  <div class="stamp">
    <strong>"Stripped to {wording.level_name(stamp.course)}"</strong>
    <p><Typed text={stamp.reason}/></p>
    <small><Signed author={stamp.author} at={stamp.at}/></small>
  </div>
}
