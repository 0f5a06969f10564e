// An instructor's rubber stamp.
import ../../src/board { Stamp }
import ./wording

pub view StampMark(stamp: Stamp) {
  <div class="stamp">
    <strong>"Stripped to {wording.level_name(stamp.course)}"</strong>
    <p>{stamp.reason}</p>
    <small>"{stamp.author}, {wording.when(stamp.at)}"</small>
  </div>
}
