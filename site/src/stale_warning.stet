// The warning at the top of a printout, while the page is out of touch with the server.
import notices

// A save that's waiting holds up the screen's queries too.
live has_notice = notices.all.any(it => it.kind is :out_of_date | :saved_but_out_of_date | :waiting)

// Stet gives no sign that a dismissed notice's outage has ended, or that another has followed
// closely. So after a notice the page checks for itself, until this many checks in a row have
// passed.
const checks_after_outage = 15

var checks_left = 0

task hear_notices {
  run while @has_notice

  note_out_of_touch()
}

fn note_out_of_touch() { @checks_left = checks_after_outage }

pub fn note_caught_up() {
  if not @has_notice and @checks_left > 0 { @checks_left -= 1 }
}

// `on.check` asks the server for what's `shown`, and calls `note_caught_up` if it's the same. That
// the server answers isn't enough, since the screen's own queries may still be behind.
pub view StaleWarning<T: Copy + Owned + Equal>(shown: T, on.check) {
  task keep_checking {
    run while not @has_notice
    restart on shown

    while @checks_left > 0 {
      await on.check() catch _ { note_out_of_touch() }
      await sleep(2s)
    }
  }

  if @checks_left == checks_after_outage {
    <p class="stale-warning">"Not up to date: the server couldn't be reached."</p>
  }
}
