// The warning at the top of a printout, while the page is out of touch with the server.
import calls { CallError }
import notices

// A save that's waiting holds up the screen's queries too.
live has_notice = notices.all.any(it => it.kind is :out_of_date | :saved_but_out_of_date | :waiting)

// The warning shows from a notice or a failed check until the first check that passes.
var is_out_of_touch = false

// Stet gives no sign that a dismissed notice's outage has ended, or that another has followed
// closely. So the page goes on checking, with no warning, until this many have passed since the
// last notice or failure.
const checks_after_outage = 15

var checks_left = 0

task hear_notices {
  run while @has_notice

  note_out_of_touch()
}

fn note_out_of_touch() {
  @is_out_of_touch = true
  @checks_left = checks_after_outage
}

fn note_caught_up() {
  if @has_notice or @checks_left == 0 { return }
  @is_out_of_touch = false
  @checks_left -= 1
}

// `ask_again` makes the queries that gave `shown`. A check only passes if the two are the same,
// since the screen may still be behind once the server answers.
pub view StaleWarning<T: Copy + Owned + Equal>(
  shown: T,
  ask_again: later fn() -> T fails CallError,
) {
  live on_screen = shown

  <Checks shown={shown} on.check={if await ask_again() == @on_screen { note_caught_up() }}/>
  if @is_out_of_touch {
    <p class="stale-warning">"Not up to date: the server couldn't be reached."</p>
  }
}

// Checks 2 seconds after the last check, and whenever the screen changes. It calls a handler, so
// a check that's under way is left to finish.
view Checks<T: Copy + Owned + Equal>(shown: T, on.check) {
  task keep_checking {
    run while not @has_notice
    restart on shown

    while @checks_left > 0 {
      await on.check() catch _ { note_out_of_touch() }
      await sleep(2s)
    }
  }
}
