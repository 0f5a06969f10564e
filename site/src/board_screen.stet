// The scoreboard, which is laid out as a printed site return.
import locale
import ../../src/board { Standing }
import ./board_table { BoardTable }
import ./layout { Shell }
import ./print_button { PrintButton }
import ./section { SectionKey }
import ./stale_warning { StaleWarning }
import ../../src/account
import ../../src/sample

view BoardScreen() at "/" in Shell {
  live standings = await Server.board.standings()
  live is_instructor = await Server.account.is_instructor()

  <title>"Site return"</title>
  match @standings {
    some(standings) => <SiteReturn standings={standings} is_instructor={@is_instructor}>
      <BoardWarning shown={@standings}/>
    </SiteReturn>
    none => <Waiting><BoardWarning shown={none}/></Waiting>
  }
}

view BoardWarning(shown: List<Standing>?) {
  <StaleWarning shown={shown} ask_again={() => await Server.board.standings()}/>
}

view Waiting(children: view()) {
  <div class="paper empty">
    children()
    <h1>"You're not on a crew yet"</h1>
    <p>
      "Tell your instructor that you've signed in. The board will appear here once you're on a crew."
    </p>
  </div>
}

view SiteReturn(standings: List<Standing>, is_instructor: Bool, children: view()) {
  <article class="paper">
    children()
    <header>
      <hgroup>
        <p class="caption">"Dry stone walling · Crews in training"</p>
        <h1>"Site return"</h1>
      </hgroup>
      <div class="row screen-only">
        <PrintButton/>
        if standings.first_where(it => it.is_own) is some(own) {
          <a class="button primary" href="/crews/{own.id}">"Record a course"</a>
        }
      </div>
    </header>
    if standings.is_empty() {
      <NoCrews is_instructor={is_instructor}/>
    } else {
      <Totals standings={standings}/>
      <BoardTable standings={standings}/>
    }
    <footer>
      <p>"A course counts only once both faces and the hearting between them are up."</p>
      <SectionKey/>
      <p class="caption signature">"Checked on site by"</p>
    </footer>
  </article>
}

view Totals(standings: List<Standing>) {
  var now = Clock.now()

  // The board may be left on show overnight.
  task keep_date {
    loop {
      await sleep(1m)
      @now = Clock.now()
    }
  }

  <dl class="boxes">
    <div><dt>"Date"</dt><dd>{locale.moment_date(@now)}</dd></div>
    <div>
      <dt>"Counted"</dt>
      <dd>{standings.sum(it => Int(it.wall.score())).with_noun("course", "courses")}</dd>
    </div>
    <div>
      <dt>"Crews level"</dt>
      <dd>"{standings.count(it => it.wall.is_level())} of {standings.size}"</dd>
    </div>
  </dl>
}

view NoCrews(is_instructor: Bool) {
  <div class="empty">
    <p>"There are no crews on the board."</p>
    if is_instructor {
      <div class="row">
        <a class="button primary" href="/crews">"Set out the crews"</a>
        <button on.click={await Server.sample.load()}>"Load sample crews"</button>
      </div>
    }
  </div>
}
