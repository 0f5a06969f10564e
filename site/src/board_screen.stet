// The scoreboard.
import ../../src/board
import ./layout { Shell }
import ./section { Section }

view BoardScreen() at "/" in Shell {
  live standings = await Server.board.standings()

  if @standings is some(standings) { <SiteReturn standings={standings}/> } else { <Waiting/> }
}

view Waiting() {
  <div class="empty">
    <h1>"You're not on a crew yet"</h1>
    <p>
      "Tell your instructor that you've signed in. The board will appear here once you're on a crew."
    </p>
  </div>
}

view SiteReturn(standings: List<board.Standing>) {
  <h1>"Site return"</h1>
  if standings.is_empty() { <p class="empty">"No crews have been set out yet."</p> }
  <ul class="list">
    for standing in standings {
      <li><Section wall={standing.wall} planned={standing.job.planned}/>{standing.job.name}</li>
    }
  </ul>
}
