// The scoreboard.
import ../../src/board
import ./layout { Shell }

view BoardScreen() at "/" in Shell {
  live standings = await Server.board.standings()

  <h1>"Site return"</h1>
  if @standings.is_empty() { <p class="empty">"No crews have been set out yet."</p> }
  <ul class="list">
    for standing in @standings { <li>{standing.job.name}</li> }
  </ul>
}
