import server/scenarios
import ./account { joined, signed_in }
import ./board
import ./main { play }

test "each sample sheet is in order, and ends before now" {
  now = Moment.epoch() + 24h
  for story in stories {
    times = lines_of(story, now).map(line => line.at)
    expect times == times.sorted() and times.all(at => at < now)
  }
}

test "only an instructor loads the sample crews, and only on an empty board" with scenarios {
  play(() => {
    ida = signed_in("ida")
    expect joined("ann").send(Server.sample.load()) fails e and e.kind is :forbidden
    ida.send(Server.sample.load())
    expect ida.send(Server.sample.load()) fails e
      and e.message == "The sample crews can only go on an empty board."

    rows = ida.send(Server.board.standings()) else []
    expect rows.map(row => row.wall.score()) == [7, 6, 5, 5, 3] and rows.all(row => row.is_sample)
  })
}
