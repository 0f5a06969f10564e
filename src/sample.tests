import calls { Seen }
import test_tabs
import server/scenarios
import ./account { joined, signed_in }
import ./board
import ./crews
import ./main { play }
import ./scenes { crew_member, set_out }

test "each sample sheet is in order, and ends before now" {
  now = Moment.epoch() + 24h
  for story in stories {
    times = lines_of(story, now).map(line => line.at)
    expect times == times.sorted() and times.all(at => at < now)
  }
}

test "only an instructor loads the sample crews, and only on an empty board" with scenarios {
  play(() => {
    ida = signed_in("ida")
    expect joined("ann").send(Server.sample.load()) fails e and e.kind is :forbidden
    ida.send(Server.sample.load())
    expect ida.send(Server.sample.load()) fails e
      and e.message == "The sample crews can only go on an empty board."

    rows = ida.send(Server.board.standings()) else []
    expect rows.map(row => row.wall.score()) == [7, 6, 5, 5, 3] and rows.all(row => row.is_sample)
  })
}

test "a sample's sheet still says so once someone is on its crew" with scenarios, test_tabs {
  play(() => {
    ida = signed_in("ida")
    ida.send(Server.sample.load())
    hares = copy ida.send(Server.crews.list())[1].id
    expect crew_member("ann", hares).open_tab("/crews/{hares}").is_visible("Sample crew")
  })
}

test "every screen marks the samples and no other crew, whatever has happened to them"
    with scenarios, test_tabs {
  play(() => {
    ida = signed_in("ida")
    ida.send(Server.sample.load())
    (sample, real) = (copy ida.send(Server.crews.list())[0].id, set_out(ida, "Gate"))
    (has_members, is_filed) = (each(false, true), each(false, true))
    if has_members { _ = (crew_member("ann", sample), crew_member("bo", real)) }
    for crew in ida.send(Server.crews.list()) {
      if is_filed and (crew.id == sample or crew.id == real) {
        ida.send(Server.crews.file(Seen.of(crew)))
      }
    }

    paths: List<Text> = ["/", "/crews", "/crews/{sample}", "/crews/{real}"]
    marks = paths.map(path => ida.open_tab(path).screen().split_text("Sample crew").list().size - 1)
    expect marks == [if is_filed { 4 } else { 5 }, 5, 1, 0]
  })
}
