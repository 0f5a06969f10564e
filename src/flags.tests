import calls { Seen }
import tasks
import server/scenarios { TestClient, anonymous }
import ../share/wall { Wall }
import ./corrections { BusySite, as_built, open_busy_site }
import ./main { play }
import ./walls { build, order_correction, order_strip, survey, wall_of }
import ./walls
import ./crews

pub fn flag(trainee: TestClient, crew_id: Str, line: Int) -> FlagReceipt {
  trainee.send(Server.flags.raise(crew_id, line))
}

fn open_lines(site: BusySite) -> List<Int> { site.gate_row().flagged.map(it => it.line) }

test "only its own crew flags a course, and the refusal tells an outsider nothing" with scenarios {
  play(() => {
    site = open_busy_site()
    before = site.gate_entries()
    for outsider in [copy site.cy, copy site.ida, copy site.di] {
      for (crew_id, line) in [(copy site.gate, 15), (copy site.gate, 99), (Text("none"), 15)] {
        expect flag(outsider, crew_id, line) fails e
          and e.kind is :forbidden
          and e.message == "You can only flag courses on your own crew's wall."
      }
    }

    expect flag(anonymous(), site.gate, 15) fails e and e.kind is :signed_out
    for line in [Int.min_value(), 0, 16, Int.max_value()] {
      expect flag(site.bo, site.gate, line) fails e and e.kind is :invalid
    }

    expect site.gate_entries() == before and open_lines(site).is_empty()
  })
}

test "a struck-out line can't be flagged or answered for, even once its course is laid again"
    with scenarios {
  play(() => {
    site = open_busy_site()
    BusySite { ida, ann, bo, gate, .. } = copy site
    if each(true, false) { expect flag(bo, gate, 15) == :flagged }
    if each(true, false) { order_correction(ida, gate, :far, 3) } else { order_strip(ida, gate, 3) }
    build(ann, gate, as_built)
    for line in [15, 16] {
      expect flag(bo, gate, line) fails e
        and e.message == "Not flagged: line {line} isn't a course that's still standing."
      expect ida.send(Server.flags.let_stand(gate, line)) fails e and e.kind is :invalid
    }

    expect open_lines(site).is_empty() and site.gate_entries()[0].flag is none
    site.file_gate()
    expect flag(bo, gate, 1) fails e and e.kind is :forbidden
  })
}

test "only an instructor answers a flag, once, and nothing reopens it" with scenarios {
  play(() => {
    site = open_busy_site()
    BusySite { ida, jo, ann, bo, gate, .. } = copy site
    answer = Server.flags.let_stand(gate, 15)
    expect ida.send(answer) fails e and e.message == "Line 15 isn't flagged."
    expect flag(bo, gate, 15) == :flagged and flag(ann, gate, 15) == :already_flagged("bo")
    expect ann.send(answer) fails e and e.kind is :forbidden
    expect open_lines(site) == [15]

    ida.send(answer)
    answered = site.gate_entries()
    expect jo.send(answer) fails e and e.message == "That flag has already been answered."
    expect flag(ann, gate, 15) == :already_flagged("bo")
    expect open_lines(site).is_empty() and site.gate_entries() == answered
  })
}

test "a flag or an answer holds up no report and no order" with scenarios {
  play(() => {
    site = open_busy_site()
    BusySite { ida, jo, bo, gate, .. } = copy site
    seen = Seen.of(survey(ida, gate))
    for line in [15, 1] { _ = flag(bo, gate, line) }
    jo.send(Server.flags.let_stand(gate, 1))
    ida.send(
      each(Server.walls.correct(seen, :near, 5, "Slip"), Server.walls.strip(seen, 5, "Loose"))
    )
    expect wall_of(bo, gate) == Wall { near: 5, hearting: 5, far: 4 } and open_lines(site) == [15]
    build(bo, gate, Wall { far: 6 })
    expect open_lines(site) == [15]
  })
}

// ## When things cross, or the server fails

test "of two people who flag a line at once, one is told of the other" with scenarios {
  play(() => {
    BusySite { ann, bo, gate, .. } = open_busy_site()
    var receipts = List<FlagReceipt>()
    simulate(only: [], () => {
      receipts = tasks.map([copy ann, copy bo], trainee => flag(trainee, gate, 15))
    })

    expect receipts is [:flagged, :already_flagged("ann")] | [:already_flagged("bo"), :flagged]
  })
}

test "of a flag and a filing that cross, the second is refused" with scenarios {
  play(() => {
    site = open_busy_site()
    filing = Server.crews.file(Seen.of(site.ida.send(Server.crews.list())[0]))
    var is_flagged = false, is_filed = false
    simulate(only: [], () => {
      (is_flagged, is_filed) = tasks.all(
        () => not (flag(site.bo, site.gate, 15) fails _),
        () => not (site.ida.send(filing) fails _),
      )
    })

    expect is_flagged != is_filed and (site.gate_entries()[0].flag is not none) == is_flagged
  })
}

test "a flag that crosses a correction is kept or refused, and isn't left open" with scenarios {
  play(() => {
    site = open_busy_site()
    order = Server.walls.correct(Seen.of(survey(site.ida, site.gate)), :far, 3, "Slip")
    var is_flagged = false
    simulate(only: [], () => {
      (is_flagged, _) =
        tasks.all(() => not (flag(site.bo, site.gate, 15) fails _), () => site.ida.send(order))
    })

    expect open_lines(site).is_empty() and (site.gate_entries()[1].flag is not none) == is_flagged
  })
}

test "whatever fails, a confirmed flag isn't lost" with scenarios {
  play(() => {
    site = open_busy_site()
    same_call = site.bo.with_header("idempotency-key", "k1")
    var is_confirmed = false
    simulate(() => { is_confirmed = not (flag(same_call, site.gate, 15) fails _) })

    if is_confirmed { expect open_lines(site) == [15] }
    expect flag(same_call, site.gate, 15) == :flagged and open_lines(site) == [15]
  })
}
