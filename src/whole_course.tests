// Recording a whole course in one go.
import tasks
import server/scenarios { anonymous }
import ../share/wall { Part, Wall }
import ./account { joined }
import ./crews { set_out }
import ./history
import ./main { play }
import ./people { crew_member }
import ./walls {
  Site, build, lay_on, lay_whole, open_site, order_correction, order_strip, survey, wall_of,
}

// Ann has recorded what stands, part by part.
fn site_at(near: Int, hearting: Int, far: Int) -> Site {
  site = open_site()
  build(site.ann, site.gate, Wall { near, hearting, far })
  site
}

fn heights(site: Site) -> List<Int> {
  wall = wall_of(site.ida, site.gate)
  Part.all.map(part => Int(wall.height(part)))
}

fn entries(site: Site) -> List<history.Entry> { site.ida.send(Server.history.entries(site.gate)) }

// The lines from this number on, oldest first.
fn lines_from(site: Site, first: Int) -> List<Text> {
  entries(site).reversed()[first - 1..].map(entry => match entry.event {
    :laid(part, course) => Text("{entry.author}: {part.name} {course}")
    else => Text("lowered")
  })
}

test "the sheet reads as if the missing parts had been recorded one by one" with scenarios {
  set_time_limit(2m)
  wall = Wall { near: each(1, 2, 3), hearting: each(1, 2), far: each(1, 2) }
  play(() => {
    Site { ida, ann, gate, .. } = open_site()
    beck = set_out(ida, "Beck")
    cy = crew_member("cy", beck)
    build(ann, gate, wall)
    build(cy, beck, wall)
    course = wall.score() + 1
    expect lay_whole(ann, survey(ann, gate), course)
    for part in [Part.near, Part.far, Part.hearting] {
      _ = lay_on(cy, survey(cy, beck), part, course)
    }

    [whole, one_by_one] = [gate, beck].map(id => {
      ida.send(Server.history.entries(id)).map(it => (it.number, it.before, copy it.event))
    }) else panic("there are two crews")

    expect whole == one_by_one
  })
}

test "a course that's up on all three parts counts once, and nothing above it rises"
    with scenarios {
  play(() => {
    site = site_at(3, 2, 2)
    before = entries(site)
    for course in 1..=2 {
      expect not lay_whole(site.bo, survey(site.bo, site.gate), course)
    }

    expect entries(site) == before
  })
}

test "a whole course above the plan, or above a gap, is refused in full" with scenarios {
  play(() => {
    site = site_at(3, 2, 3)
    seen = survey(site.ann, site.gate)
    expect lay_whole(site.ann, seen, 4) fails e
      and e.message == "Course 3 of the hearting has to be recorded first."
    expect heights(site) == [3, 2, 3] and entries(site).size == 8

    build(site.ann, site.gate, Wall { near: 8, hearting: 8, far: 8 })
    expect lay_whole(site.ann, seen, 9) fails e
      and e.message == "This wall is only planned up to course 8."
    expect heights(site) == [8, 8, 8] and entries(site).size == 24
  })
}

test "only its own crew records a whole course, and the refusal tells an outsider nothing"
    with scenarios {
  play(() => {
    site = site_at(1, 1, 1)
    seen = survey(site.ann, site.gate)
    nowhere = walls.Survey { ..seen, crew_id: "none" }
    for outsider in [crew_member("cy", set_out(site.ida, "Beck")), copy site.ida, joined("di")] {
      for course in [1, 2, 9] {
        for target in [copy seen, copy nowhere] {
          expect lay_whole(outsider, target, course) fails e
            and e.kind is :forbidden
            and e.message == "You can only record courses on your own crew's wall."
        }
      }
    }

    expect lay_whole(anonymous(), seen, 2) fails e and e.kind is :signed_out
    expect heights(site) == [1, 1, 1] and entries(site).size == 3
  })
}

// ## When things cross, or the server fails

test "a late whole course doesn't put back what has been stripped" with scenarios {
  play(() => {
    site = site_at(3, 2, 2)
    seen = survey(site.bo, site.gate)
    order_strip(site.ida, site.gate, 2)
    expect lay_whole(site.bo, seen, 3) fails e and e.message.contains("has just been stripped")
    expect not lay_whole(site.bo, seen, 2) and heights(site) == [2, 2, 2]

    expect lay_whole(site.bo, survey(site.bo, site.gate), 3)
    expect lines_from(site, 9) == ["bo: near 3", "bo: far 3", "bo: hearting 3"]
  })
}

test "a late whole course doesn't put back what has been corrected away" with scenarios {
  (part, had_it_then) = (each(Part.all), each(true, false))
  play(() => {
    site = site_at(1, 1, 1)
    earlier = survey(site.bo, site.gate)
    _ = lay_on(site.ann, earlier, part, 2)
    seen = if had_it_then { survey(site.bo, site.gate) } else { earlier }
    order_correction(site.ida, site.gate, part, 1)
    expect lay_whole(site.bo, seen, 2) fails e
      and e.message
        == "Not recorded: the {part.noun} has just been corrected. Look at it again first."
    expect heights(site) == [1, 1, 1] and entries(site).size == 5

    expect lay_whole(site.bo, survey(site.bo, site.gate), 2) and heights(site) == [2, 2, 2]
  })
}

test "a correction of a part that still has the course doesn't hold up the rest" with scenarios {
  play(() => {
    site = site_at(6, 4, 4)
    seen = survey(site.bo, site.gate)
    order_correction(site.ida, site.gate, :near, 5)
    expect lay_whole(site.bo, seen, 5) and heights(site) == [5, 5, 5]
    expect lines_from(site, 16) == ["bo: far 5", "bo: hearting 5"]
  })
}

test "of two people who report a whole course at once, one signs all three lines" with scenarios {
  play(() => {
    site = site_at(2, 2, 2)
    seen = survey(site.ann, site.gate)
    var counted = List<Bool>()
    simulate(only: [], () => {
      counted = tasks.map([copy site.ann, copy site.bo], trainee => lay_whole(trainee, seen, 3))
    })

    expect counted[0] != counted[1]
    signer = if counted[0] { "ann" } else { "bo" }
    expect lines_from(site, 7) == ["{signer}: near 3", "{signer}: far 3", "{signer}: hearting 3"]
  })
}

test "a part that crosses a whole course gets one line" with scenarios {
  play(() => {
    site = open_site()
    seen = survey(site.ann, site.gate)
    var done = (false, walls.Receipt.counted)
    simulate(only: [], () => {
      done = tasks.all(() => lay_whole(site.ann, seen, 1), () => lay_on(site.bo, seen, :far, 1))
    })

    if done == (true, :counted) {
      expect lines_from(site, 1) == ["bo: far 1", "ann: near 1", "ann: hearting 1"]
    } else {
      expect done == (true, :already_counted("ann"))
      expect lines_from(site, 1) == ["ann: near 1", "ann: far 1", "ann: hearting 1"]
    }
  })
}

test "whatever fails, a whole course is saved in full or not at all, and a confirmed one isn't lost"
    with scenarios {
  set_time_limit(2m)
  play(() => {
    site = site_at(2, 2, 2)
    (seen, same_call) = (survey(site.ann, site.gate), site.ann.with_header("idempotency-key", "k1"))
    var is_confirmed = false
    simulate(() => { is_confirmed = not (lay_whole(same_call, seen, 3) fails _) })

    saved = (heights(site), entries(site).size)
    expect saved == ([3, 3, 3], 9) or (saved == ([2, 2, 2], 6) and not is_confirmed)
    expect lay_whole(same_call, seen, 3)
    expect lines_from(site, 7) == ["ann: near 3", "ann: far 3", "ann: hearting 3"]
  })
}
