// Recording a whole course in one go.
import tasks
import test_tabs { BrowserTab, css }
import server/scenarios { anonymous, becomes_true, kill, start, wait }
import ../share/author { Author }
import ../share/reports { Survey }
import ../share/wall { Part, Wall }
import ./account { joined }
import ./history
import ./main { play }
import ./scenes {
  Site, build, column, crew_member, flag, lay_on, lay_whole, open_sheet, open_site,
  order_correction, order_strip, record_on, says, set_out, site_at, survey, wall_of,
}
import ./walls

fn heights(site: Site) -> List<Int> {
  wall = wall_of(site.ida, site.gate)
  Part.all.map(part => Int(wall.height(part)))
}

// The lines from this number on, oldest first.
fn lines_from(site: Site, first: Int) -> List<Text> {
  site.entries().reversed()[first - 1..].map(entry => match entry.event {
    :laid(part, course) => Text("{entry.author.in_words()}: {part.name} {course}")
    else => Text("lowered")
  })
}

test "the sheet reads as if the missing parts had been recorded one by one" with scenarios {
  set_time_limit(2m)
  wall = Wall { near: each(1, 2, 3), hearting: each(1, 2), far: each(1, 2) }
  play(() => {
    Site { ida, ann, gate, .. } = open_site()
    beck = set_out(ida, "Beck")
    cy = crew_member("cy", beck)
    build(ann, gate, wall)
    build(cy, beck, wall)
    course = wall.score() + 1
    expect lay_whole(ann, survey(ann, gate), course)
    for part in [Part.near, Part.far, Part.hearting] {
      _ = lay_on(cy, survey(cy, beck), part, course)
    }

    [whole, one_by_one] = [gate, beck].map(id => {
      ida.send(Server.history.entries(id)).map(it => (it.number, it.before, copy it.event))
    }) else panic("there are two crews")

    expect whole == one_by_one
  })
}

test "a course that's up on all three parts counts once, and nothing above it rises"
    with scenarios {
  play(() => {
    site = site_at(3, 2, 2)
    before = site.entries()
    for course in 1..=2 {
      expect not lay_whole(site.bo, survey(site.bo, site.gate), course)
    }

    expect site.entries() == before
  })
}

test "a whole course above the plan, or above a gap, is refused in full" with scenarios {
  play(() => {
    site = site_at(3, 2, 3)
    seen = survey(site.ann, site.gate)
    expect lay_whole(site.ann, seen, 4) fails e
      and e.message == "Course 3 of the hearting has to be recorded first."
    expect heights(site) == [3, 2, 3] and site.entries().size == 8

    build(site.ann, site.gate, Wall { near: 8, hearting: 8, far: 8 })
    expect lay_whole(site.ann, seen, 9) fails e
      and e.message == "This wall is only planned up to course 8."
    expect heights(site) == [8, 8, 8] and site.entries().size == 24
  })
}

test "only its own crew records a whole course, and the refusal tells an outsider nothing"
    with scenarios {
  play(() => {
    site = site_at(1, 1, 1)
    seen = survey(site.ann, site.gate)
    nowhere = Survey { ..seen, crew_id: "none" }
    for outsider in [crew_member("cy", set_out(site.ida, "Beck")), copy site.ida, joined("di")] {
      for course in [1, 2, 9] {
        for target in [copy seen, copy nowhere] {
          expect lay_whole(outsider, target, course) fails e
            and e.kind is :forbidden
            and e.message == "You can only record courses on your own crew's wall."
        }
      }
    }

    expect lay_whole(anonymous(), seen, 2) fails e and e.kind is :signed_out
    expect heights(site) == [1, 1, 1] and site.entries().size == 3
  })
}

// ## When things cross, or the server fails

test "a late whole course doesn't put back what has been stripped" with scenarios {
  play(() => {
    site = site_at(3, 2, 2)
    seen = survey(site.bo, site.gate)
    order_strip(site.ida, site.gate, 2)
    expect lay_whole(site.bo, seen, 3) fails e and e.message.contains("has just been stripped")
    expect not lay_whole(site.bo, seen, 2) and heights(site) == [2, 2, 2]

    expect lay_whole(site.bo, survey(site.bo, site.gate), 3)
    expect lines_from(site, 9) == ["bo: near 3", "bo: far 3", "bo: hearting 3"]
  })
}

test "a late whole course doesn't put back what has been corrected away" with scenarios {
  (part, had_it_then) = (each(Part.all), each(true, false))
  play(() => {
    site = site_at(1, 1, 1)
    earlier = survey(site.bo, site.gate)
    _ = lay_on(site.ann, earlier, part, 2)
    seen = if had_it_then { survey(site.bo, site.gate) } else { earlier }
    order_correction(site.ida, site.gate, part, 1)
    expect lay_whole(site.bo, seen, 2) fails e
      and e.message
        == "Not recorded: the {part.noun} has just been corrected. Look at it again first."
    expect heights(site) == [1, 1, 1] and site.entries().size == 5

    expect lay_whole(site.bo, survey(site.bo, site.gate), 2) and heights(site) == [2, 2, 2]
  })
}

test "a correction of a part that still has the course doesn't hold up the rest" with scenarios {
  play(() => {
    site = site_at(6, 4, 4)
    seen = survey(site.bo, site.gate)
    order_correction(site.ida, site.gate, :near, 5)
    expect lay_whole(site.bo, seen, 5) and heights(site) == [5, 5, 5]
    expect lines_from(site, 16) == ["bo: far 5", "bo: hearting 5"]
  })
}

test "of two people who report a whole course at once, one signs all three lines" with scenarios {
  play(() => {
    site = site_at(2, 2, 2)
    seen = survey(site.ann, site.gate)
    var counted = List<Bool>()
    simulate(only: [], () => {
      counted = tasks.map([copy site.ann, copy site.bo], trainee => lay_whole(trainee, seen, 3))
    })

    expect counted[0] != counted[1]
    signer = if counted[0] { "ann" } else { "bo" }
    expect lines_from(site, 7) == ["{signer}: near 3", "{signer}: far 3", "{signer}: hearting 3"]
  })
}

test "a part that crosses a whole course gets one line" with scenarios {
  play(() => {
    site = open_site()
    seen = survey(site.ann, site.gate)
    var done = (false, walls.Receipt.counted)
    simulate(only: [], () => {
      done = tasks.all(() => lay_whole(site.ann, seen, 1), () => lay_on(site.bo, seen, :far, 1))
    })

    if done == (true, :counted) {
      expect lines_from(site, 1) == ["bo: far 1", "ann: near 1", "ann: hearting 1"]
    } else {
      expect done == (true, :already_counted(Author { name: "ann" }))
      expect lines_from(site, 1) == ["ann: near 1", "ann: far 1", "ann: hearting 1"]
    }
  })
}

test "whatever fails, a whole course is saved in full or not at all, and a confirmed one isn't lost"
    with scenarios {
  set_time_limit(2m)
  play(() => {
    site = site_at(2, 2, 2)
    (seen, same_call) = (survey(site.ann, site.gate), site.ann.with_header("idempotency-key", "k1"))
    var is_confirmed = false
    simulate(() => { is_confirmed = not (lay_whole(same_call, seen, 3) fails _) })

    saved = (heights(site), site.entries().size)
    expect saved == ([3, 3, 3], 9) or (saved == ([2, 2, 2], 6) and not is_confirmed)
    expect lay_whole(same_call, seen, 3)
    expect lines_from(site, 7) == ["ann: near 3", "ann: far 3", "ann: hearting 3"]
  })
}

// ## Through the page

fn whole_buttons(tab: BrowserTab) -> List<Text> { tab.texts(css(".whole-course")) }

test "one press records a course on all three parts, with a line each" with scenarios, test_tabs {
  play(() => {
    site = open_site()
    board = crew_member("cy", set_out(site.ida, "Beck")).open_tab("/")
    tab = open_sheet(site.ann, site.gate)
    tab.click("Record all of course 1")
    expect tab.is_visible("Is course 1 up on the near face, the far face and the hearting?")
    tab.click("Not yet")
    expect heights(site) == [0, 0, 0] and site.entries().is_empty()

    record_on(tab, "all of course 1")
    expect tab.is_visible("Course 1 is recorded.")
    wait(2s)
    for part in Part.all { expect column(board, "{part.name}") == ["1", "0"] }
    saved = site.entries()
    expect saved.all(entry => entry.at == saved[0].at)

    for is_restarted in [false, true] {
      if is_restarted {
        kill()
        start([])
        tab.reload()
      }

      expect column(tab, "line") == ["3", "2", "1"] and column(tab, "score") == ["1", "0", "0"]
      expect column(tab, "entry")
        == ["Hearting, course 1 Flag", "Far face, course 1 Flag", "Near face, course 1 Flag"]
      expect column(tab, "signed") == List.filled(3, Text("ann Mar 1, 2027, 9:00 AM"))
      expect whole_buttons(tab) == ["Record all of course 2"] and site.entries() == saved
    }
  })
}

test "the question names the two parts that lack the course" with scenarios, test_tabs {
  play(() => {
    site = site_at(6, 4, 4)
    tab = open_sheet(site.bo, site.gate)
    tab.click("Record all of course 5")
    expect tab.is_visible("Is course 5 up on the far face and the hearting?")
    tab.click("Yes, record it")
    expect lines_from(site, 15) == ["bo: far 5", "bo: hearting 5"] and heights(site) == [6, 5, 5]
  })
}

test "the question names the one part that lacks the course" with scenarios, test_tabs {
  play(() => {
    site = site_at(6, 2, 4)
    tab = open_sheet(site.bo, site.gate)
    tab.click("Record all of course 3")
    expect tab.is_visible("Is course 3 up on the hearting?")
    tab.click("Yes, record it")
    expect lines_from(site, 13) == ["bo: hearting 3"] and heights(site) == [6, 3, 4]
    expect tab.texts(css(".score")) == ["3 of 8"]
  })
}

test "the question says who last recorded the course below" with scenarios, test_tabs {
  play(() => {
    site = site_at(1, 1, 0)
    wait(1h)
    build(site.bo, site.gate, Wall { far: 1 })
    wait(5m)
    build(site.ann, site.gate, Wall { near: 2 })
    tab = open_sheet(site.ann, site.gate)
    tab.click("Record all of course 2")
    expect tab.is_visible(
      "bo recorded the course below it 5 minutes ago. Course 2 brings your score to 2. Only an instructor can take it off again."
    )
  })
}

// Course 8 finishes the wall, so Bo's button goes while he's being asked.
test "two phones that are asked about the same whole course count it once"
    with scenarios, test_tabs {
  course = each(3, 8)
  play(() => {
    site = site_at(course - 1, course - 1, course - 1)
    (ann, bo) = (open_sheet(site.ann, site.gate), open_sheet(site.bo, site.gate))
    for tab in [ann, bo] { tab.click("Record all of course {course}") }
    ann.click("Yes, record it")
    wait(5s)
    bo.click("Yes, record it")
    expect bo.is_visible("Course {course} was already recorded. It counts once.")
    expect heights(site) == [course, course, course] and site.entries().size == 3 * course
    expect site.entries().all(entry => entry.author == Author { name: "ann" })
  })
}

test "a part that's recorded while the question is open keeps its lines" with scenarios, test_tabs {
  play(() => {
    site = site_at(2, 2, 2)
    tab = open_sheet(site.ann, site.gate)
    tab.click("Record all of course 3")
    build(site.bo, site.gate, Wall { near: 4 })
    wait(5s)
    tab.click("Yes, record it")
    expect tab.is_visible("Course 3 is recorded.") and heights(site) == [4, 3, 3]
    expect lines_from(site, 7) == ["bo: near 3", "bo: near 4", "ann: far 3", "ann: hearting 3"]
  })
}

test "a trainee is told if the course came down while they were asked, and can give it again"
    with scenarios, test_tabs {
  is_strip = each(true, false)
  play(() => {
    site = site_at(3, 2, 2)
    tab = open_sheet(site.bo, site.gate)
    tab.click("Record all of course 3")
    if is_strip {
      order_strip(site.ida, site.gate, 2)
    } else {
      order_correction(site.ida, site.gate, :near, 2)
    }

    wait(5s)
    tab.click("Yes, record it")
    why = if is_strip {
      "this wall has just been stripped"
    } else {
      "the near face has just been corrected"
    }

    expect says(tab, "Not recorded: {why}.") and heights(site) == [2, 2, 2]

    record_on(tab, "all of course 3")
    expect heights(site) == [3, 3, 3]
  })
}

test "a whole course whose reply is lost is recorded once" with scenarios, test_tabs {
  play(() => {
    site = open_site()
    tab = open_sheet(site.ann, site.gate)
    tab.click("Record all of course 1")
    tab.set_network(:lost_reply(1))
    tab.click("Yes, record it")
    expect becomes_true(20s, () => tab.is_visible("Course 1 is recorded."))
    expect heights(site) == [1, 1, 1] and site.entries().size == 3
  })
}

test "the button is only for the crew, and goes once the wall is finished"
    with scenarios, test_tabs {
  play(() => {
    site = site_at(8, 7, 8)
    for other in [crew_member("cy", set_out(site.ida, "Beck")), copy site.ida] {
      visitor = open_sheet(other, site.gate)
      expect column(visitor, "line").size == 23 and whole_buttons(visitor).is_empty()
    }

    tab = open_sheet(site.ann, site.gate)
    record_on(tab, "all of course 8")
    expect tab.is_visible("Course 8 is recorded.") and lines_from(site, 24) == ["ann: hearting 8"]
    expect tab.is_visible("Finished") and whole_buttons(tab).is_empty()
  })
}

test "each line of a whole course is flagged by itself" with scenarios, test_tabs {
  play(() => {
    site = open_site()
    _ = lay_whole(site.ann, survey(site.ann, site.gate), 1)
    expect flag(site.bo, site.gate, 2) == :flagged
    tab = site.ida.open_tab("/")
    expect tab.texts(css(".flagged p")) == ["Flagged: far face, course 1"]
    tab.click("Gate")
    expect tab.texts(css("tr:has(button) .cell-line")) == ["2"]
    expect tab.texts(css(".history button")) == ["Make a correction", "It stands"]
  })
}
