import calls { Edit, Seen }
import tasks
import test_tabs { BrowserTab, css }
import server/scenarios { TestClient, anonymous, kill, start, wait }
import ../share/wall { Wall }
import ./account
import ./main { play }
import ./people { id_of }
import ./walls
import ./crews
import ./scenes {
  Site, as_built, build, column, file_crew, flag, listing_of, open_british_tab, open_busy_site,
  open_sheet, order_correction, order_strip, record_on, says, sign_correction, site_at, standing_of,
  strikes, survey, wall_of,
}

// The lines that the board lists as flagged.
fn open_lines(viewer: TestClient, crew_id: Str) -> List<Int> {
  standing_of(viewer, crew_id).flagged.map(it => it.line)
}

test "only its own crew flags a course, and the refusal tells an outsider nothing" with scenarios {
  play(() => {
    (site, others) = open_busy_site()
    before = site.entries()
    for outsider in [copy others.cy, copy site.ida, copy others.di] {
      for (crew_id, line) in [(copy site.gate, 15), (copy site.gate, 99), (Text("none"), 15)] {
        expect flag(outsider, crew_id, line) fails e
          and e.kind is :forbidden
          and e.message == "You can only flag courses on your own crew's wall."
      }
    }

    expect flag(anonymous(), site.gate, 15) fails e and e.kind is :signed_out
    for line in [Int.min_value(), 0, 16, Int.max_value()] {
      expect flag(site.bo, site.gate, line) fails e and e.kind is :invalid
    }

    expect site.entries() == before and open_lines(others.cy, site.gate).is_empty()
  })
}

test "a struck-out line can't be flagged or answered for, even once its course is laid again"
    with scenarios {
  play(() => {
    (site, others) = open_busy_site()
    Site { ida, ann, bo, gate } = copy site
    if each(true, false) { expect flag(bo, gate, 15) == :flagged }
    if each(true, false) { order_correction(ida, gate, :far, 3) } else { order_strip(ida, gate, 3) }
    build(ann, gate, as_built)
    for line in [15, 16] {
      expect flag(bo, gate, line) fails e
        and e.message == "Not flagged: line {line} isn't a course that's still standing."
      expect ida.send(Server.flags.let_stand(gate, line)) fails e and e.kind is :invalid
    }

    expect open_lines(others.cy, gate).is_empty() and site.entries()[0].flag is none
    file_crew(ida, gate)
    expect flag(bo, gate, 1) fails e and e.kind is :forbidden
  })
}

test "only an instructor answers a flag, once, and nothing reopens it" with scenarios {
  play(() => {
    (site, others) = open_busy_site()
    Site { ida, ann, bo, gate } = copy site
    answer = Server.flags.let_stand(gate, 15)
    expect ida.send(answer) fails e and e.message == "Line 15 isn't flagged."
    expect flag(bo, gate, 15) == :flagged
      and flag(ann, gate, 15) == :already_flagged(Author { name: "bo" })
    expect ann.send(answer) fails e and e.kind is :forbidden
    expect open_lines(others.cy, gate) == [15]

    ida.send(answer)
    answered = site.entries()
    expect others.jo.send(answer) fails e and e.message == "That flag has already been answered."
    expect flag(ann, gate, 15) == :already_flagged(Author { name: "bo" })
    expect open_lines(others.cy, gate).is_empty() and site.entries() == answered
  })
}

test "a flag or an answer holds up no report and no order" with scenarios {
  play(() => {
    (site, others) = open_busy_site()
    Site { ida, bo, gate, .. } = copy site
    seen = Seen.of(survey(ida, gate))
    for line in [15, 1] { _ = flag(bo, gate, line) }
    others.jo.send(Server.flags.let_stand(gate, 1))
    ida.send(
      each(Server.walls.correct(seen, :near, 5, "Slip"), Server.walls.strip(seen, 5, "Loose"))
    )
    expect wall_of(bo, gate) == Wall { near: 5, hearting: 5, far: 4 }
      and open_lines(others.cy, gate) == [15]
    build(bo, gate, Wall { far: 6 })
    expect open_lines(others.cy, gate) == [15]
  })
}

// ## When things cross, or the server fails

fn has_open_flag(site: Site) -> Bool { open_lines(site.ida, site.gate) == [1] }

fn is_first_line_flagged(site: Site) -> Bool { site.entries().last()?.flag is not none }

test "of two people who flag a line at once, one is told of the other" with scenarios {
  play(() => {
    Site { ann, bo, gate, .. } = site_at(0, 0, 1)
    var receipts = List<FlagReceipt>()
    simulate(only: [], () => {
      receipts = tasks.map([copy ann, copy bo], trainee => flag(trainee, gate, 1))
    })

    expect receipts is [:flagged, :already_flagged(Author { name: "ann", present_name: none })]
      | [:already_flagged(Author { name: "bo", present_name: none }), :flagged]
  })
}

test "of a flag and a filing that cross, the second is refused" with scenarios {
  play(() => {
    site = site_at(0, 0, 1)
    filing = Server.crews.file(Seen.of(listing_of(site.ida, site.gate)))
    var is_flagged = false, is_filed = false
    simulate(only: [], () => {
      (is_flagged, is_filed) = tasks.all(
        () => not (flag(site.bo, site.gate, 1) fails _),
        () => not (site.ida.send(filing) fails _),
      )
    })

    expect is_flagged != is_filed and is_first_line_flagged(site) == is_flagged
  })
}

test "a flag that crosses a correction is kept or refused, and isn't left open" with scenarios {
  play(() => {
    site = site_at(0, 0, 1)
    order = Server.walls.correct(Seen.of(survey(site.ida, site.gate)), :far, 0, "Slip")
    var is_flagged = false
    simulate(only: [], () => {
      (is_flagged, _) =
        tasks.all(() => not (flag(site.bo, site.gate, 1) fails _), () => site.ida.send(order))
    })

    expect not has_open_flag(site) and is_first_line_flagged(site) == is_flagged
  })
}

test "whatever fails, a confirmed flag isn't lost" with scenarios {
  play(() => {
    site = site_at(0, 0, 1)
    same_call = site.bo.with_header("idempotency-key", "k1")
    var is_confirmed = false
    simulate(() => { is_confirmed = not (flag(same_call, site.gate, 1) fails _) })

    if is_confirmed { expect has_open_flag(site) }
    expect flag(same_call, site.gate, 1) == :flagged and has_open_flag(site)
  })
}

// ## Through the page

fn flag_on(tab: BrowserTab, line: Int) {
  tab.click("Flag line {line}")
  tab.click("Yes, flag it")
  wait(2s)
}

fn listed(board: BrowserTab) -> List<Text> { board.texts(css(".flagged p")) }

test "a stray course is flagged, corrected from its flag, and recorded again"
    with scenarios, test_tabs {
  play(() => {
    (site, others) = open_busy_site()
    (bo, ann) = (open_sheet(site.bo, site.gate), open_sheet(site.ann, site.gate))
    (ida, board) = (open_sheet(site.ida, site.gate), others.cy.open_tab("/"))
    bo.click("Flag line 15")
    expect bo.is_visible("Flag course 4 of the far face as a mistake?")
    bo.click("Cancel")
    expect open_lines(others.cy, site.gate).is_empty()

    ann.click("Flag line 15")
    flag_on(bo, 15)
    expect bo.is_visible("Line 15 is flagged.")
    expect standing_of(others.cy, site.gate).wall == as_built
      and ida.count(css("td.cell-line")) == 15
    expect column(board, "place") == ["=1", "=1"]
    expect listed(board) == ["Flagged: far face, course 4"]
    ann.click("Yes, flag it")
    expect ann.is_visible("bo had already flagged line 15.")

    ida.click("Make a correction: line 15")
    expect (ida.value("Part"), ida.value("Really stands at")) == ("far", "3")
    expect ida.is_visible("Takes off 1 course of the far face. The score drops from 4 to 3.")
    sign_correction(ida)
    wait(2s)
    expect standing_of(others.cy, site.gate).wall == Wall { ..as_built, far: 3 }
    expect column(board, "place") == ["1", "2"]
    expect board.count(css(".stamp, .flagged")) == 0
    expect column(bo, "entry")[..2] == [
      "Far face corrected to course 3 Wrong button",
      "Far face, course 4 corrected at line 16 Flagged by bo, Mar 1, 2027, 9:00 AM",
    ]
    expect strikes(bo) == ["15 corrected at line 16"] and ida.count(css(".history button")) == 0

    record_on(ann, "course 4 of the far face")
    expect column(ann, "line")[0] == "17"
    expect column(ann, "entry")[0] == "Far face, course 4 Flag"
    expect ann.count(css(".flag-button")) == 15
    board.click("Gate")
    expect board.count(css(".flag-note")) == 1 and board.count(css(".history button")) == 0
  })
}

test "a trainee is told if the course came down while their flag was on its way"
    with scenarios, test_tabs {
  play(() => {
    (site, others) = open_busy_site()
    phone = open_sheet(site.bo, site.gate)
    phone.click("Flag line 15")
    phone.set_network(:late_request(5s))
    phone.click("Yes, flag it")
    order_correction(site.ida, site.gate, :far, 3)
    build(site.ann, site.gate, as_built)
    wait(8s)
    expect says(phone, "Not flagged: line 15") and open_lines(others.cy, site.gate).is_empty()
  })
}

test "the question about a flag goes if its course comes down first" with scenarios, test_tabs {
  play(() => {
    site = site_at(1, 1, 1)
    phone = open_british_tab("bo", "/crews/{site.gate}")
    phone.click("Flag line 3")
    order_correction(site.ida, site.gate, :far, 0)
    wait(5s)
    question = "Flag course 1 of the far face as a mistake?"
    expect not phone.is_visible("Yes, flag it")
    expect says(phone, "This page changed before you could answer “{question}”")
    expect strikes(phone) == ["3 corrected at line 4"]
    expect phone.count(css("tr:has(del) :is(.flag-note, button)")) == 0
  })
}

test "flags are listed by line, and close as their courses come down" with scenarios, test_tabs {
  play(() => {
    (site, others) = open_busy_site()
    Site { ida, bo, gate, .. } = copy site
    (phone, board) = (open_sheet(bo, gate), others.cy.open_tab("/"))
    for line in [15, 6, 4] { flag_on(phone, line) }
    (near_4, far_4) = ("Flagged: near face, course 4", "Flagged: far face, course 4")
    expect listed(board) == [near_4, "Flagged: near face, course 6", far_4]

    order_strip(ida, gate, 5)
    wait(2s)
    expect wall_of(bo, gate) == Wall { near: 5, hearting: 5, far: 4 }
    expect listed(board) == [near_4, far_4]

    order_correction(ida, gate, :near, 2)
    wait(2s)
    expect wall_of(bo, gate) == Wall { near: 2, hearting: 5, far: 4 } and listed(board) == [far_4]
    expect column(board, "score") == ["4 of 8", "2 of 8"]
    expect board.texts(css(".stamp strong")) == ["Stripped to course 5"]

    order_strip(ida, gate, 3)
    kill()
    start([])
    for tab in [phone, board] { tab.reload() }
    expect wall_of(bo, gate) == Wall { near: 2, hearting: 3, far: 3 } and listed(board).is_empty()
    expect strikes(phone) == [
      "3 corrected at line 17",
      "4 corrected at line 17",
      "5 corrected at line 17",
      "6 stripped at line 16",
      "10 stripped at line 18",
      "11 stripped at line 18",
      "15 stripped at line 18",
    ]
    expect phone.texts(css("tr:has(.flag-note) .cell-line")) == ["15", "6", "4"]
  })
}

test "a flag fills in its own course, whatever she chose before" with scenarios, test_tabs {
  play(() => {
    (site, others) = open_busy_site()
    _ = flag(site.bo, site.gate, 4)
    tab = open_sheet(site.ida, site.gate)
    tab.click("Make a correction")
    tab.type("Part", "Hearting")
    tab.type("Really stands at", "the ground")
    if each(true, false) { tab.click("Cancel") } else { tab.reload() }
    tab.click("Make a correction: line 4")
    expect (tab.value("Part"), tab.value("Really stands at")) == ("near", "3")

    // A flag that comes while she writes doesn't stop her.
    _ = flag(site.bo, site.gate, 15)
    wait(2s)
    sign_correction(tab)
    expect standing_of(others.cy, site.gate).wall == Wall { ..as_built, near: 3 }
      and open_lines(others.cy, site.gate) == [15]
  })
}

test "a flag outlasts its author's move, and holds up filing until it's answered"
    with scenarios, test_tabs {
  play(() => {
    (site, others) = open_busy_site()
    Site { ida, bo, gate, .. } = copy site
    _ = flag(bo, gate, 15)
    ida.send(Server.people.place(id_of(ida, "bo"), others.beck))
    _ = bo.send(Server.account.rename(Edit.of("bo", "bob")))
    tab = ida.open_tab("/crews")
    tab.click("File Gate")
    tab.click("File it")
    expect says(tab, "Not filed: line 15 of its sheet has an open flag.")
    expect open_lines(others.cy, gate) == [15] and standing_of(others.cy, gate).members == ["ann"]

    wait(1h)
    tab.click("Gate")
    jo = open_sheet(others.jo, gate)
    for asked in [tab, jo] { asked.click("It stands: line 15") }
    jo.set_network(:late_request(5s))
    for asked in [jo, tab] { asked.click("Yes, it stands") }
    wait(8s)
    expect says(jo, "That flag has already been answered.")
    notes: List<Text> = [
      "Flagged by bo (now bob), Mar 1, 2027, 9:00 AM",
      "It stands, said Instructor, Mar 1, 2027, 10:00 AM",
    ]
    expect tab.texts(css(".flag-note small")) == notes and tab.count(css("td.cell-line")) == 15
    expect open_lines(others.cy, gate).is_empty() and tab.count(css(".history button")) == 0

    file_crew(ida, gate)
    wait(2s)
    expect tab.texts(css(".paper button")) == ["Print"]
    expect order_correction(ida, gate, :hearting, 0) fails e and e.kind is :invalid
    ida.send(Server.crews.restore(gate))
    order_correction(ida, gate, :hearting, 0)
    wait(2s)
    expect tab.texts(css(".correction p")) == ["Hearting corrected to the ground"]
    expect tab.texts(css("tr:has(del) .cell-line")) == ["11", "10", "9", "8", "7"]
    expect wall_of(ida, gate) == Wall { ..as_built, hearting: 0 }
    expect tab.texts(css(".flag-note small")) == notes
  })
}
