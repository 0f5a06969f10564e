// Correcting one part of a wall.
import calls { Seen }
import tasks
import test_tabs { css }
import server/scenarios { wait }
import ../share/wall { Part, Wall }
import ./board { Standing }
import ./main { play }
import ./scenes {
  Site, as_built, build, column, drawn, file_crew, lay_on, open_british_tab, open_busy_site,
  open_sheet, open_site, order_correction, order_strip, record_on, says, sign_correction,
  standing_of, strikes, survey, wall_of,
}
import ./walls

test "a correction is one line, strikes out just its own courses, and isn't a stamp"
    with scenarios, test_tabs {
  play(() => {
    (site, others) = open_busy_site()
    order_correction(site.ida, site.gate, :far, 3)
    expect standing_of(others.cy, site.gate).stamp is none
    order_strip(site.ida, site.gate, 5)
    order_correction(others.jo, site.gate, :hearting, 0, "Never packed")
    expect standing_of(others.cy, site.gate)
      is Standing { wall: Wall { near: 5, hearting: 0, far: 3 }, .. }
    expect standing_of(others.cy, site.gate).stamp?.course == 5
    expect wall_of(others.cy, others.beck) == Wall { near: 4, hearting: 4, far: 4 }

    tab = open_sheet(others.cy, site.gate)
    expect tab.texts(css(".correction")) == [
      "Hearting corrected to the ground Never packed",
      "Far face corrected to course 3 Wrong button",
    ]
    expect column(tab, "signed")[0] == "jo Mar 1, 2027, 9:00 AM"
    expect tab.texts(css(".stamp strong")) == ["Stripped to course 5", "Stripped to course 5"]
    expect strikes(tab) == [
      "6 stripped at line 17",
      "7 corrected at line 18",
      "8 corrected at line 18",
      "9 corrected at line 18",
      "10 corrected at line 18",
      "11 corrected at line 18",
      "15 corrected at line 16",
    ]
  })
}

test "a correction needs an instructor, a lower height, a reason and a crew on the board"
    with scenarios {
  play(() => {
    (site, _) = open_busy_site()
    Site { ida, ann, gate, .. } = copy site
    before = site.entries()
    expect order_correction(ann, gate, :far, 3) fails e and e.kind is :forbidden
    for course in 4..=5 {
      expect order_correction(ida, gate, :far, course) fails e
        and e.message == "The far face has nothing above course {course}."
    }

    // The first two aren't a Reason, so only a forged call can carry them.
    call = ida.new_call(Server.walls.correct(Seen.of(survey(ida, gate)), :far, 3, "REASON"))
    for (reason, why) in [
      (Text(" "), "Give a reason"),
      ("x".repeat(161), "up to 160 characters"),
      ("\u{200e}", "at least one letter or digit"),
      ("Slip\u{202e}", "hidden characters"),
    ] {
      reply = ida.post("/_calls/walls/correct", call.body.replace("REASON", reason))
      expect reply.status() == 400 and reply.text_at("message").contains(why)
    }

    file_crew(ida, gate)
    expect order_correction(ida, gate, :far, 3) fails e
      and e.message == "That crew's sheet has been filed."
    expect wall_of(ida, gate) == as_built and site.entries() == before
  })
}

// ## When things cross

test "a late report is refused if its own part has been corrected, and not otherwise"
    with scenarios {
  play(() => {
    (Site { ida, bo, gate, .. }, _) = open_busy_site()
    seen = survey(bo, gate)
    order_correction(ida, gate, :far, 3)
    order_correction(ida, gate, :near, 5)
    for (part, course) in [(Part.far, 4), (:far, 5), (:near, 6), (:near, 1)] {
      expect lay_on(bo, seen, part, course) fails e
        and e.message
          == "Not recorded: the {part.noun} has just been corrected. Look at it again first."
    }

    expect lay_on(bo, seen, :hearting, 6) == :counted
    expect wall_of(bo, gate) == Wall { near: 5, hearting: 6, far: 3 }
    expect lay_on(bo, survey(bo, gate), :far, 4) == :counted
  })
}

test "a late order is refused, even if the wall is back at the same heights" with scenarios {
  play(() => {
    (Site { ida, ann, gate, .. }, others) = open_busy_site()
    seen = Seen.of(survey(ida, gate))
    if each(true, false) {
      order_correction(others.jo, gate, :far, 3)
    } else {
      order_strip(others.jo, gate, 3)
    }

    build(ann, gate, as_built)
    for order in [
      Server.walls.correct(seen, :near, 5, "Slip"),
      Server.walls.strip(seen, 2, "Loose"),
    ] {
      expect ida.send(order) fails e and e.message.contains("has changed since you saw it")
    }

    expect wall_of(ann, gate) == as_built
  })
}

test "of a report and two corrections that cross, only the first is carried out" with scenarios {
  play(() => {
    Site { ida, bo, gate, .. } = open_site()
    build(bo, gate, Wall { far: 2 })
    seen = survey(ida, gate)
    var done = (false, false, false)
    simulate(only: [], () => {
      done = tasks.all(
        () => not (lay_on(bo, seen, :far, 3) fails _),
        () => not (ida.send(Server.walls.correct(Seen.of(seen), :far, 1, "Slip")) fails _),
        () => not (ida.send(Server.walls.correct(Seen.of(seen), :far, 0, "Slip")) fails _),
      )
    })

    expect (done, wall_of(bo, gate).far) is ((true, false, false), 3)
      | ((false, true, false), 1)
      | ((false, false, true), 0)
  })
}

// ## Through the page

test "the instructor chooses a part and a height, and first sees what comes off"
    with scenarios, test_tabs {
  play(() => {
    (site, _) = open_busy_site()
    (tab, phone) = (open_sheet(site.ida, site.gate), site.bo.open_tab("/"))
    tab.click("Make a correction")
    expect tab.texts(css(".losses"))
      == ["Takes off 1 course of the near face. The score stays at 4."]
    tab.type("Part", "Hearting")
    expect tab.value("Really stands at") == "4"
    expect tab.texts(css("dialog option"))[3..]
      == ["course 4", "course 3", "course 2", "course 1", "the ground"]
    tab.type("Really stands at", "course 2")
    expect tab.texts(css(".losses"))
      == ["Takes off 3 courses of the hearting. The score drops from 4 to 2."]
    expect drawn(tab, "is-condemned", inside: "dialog") == [0, 3, 0]

    sign_correction(tab, each(" ", "x".repeat(161)))
    expect tab.is_visible("Give a reason, in up to 160 characters.")
    sign_correction(tab)
    wait(5s)
    expect tab.count(css("dialog")) == 0
      and wall_of(site.bo, site.gate) == Wall { ..as_built, hearting: 2 }
    expect drawn(tab, "is-missing", inside: ".drawing") == [0, 4, 0]
    expect drawn(phone, "is-missing") == [0, 4, 0] and phone.count(css(".stamp")) == 0
    phone.click("My wall")
    expect not phone.is_visible("Make a correction")
  })
}

test "only a part that has been started can be corrected" with scenarios, test_tabs {
  play(() => {
    site = open_site()
    tab = open_british_tab("ida", "/crews/{site.gate}")
    expect tab.texts(css(".paper button")) == ["Print"]

    build(site.ann, site.gate, Wall { hearting: 2, far: 1 })
    wait(5s)
    tab.click("Make a correction")
    expect tab.texts(css("dialog label:first-child option")) == ["Hearting", "Far face"]
    expect (tab.value("Part"), tab.value("Really stands at")) == ("hearting", "1")
    expect tab.is_visible("Takes off 1 course of the hearting. The score stays at 0.")
    tab.type("Part", "Far face")
    expect tab.value("Really stands at") == "0"
    expect tab.is_visible("Takes off 1 course of the far face. The score stays at 0.")
  })
}

test "a trainee is told that the part was corrected, and can then record the course again"
    with scenarios, test_tabs {
  play(() => {
    (site, _) = open_busy_site()
    phone = open_sheet(site.bo, site.gate)
    phone.click("Record course 5 of the far face")
    phone.set_network(:late_request(5s))
    phone.click("Yes, record it")
    order_correction(site.ida, site.gate, :far, 3)
    wait(8s)
    expect says(phone, "Not recorded: the far face has just been corrected.")
    record_on(phone, "course 4 of the far face")
    expect phone.texts(css(".tally small")) == ["by ann", "by ann", "by bo"]
    expect wall_of(site.bo, site.gate) == as_built
  })
}

test "an order is stopped if the wall is corrected and rebuilt, before or after she confirms"
    with scenarios, test_tabs {
  (opener, signer) =
    each(("Make a correction", "Sign the correction"), ("Order a strip", "Stamp the order"))
  is_held_up = each(true, false)
  play(() => {
    (site, others) = open_busy_site()
    tab = open_sheet(site.ida, site.gate)
    tab.click(opener)
    tab.type("Reason", "Slip")
    if is_held_up {
      tab.set_network(:late_request(5s))
      tab.click(signer)
    }

    order_correction(others.jo, site.gate, :far, 3)
    build(site.ann, site.gate, as_built)
    wait(8s)
    if not is_held_up { tab.click(signer) }
    expect says(tab, "has changed") and site.entries().size == 17
    tab.click(signer)
    expect site.entries().size == 18
  })
}
