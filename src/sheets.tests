import test_tabs { css }
import server/scenarios { anonymous, checkpoint, kill, start, wait }
import ../share/wall { Wall }
import ./account { joined, mailed_code, sign_in_by_form }
import ./main { play }
import ./people { id_of }
import ./reset
import ./scenes {
  build, column, drawn, figures, open_british_tab, open_sheet, open_site, order_strip, record_on,
  replan, says, set_out, site_at, wall_of,
}

test "a course scores once a trainee has recorded all three parts" with scenarios, test_tabs {
  play(() => {
    tab = open_site().ann.open_tab("/")
    tab.click("Record a course")
    record_on(tab, "course 1 of the near face")
    record_on(tab, "course 2 of the near face")
    record_on(tab, "course 1 of the far face")
    expect figures(tab) == ["2", "0", "1"] and tab.texts(css(".score")) == ["0 of 8"]
    expect tab.texts(css(".tally small")) == ["by ann", "Nothing laid", "by ann"]
    expect tab.texts(css(".tally.behind h2")) == ["Hearting"]
    expect drawn(tab, "is-missing", inside: ".drawing") == [0, 2, 0]

    record_on(tab, "course 1 of the hearting")
    expect figures(tab) == ["2", "1", "1"] and tab.texts(css(".score")) == ["1 of 8"]
    expect tab.is_visible("Held back by the hearting and far face")
  })
}

test "the question warns of racing ahead, and Not yet records nothing" with scenarios, test_tabs {
  play(() => {
    site = site_at(2, 1, 0)
    build(site.bo, site.gate, Wall { near: 3, hearting: 1, far: 2 })
    wait(5m)
    tab = site.ann.open_tab("/")
    tab.click("My wall")
    expect tab.texts(css(".tally small")) == ["by bo", "by ann", "by bo"]
    expect tab.texts(css(".boxes dd")) == ["By the beck", "ann, bo"]
    tab.click("Record course 4 of the near face")
    expect says(tab, "bo recorded the course below it 5 minutes ago.")
    expect says(tab, "Course 4 is 3 above the hearting, and adds nothing to your score.")
    tab.click("Not yet")
    expect wall_of(site.ann, site.gate).near == 3
  })
}

test "two phones that are asked about the same course count it once" with scenarios, test_tabs {
  play(() => {
    site = open_site()
    (ann, bo) = (open_sheet(site.ann, site.gate), open_sheet(site.bo, site.gate))
    bo.click("Record course 1 of the hearting")
    record_on(ann, "course 1 of the hearting")
    wait(5s)
    bo.click("Yes, record it")
    expect bo.is_visible("ann had already recorded course 1. It counts once.")
    expect figures(ann) == ["0", "1", "0"] and figures(bo) == ["0", "1", "0"]
  })
}

test "a question about a part's last course goes if a crewmate records it first"
    with scenarios, test_tabs {
  play(() => {
    site = site_at(7, 0, 0)
    tab = open_british_tab("ann", "/crews/{site.gate}")
    tab.click("Record course 8 of the near face")
    build(site.bo, site.gate, Wall { near: 8 })
    wait(5s)
    expect not tab.is_visible("Yes, record it")
    expect says(tab, "This page changed before you could answer “Is course 8 of the near face up?”")
    expect figures(tab) == ["8", "0", "0"] and tab.texts(css(".tally small"))[0] == "by bo"
    expect tab.count(css(".tally:first-child button")) == 0
  })
}

test "a course whose reply is lost counts once, and outlasts a restart" with scenarios, test_tabs {
  play(() => {
    site = open_site()
    tab = open_sheet(site.ann, site.gate)
    tab.click("Record course 1 of the far face")
    tab.set_network(:lost_reply(1))
    tab.click("Yes, record it")
    wait(20s)
    kill()
    start([])
    tab.reload()
    expect figures(tab) == ["0", "0", "1"]
  })
}

test "a trainee is told if the wall was stripped while they were asked" with scenarios, test_tabs {
  play(() => {
    site = site_at(2, 0, 0)
    tab = open_sheet(site.bo, site.gate)
    tab.click("Record course 3 of the near face")
    order_strip(site.ida, site.gate, 1, "Traced stones")
    wait(5s)
    tab.click("Yes, record it")
    expect says(tab, "Not recorded: this wall has just been stripped.")
    expect figures(tab) == ["1", "0", "0"] and tab.is_visible("Traced stones")
  })
}

test "there's no button for a finished part, or on another crew's sheet" with scenarios, test_tabs {
  play(() => {
    site = site_at(8, 0, 0)
    tab = open_sheet(site.bo, site.gate)
    expect tab.texts(css(".tally button")) == ["Record course 1", "Record course 1"]

    site.ida.send(Server.people.place(id_of(site.ida, "bo"), set_out(site.ida, "Beck")))
    wait(5s)
    expect figures(tab) == ["8", "0", "0"] and tab.texts(css(".paper button")) == ["Print"]
  })
}

test "a wall is finished by lowering its plan, and a strip's drawing keeps what stood"
    with scenarios, test_tabs {
  play(() => {
    site = site_at(6, 2, 2)
    order_strip(site.ida, site.gate, 2)
    tab = open_british_tab("ann", "/crews/{site.gate}")
    replan(site.ida, site.gate, 2)
    wait(5s)
    expect tab.texts(css(".result :is(.score, .progress)")) == ["2 of 2", "Finished"]
    expect tab.count(css(".drawing .cope")) == 1 and tab.texts(css(".tallies button")).is_empty()
    expect drawn(tab, "is-condemned", inside: ".strip-order") == [4, 0, 0]
    expect tab.texts(css(".strip-order .losses")) == ["Took off 4 courses of the near face."]

    replan(site.ida, site.gate, 3)
    wait(5s)
    expect tab.texts(css(".result :is(.score, .progress)")) == ["2 of 3", "Level"]
    expect tab.count(css(".cope")) == 0
    expect tab.texts(css(".tallies button"))
      == ["Record course 3", "Record course 3", "Record course 3", "Record all of course 3"]
  })
}

test "a link to a sheet tells someone without a crew what to do" with scenarios, test_tabs {
  play(() => {
    site = open_site()
    tab = joined("cy").open_tab("/crews/{site.gate}")
    expect tab.is_visible("Ask your instructor to put you on a crew first.")
    expect site.ann.open_tab("/crews/none").is_visible("There's no such crew.")
  })
}

// ## Stripping

test "the instructor sees what would come down, and stamps her reason" with scenarios, test_tabs {
  play(() => {
    site = site_at(6, 2, 4)
    (tab, phone) = (site.ida.open_tab("/"), open_sheet(site.bo, site.gate))
    tab.click("Gate")
    tab.click("Order a strip")
    expect tab.value("Strip back to") == "2"
    tab.type("Strip back to", "course 1")
    expect says(tab, "The score drops from 2 to 1.")
    tab.type("Strip back to", "course 3")
    expect tab.texts(css(".losses"))
      == ["Takes off 3 courses of the near face and 1 of the far face. The score stays at 2."]
    expect drawn(tab, "is-condemned", inside: "dialog") == [3, 0, 1]

    tab.type("Reason", " ")
    tab.click("Stamp the order")
    expect tab.is_visible("Give a reason, in up to 160 characters.")
    tab.type("Reason", "Hollow")
    tab.click("Stamp the order")
    wait(5s)
    expect figures(phone) == ["3", "2", "3"] and tab.count(css("dialog")) == 0
    expect phone.texts(css(".latest-stamp strong")) == ["Stripped to course 3"]
    expect phone.texts(css(".latest-stamp p")) == ["Hollow"]
    expect not phone.is_visible("Order a strip")
  })
}

test "a level wall is offered one course down, and Cancel strips nothing"
    with scenarios, test_tabs {
  play(() => {
    site = site_at(3, 3, 3)
    tab = open_british_tab("ida", "/crews/{site.gate}")
    tab.click("Order a strip")
    expect tab.texts(css("dialog select option")) == ["course 2", "course 1", "the ground"]
    expect tab.value("Strip back to") == "2"
    expect tab.is_visible(
      "Takes off 1 course of the near face, 1 of the hearting and 1 of the far face. The score drops from 3 to 2."
    )

    tab.type("Reason", "Hollow")
    tab.click("Cancel")
    wait(5s)
    expect tab.count(css("dialog")) == 0 and column(tab, "line").size == 9
  })
}

test "a strip suggests four reasons, and a mistaken entry isn't one" with scenarios, test_tabs {
  play(() => {
    site = site_at(1, 0, 0)
    tab = open_sheet(site.ida, site.gate)
    tab.click("Order a strip")
    suggested = [1, 2, 3, 4].map(n => tab.attribute(css("datalist option:nth-child({n})"), "value"))
    expect suggested.map(reason => reason.map(it => Text(it.cut('.').0)) else "")
      == ["Hollow", "Running joint", "Traced stones", "Out of batter"]
    expect tab.count(css("datalist option")) == 4
  })
}

test "an order is stopped once if the wall changes while it's written" with scenarios, test_tabs {
  play(() => {
    site = site_at(2, 0, 0)
    tab = open_sheet(site.ida, site.gate)
    tab.click("Order a strip")
    tab.type("Reason", "Hollow")
    build(site.ann, site.gate, Wall { near: 2, hearting: 2 })
    wait(5s)
    tab.click("Stamp the order")
    expect says(tab, "has changed") and figures(tab) == ["2", "2", "0"]

    tab.click("Stamp the order")
    expect figures(tab) == ["0", "0", "0"] and says(tab, "Stripped to the ground")
    expect not tab.is_visible("Order a strip")
  })
}

test "an order outlasts the end of her session, and is stamped once she signs in again"
    with scenarios, test_tabs {
  play(() => {
    site = site_at(2, 1, 1)
    tab = open_british_tab("ida", "/crews/{site.gate}")
    tab.click("Order a strip")
    tab.type("Reason", "Traced stones")
    since = checkpoint()
    anonymous().send(Server.reset.send_link("ida@example.com"))
    anonymous().send(Server.reset.set_password(mailed_code("ida", since), "another-password"))
    wait(5s)
    expect tab.is_visible("Your session has ended.")

    sign_in_by_form(tab, "ida", "another-password")
    expect tab.value("Reason") == "Traced stones"
    tab.click("Stamp the order")
    expect figures(tab) == ["1", "1", "1"]
    expect tab.texts(css(".latest-stamp :is(strong, p)"))
      == ["Stripped to course 1", "Traced stones"]
  })
}
