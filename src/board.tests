import test_tabs { css, open_tab }
import server/scenarios { anonymous, wait }
import ../share/wall
import ./account { join_by_form, signed_in }
import ./crews
import ./people { id_of }
import ./main { play }
import ./scenes { build, column, crew_member, drawn, open_site, order_strip, set_out, site_at }

test "a visitor is asked to sign in, and a sign-out clears every tab" with scenarios, test_tabs {
  play(() => {
    expect anonymous().send(Server.board.standings()) fails e and e.kind is :signed_out
    tab = open_tab("/")
    join_by_form(tab, "ann")
    expect tab.is_visible("You're not on a crew yet")
    open_tab("/").click("Sign out")
    expect tab.is_visible("Sign in") and not tab.is_visible("You're not on a crew yet")
  })
}

test "crews are ranked by their lowest part, and by name if they tie" with scenarios {
  play(() => {
    site = open_site()
    (stile, beck) = (set_out(site.ida, "Stile"), set_out(site.ida, "beck"))
    build(site.ann, site.gate, Wall { near: 7, hearting: 1, far: 6 })
    build(crew_member("cy", stile), stile, Wall { near: 2, hearting: 2, far: 2 })
    build(crew_member("di", beck), beck, Wall { near: 1, hearting: 1, far: 1 })

    rows = site.bo.send(Server.board.standings()) else []
    expect rows.map(row => (row.place.number, row.job.name[..], row.is_own))
      == [(1, "Stile", false), (2, "beck", false), (2, "Gate", true)]
    expect rows[2].members == ["ann", "bo"]
  })
}

test "a crew's stamp is its latest, and stays while they rebuild" with scenarios {
  play(() => {
    site = site_at(4, 0, 0)
    order_strip(site.ida, site.gate, 3, "Hollow")
    order_strip(site.ida, site.gate, 1, "Running joint")
    build(site.ann, site.gate, Wall { near: 2 })
    stamp = site.bo.send(Server.board.standings())?.first()?.stamp
    expect stamp is some(Stamp {
      course: 1,
      reason: "Running joint",
      author: Author { name: "Instructor", present_name: none },
      ..,
    })
  })
}

table Padding | text: Str {
  nothing     | ""
  space       | " "
  spaces      | "   "
  tab         | "\t"
  no_break    | "\u{a0}"
  wide        | "\u{3000}"
  hidden      | "\u{200b} "
}

fn padded(name: Str, paddings: [Padding; 3]) -> Text {
  [before, between, after] = paddings
  "{before.text}{name.replace(" ", " {between.text}")}{after.text}"
}

test "extra spaces change the order of no list of names" (paddings: [[Padding; 3]; 4])
    with scenarios, test_tabs {
  set_time_limit(2m)
  in_order: [Str] = ["Ash", "ash 3", "Ash 10", "Yew"]
  typed = List.filled_by(4, i => padded(in_order[i], paddings[i]))
  play(() => {
    ida = signed_in("ida")
    for i in [2, 0, 3, 1] {
      _ = set_out(ida, typed[i])
      ida.send(Server.people.invite(typed[i], "{i}@example.com", :trainee))
      ida.send(Server.people.place(id_of(ida, "{i}"), ida.send(Server.crews.list())[0].id))
    }

    rows = ida.send(Server.board.standings()) else []
    expect rows.map(row => Text(row.job.name)) == typed
    expect rows[2].members == typed
    expect ida.open_tab("/people").texts(css(".email")).map(email => Text(email.cut('@').0))
      == ["0", "1", "2", "ida", "3"]
  })
}

// ## Through the page

test "the board shows each crew's place, heights, score and remarks" with scenarios, test_tabs {
  play(() => {
    tab = signed_in("ida").open_tab("/")
    expect tab.is_visible("There are no crews on the board.")
    tab.click("Load sample crews")

    expect tab.texts(css("td .row-link"))
      == ["Throughstones", "Beck Side", "Cheek Enders", "Lunky Gang", "Hares"]
    expect column(tab, "place") == ["1", "2", "=3", "=3", "5"]
    expect column(tab, "near") == ["7", "6", "5", "7", "8"]
    expect column(tab, "hearting") == ["7", "6", "6", "6", "3"]
    expect column(tab, "far") == ["7", "6", "5", "5", "6"]
    expect column(tab, "score") == ["7 of 10", "6 of 6", "5 of 10", "5 of 10", "3 of 10"]
    expect tab.texts(css(".lagging")) == ["5", "5", "5", "3"]
    expect tab.texts(css(".progress")) == [
      "Level",
      "Finished",
      "Held back by both faces",
      "Held back by the far face",
      "Held back by the hearting",
    ]
    expect tab.texts(css(".stamp strong")) == ["Stripped to course 3", "Stripped to course 2"]
    expect tab.texts(css(".boxes dd")) == ["Mar 1, 2027", "26 courses", "2 of 5"]
    expect tab.count(css(".cope")) == 1
  })
}

test "crews that tie are listed by name, whatever spaces were typed" with scenarios, test_tabs {
  set_time_limit(2m)
  play(() => {
    site = open_site()
    yew = set_out(site.ida, " Yew")
    for name in ["Crew 10", "Crew  9", "Crew 3", "beck", "Ash"] { _ = set_out(site.ida, name) }
    others: List<Text> = ["Ash", "beck", "Crew 3", "Crew 9", "Crew 10", "Gate"]
    tab = site.ida.open_tab("/")
    tab.set_printing(each(false, true))
    expect tab.texts(css("td .row-link")) == others + ["Yew"]
    expect column(tab, "place") == List.filled(7, Text("=1"))

    build(crew_member("cy", yew), yew, Wall { near: 1, hearting: 1, far: 1 })
    wait(5s)
    expect tab.texts(css("td .row-link")) == [Text("Yew")] + others
    expect column(tab, "place") == [Text("1")] + List.filled(6, Text("=2"))
  })
}

test "an open board redraws a section as it's built and stripped" with scenarios, test_tabs {
  play(() => {
    site = open_site()
    tab = site.bo.open_tab("/")
    expect tab.is_visible("Your crew")
      and tab.is_visible("ann, bo")
      and tab.is_visible("Not started")

    build(site.ann, site.gate, Wall { near: 5, hearting: 2, far: 3 })
    wait(5s)
    expect drawn(tab, "is-counted") == [2, 2, 2]
    expect drawn(tab, "is-uncounted") == [3, 0, 1]
    expect drawn(tab, "is-missing") == [0, 3, 0]

    // The string is at the score. The ground is at 150, and each of eight courses is 16 high.
    expect tab.attribute(css(".string"), "d") == "M16,118H184"

    order_strip(site.ida, site.gate, 1, "Footings rock")
    wait(5s)
    expect drawn(tab, "block") == [1, 1, 1] and tab.is_visible("Footings rock")
  })
}

test "a board that's left open overnight has the new day's date" with scenarios, test_tabs {
  play(() => {
    tab = open_site().ida.open_tab("/")
    wait(16h)
    expect tab.is_visible("Mar 2, 2027")
  })
}
