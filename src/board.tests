import test_tabs { open_tab }
import server/scenarios { anonymous }
import ./account { join_by_form }
import ./crews { set_out }
import ./people { crew_member }
import ./walls { build, open_site, order_strip }
import ./main { play }

test "a visitor is asked to sign in, and a sign-out clears every tab" with scenarios, test_tabs {
  play(() => {
    expect anonymous().send(Server.board.standings()) fails e and e.kind is :signed_out
    tab = open_tab("/")
    join_by_form(tab, "ann")
    expect tab.is_visible("You're not on a crew yet")
    open_tab("/").click("Sign out")
    expect tab.is_visible("Sign in") and not tab.is_visible("You're not on a crew yet")
  })
}

test "crews are ranked by their lowest part, and by name if they tie" with scenarios {
  play(() => {
    site = open_site()
    (stile, beck) = (set_out(site.ida, "Stile"), set_out(site.ida, "beck"))
    build(site.ann, site.gate, Wall { near: 7, hearting: 1, far: 6 })
    build(crew_member("cy", stile), stile, Wall { near: 2, hearting: 2, far: 2 })
    build(crew_member("di", beck), beck, Wall { near: 1, hearting: 1, far: 1 })

    rows = site.bo.send(Server.board.standings()) else []
    expect rows.map(row => (row.place.number, row.job.name[..], row.is_own))
      == [(1, "Stile", false), (2, "beck", false), (2, "Gate", true)]
    expect rows[2].members == ["ann", "bo"]
  })
}

test "a crew's stamp is its latest, and stays while they rebuild" with scenarios {
  play(() => {
    site = open_site()
    build(site.ann, site.gate, Wall { near: 4 })
    order_strip(site.ida, site.gate, 3, "Hollow")
    order_strip(site.ida, site.gate, 1, "Running joint")
    build(site.ann, site.gate, Wall { near: 2 })
    stamp = site.bo.send(Server.board.standings())?.first()?.stamp
    expect stamp is some(Stamp { course: 1, reason: "Running joint", author: "Instructor", .. })
  })
}
