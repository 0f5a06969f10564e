import calls { Edit }
import test_tabs { css }
import server/scenarios { wait }
import ./account
import ./flags
import ./main { play }
import ./scenes {
  build, column, drawn, flag, open_british_tab, open_sheet, open_site, order_correction,
  order_strip, site_at,
}

test "stripped work is struck out, but stays on the sheet" with scenarios, test_tabs {
  play(() => {
    site = open_site()
    tab = open_sheet(site.bo, site.gate)
    expect tab.is_visible("Nothing has been recorded on this wall yet.")
    build(site.ann, site.gate, Wall { near: 2, hearting: 1, far: 1 })
    order_strip(site.ida, site.gate, 1, "Traced")
    build(site.bo, site.gate, Wall { near: 2 })
    order_strip(site.ida, site.gate, 0, "Footings rock")
    wait(95m)
    build(site.bo, site.gate, Wall { far: 1 })
    tab.reload()

    expect column(tab, "line") == ["8", "7", "6", "5", "4", "3", "2", "1"]
    expect column(tab, "near") == ["0", "0", "2", "1", "2", "2", "2", "1"]
    expect column(tab, "hearting") == ["0", "0", "1", "1", "1", "1", "0", "0"]
    expect column(tab, "far") == ["1", "0", "1", "1", "1", "0", "0", "0"]
    expect column(tab, "score") == ["0", "0", "1", "1", "1", "0", "0", "0"]
    expect column(tab, "signed").map(signed => Text(signed.cut(' ').0))
      == ["bo", "Instructor", "bo", "Instructor", "ann", "ann", "ann", "ann"]
    expect tab.texts(css("td.cell-signed small"))[..2]
      == ["Mar 1, 2027, 10:35 AM", "Mar 1, 2027, 9:00 AM"]
    expect drawn(tab, "is-condemned", inside: ".strip-order") == [3, 1, 1]
    expect tab.texts(css("td .stamp p")) == ["Footings rock", "Traced"]
    expect tab.texts(css("td .losses"))[1] == "Took off 1 course of the near face."
    expect column(tab, "entry").filter(it => not it.contains("Took off")) == [
      "Far face, course 1 Flag",
      "Near face, course 2 stripped at line 7",
      "Far face, course 1 stripped at line 7",
      "Hearting, course 1 stripped at line 7",
      "Near face, course 2 stripped at line 5",
      "Near face, course 1 stripped at line 7",
    ]
  })
}

test "a long sheet's oldest lines are on the screen too" with scenarios, test_tabs {
  play(() => {
    site = site_at(8, 8, 8)
    order_strip(site.ida, site.gate, 7)
    build(site.ann, site.gate, Wall { near: 8, far: 8 })
    tab = open_sheet(site.ida, site.gate)
    expect column(tab, "line")[25..] == ["2", "1"]
  })
}

test "a line keeps the name that it was signed with, beside its author's new one" with scenarios {
  play(() => {
    site = site_at(1, 0, 0)
    _ = site.ann.send(Server.account.rename(Edit.of("ann", "bo")))
    expect site.entries().map(it => it.author) == [Author { name: "ann", present_name: "bo" }]
  })
}

test "a course that's signed in a crewmate's name shows who really signed it"
    with scenarios, test_tabs {
  play(() => {
    site = site_at(1, 0, 0)
    _ = site.bo.send(Server.account.rename(Edit.of("bo", "ann")))
    build(site.bo, site.gate, Wall { near: 1, far: 1 })
    _ = site.bo.send(Server.account.rename(Edit.of("ann", "bo")))

    tab = open_sheet(site.ida, site.gate)
    expect column(tab, "signed")
      == ["ann (now bo) Mar 1, 2027, 9:00 AM", "ann Mar 1, 2027, 9:00 AM"]
    expect tab.texts(css(".tally small")) == ["by ann", "Nothing laid", "by ann (now bo)"]
  })
}

test "stamps, lines and answers all follow their author's change of name, and her change back"
    with scenarios, test_tabs {
  play(() => {
    site = site_at(2, 2, 2)
    _ = flag(site.bo, site.gate, 1)
    site.ida.send(Server.flags.let_stand(site.gate, 1))
    order_strip(site.ida, site.gate, 1)
    order_correction(site.ida, site.gate, :far, 0)
    (board, sheet) = (open_british_tab("ann", "/"), open_british_tab("bo", "/crews/{site.gate}"))
    at = "1 Mar 2027, 09:00"
    for (was, now, shown) in [
      ("Instructor", "Ida", "Instructor (now Ida)"),
      ("Ida", "Instructor", "Instructor"),
    ] {
      _ = site.ida.send(Server.account.rename(Edit.of(was, now)))
      wait(5s)
      expect board.texts(css(".stamp small")) == ["{shown}, {at}"]
      expect sheet.texts(css(".stamp small")) == ["{shown}, {at}", "{shown}, {at}"]
      expect column(sheet, "signed")[..2] == ["{shown} {at}", "{shown} {at}"]
      expect sheet.texts(css(".flag-note small"))
        == ["Flagged by bo, {at}", "It stands, said {shown}, {at}"]
    }
  })
}

test "a long name doesn't push the history's figures off the sheet" with scenarios, test_tabs {
  play(() => {
    site = open_site()
    _ = site.ann.send(Server.account.rename(Edit.of("ann", "M".repeat(100))))
    build(site.ann, site.gate, Wall { near: 2 })
    order_strip(site.ida, site.gate, 1, "Hollow. Pack the hearting as you go.")
    tab = open_sheet(site.ida, site.gate)
    expect not tab.overflows_horizontally(css(".history"))
    stamp = tab.bounding_box(css("td .stamp"))
    expect stamp.width > stamp.height
  })
}
