// What a printout has. `set_printing` stands for the browser's own print command.
import calls
import test_tabs { BrowserTab, css }
import server/scenarios { wait }
import ../share/wall { Wall }
import ./account { signed_in }
import ./board
import ./flags
import ./main { play }
import ./scenes {
  build, column, crew_member, file_crew, flag, open_sheet, open_site, order_correction, order_strip,
  says, set_out, site_at,
}

fn controls(tab: BrowserTab) -> List<Text> {
  tab.texts(css("button, .button, input, select, textarea, nav"))
}

fn countdown(first: Size) -> List<Text> { List.filled_by(first, i => "{first - i}") }

test "a finished wall's printout has all 33 lines, filed or not" with scenarios, test_tabs {
  set_time_limit(2m)
  play(() => {
    ida = signed_in("ida")
    gate = set_out(ida, "Gate", planned: 10)
    ann = crew_member("ann", gate)
    build(ann, gate, Wall { near: 3 })
    order_strip(ida, gate, 1, "Hollow")
    build(ann, gate, Wall { near: 10, hearting: 10, far: 10 })
    is_filed = each(false, true)
    if is_filed { file_crew(ida, gate) }

    tab = open_sheet(ida, gate)
    tab.click("Print")
    tab.set_printing(true)
    expect column(tab, "line") == countdown(33)
    entries = column(tab, "entry")
    expect entries[29].contains("Stripped to course 1 Hollow")
    expect entries[30..] == [
      "Near face, course 3 stripped at line 4",
      "Near face, course 2 stripped at line 4",
      "Near face, course 1",
    ]
    expect controls(tab).is_empty() and not says(tab, "Rows per page")
  })
}

test "a printed return has all 27 crews, above the place to sign" with scenarios, test_tabs {
  set_time_limit(2m)
  play(() => {
    ida = signed_in("ida")
    for number in 1..=26 { _ = set_out(ida, "Crew {number}") }
    gate = set_out(ida, "Gate")
    build(crew_member("ann", gate), gate, Wall { near: 1, hearting: 1, far: 1 })

    tab = ida.open_tab("/")
    tab.click("Print")
    tab.set_printing(true)
    places = column(tab, "place")
    expect places.size == 27 and places[0] == "1" and places[1..].all(it => it == "=2")
    expect tab.texts(css(".signature")) == ["Checked on site by"]
    last_row = tab.bounding_boxes(css("tbody tr"))[26]
    expect tab.bounding_box(css(".signature")).y >= last_row.y + last_row.height
    expect controls(tab).is_empty()
  })
}

// These are each just past a size that a page of rows is likely to have.
const row_counts: [Size] = [1, 11, 26, 51, 101, 251]

test "however long a sheet grows, it prints each line once, newest first"
    with scenarios, test_tabs {
  set_time_limit(5m)
  play(() => {
    site = open_site()
    tab = open_sheet(site.ann, site.gate)
    var written = 0
    for count in row_counts {
      while written < count {
        written += 1
        if written % 9 == 0 {
          order_strip(site.ida, site.gate, 0)
        } else {
          build(site.ann, site.gate, Wall { near: written % 9 })
        }
      }

      wait(5s)
      tab.set_printing(true)
      expect column(tab, "line") == countdown(count) and controls(tab).is_empty()
      tab.set_printing(false)
    }
  })
}

test "however long the board grows, it prints each crew once, in its order"
    with scenarios, test_tabs {
  set_time_limit(5m)
  play(() => {
    ida = signed_in("ida")
    tab = ida.open_tab("/")
    var added = 0
    for count in row_counts {
      while added < count {
        added += 1
        _ = set_out(ida, "Crew {1000 - added}")
      }

      wait(5s)
      ranked = ida.send(Server.board.standings()) else panic("she's an instructor")
      tab.set_printing(true)
      expect tab.texts(css("td .row-link")) == ranked.map(row => Text(row.job.name))
      expect ranked.size == count and controls(tab).is_empty()
      tab.set_printing(false)
    }
  })
}

test "a printout ends with its form, so no blank page can follow it" with scenarios, test_tabs {
  set_time_limit(2m)
  play(() => {
    site = site_at(2, 0, 0)
    tab = site.ann.open_tab(each("/", "/crews/{site.gate}"))
    tab.set_printing(true)
    (page, form) = (tab.bounding_box(css("html")), tab.bounding_box(css(".paper")))
    expect page.y + page.height - (form.y + form.height) < 1.0
  })
}

test "a sheet prints the same whatever is open over it" with scenarios, test_tabs {
  set_time_limit(2m)
  play(() => {
    site = site_at(2, 0, 0)
    (office, phone) = (open_sheet(site.ida, site.gate), open_sheet(site.ann, site.gate))
    second_office = open_sheet(site.ida, site.gate)
    for (tab, button, count) in [
      (office, "Order a strip", 2),
      (second_office, "Make a correction", 2),
      (phone, "Record course 3 of the near face", 2),
      (phone, "Yes, record it", 3),  // This leaves a toast.
      (phone, "Record all of course 1", 3),
    ] {
      tab.click(button)
      shown = tab.screen()
      tab.set_printing(true)
      expect column(tab, "line") == countdown(count) and controls(tab).is_empty()
      tab.set_printing(false)
      expect tab.screen() == shown
    }
  })
}

test "flags, answers and corrections print, and their buttons don't" with scenarios, test_tabs {
  set_time_limit(2m)
  play(() => {
    site = site_at(3, 0, 0)
    for line in 1..=3 { _ = flag(site.bo, site.gate, line) }
    site.ida.send(Server.flags.let_stand(site.gate, 1))
    order_correction(site.ida, site.gate, :near, 2)
    for reader in [copy site.ida, copy site.ann] {
      tab = open_sheet(reader, site.gate)
      tab.set_printing(true)
      flagged = "Flagged by bo, Mar 1, 2027, 9:00 AM"
      expect controls(tab).is_empty()
        and column(tab, "entry") == [
          "Near face corrected to course 2 Wrong button",
          "Near face, course 3 corrected at line 4 {flagged}",
          "Near face, course 2 {flagged}",
          "Near face, course 1 {flagged} It stands, said Instructor, Mar 1, 2027, 9:00 AM",
        ]

      tab.visit("/")
      expect tab.texts(css(".flagged p")) == ["Flagged: near face, course 2"]
    }
  })
}
