// These run in Chromium, since the simulated browser has no layout.
import calls { Edit }
import test_tabs { BrowserTab, css }
import server/scenarios { TestClient }
import ../share/wall { Wall }
import ./account { signed_in }
import ./crews
import ./flags
import ./main { play }
import ./scenes {
  build, crew_member, flag, job_for, lay_whole, open_sheet, open_site, order_correction,
  order_strip, record_on, says, survey,
}
import ./state { Job }

fn is_all_in_view(tab: BrowserTab) -> Bool {
  not tab.overflows_horizontally(css("html, .paper, .ruled, .people, dialog"))
}

data WordySite { ida: TestClient, ann: TestClient, crew: Text, id: Text }

// Every text is as long as it may be, in wide letters, with nowhere to break a line.
fn open_wordy_site() -> WordySite {
  (ida, crew) = (signed_in("ida"), "W".repeat(40))
  id = ida.send(Server.crews.add(Job { name: crew, stretch: "W".repeat(80), planned: 30 }))
  ann = crew_member("a".repeat(60), id)
  _ = ann.send(Server.account.rename(Edit.of("a".repeat(60), "W".repeat(100))))
  _ = ida.send(Server.account.rename(Edit.of("Instructor", "M".repeat(100))))
  build(ann, id, Wall { near: 3, far: 1 })
  order_strip(ida, id, 2, "W".repeat(160))
  for line in [1, 2, 4] { _ = flag(ann, id, line) }
  ida.send(Server.flags.let_stand(id, 1))
  order_correction(ida, id, :far, 0, "W".repeat(160))
  WordySite { ida, ann, crew, id }
}

test "whatever people have typed, nothing is pushed out of view" with scenarios, test_tabs {
  set_time_limit(2m)
  play(() => {
    WordySite { ida, ann, crew, id } = open_wordy_site()
    (office, phone) = (ida.open_tab("/"), open_sheet(ann, id))
    var spoiled = List<Text>()
    for width in [360, 1000, 1280] {
      office.resize(width, 800)
      for path in ["/", "/people", "/account", "/crews", "/crews/{id}"] {
        office.visit(path)
        if not is_all_in_view(office) { spoiled.push("{path} at {width}") }
      }

      phone.resize(width, 800)
      for (tab, path, button) in [
        (office, "/crews/{id}", "Order a strip"),
        (office, "/crews/{id}", "Make a correction"),
        (office, "/crews/{id}", "Make a correction: line 2"),
        (office, "/crews/{id}", "It stands: line 2"),
        (office, "/crews", "Edit {crew}"),
        (office, "/crews", "File {crew}"),
        (phone, "/crews/{id}", "Flag line 1"),
        (phone, "/crews/{id}", "Record course 3 of the near face"),
        (phone, "/crews/{id}", "Record all of course 1"),
      ] {
        tab.visit(path)
        tab.click(button)
        if not is_all_in_view(tab) { spoiled.push("{button} at {width}") }
        tab.press("escape")
      }
    }

    expect spoiled.is_empty()
  })
}

test "on a phone, each date is wholly in view, with its year" with scenarios, test_tabs {
  set_time_limit(2m)
  play(() => {
    WordySite { ann, id, .. } = open_wordy_site()
    (phone, dates) = (ann.open_tab("/"), css(".stamp small, .cell-signed small, .flag-note small"))
    phone.resize(360, 800)

    // The sheet has six lines, three flags, an answer, and the stamp at its head.
    for (path, count) in [("/", 1), ("/crews/{id}", 11)] {
      phone.visit(path)
      expect phone.texts(dates).count(it => it.ends_with("Mar 1, 2027, 9:00 AM")) == count
      expect phone.bounding_boxes(dates).all(box => 0.0 <= box.x and box.x + box.width <= 360.0)
      expect is_all_in_view(phone) and not phone.overflows_horizontally(css(".stamp"))
    }
  })
}

test "when two edits of a crew clash, both answers are in view" with scenarios, test_tabs {
  set_time_limit(2m)
  play(() => {
    site = open_site()
    tab = site.ida.open_tab("/crews")
    tab.resize(each(360, 1280), 800)
    tab.click("Edit Gate")
    tab.type("Name", "Stile")
    _ = site.ida.send(
      Server.crews.update(site.gate, Edit.of(job_for("Gate"), job_for("W".repeat(40))))
    )
    tab.click("Save")
    expect tab.count(css(".field-error button")) == 2
    expect not tab.overflows_horizontally(css("dialog, .field-error"))
  })
}

// Whether these are each wholly above the next.
fn are_stacked(tab: BrowserTab, targets: [Text]) -> Bool {
  boxes = targets.map(target => tab.bounding_box(css(target)))
  for i in 1..boxes.size {
    if boxes[i - 1].y + boxes[i - 1].height > boxes[i].y { return false }
  }

  true
}

test "on a phone, a line's signature is above its flag and answer" with scenarios, test_tabs {
  set_time_limit(2m)
  play(() => {
    site = open_site()
    _ = lay_whole(site.ann, survey(site.ann, site.gate), 1)
    for line in [1, 2] { _ = flag(site.bo, site.gate, line) }
    site.ida.send(Server.flags.let_stand(site.gate, 1))
    (first, second) = ("tbody tr:nth-child(3)", "tbody tr:nth-child(2)")
    (phone, office) = (open_sheet(site.ann, site.gate), open_sheet(site.ida, site.gate))
    for tab in [phone, office] {
      tab.resize(360, 800)
      for row in [first, second] {
        expect are_stacked(tab, ["{row} .cell-line", "{row} .cell-signed", "{row} .flag-note"])
      }

      expect is_all_in_view(tab)
    }

    expect are_stacked(office, ["{second} .flag-note", "{second} .flag-answers"])
  })
}

test "the whole course's button is under the parts', until the tallest wall is finished"
    with scenarios, test_tabs {
  set_time_limit(2m)
  play(() => {
    WordySite { ann, id, .. } = open_wordy_site()
    seen = survey(ann, id)
    for course in 1..=29 { expect lay_whole(ann, seen, course) }
    phone = open_sheet(ann, id)
    phone.resize(360, 800)
    expect are_stacked(phone, [".tally:first-child", ".whole-course"])
    record_on(phone, "all of course 30")
    expect phone.is_visible("Finished") and not says(phone, "Record all")
  })
}

test "whatever people have typed, nothing is pushed off the paper" with scenarios, test_tabs {
  set_time_limit(2m)
  play(() => {
    WordySite { ida, id, .. } = open_wordy_site()
    tab = ida.open_tab(each("/", "/crews/{id}"))
    tab.resize(680, 1000)  // This is A4, less its margins.
    tab.set_printing(true)
    expect is_all_in_view(tab)
  })
}
