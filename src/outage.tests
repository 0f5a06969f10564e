// What a printout says while the page is out of touch with the server.
import test_tabs { BrowserTab, css }
import server/scenarios { becomes_true, kill, start, wait }
import ./account { joined }
import ./main { play }
import ./scenes { column, lay_whole, open_sheet, open_site, says, site_at, survey }

const warning = "Not up to date: the server couldn't be reached."

data Printout { is_warned: Bool, line_count: Int }

// Each course of these walls takes three lines, so the board says how many there are too.
fn line_count(tab: BrowserTab) -> Int {
  match tab.texts(css(".standings .score b")).first() {
    some(score) => 3 * (score.to_int() else panic("a score is a number"))
    none => column(tab, "line").size
  }
}

fn print(tab: BrowserTab) -> Printout {
  tab.set_printing(true)
  is_warned = tab.texts(css("main"))[0].starts_with(warning)
  printout = Printout { is_warned, line_count: line_count(tab) }
  tab.set_printing(false)
  printout
}

// This needs no Chromium, so a test that uses it can try far more cases.
fn is_ready_to_warn(tab: BrowserTab) -> Bool { tab.count(css(".stale-warning")) == 1 }

fn dismiss_notices(tab: BrowserTab) {
  while tab.is_visible("Dismiss") { tab.click(css("#notices > :first-child button")) }
}

test "a printout says that it's out of date, until the page has caught up"
    with scenarios, test_tabs {
  set_time_limit(2m)
  play(() => {
    site = site_at(2, 2, 2)
    tab = site.ida.open_tab(each("/", "/crews/{site.gate}"))
    expect print(tab) == Printout { is_warned: false, line_count: 6 }

    tab.set_network(:offline)
    expect lay_whole(site.ann, survey(site.ann, site.gate), 3)
    wait(1m)
    expect print(tab) == Printout { is_warned: true, line_count: 6 }
    tab.click("Dismiss")
    expect print(tab) == Printout { is_warned: true, line_count: 6 }
    wait(1m)
    tab.click("Print")
    expect print(tab) == Printout { is_warned: true, line_count: 6 }
    expect not says(tab, warning)

    tab.set_network(:ok)
    expect becomes_true(10s, () => line_count(tab) == 9)
    wait(100ms)
    expect print(tab) == Printout { is_warned: false, line_count: 9 }
  })
}

test "every other screen's printout says so too" with scenarios, test_tabs {
  set_time_limit(2m)
  play(() => {
    ida = open_site().ida
    tabs = [
      ida.open_tab("/crews"),
      ida.open_tab("/people"),
      ida.open_tab("/account"),
      joined("cy").open_tab("/"),
    ]

    for is_cut_off in [true, false] {
      for tab in tabs {
        tab.set_network(if is_cut_off { :offline } else { :ok })
      }

      wait(10s)
      for tab in tabs {
        dismiss_notices(tab)
        expect print(tab).is_warned == is_cut_off
      }
    }
  })
}

type HalfSeconds = Int where 0 <= it <= 12
type Outage = no_signal | server_stopped

// A spell with no server, in which Ann may have recorded a course, and then a short one with it.
data Spell {
  outage: Outage,
  is_long: Bool,
  is_dismissed: Bool,
  is_overtaken: Bool,
  contact: HalfSeconds,
}

test "however the connection comes and goes, a page that knows it's behind says so" (
  is_on_board: Bool,
  spells: [Spell; 4],
) with scenarios, test_tabs {
  set_time_limit(2m)
  play(() => {
    site = site_at(2, 2, 2)
    tab = site.ida.open_tab(if is_on_board { "/" } else { "/crews/{site.gate}" })
    var course = 2
    for spell in spells {
      tab.set_network(:offline)
      if spell.is_overtaken {
        course += 1
        expect lay_whole(site.ann, survey(site.ann, site.gate), course)
      }

      if spell.outage is :server_stopped {
        kill()
        tab.set_network(:ok)
      }

      wait(if spell.is_long { 1m } else { 6s })
      is_known = spell.is_long or says(tab, "brought up to date")
      if spell.is_dismissed { dismiss_notices(tab) }
      expect is_ready_to_warn(tab) or not is_known

      if spell.outage is :server_stopped { start([]) } else { tab.set_network(:ok) }
      for _ in 0..spell.contact {
        wait(500ms)
        expect is_ready_to_warn(tab) or not is_known or line_count(tab) == 3 * course
      }
    }

    wait(30s)
    expect not is_ready_to_warn(tab) and line_count(tab) == 3 * course
  })
}

test "a second outage is noticed, however soon it follows one that was dismissed"
    with scenarios, test_tabs {
  set_time_limit(2m)
  (first_outage, contact) = (each(6s, 20m), 1s * each(0, 1, 2, 3, 5, 10, 20, 28, 30, 32, 40, 90))
  play(() => {
    tab = open_site().ida.open_tab("/")
    kill()
    wait(first_outage)
    tab.click("Dismiss")
    start([])
    wait(contact)
    kill()
    wait(1m)
    expect is_ready_to_warn(tab)
    start([])
  })
}

test "the warning is still there after going back to another screen" with scenarios, test_tabs {
  set_time_limit(2m)
  play(() => {
    tab = site_at(2, 2, 2).ida.open_tab("/")
    tab.click("Gate")
    tab.set_network(:offline)
    wait(10s)
    tab.click("Dismiss")
    tab.back()
    expect tab.is_visible("Site return") and print(tab).is_warned
  })
}

test "a save that's waiting for the server doesn't hide the warning" with scenarios, test_tabs {
  set_time_limit(2m)
  play(() => {
    site = site_at(2, 2, 2)
    tab = open_sheet(site.bo, site.gate)
    tab.click("Record all of course 3")
    tab.set_network(:offline)
    tab.click("Yes, record it")
    for _ in 0..6 {
      wait(10s)
      dismiss_notices(tab)
      expect print(tab) == Printout { is_warned: true, line_count: 6 }
    }

    tab.set_network(:ok)
    wait(1m)
    expect not print(tab).is_warned
  })
}
