// What a printout says while the page is out of touch with the server.
import test_tabs { BrowserTab, css }
import server/scenarios { wait }
import ../share/wall { Wall }
import ./main { play }
import ./walls { Site, build, lay_whole, open_site, survey }

const warning = "Not up to date: the server couldn't be reached."

data Printout { is_warned: Bool, line_count: Int }

// Each course of these walls takes three lines, so the board says how many there are too.
fn print(tab: BrowserTab) -> Printout {
  tab.set_printing(true)
  is_warned = tab.texts(css(".paper"))[0].starts_with(warning)
  line_count = match tab.texts(css(".standings .score b")).first() {
    some(score) => 3 * (score.to_int() else panic("a score is a number"))
    none => tab.texts(css("td.cell-line")).size
  }

  tab.set_printing(false)
  Printout { is_warned, line_count }
}

fn dismiss_notices(tab: BrowserTab) {
  while tab.is_visible("Dismiss") { tab.click("Dismiss") }
}

fn site_at_course_2() -> Site {
  site = open_site()
  build(site.ann, site.gate, Wall { near: 2, hearting: 2, far: 2 })
  site
}

test "a printout says that it's out of date, until the page has caught up"
    with scenarios, test_tabs {
  set_time_limit(2m)
  play(() => {
    site = site_at_course_2()
    tab = site.ida.open_tab(each("/", "/crews/{site.gate}"))
    expect print(tab) == Printout { is_warned: false, line_count: 6 }

    tab.set_network(:offline)
    expect lay_whole(site.ann, survey(site.ann, site.gate), 3)
    wait(1m)
    expect print(tab) == Printout { is_warned: true, line_count: 6 }
    tab.click("Dismiss")
    expect print(tab) == Printout { is_warned: true, line_count: 6 }
    wait(1m)
    tab.click("Print")
    expect print(tab) == Printout { is_warned: true, line_count: 6 }
    expect not tab.screen().contains(warning)

    tab.set_network(:ok)
    wait(10s)
    expect print(tab) == Printout { is_warned: false, line_count: 9 }
  })
}
