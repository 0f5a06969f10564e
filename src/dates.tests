// The dates on lines, stamps and flags.
import test_tabs { css, open_blank_tab }
import time
import server/scenarios { wait }
import ./account { sign_in_by_form }
import ./flags
import ./main { play }
import ./scenes { Site, flag, open_sheet, order_strip, site_at }

// In UTC, a course is laid and flagged in the last minute of 2027. The answer and a strip come two
// minutes later.
fn site_at_new_year() -> Site {
  wait((time.parse("2027-12-31T23:59:00Z") else panic("that's a time")) - Clock.now())
  site = site_at(1, 0, 0)
  _ = flag(site.ann, site.gate, 1)
  wait(2m)
  site.ida.send(Server.flags.let_stand(site.gate, 1))
  order_strip(site.ida, site.gate, 0)
  site
}

test "every line and stamp has its own year, even if that's this one" with scenarios, test_tabs {
  play(() => {
    site = site_at_new_year()
    tab = open_sheet(site.ann, site.gate)
    expect tab.texts(css("td.cell-signed small"))
      == ["Jan 1, 2028, 12:01 AM", "Dec 31, 2027, 11:59 PM"]

    stamped = "Instructor, Jan 1, 2028, 12:01 AM"
    expect tab.texts(css(".history .stamp small")) == [stamped]
    expect tab.texts(css(".latest-stamp small")) == [stamped]
    tab.click("Board")
    expect tab.texts(css(".stamp small")) == [stamped]
  })
}

test "a date and its year follow the reader's format and time zone" with scenarios, test_tabs {
  (language, zone, stripped, laid) = each(
    ("en-GB", "America/New_York", "31 Dec 2027, 19:01", "31 Dec 2027, 18:59"),
    ("en-US", "Asia/Tokyo", "Jan 1, 2028, 9:01 AM", "Jan 1, 2028, 8:59 AM"),
  )

  play(() => {
    (site, tab) = (site_at_new_year(), open_blank_tab())
    tab.set_language(language)
    tab.set_time_zone(zone)
    tab.visit("/crews/{site.gate}")
    sign_in_by_form(tab, "ann", "a-password")
    expect tab.texts(css("td.cell-signed small")) == [stripped, laid]
    expect tab.texts(css(".flag-note small"))
      == ["Flagged by ann, {laid}", "It stands, said Instructor, {stripped}"]
  })
}
