// Follows the example under "Trying it" in README.md, step by step.
import test_tabs { css }
import server/scenarios
import ./account { signed_in }
import ./main { play }
import ./scenes { column, figures, record_on, strikes }

test "README.md's example has the figures that it says" with scenarios, test_tabs {
  play(() => {
    tab = signed_in("ida").open_tab("/")
    tab.click("Crews")
    tab.type("Crew's name", "Gate")
    tab.type("Their stretch", "Gate to the ash")
    tab.type("Courses to build", "8")
    tab.click("Add crew")

    tab.click("People")
    tab.type("Instructor's crew", "Gate")

    tab.click("My wall")
    for course in 1..=2 { record_on(tab, "all of course {course}") }
    expect tab.texts(css(".score, .progress")) == ["2 of 8", "Level"]

    for course in 3..=4 { record_on(tab, "course {course} of the near face") }

    tab.click("Board")
    expect ["near", "hearting", "far", "score"].flat_map(name => column(tab, name))
      == ["4", "2", "2", "2 of 8"]
    expect tab.is_visible("Held back by the hearting and far face")

    tab.click("My wall")
    tab.click("Order a strip")
    expect tab.value("Strip back to") == "2"
    expect tab.is_visible("Takes off 2 courses of the near face. The score stays at 2.")
    tab.type("Reason", "Hollow")
    tab.click("Stamp the order")

    expect figures(tab) == ["2", "2", "2"] and column(tab, "line").size == 9
    expect tab.texts(css(".latest-stamp :is(strong, p)")) == ["Stripped to course 2", "Hollow"]
    expect strikes(tab) == ["7 stripped at line 9", "8 stripped at line 9"]
  })
}
