#!/usr/bin/env python3
"""Opens sites that earlier releases saved, and puts them right. Everyone has the same password.

saved_site.zip is the data folder that the build of commit 5636dc1 wrote, before there were flags or
corrections. Ann recorded Gate's wall, and Cy built Beck level at 4, which was then stripped to 3.

saved_odd_text.zip is from commit a905394, which took text with no letter or digit. Ann built the
wall of "???", which was stripped to course 1. Her name, its stretch and the reason are all U+FFFC.
The other crews are bare. They include " Yew", "Crew  9", and "Gate" followed by U+FFFC.
"""
import re
from helpers.browser import chromium
from helpers.client import call, correct, file_crew, open_tab_as, record_whole, sign_in, strip
from helpers.printout import SHEET_HEADINGS, Printout, expect_table, squeezed
from helpers.server import serving, unpacked


def board():
    return {row["job"]["name"]: row for row in call("board/standings")}


def heights(wall):
    return [wall["near"], wall["hearting"], wall["far"]]


def courses(label, top):
    return [f"{label}, course {course}" for course in range(1, top + 1)]


def check_as_saved(browser):
    browser.visit("/")
    for column, expected in [("place", ["1", "2"]), ("near", ["6", "3"]), ("hearting", ["5", "3"]), ("far", ["4", "3"])]:
        assert browser.texts(f"td.cell-{column}") == expected, column
    assert browser.texts("td.cell-crew") == ["Gate By the beck Ann, Bo", "Beck By the beck Cy"]
    assert browser.texts(".stamp strong, .stamp p, .flagged") == ["STRIPPED TO COURSE 3", "Running joint"]
    assert board()["Beck"]["stamp"]["at"] == "2027-01-09T00:47:10.745Z"

    browser.visit(f"/crews/{board()['Gate']['id']}")
    laid = courses("Near face", 6) + courses("Hearting", 5) + courses("Far face", 4)
    assert browser.texts("td.cell-entry")[::-1] == laid
    assert [signed.split()[0] for signed in browser.texts("td.cell-signed")] == ["Ann"] * 15

    browser.visit(f"/crews/{board()['Beck']['id']}")
    assert len(browser.texts("td.cell-entry")) == 13
    assert browser.texts("del") == ["Far face, course 4", "Hearting, course 4", "Near face, course 4"]
    assert browser.texts(".struck") == ["stripped at line 13"] * 3


def check_gate(wall, flagged):
    row = board()["Gate"]
    assert (heights(row["wall"]), [flag["line"] for flag in row["flagged"]]) == (wall, flagged), row


def put_gate_right(gate):
    sign_in("bo")
    for line in [15, 6, 4]:
        call("flags/raise", crew_id=gate, line=line)
    check_gate([6, 5, 4], flagged=[4, 6, 15])

    sign_in("ida")
    strip(gate, 5, "Traced")
    check_gate([5, 5, 4], flagged=[4, 15])
    correct(gate, "near", 2, "Wrong button")
    check_gate([2, 5, 4], flagged=[15])
    assert board()["Gate"]["stamp"]["course"] == 5
    strip(gate, 3, "Hollow")
    check_gate([2, 3, 3], flagged=[])


def check_printout(browser, gate):
    printout = Printout(browser.print_to_a4(f"/crews/{gate}"))
    expect_table(printout, 18, SHEET_HEADINGS)
    assert browser.texts("td.cell-line") == [str(line) for line in range(18, 0, -1)]
    paper = "".join(printout.pages.values())
    for words, count in [
        ("Flagged by Bo,", 3), ("Near face corrected to course 2 Wrong button", 1),
        ("stripped at line 16", 1), ("corrected at line 17", 3), ("stripped at line 18", 3),
    ]:
        assert paper.count(squeezed(words)) == count, words
    assert not re.search("FLAG(?!GED)|RECORDCOURSE|PRINT", paper), "a control was printed"


def check_site_before_flags(browser, data):
    with serving(data):
        open_tab_as(browser, "ida")
        check_as_saved(browser)
        gate = board()["Gate"]["id"]
        put_gate_right(gate)

    with serving(data):
        open_tab_as(browser, "bo")
        check_gate([2, 3, 3], flagged=[])
        check_printout(browser, gate)


def edit_crew(name, /, **changes):
    row = board()[name]
    call("crews/update", id=row["id"], change={"was": row["job"], "now": row["job"] | changes})


def check_blank_text(browser):
    blank = "\ufffc"
    open_tab_as(browser, "ann")
    crew = board()["???"]
    assert len(board()) == 9 and heights(crew["wall"]) == [1, 1, 1]
    assert (crew["job"]["stretch"], crew["members"], crew["stamp"]["reason"]) == (blank, [blank], blank)
    browser.visit(f"/crews/{crew['id']}")
    assert browser.texts("td.cell-line") == ["5", "4", "3", "2", "1"]

    assert record_whole(crew["id"], 2) is True
    call("flags/raise", crew_id=crew["id"], line=8)
    call("account/rename", name={"was": blank, "now": "Ann"})
    browser.visit(f"/crews/{crew['id']}")
    renamed = [signed.startswith(f"{blank} (now Ann) ") for signed in browser.texts("td.cell-signed")]
    assert renamed == [True] * 3 + [False] + [True] * 4, renamed

    sign_in("ida")
    strip(crew["id"], 0, "Hollow")
    edit_crew("???", planned=9)
    edit_crew("???", name="Stile")
    assert board()["Stile"]["job"] == {"name": "Stile", "stretch": blank, "planned": 9}
    file_crew(board()["Stile"]["id"])
    edit_crew(f"Gate{blank}", planned=9)
    file_crew(board()[f"Gate{blank}"]["id"])
    assert len(board()) == 7


def check_site_with_odd_text(browser, data):
    with serving(data):
        check_blank_text(browser)
        open_tab_as(browser, "ida")
        browser.visit("/")
        assert browser.texts("td .row-link") == ["Ash", "beck", "Crew 3", "Crew 9", "Crew 10", "Gate", "Yew"]
        assert browser.texts("td.cell-place") == ["=1"] * 7


if __name__ == "__main__":
    for name, check in [("saved_site.zip", check_site_before_flags), ("saved_odd_text.zip", check_site_with_odd_text)]:
        with unpacked(name) as data, chromium() as browser:
            check(browser, data)
