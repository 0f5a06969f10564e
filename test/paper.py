#!/usr/bin/env python3
"""Prints a sheet and the board to A4 in Chromium, and reads the PDFs back.

A test tab's printout isn't split into pieces of paper, so only this sees where the breaks fall.
Nor can a test tab say how a shape is painted, so this checks that too.
"""
import tempfile
from helpers.browser import chromium
from helpers.client import build, file_crew, open_tab_as, record_whole, set_out, strip
from helpers.printout import BOARD_HEADINGS, SHEET_HEADINGS, Printout, expect_table, squeezed
from helpers.server import serving
from helpers.waiting import wait_for


def check_sheets(browser):
    gate = set_out("Gate", ["ida"], planned=10)
    build(gate, near=3)
    strip(gate, 1, "Hollow")
    build(gate, near=10, hearting=10, far=10)
    file_crew(gate)
    expect_table(Printout(browser.print_to_a4(f"/crews/{gate}")), 33, SHEET_HEADINGS)

    # Each new line pushes the stamps down a little, so the breaks fall on every part of one.
    beck = set_out("Beck", ["ida"], planned=10)
    for _ in range(12):
        build(beck, near=1)
        strip(beck, 0, "Hollow. " * 19)
    for course in range(1, 9):
        build(beck, near=course)
        printout = Printout(browser.print_to_a4(f"/crews/{beck}"))
        assert len(printout.pages) > 1
        expect_table(printout, 24 + course, SHEET_HEADINGS)
    file_crew(beck)


def check_tallest_wall(browser):
    crew = set_out("Tall", ["ida"], planned=30)
    for courses in [range(1, 30), [30]]:
        assert all(record_whole(crew, course) is True for course in courses)
        printout = Printout(browser.print_to_a4(f"/crews/{crew}"))
        expect_table(printout, 3 * courses[-1], SHEET_HEADINGS)
        assert not any("RECORD" in text for text in printout.pages.values()), "a button was printed"
    assert record_whole(crew, 30) is False
    file_crew(crew)


def check_missing_courses(browser):
    crew = set_out("Hollow", ["ida"], planned=10)
    build(crew, near=6, hearting=2, far=4)
    paints = """[...document.querySelectorAll('.is-missing')]
        .map(shape => getComputedStyle(shape)).map(style => [style.fill, style.stroke])"""
    empty_amber = ["none", "rgb(199, 119, 0)"]
    for media in ["print", ""]:  # The second is the screen's own.
        browser.send("Emulation.setEmulatedMedia", media=media)
        # Courses 3 to 6 of the hearting are missing, and the board also has the key.
        for path, count in [("/", 5), (f"/crews/{crew}", 4)]:
            browser.visit(path)
            assert browser.evaluate(paints) == [empty_amber] * count, browser.evaluate(paints)
    file_crew(crew)


def check_board(browser):
    for number in range(27):
        crew = set_out(f"Crew {number}", ["ida"], planned=10)
        if number % 3 == 0:
            build(crew, near=1)
            strip(crew, 0, "Hollow. " * 19)
    printout = Printout(browser.print_to_a4("/"))
    expect_table(printout, 27, BOARD_HEADINGS)
    signatures = [text.count(squeezed("Checked on site by")) for text in printout.pages.values()]
    assert len(signatures) > 1 and sum(signatures) == signatures[-1] == 1, signatures


def check_stale_board(browser, server):
    warning = squeezed("Not up to date: the server couldn't be reached.")
    assert not any(warning in text for text in Printout(browser.print_to_a4("/")).pages.values())
    server.kill()
    wait_for("the notice", lambda: browser.evaluate("!!document.querySelector('#notices button')"))
    browser.evaluate("document.querySelector('#notices button').click(), true")
    printout = Printout(browser.print_again())
    expect_table(printout, 27, BOARD_HEADINGS)
    assert next(iter(printout.pages.values())).startswith(warning)


if __name__ == "__main__":
    with tempfile.TemporaryDirectory() as folder, chromium() as browser, serving(f"{folder}/data") as server:
        open_tab_as(browser, "ida")
        check_sheets(browser)
        check_tallest_wall(browser)
        check_missing_courses(browser)
        check_board(browser)
        check_stale_board(browser, server)
