#!/usr/bin/env python3
"""Reads the page in Chromium from left to right, by where each character is drawn.

A test tab gives text in the order that it's stored, so it can't see one word move another.
"""
import datetime
from helpers.browser import chromium
from helpers.client import build, call, correct, open_tab_as, rename, set_out, sign_in, strip
from helpers.printout import Printout, squeezed
from helpers.server import serving, unpacked
from helpers.waiting import wait_for

# For each paragraph in the elements that match, its text as stored and its lines as drawn. Both
# leave out spaces and hidden characters.
READ = r"""selector => {
  for (const stamp of document.querySelectorAll('.stamp')) stamp.style.rotate = 'none'
  const paragraphs = new Map(), nodes = document.createTreeWalker(document.body, NodeFilter.SHOW_TEXT)
  while (nodes.nextNode()) {
    let node = nodes.currentNode, block = node.parentElement
    if (!block.closest(selector)) continue
    while (getComputedStyle(block).display == 'inline') block = block.parentElement
    for (const {0: char, index} of node.data.matchAll(/[^\p{C}\p{Z}]/gu)) {
      const range = new Range()
      range.setStart(node, index), range.setEnd(node, index + char.length)
      const box = [...range.getClientRects()].find(it => it.width > 0)
      if (!box) continue
      const lines = paragraphs.get(block) ?? paragraphs.set(block, []).get(block)
      if (!lines.length || box.y + box.height / 2 > lines.at(-1)[0].box.bottom) lines.push([])
      lines.at(-1).push({char, box})
    }
  }
  const join = chars => chars.map(it => it.char).join('')
  return [...paragraphs.values()].map(lines =>
    [join(lines.flat()), lines.map(line => join(line.toSorted((a, b) => a.box.x - b.box.x)))])
}"""


def paragraphs(browser, selector):
    return browser.evaluate(f"({READ})({selector!r})")


def shown(text):
    return "".join(char for char in text if char.isprintable() and char != " ")


def expect_drawn(browser, selector, *expected):
    drawn = "".join(line for _, lines in paragraphs(browser, selector) for line in lines)
    assert drawn == shown("".join(expected)), (selector, drawn, expected)


def each_layout(browser):
    for width, media in [(360, ""), (680, "print"), (1280, "")]:
        browser.resize(width)
        browser.send("Emulation.setEmulatedMedia", media=media)
        yield


def open_british_tab(browser):
    open_tab_as(browser, "ida")
    browser.send("Emulation.setUserAgentOverride", userAgent="", acceptLanguage="en-GB")
    browser.send("Emulation.setTimezoneOverride", timezoneId="UTC")


def visit(browser, path):
    """The server's first HTML has American dates, so this waits for the page to draw its own."""
    browser.visit(path, until=".own-name")
    wait_for("British dates", lambda: browser.evaluate(r"!/\d\s[AP]M/.test(document.querySelector('main').textContent)"))


def british(at):
    moment = datetime.datetime.strptime(at[:16], "%Y-%m-%dT%H:%M")
    return f"{moment.day} {moment:%b %Y, %H:%M}".replace("Sep", "Sept")


MUHAMMAD, ALI, SARAH, HOLLOW = "محمد", "علي", "שרה", "חלול"


def check_dates(browser, bo, bo_drawn):
    sign_in("ida")
    crew = set_out(f"Fold {bo}", ["bo"])
    rename("bo", bo)
    build(crew, near=1)
    call("flags/raise", crew_id=crew, line=1)
    rename("ida", SARAH)
    call("flags/let_stand", crew_id=crew, line=1)
    strip(crew, 0, f"{HOLLOW} 2")

    order, course = call("history/entries", crew_id=crew)
    stripped, laid, flagged, answered = (british(it["at"]) for it in [order, course, *course["flag"].values()])
    ida = SARAH[::-1]
    stamp = ["Stripped to the ground", f"2 {HOLLOW[::-1]}", f"{ida}, {stripped}"]
    for _ in each_layout(browser):
        visit(browser, "/")
        expect_drawn(browser, f"tr:has([href$='{crew}']) .stamp", *stamp)
        visit(browser, f"/crews/{crew}")
        expect_drawn(browser, ".stamp", *stamp, *stamp)
        expect_drawn(browser, "tr:last-child .cell-signed", f"{bo_drawn} {laid}")
        expect_drawn(browser, ".flag-note", f"Flagged by {bo_drawn}, {flagged}", f"It stands, said {ida}, {answered}")
        for _, lines in paragraphs(browser, ".stamp small, .flag-note small, .cell-signed small"):
            assert any(shown(date) in lines[-1] for date in [stripped, laid, flagged, answered]), lines

    paper = "".join(Printout(browser.print_again()).pages.values())
    assert squeezed(f", {flagged} It stands") in paper, paper


def check_members(browser):
    sign_in("ida")
    crew = set_out("Stile", ["ann", "bo", "cy"])
    for person, name in [("ann", "Ed"), ("cy", ALI), ("bo", MUHAMMAD)]:
        rename(person, name)
    build(crew, near=1)
    members = f"Ed, {ALI[::-1]}, {MUHAMMAD[::-1]}"
    for _ in each_layout(browser):
        visit(browser, "/")
        expect_drawn(browser, f".crew-heading:has([href$='{crew}']) small", members)
        visit(browser, f"/crews/{crew}")
        expect_drawn(browser, ".boxes div:last-child dd", members)

    rename("bo", "Bo")
    laid = british(call("history/entries", crew_id=crew)[0]["at"])
    for _ in each_layout(browser):
        visit(browser, f"/crews/{crew}")
        expect_drawn(browser, "td.cell-signed", f"{MUHAMMAD[::-1]} (now Bo) {laid}")


# Kinds of text that can move what's around them, as typed and as they should be drawn. A digit
# takes the place of the #, so that no two texts on a site are the same.
KINDS = [
    (f"{SARAH}#!", f"!#{SARAH[::-1]}"),
    (f"#{MUHAMMAD}(", f"({MUHAMMAD[::-1]}#"),
    ("Ed#\u200f", "Ed#"),
    ("٣٤#", "٣٤#"),
    (f"Ed#\u2029{SARAH}", f"Ed#{SARAH[::-1]}"),  # The end of a paragraph ends any isolation too.
    (f"Ed#\x1c{SARAH}", f"Ed#{SARAH[::-1]}"),
]


def check_every_screen(browser, kind):
    """Each paragraph has to be drawn in its stored order, with each typed text in its own."""
    texts = [kind[0].replace("#", str(digit)) for digit in range(9)]
    forms = [(shown(text), kind[1].replace("#", str(digit))) for digit, text in enumerate(texts)]
    ida, ida_now, bo, bo_now, ann, name, stretch, strip_reason, correction_reason = texts

    def check(selector="body"):
        found = paragraphs(browser, selector)
        assert any(typed in stored for stored, _ in found for typed, _ in forms), (selector, found)
        for expected, lines in found:
            for typed, drawn in forms:
                expected = expected.replace(typed, drawn)
            assert "".join(lines) == expected, (lines, expected)

    sign_in("ida")
    crew = set_out(name, ["ida", "ann", "bo"], stretch)
    rename("ann", ann)
    rename("bo", bo)
    build(crew, near=3, far=1)
    call("flags/raise", crew_id=crew, line=1)
    rename("ida", ida)
    call("flags/let_stand", crew_id=crew, line=1)
    strip(crew, 2, strip_reason)
    correct(crew, "far", 0, correction_reason)
    rename("ida", ida_now)
    rename("bo", bo_now)

    sheet = f"/crews/{crew}"
    for path in ["/", sheet, "/crews", "/people", "/account"]:
        visit(browser, path)
        check()

    for path, button in [(sheet, "Order a strip"), (sheet, "Make a correction"), (sheet, "Record course 3 of the near face"),
                         ("/crews", f"File {name}"), ("/crews", f"Edit {name}")]:
        visit(browser, path)
        browser.press(button, until="dialog[open]")
        check("dialog")

    # That last dialog has the name and the stretch in its fields.
    directions = browser.evaluate("[...document.querySelectorAll('dialog input')].map(it => getComputedStyle(it).direction)")
    own_direction = "rtl" if kind in KINDS[:2] else "ltr"
    assert directions == [own_direction, own_direction, "ltr"], directions

    # Bo gets in first, both times.
    for button, answer in [("Flag line 1", "Yes, flag it"), ("Record course 3 of the near face", "Yes, record it")]:
        visit(browser, sheet)
        browser.press(button, until="dialog[open]")
        build(crew, near=3 if "Record" in button else 2)
        browser.press(answer, until=".toasts button")
        check(".toasts")

    visit(browser, "/crews")
    browser.fill({"Crew's name": name, "Their stretch": "By the beck"})
    browser.press("Add crew", until=".form-error")
    check(".form-error")


with unpacked("saved_site.zip") as data, chromium() as browser, serving(data):
    open_british_tab(browser)
    check_dates(browser, MUHAMMAD, MUHAMMAD[::-1])
    check_dates(browser, "Ed\u200f", "Ed")
    check_members(browser)

for kind in KINDS:
    with unpacked("saved_site.zip") as data, chromium() as browser, serving(data):
        open_british_tab(browser)
        browser.resize(1280)
        check_every_screen(browser, kind)
