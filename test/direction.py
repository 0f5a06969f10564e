#!/usr/bin/env python3
"""Reads the page in Chromium from left to right, by where each character is drawn.

A test tab gives text in the order that it's stored, so it can't see one word move another.
"""
import collections, datetime
from helpers.browser import chromium
from helpers.client import build, call, correct, open_tab_as, rename, set_out, sign_in, strip
from helpers.printout import Printout, squeezed
from helpers.server import serving, unpacked
from helpers.waiting import wait_for

# For each paragraph in the elements that match, its text as stored and its lines as drawn. Both
# leave out spaces and hidden characters.
READ = r"""selector => {
  for (const stamp of document.querySelectorAll('.stamp')) stamp.style.rotate = 'none'
  const paragraphs = new Map(), nodes = document.createTreeWalker(document.body, NodeFilter.SHOW_TEXT)
  while (nodes.nextNode()) {
    let node = nodes.currentNode, block = node.parentElement
    if (!block.closest(selector)) continue
    while (getComputedStyle(block).display == 'inline') block = block.parentElement
    for (const {0: char, index} of node.data.matchAll(/[^\p{C}\p{Z}]/gu)) {
      const range = new Range()
      range.setStart(node, index), range.setEnd(node, index + char.length)
      const box = [...range.getClientRects()].find(it => it.width > 0)
      if (!box) continue
      const lines = paragraphs.get(block) ?? paragraphs.set(block, []).get(block)
      if (!lines.length || box.y + box.height / 2 > lines.at(-1)[0].box.bottom) lines.push([])
      lines.at(-1).push({char, box})
    }
  }
  const join = chars => chars.map(it => it.char).join('')
  return [...paragraphs.values()].map(lines =>
    [join(lines.flat()), lines.map(line => join(line.toSorted((a, b) => a.box.x - b.box.x)))])
}"""


def paragraphs(browser, selector):
    return browser.evaluate(f"({READ})({selector!r})")


def shown(text):
    return "".join(char for char in text if char.isprintable() and char != " ")


def expect_drawn(browser, selector, *expected):
    drawn = "".join(line for _, lines in paragraphs(browser, selector) for line in lines)
    assert drawn == shown("".join(expected)), (selector, drawn, expected)


def each_layout(browser):
    for width, media in [(360, ""), (680, "print"), (1280, "")]:
        browser.resize(width)
        browser.send("Emulation.setEmulatedMedia", media=media)
        yield


def open_british_tab(browser):
    open_tab_as(browser, "ida")
    browser.send("Emulation.setUserAgentOverride", userAgent="", acceptLanguage="en-GB")
    browser.send("Emulation.setTimezoneOverride", timezoneId="UTC")


def visit(browser, path):
    """The server's first HTML has American dates, so this waits for the page to draw its own."""
    browser.visit(path, until=".own-name")
    wait_for("British dates", lambda: browser.evaluate(r"!/\d\s[AP]M/.test(document.querySelector('main').textContent)"))


def british(at):
    moment = datetime.datetime.strptime(at[:16], "%Y-%m-%dT%H:%M")
    return f"{moment.day} {moment:%b %Y, %H:%M}".replace("Sep", "Sept")


MUHAMMAD, ALI, SARAH, HOLLOW = "محمد", "علي", "שרה", "חלול"


def check_dates(browser, bo, bo_drawn):
    sign_in("ida")
    crew = set_out(f"Fold {bo}", ["bo"])
    rename("bo", bo)
    build(crew, near=1)
    call("flags/raise", crew_id=crew, line=1)
    rename("ida", SARAH)
    call("flags/let_stand", crew_id=crew, line=1)
    strip(crew, 0, f"{HOLLOW} 2")

    order, course = call("history/entries", crew_id=crew)
    stripped, laid, flagged, answered = (british(it["at"]) for it in [order, course, *course["flag"].values()])
    ida = SARAH[::-1]
    stamp = ["Stripped to the ground", f"2 {HOLLOW[::-1]}", f"{ida}, {stripped}"]
    for _ in each_layout(browser):
        visit(browser, "/")
        expect_drawn(browser, f"tr:has([href$='{crew}']) .stamp", *stamp)
        visit(browser, f"/crews/{crew}")
        expect_drawn(browser, ".stamp", *stamp, *stamp)
        expect_drawn(browser, "tr:last-child .cell-signed", f"{bo_drawn} {laid}")
        expect_drawn(browser, ".flag-note", f"Flagged by {bo_drawn}, {flagged}", f"It stands, said {ida}, {answered}")
        for _, lines in paragraphs(browser, ".stamp small, .flag-note small, .cell-signed small"):
            assert any(shown(date) in lines[-1] for date in [stripped, laid, flagged, answered]), lines

    paper = "".join(Printout(browser.print_again()).pages.values())
    assert squeezed(f", {flagged} It stands") in paper, paper


def check_members(browser):
    sign_in("ida")
    crew = set_out("Stile", ["ann", "bo", "cy"])
    for person, name in [("ann", "Ed"), ("cy", ALI), ("bo", MUHAMMAD)]:
        rename(person, name)
    build(crew, near=1)
    members = f"Ed, {ALI[::-1]}, {MUHAMMAD[::-1]}"
    for _ in each_layout(browser):
        visit(browser, "/")
        expect_drawn(browser, f".crew-heading:has([href$='{crew}']) small", members)
        visit(browser, f"/crews/{crew}")
        expect_drawn(browser, ".boxes div:last-child dd", members)

    rename("bo", "Bo")
    laid = british(call("history/entries", crew_id=crew)[0]["at"])
    for _ in each_layout(browser):
        visit(browser, f"/crews/{crew}")
        expect_drawn(browser, "td.cell-signed", f"{MUHAMMAD[::-1]} (now Bo) {laid}")


# Kinds of text that can move what's around them, as typed and as they should be drawn, with the
# direction of a field that holds one. A digit takes the place of the #, so that no two texts on a
# site are the same.
Kind = collections.namedtuple("Kind", "typed drawn direction")
KINDS = [
    Kind(f"{SARAH}#!", f"!#{SARAH[::-1]}", "rtl"),
    Kind(f"#{MUHAMMAD}(", f"({MUHAMMAD[::-1]}#", "rtl"),
    Kind("Ed#\u200f", "Ed#", "ltr"),
    Kind("٣٤#", "٣٤#", "ltr"),
    Kind(f"Ed#\u2029{SARAH}", f"Ed#{SARAH[::-1]}", "ltr"),  # The end of a paragraph ends any isolation too.
    Kind(f"Ed#\x1c{SARAH}", f"Ed#{SARAH[::-1]}", "ltr"),
]


class Site:
    """A crew at work, with one kind of text wherever people can type. Bo is left signed in."""

    def __init__(self, kind):
        self.kind = kind
        texts = [kind.typed.replace("#", str(digit)) for digit in range(9)]
        self.forms = [(shown(text), kind.drawn.replace("#", str(digit))) for digit, text in enumerate(texts)]
        ida, ida_now, bo, bo_now, ann, self.crew_name, stretch, strip_reason, correction_reason = texts

        sign_in("ida")
        self.crew = set_out(self.crew_name, ["ida", "ann", "bo"], stretch)
        self.sheet = f"/crews/{self.crew}"
        rename("ann", ann)
        rename("bo", bo)
        build(self.crew, near=3, far=1)
        call("flags/raise", crew_id=self.crew, line=1)
        rename("ida", ida)
        call("flags/let_stand", crew_id=self.crew, line=1)
        strip(self.crew, 2, strip_reason)
        correct(self.crew, "far", 0, correction_reason)
        rename("ida", ida_now)
        rename("bo", bo_now)


def expect_in_order(browser, site, selector):
    """Each paragraph has to be drawn in its stored order, with each typed text in its own."""
    found = paragraphs(browser, selector)
    assert any(typed in stored for stored, _ in found for typed, _ in site.forms), (selector, found)
    for expected, lines in found:
        for typed, drawn in site.forms:
            expected = expected.replace(typed, drawn)
        assert "".join(lines) == expected, (lines, expected)


def open_dialog(browser, path, button):
    visit(browser, path)
    browser.press(button, until="dialog[open]")


def check_screens(browser, site):
    for path in ["/", site.sheet, "/crews", "/people", "/account"]:
        visit(browser, path)
        expect_in_order(browser, site, "body")


def check_dialogs(browser, site):
    for path, button in [
        (site.sheet, "Order a strip"),
        (site.sheet, "Make a correction"),
        (site.sheet, "Record course 3 of the near face"),
        ("/crews", f"File {site.crew_name}"),
        ("/crews", f"Edit {site.crew_name}"),
    ]:
        open_dialog(browser, path, button)
        expect_in_order(browser, site, "dialog")


def check_fields(browser, site):
    """They hold the crew's name, its stretch and its plan."""
    open_dialog(browser, "/crews", f"Edit {site.crew_name}")
    directions = browser.evaluate("[...document.querySelectorAll('dialog input')].map(it => getComputedStyle(it).direction)")
    assert directions == [site.kind.direction, site.kind.direction, "ltr"], directions


def check_messages(browser, site):
    # Bo gets in first, both times.
    open_dialog(browser, site.sheet, "Flag line 1")
    browser.press("Yes, flag it", until=".toasts button")
    expect_in_order(browser, site, ".toasts")

    open_dialog(browser, site.sheet, "Record course 3 of the near face")
    build(site.crew, near=3)
    browser.press("Yes, record it", until=".toasts button")
    expect_in_order(browser, site, ".toasts")

    visit(browser, "/crews")
    browser.fill({"Crew's name": site.crew_name, "Their stretch": "By the beck"})
    browser.press("Add crew", until=".form-error")
    expect_in_order(browser, site, ".form-error")


if __name__ == "__main__":
    with unpacked("saved_site.zip") as data, chromium() as browser, serving(data):
        open_british_tab(browser)
        check_dates(browser, MUHAMMAD, MUHAMMAD[::-1])
        check_dates(browser, "Ed\u200f", "Ed")
        check_members(browser)

    for kind in KINDS:
        with unpacked("saved_site.zip") as data, chromium() as browser, serving(data):
            open_british_tab(browser)
            browser.resize(1280)
            site = Site(kind)
            for check in [check_screens, check_dialogs, check_fields, check_messages]:
                check(browser, site)
