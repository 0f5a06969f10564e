"""Reads a PDF, as Chromium writes them."""
import re, zlib

SHEET_HEADINGS = "Line Entry Signed Near Hearting Far Score"
BOARD_HEADINGS = "Place Crew and stretch Section Near Hearting Far Score Remarks"


class Printout:
    def __init__(self, pdf):
        self.objects = dict(re.findall(rb"(\d+) 0 obj\n(.*?)\nendobj", pdf, re.S))
        # Each page's text is in capitals, with no spaces.
        self.pages = {page: self.text_on(page) for page in sorted(self.all(rb"/Type /Page\b"), key=int)}
        self.rows = [self.pages_of(row) for row in self.all(rb"/S /TR\b") if self.has_cells(row)]

    def all(self, pattern):
        return [number for number, body in self.objects.items() if re.search(pattern, body)]

    def stream(self, owner, field):
        number = re.search(field + rb" (\d+) 0 R", self.objects[owner])[1]
        return zlib.decompress(self.objects[number].split(b"stream\n", 1)[1]).decode("latin-1")

    def letters_of(self, font):
        table, letters = self.stream(font, b"/ToUnicode").split("endcodespacerange")[1], {}
        for first, last, text in re.findall(r"^<(\w+)>(?: <(\w+)>)? <(\w+)>$", table, re.M):
            text = bytes.fromhex(text).decode("utf-16-be")
            for step, glyph in enumerate(range(int(first, 16), int(last or first, 16) + 1)):
                letters[glyph] = text[:-1] + chr(ord(text[-1]) + step)
        return letters

    def text_on(self, page):
        fonts = {name.decode(): self.letters_of(font)
                 for name, font in re.findall(rb"/(F\d+) (\d+) 0 R", self.objects[page])}
        text = ""
        for font, glyphs in re.findall(r"/(F\d+) [\d.]+ Tf|<(\w+)> Tj", self.stream(page, b"/Contents")):
            if font:
                letters = fonts[font]
            text += "".join(letters[int(glyph, 16)] for glyph in re.findall("....", glyphs))
        return squeezed(text)

    def children(self, element):
        return re.findall(rb"(?<!/Pg )(?<!/Obj )\b(\d+) 0 R", self.objects[element].partition(b"/K ")[2])

    def has_cells(self, row):
        return any(b"/S /TD" in self.objects[cell] for cell in self.children(row))

    def pages_of(self, element):
        own = set(re.findall(rb"/Pg (\d+) 0 R", self.objects[element]))
        return own.union(*map(self.pages_of, self.children(element)))


def squeezed(text):
    return "".join(text.upper().split())


def expect_table(printout, row_count, headings):
    assert len(printout.rows) == row_count, f"{len(printout.rows)} of {row_count} rows were printed"
    assert all(len(pages) == 1 for pages in printout.rows), "a row is cut in two"
    for page in set().union(*printout.rows):
        assert printout.pages[page].count(squeezed(headings)) == 1, "a page lacks its headings"
