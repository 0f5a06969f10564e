#!/usr/bin/env python3
"""Prints a sheet and the board to A4 in Chromium, and reads the PDFs back.

A test tab's printout isn't split into pieces of paper, so only this sees where the breaks fall.
Nor can a test tab say how a shape is painted, so this checks that too.
"""
import base64, contextlib, json, os, re, shutil, subprocess, sys, tempfile, time, urllib.request, uuid, zlib

URL = os.environ["URL"]
LOGIN = {"email": "ida@example.com", "password": "a-long-password"}
cookies = urllib.request.HTTPCookieProcessor()
client = urllib.request.build_opener(cookies, urllib.request.ProxyHandler({}))


def wait_for(what, condition):
    deadline = time.monotonic() + 60
    while not condition():
        assert time.monotonic() < deadline, f"gave up waiting for {what}"
        time.sleep(0.1)


# The server

def is_serving():
    try:
        return client.open(f"{URL}/healthz")
    except OSError:
        return False


@contextlib.contextmanager
def serving(data):
    settings = {"DATA": data, "ADMIN_EMAIL": LOGIN["email"], "ADMIN_PASSWORD": LOGIN["password"]}
    server = subprocess.Popen([os.environ["PROGRAM"]], env=os.environ | settings, stderr=subprocess.DEVNULL)
    try:
        wait_for("the server", is_serving)
        yield server
    finally:
        server.terminate()
        server.wait()


def call(export, **arguments):
    headers = {"content-type": "application/json", "idempotency-key": str(uuid.uuid4()), "origin": URL}
    request = urllib.request.Request(f"{URL}/_calls/{export}", json.dumps(arguments).encode(), headers)
    return json.load(client.open(request))


def join_new_crew(name, planned=10):
    crew = call("crews/add", job={"name": name, "stretch": "By the beck", "planned": planned})
    call("people/place", id=call("people/list")[0]["id"], crew_id=crew)
    return crew


def build(crew, **heights):
    seen = call("sheets/sheet", crew_id=crew)["survey"]
    for part, height in heights.items():
        for course in range(seen["wall"][part] + 1, height + 1):
            report = {"part": part, "course": course, "last_strip": seen["last_strip"],
                      "last_correction": seen["last_corrections"][part]}
            call("walls/record", crew_id=crew, report=report)


def record_whole(crew, course):
    seen = call("sheets/sheet", crew_id=crew)["survey"]
    report = {"course": course, "last_strip": seen["last_strip"], "last_corrections": seen["last_corrections"]}
    return call("walls/record_whole", crew_id=crew, report=report)


def strip(crew, course, reason):
    call("walls/strip", seen=call("sheets/sheet", crew_id=crew)["survey"], course=course, reason=reason)


# The browser, which takes the DevTools protocol on descriptors 3 and 4

class Browser:
    def __init__(self, chromium, profile):
        flags = ["--headless", "--no-sandbox", "--disable-background-networking",
                 "--remote-debugging-pipe", f"--user-data-dir={profile}"]
        self.process = subprocess.Popen(
            ["sh", "-c", 'exec "$@" 3<&0 4>&1 >/dev/null 2>&1', "sh", chromium, *flags],
            stdin=subprocess.PIPE, stdout=subprocess.PIPE)
        self.tab = {}

    def send(self, method, **params):
        message = {"id": 1, "method": method, "params": params, **self.tab}
        self.process.stdin.write(json.dumps(message).encode() + b"\0")
        self.process.stdin.flush()
        while "id" not in (reply := self.receive()):
            pass  # That was an event.
        assert "result" in reply, reply
        return reply["result"]

    def receive(self):
        message = bytearray()
        while (byte := self.process.stdout.read(1)) != b"\0":
            assert byte, "Chromium has stopped"
            message += byte
        return json.loads(message)

    def open_signed_in_tab(self):
        self.tab = {}
        target = self.send("Target.createTarget", url="about:blank")
        self.tab = self.send("Target.attachToTarget", flatten=True, **target)
        for cookie in cookies.cookiejar:
            self.send("Network.setCookie", name=cookie.name, value=cookie.value, url=URL)

    def evaluate(self, expression):
        return self.send("Runtime.evaluate", expression=expression, returnByValue=True)["result"]["value"]

    def visit(self, path, until="td.cell-score"):
        self.send("Page.navigate", url=URL + path)
        is_drawn = f"document.readyState == 'complete' && !!document.querySelector('{until}')"
        wait_for(path, lambda: self.evaluate(is_drawn))

    def print_to_a4(self, path):
        self.visit(path)
        return self.print_again()

    def print_again(self):
        pdf = self.send("Page.printToPDF", paperWidth=8.27, paperHeight=11.69, generateTaggedPDF=True)
        return base64.b64decode(pdf["data"])


@contextlib.contextmanager
def chromium():
    """Skips the script if there's no Chromium."""
    names = [os.environ.get("CHROME_PATH", "chromium"), "chromium-browser", "google-chrome"]
    program = next(filter(None, map(shutil.which, names)), None)
    if not program:
        with open(os.environ["SKIP_FILE"], "w") as reason:
            reason.write("Chromium isn't installed.")
        sys.exit()

    with tempfile.TemporaryDirectory(ignore_cleanup_errors=True) as profile:
        browser = Browser(program, profile)
        try:
            yield browser
        finally:
            browser.process.terminate()
            browser.process.wait()


# Reading a PDF, as Chromium writes them

class Printout:
    def __init__(self, pdf):
        self.objects = dict(re.findall(rb"(\d+) 0 obj\n(.*?)\nendobj", pdf, re.S))
        # Each page's text is in capitals, with no spaces.
        self.pages = {page: self.text_on(page) for page in sorted(self.all(rb"/Type /Page\b"), key=int)}
        self.rows = [self.pages_of(row) for row in self.all(rb"/S /TR\b") if self.has_cells(row)]

    def all(self, pattern):
        return [number for number, body in self.objects.items() if re.search(pattern, body)]

    def stream(self, owner, field):
        number = re.search(field + rb" (\d+) 0 R", self.objects[owner])[1]
        return zlib.decompress(self.objects[number].split(b"stream\n", 1)[1]).decode("latin-1")

    def letters_of(self, font):
        table, letters = self.stream(font, b"/ToUnicode").split("endcodespacerange")[1], {}
        for first, last, text in re.findall(r"^<(\w+)>(?: <(\w+)>)? <(\w+)>$", table, re.M):
            text = bytes.fromhex(text).decode("utf-16-be")
            for step, glyph in enumerate(range(int(first, 16), int(last or first, 16) + 1)):
                letters[glyph] = text[:-1] + chr(ord(text[-1]) + step)
        return letters

    def text_on(self, page):
        fonts = {name.decode(): self.letters_of(font)
                 for name, font in re.findall(rb"/(F\d+) (\d+) 0 R", self.objects[page])}
        text = ""
        for font, glyphs in re.findall(r"/(F\d+) [\d.]+ Tf|<(\w+)> Tj", self.stream(page, b"/Contents")):
            if font:
                letters = fonts[font]
            text += "".join(letters[int(glyph, 16)] for glyph in re.findall("....", glyphs))
        return squeezed(text)

    def children(self, element):
        return re.findall(rb"(?<!/Pg )(?<!/Obj )\b(\d+) 0 R", self.objects[element].partition(b"/K ")[2])

    def has_cells(self, row):
        return any(b"/S /TD" in self.objects[cell] for cell in self.children(row))

    def pages_of(self, element):
        own = set(re.findall(rb"/Pg (\d+) 0 R", self.objects[element]))
        return own.union(*map(self.pages_of, self.children(element)))


def squeezed(text):
    return "".join(text.upper().split())


# The checks

def check_table(printout, row_count, headings):
    assert len(printout.rows) == row_count, f"{len(printout.rows)} of {row_count} rows were printed"
    assert all(len(pages) == 1 for pages in printout.rows), "a row is cut in two"
    for page in set().union(*printout.rows):
        assert printout.pages[page].count(squeezed(headings)) == 1, "a page lacks its headings"


def check_sheets(browser):
    headings = "Line Entry Signed Near Hearting Far Score"
    gate = join_new_crew("Gate")
    build(gate, near=3)
    strip(gate, 1, "Hollow")
    build(gate, near=10, hearting=10, far=10)
    call("crews/file", seen=call("crews/list")[0])
    check_table(Printout(browser.print_to_a4(f"/crews/{gate}")), 33, headings)

    # Each new line pushes the stamps down a little, so the breaks fall on every part of one.
    beck = join_new_crew("Beck")
    for _ in range(12):
        build(beck, near=1)
        strip(beck, 0, "Hollow. " * 19)
    for course in range(1, 9):
        build(beck, near=course)
        printout = Printout(browser.print_to_a4(f"/crews/{beck}"))
        assert len(printout.pages) > 1
        check_table(printout, 24 + course, headings)
    call("crews/file", seen=call("crews/list")[1])


def check_tallest_wall(browser):
    crew = join_new_crew("Tall", planned=30)
    for courses in [range(1, 30), [30]]:
        assert all(record_whole(crew, course) is True for course in courses)
        printout = Printout(browser.print_to_a4(f"/crews/{crew}"))
        check_table(printout, 3 * courses[-1], "Line Entry Signed Near Hearting Far Score")
        assert not any("RECORD" in text for text in printout.pages.values()), "a button was printed"
    assert record_whole(crew, 30) is False
    call("crews/file", seen=call("crews/list")[-1])


def check_missing_courses(browser):
    crew = join_new_crew("Hollow")
    build(crew, near=6, hearting=2, far=4)
    paints = """[...document.querySelectorAll('.is-missing')]
        .map(shape => getComputedStyle(shape)).map(style => [style.fill, style.stroke])"""
    empty_amber = ["none", "rgb(199, 119, 0)"]
    for media in ["print", ""]:  # The second is the screen's own.
        browser.send("Emulation.setEmulatedMedia", media=media)
        # Courses 3 to 6 of the hearting are missing, and the board also has the key.
        for path, count in [("/", 5), (f"/crews/{crew}", 4)]:
            browser.visit(path)
            assert browser.evaluate(paints) == [empty_amber] * count, browser.evaluate(paints)
    call("crews/file", seen=call("crews/list")[-1])


def check_board(browser):
    for number in range(27):
        crew = join_new_crew(f"Crew {number}")
        if number % 3 == 0:
            build(crew, near=1)
            strip(crew, 0, "Hollow. " * 19)
    printout = Printout(browser.print_to_a4("/"))
    check_table(printout, 27, "Place Crew and stretch Section Near Hearting Far Score Remarks")
    signatures = [text.count(squeezed("Checked on site by")) for text in printout.pages.values()]
    assert len(signatures) > 1 and sum(signatures) == signatures[-1] == 1, signatures


def check_stale_board(browser, server):
    warning = squeezed("Not up to date: the server couldn't be reached.")
    assert not any(warning in text for text in Printout(browser.print_to_a4("/")).pages.values())
    server.kill()
    wait_for("the notice", lambda: browser.evaluate("!!document.querySelector('#notices button')"))
    browser.evaluate("document.querySelector('#notices button').click(), true")
    printout = Printout(browser.print_again())
    check_table(printout, 27, "Place Crew and stretch Section Near Hearting Far Score Remarks")
    assert next(iter(printout.pages.values())).startswith(warning)


def main():
    with tempfile.TemporaryDirectory() as folder, chromium() as browser, serving(f"{folder}/data") as server:
        call("account/sign_in", **LOGIN)
        browser.open_signed_in_tab()
        check_sheets(browser)
        check_tallest_wall(browser)
        check_missing_courses(browser)
        check_board(browser)
        check_stale_board(browser, server)


if __name__ == "__main__":
    main()
