"""Drives Chromium, which takes the DevTools protocol on descriptors 3 and 4."""
import base64, contextlib, json, os, shutil, subprocess, sys, tempfile
from .waiting import wait_for


class Browser:
    def __init__(self, chromium, profile):
        flags = ["--headless", "--no-sandbox", "--disable-background-networking",
                 "--remote-debugging-pipe", f"--user-data-dir={profile}"]
        self.process = subprocess.Popen(
            ["sh", "-c", 'exec "$@" 3<&0 4>&1 >/dev/null 2>&1', "sh", chromium, *flags],
            stdin=subprocess.PIPE, stdout=subprocess.PIPE)
        self.site, self.tab = None, {}

    def send(self, method, **params):
        message = {"id": 1, "method": method, "params": params, **self.tab}
        self.process.stdin.write(json.dumps(message).encode() + b"\0")
        self.process.stdin.flush()
        while "id" not in (reply := self.receive()):
            pass  # That was an event.
        assert "result" in reply, reply
        return reply["result"]

    def receive(self):
        message = bytearray()
        while (byte := self.process.stdout.read(1)) != b"\0":
            assert byte, "Chromium has stopped"
            message += byte
        return json.loads(message)

    def open_tab(self, site, cookies=()):
        self.site, self.tab = site, {}
        target = self.send("Target.createTarget", url="about:blank")
        self.tab = self.send("Target.attachToTarget", flatten=True, **target)
        for cookie in cookies:
            self.send("Network.setCookie", name=cookie.name, value=cookie.value, url=site)

    def evaluate(self, expression):
        return self.send("Runtime.evaluate", expression=expression, returnByValue=True)["result"]["value"]

    def visit(self, path, until="td.cell-score"):
        self.send("Page.navigate", url=self.site + path)
        is_drawn = f"document.readyState == 'complete' && !!document.querySelector('{until}')"
        wait_for(path, lambda: self.evaluate(is_drawn))

    def resize(self, width):
        self.send("Emulation.setDeviceMetricsOverride", width=width, height=900, deviceScaleFactor=1, mobile=False)

    def texts(self, selector):
        found = self.evaluate(f"[...document.querySelectorAll({json.dumps(selector)})].map(it => it.innerText)")
        return [" ".join(text.split()) for text in found]

    def wait_to_see(self, selector, label):
        wait_for(label, lambda: self.evaluate(f"!!{labelled(selector, label)}"))

    def fill(self, fields):
        """Types each text in the field that has its label."""
        for label, text in fields.items():
            self.wait_to_see("label", label)
            self.evaluate(f"{labelled('label', label)}.control.focus(), true")
            self.send("Input.insertText", text=text)

    def press(self, label, until=None):
        """Presses a button or a link. A press is lost if the page's script hasn't come yet, so given
        a selector in `until`, this goes on pressing until something matches that."""
        self.wait_to_see("a, button", label)
        click = f"({labelled('a, button', label)}?.click(), false)"
        if until:
            wait_for(until, lambda: self.evaluate(f"!!document.querySelector({json.dumps(until)}) || {click}"))
        else:
            self.evaluate(click)

    def print_to_a4(self, path):
        self.visit(path)
        return self.print_again()

    def print_again(self):
        pdf = self.send("Page.printToPDF", paperWidth=8.27, paperHeight=11.69, generateTaggedPDF=True)
        return base64.b64decode(pdf["data"])


def labelled(selector, label):
    """An expression for the first such element that has this label."""
    return f"""[...document.querySelectorAll({json.dumps(selector)})]
        .find(it => (it.ariaLabel ?? it.innerText).trim() == {json.dumps(label)})"""


@contextlib.contextmanager
def chromium():
    """Skips the script if there's no Chromium."""
    names = [os.environ.get("CHROME_PATH", "chromium"), "chromium-browser", "google-chrome"]
    program = next(filter(None, map(shutil.which, names)), None)
    if not program:
        with open(os.environ.get("SKIP_FILE", "/dev/stderr"), "w") as reason:
            reason.write("Chromium isn't installed.")
        sys.exit()

    with tempfile.TemporaryDirectory(ignore_cleanup_errors=True) as profile:
        browser = Browser(program, profile)
        try:
            yield browser
        finally:
            browser.process.terminate()
            browser.process.wait()
