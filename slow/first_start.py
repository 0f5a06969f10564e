#!/usr/bin/env python3
"""Follows each of README.md's ways to start the app, in a fresh copy, and opens the links it prints.

Run it by hand. It builds the app afresh, and needs README.md's own ports to be free.
"""
import contextlib, os, pathlib, re, shutil, signal, subprocess, sys, tempfile, time

PROJECT = pathlib.Path(__file__).resolve().parent.parent
sys.path.insert(0, str(PROJECT / "test"))
from helpers.browser import chromium
from helpers.waiting import wait_for


def ways_to_start():
    """Each command that runs the app, with the address that the text below it says to open."""
    readme = (PROJECT / "README.md").read_text()
    found = re.findall(r"^    (.*\bstet run\b.*)\n\n.*?(http://[\d.:]+\d)", readme, re.M)
    assert found and len(found) == len(re.findall(r"^    .*\bstet run\b", readme, re.M))
    return found


@contextlib.contextmanager
def running(command):
    """Gives a function that returns all that the command has printed."""
    with tempfile.TemporaryDirectory(ignore_cleanup_errors=True) as folder:
        copy, log = pathlib.Path(folder, "copy"), pathlib.Path(folder, "log")
        shutil.copytree(PROJECT, copy, ignore=shutil.ignore_patterns(".git", ".env", "data", "out", "tmp"))
        app = subprocess.Popen(command, shell=True, cwd=copy, stdin=subprocess.DEVNULL, stdout=log.open("w"),
                               stderr=subprocess.STDOUT, start_new_session=True)
        try:
            deadline = time.monotonic() + 300
            while "listening on" not in log.read_text():
                assert app.poll() is None and time.monotonic() < deadline, log.read_text()
                time.sleep(1)
            yield log.read_text
        finally:
            os.killpg(app.pid, signal.SIGTERM)
            app.wait()
            time.sleep(3)  # The server takes a moment to give up its port.


def follow_link(browser, printed, number, email):
    def links():
        return re.findall(r"http://[^\s\"]+/reset#\w+", printed())

    wait_for("a link", lambda: len(links()) == number)
    browser.send("Page.navigate", url=links()[-1])
    browser.wait_to_see("h1", "Choose a password")
    browser.fill({"Password": "another-password"})
    browser.press("Set password")
    browser.press("Sign in with it")
    browser.fill({"Email": email, "Password": "another-password"})
    browser.press("Sign in")
    browser.press("Sign out")


for command, address in ways_to_start():
    email, password = re.search(r"ADMIN_EMAIL=(\S+) ADMIN_PASSWORD=(\S+)", command).groups()
    with running(command) as printed, chromium() as browser:
        browser.open_tab(address)
        browser.visit("/", until=".sign-in")
        browser.fill({"Email": email, "Password": password})
        browser.press("Sign in")
        browser.press("People")
        browser.fill({"Their name": "Cy", "Their email": "cy@example.com"})
        browser.press("Invite")
        follow_link(browser, printed, 1, "cy@example.com")
        browser.press("Forgot your password?")
        browser.wait_to_see("h1", "Forgot your password?")
        browser.fill({"Email": email})
        browser.press("Send a link")
        follow_link(browser, printed, 2, email)
    print(f"ok: {command}")
