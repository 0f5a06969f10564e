"""Calls the server at URL as the page would, for whoever signed in last."""
import json, os, urllib.request, uuid

URL = os.environ["URL"]
PASSWORD = "a-long-password"  # Everyone has the same one.
cookies = urllib.request.HTTPCookieProcessor()
opener = urllib.request.build_opener(cookies, urllib.request.ProxyHandler({}))


def is_serving():
    try:
        return opener.open(f"{URL}/healthz")
    except OSError:
        return False


def call(export, **arguments):
    headers = {"content-type": "application/json", "idempotency-key": str(uuid.uuid4()), "origin": URL}
    request = urllib.request.Request(f"{URL}/_calls/{export}", json.dumps(arguments).encode(), headers)
    return json.load(opener.open(request))


# People

def sign_in(person):
    cookies.cookiejar.clear()  # Or this would end the session of a tab that shares the cookie.
    call("account/sign_in", email=f"{person}@example.com", password=PASSWORD)


def open_tab_as(browser, person):
    """Leaves them signed in here too."""
    sign_in(person)
    browser.open_tab(URL, cookies.cookiejar)


def rename(person, name):
    """Leaves them signed in."""
    sign_in(person)
    call("account/rename", name={"was": call("account/my_name"), "now": name})


# Crews

def set_out(name, members, stretch="By the beck", planned=8):
    """Returns the new crew's id."""
    crew = call("crews/add", job={"name": name, "stretch": stretch, "planned": planned})
    for person in call("people/list"):
        if person["email"].split("@")[0] in members:
            call("people/place", id=person["id"], crew_id=crew)
    return crew


def file_crew(crew):
    call("crews/file", seen=next(listed for listed in call("crews/list") if listed["id"] == crew))


# Walls

def survey(crew):
    return call("sheets/sheet", crew_id=crew)["survey"]


def build(crew, **heights):
    seen = survey(crew)
    for part, height in heights.items():
        for course in range(seen["wall"][part] + 1, height + 1):
            report = {"part": part, "course": course, "last_strip": seen["last_strip"],
                      "last_correction": seen["last_corrections"][part]}
            call("walls/record", crew_id=crew, report=report)


def record_whole(crew, course):
    seen = survey(crew)
    report = {"course": course, "last_strip": seen["last_strip"], "last_corrections": seen["last_corrections"]}
    return call("walls/record_whole", crew_id=crew, report=report)


def strip(crew, course, reason):
    call("walls/strip", seen=survey(crew), course=course, reason=reason)


def correct(crew, part, course, reason):
    call("walls/correct", seen=survey(crew), part=part, course=course, reason=reason)
