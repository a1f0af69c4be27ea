"""What the scripts in this folder share, to start the built server and call it.

It has no #! line, so `stet test --scripts` doesn't run it as a test.
"""
import json
import os
import subprocess
import time
import urllib.error
import urllib.request
from contextlib import contextmanager
from datetime import date, timedelta

EDITOR = {"email": "editor@example.com", "password": "a-password-for-this-test"}
REGIONS = list(range(1, 51))
FIRST = date.today() + timedelta(days=2)
LAST = FIRST + timedelta(days=365)

# The largest request: 1% of all 300 kinds of visitor for 366 days.
REQUEST = {
    "first": str(FIRST),
    "last": str(LAST),
    "percent": 1,
    "segment": {
        "regions": REGIONS,
        "devices": ["desktop", "tablet", "phone"],
        "customers": ["new", "returning"],
    },
}

browser = urllib.request.build_opener(
    urllib.request.ProxyHandler({}), urllib.request.HTTPCookieProcessor()
)


def call(export, **arguments):
    request = urllib.request.Request(
        f"{os.environ['URL']}/_calls/{export}",
        json.dumps(arguments).encode(),
        {"content-type": "application/json", "origin": os.environ["URL"]},
    )
    with browser.open(request, timeout=60) as reply:
        return json.load(reply)


def sign_in_once_started(editor):
    for _ in range(300):
        try:
            return call("account/sign_in", **editor)
        except urllib.error.URLError as error:
            if not isinstance(error.reason, ConnectionRefusedError):
                raise
            time.sleep(0.1)
    raise TimeoutError("the server didn't start")


@contextmanager
def running_server(editor=EDITOR):
    settings = {"ADMIN_EMAIL": editor["email"], "ADMIN_PASSWORD": editor["password"]}
    server = subprocess.Popen([os.environ["PROGRAM"]], env={**os.environ, **settings})
    try:
        sign_in_once_started(editor)
        yield
    finally:
        server.kill()
        server.wait()


def list_regions():
    for number in REGIONS:
        call("regions/add", name=f"Region {number}")


def quoted(request):
    return call("quote/for_request", request=request)["quoted"]


def is_booked(offer, number):
    try:
        call("requests/book", seen=offer, banner={"name": f"Sale {number}", "headline": "Hello"})
        return True
    except urllib.error.HTTPError as refusal:
        message = json.load(refusal)["message"]
        assert message.startswith("Nothing was booked"), message
        return False
