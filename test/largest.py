#!/usr/bin/env python3
"""Runs the largest requests through the built server, from eight threads at once.

Each asks for 1% of all 300 kinds of visitor for 366 days, so exactly 100 of them fit.
"""
import json
import os
import subprocess
import time
import urllib.error
import urllib.request
from concurrent.futures import ThreadPoolExecutor
from contextlib import contextmanager
from datetime import date, timedelta

EDITOR = {"email": "editor@example.com", "password": "a-password-for-this-test"}
FIRST = date.today() + timedelta(days=2)
LAST = FIRST + timedelta(days=365)
REQUEST = {
    "first": str(FIRST),
    "last": str(LAST),
    "percent": 1,
    "segment": {
        "regions": list(range(1, 51)),
        "devices": ["desktop", "tablet", "phone"],
        "customers": ["new", "returning"],
    },
}

browser = urllib.request.build_opener(
    urllib.request.ProxyHandler({}), urllib.request.HTTPCookieProcessor()
)


def call(export, **arguments):
    request = urllib.request.Request(
        f"{os.environ['URL']}/_calls/{export}",
        json.dumps(arguments).encode(),
        {"content-type": "application/json", "origin": os.environ["URL"]},
    )
    with browser.open(request, timeout=60) as reply:
        return json.load(reply)


def sign_in_once_started(editor):
    for _ in range(300):
        try:
            return call("account/sign_in", **editor)
        except urllib.error.URLError as error:
            if not isinstance(error.reason, ConnectionRefusedError):
                raise
            time.sleep(0.1)
    raise TimeoutError("the server didn't start")


@contextmanager
def running_server(editor=EDITOR):
    settings = {"ADMIN_EMAIL": editor["email"], "ADMIN_PASSWORD": editor["password"]}
    server = subprocess.Popen([os.environ["PROGRAM"]], env={**os.environ, **settings})
    try:
        sign_in_once_started(editor)
        yield
    finally:
        server.kill()
        server.wait()


def quoted(request):
    return call("quote/for_request", request=request)["quoted"]


def is_booked(offer, number):
    try:
        call("requests/book", seen=offer, banner={"name": f"Sale {number}", "headline": "Hello"})
        return True
    except urllib.error.HTTPError as refusal:
        message = json.load(refusal)["message"]
        assert message.startswith("Nothing was booked"), message
        return False


def main():
    with running_server():
        for number in REQUEST["segment"]["regions"]:
            call("regions/add", name=f"Region {number}")
        offer = quoted(REQUEST)["offer"]
        with ThreadPoolExecutor(8) as threads:
            booked = sum(threads.map(lambda number: is_booked(offer, number), range(120)))
        assert booked == 100, booked

    # That server was killed, so this one has only what was saved.
    with running_server():
        quote = quoted(REQUEST)
        assert (len(quote["refused"]), len(quote["rivals"])) == (300, 100)
        mix = call("preview/mix", date=str(LAST), region=50, device="phone", customer="new")
        assert (len(mix["campaigns"]), mix["unbooked"]) == (100, 0)
        month = call("calendar/month", month=LAST.strftime("%Y-%m"))
        assert (len(month["regions"]), len(month["bars"])) == (50, 100)


if __name__ == "__main__":
    main()
