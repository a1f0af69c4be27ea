#!/usr/bin/env python3
"""Disables an editor who has sent thousands of invitations, on the built server.

They're all withdrawn in one change, so sending many mustn't be a way to stay an editor.
"""
import os
from concurrent.futures import ThreadPoolExecutor

from built_server import EDITOR, call, running_server

EVE = {**EDITOR, "email": "eve@example.com"}
COUNT = 5_000


def invite(number):
    call("people/invite", name=f"Guest {number}", email=f"{number}@example.com", role="editor")


def main():
    os.environ["SMTP"] = "log"
    with running_server(EVE):
        with ThreadPoolExecutor(8) as threads:
            list(threads.map(invite, range(COUNT)))

    with running_server():
        everyone = call("people/list")
        assert len(everyone) == COUNT + 2, len(everyone)
        call("people/set_disabled", id=everyone[0]["id"], is_disabled=True)

    # That server was killed, so this one has only what was saved.
    with running_server():
        left = [(person["email"], person["is_disabled"]) for person in call("people/list")]
        assert left == [(EVE["email"], True), (EDITOR["email"], False)], left[:5]


if __name__ == "__main__":
    main()
