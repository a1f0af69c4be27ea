#!/usr/bin/env python3
"""Runs the largest requests through the built server, from eight threads at once.

Each asks for 1% of all 300 kinds of visitor for 366 days, so exactly 100 of them fit.
"""
from concurrent.futures import ThreadPoolExecutor

from built_server import LAST, REQUEST, call, is_booked, list_regions, quoted, running_server


def main():
    with running_server():
        list_regions()
        offer = quoted(REQUEST)["offer"]
        with ThreadPoolExecutor(8) as threads:
            booked = sum(threads.map(lambda number: is_booked(offer, number), range(120)))
        assert booked == 100, booked

    # That server was killed, so this one has only what was saved.
    with running_server():
        quote = quoted(REQUEST)
        assert (len(quote["refused"]), len(quote["rivals"])) == (300, 100)
        mix = call("preview/mix", date=str(LAST), region=50, device="phone", customer="new")
        assert (len(mix["campaigns"]), mix["unbooked"]) == (100, 0)
        month = call("calendar/month", month=LAST.strftime("%Y-%m"))
        assert (len(month["regions"]), len(month["bars"])) == (50, 100)


if __name__ == "__main__":
    main()
