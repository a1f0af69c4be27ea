#!/usr/bin/env python3
"""Books around the most clashes that a request can have, and fills them, on the built server.

Every second day of the 366 is sold out for all 300 kinds of visitor.
"""
from concurrent.futures import ThreadPoolExecutor
from datetime import date, timedelta

from built_server import (
    FIRST, LAST, REGIONS, REQUEST, call, is_booked, list_regions, quoted, running_server,
)

FLASH = {"name": "Flash", "headline": "Today only", "color": "rose"}


def count(visitor_days):
    return sum(bin(word).count("1") for _, days in visitor_days["rows"] for word in days["offsets"])


def sell_out(day):
    request = {**REQUEST, "first": str(day), "last": str(day), "percent": 100}
    offer = quoted(request)["offer"]
    return call("requests/book", seen=offer, banner=FLASH)


def main():
    with running_server():
        list_regions()
        flashes = [sell_out(FIRST + timedelta(days=offset)) for offset in range(1, 366, 2)]
        quote = quoted(REQUEST)
        offer = quote["second_offer"]
        assert (quote["offer"]["audience"], count(offer["left_out"])) == ([], 54_900)
        with ThreadPoolExecutor(8) as threads:
            booked = sum(threads.map(lambda number: is_booked(offer, number), range(108)))
        assert booked == 100, booked

        month = call("calendar/month", month=LAST.strftime("%Y-%m"))
        patchy = [bar for bar in month["bars"] if bar["reach"]]
        assert [bar["reach"][-1] for bar in patchy] == ["nobody"] * 100

        for flash in flashes:
            call("campaigns/cancel", id=flash, seen=FLASH, reason="")
        filled, unfilled = (bar["summary"]["id"] for bar in patchy[:2])
        free = call("campaigns/details", id=filled)["free_gaps"]
        assert count(free) == 54_900
        call("gaps/fill", id=filled, seen=free)

    # That server was killed, so this one has only what was saved.
    with running_server():
        assert count(call("campaigns/details", id=filled)["gaps"]) == 0
        assert count(call("campaigns/details", id=unfilled)["gaps"]) == 54_900
        mix = call("preview/mix", date=str(LAST), region=50, device="phone", customer="new")
        assert [campaign["id"] for campaign in mix["campaigns"]] == [filled]

        # Without that one, the last day is a gap for everyone.
        call("campaigns/cancel", id=filled, seen=mix["campaigns"][0]["banner"], reason="")
        for region in REGIONS:
            call("regions/set_retired", id=region, is_retired=True)
        last_day = (LAST - date(1970, 1, 1)).days - 1
        assert [day for _, day in call("regions/still_booked")] == [last_day] * 50


if __name__ == "__main__":
    main()
