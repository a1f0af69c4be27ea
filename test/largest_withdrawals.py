#!/usr/bin/env python3
"""Withdraws the largest campaign from all 50 of its regions at once, on the built server.

It's one of 100 that sell out the year between them, and it has to be left with one region.
"""
import json
import urllib.error
from concurrent.futures import ThreadPoolExecutor

from built_server import REGIONS, REQUEST, call, is_booked, list_regions, quoted, running_server


def is_withdrawn(campaign, region):
    try:
        call("withdrawals/withdraw", id=campaign, region=region)
        return True
    except urllib.error.HTTPError as refusal:
        message = json.load(refusal)["message"]
        assert message.endswith("Cancel it instead."), message
        return False


def main():
    with running_server():
        list_regions()
        offer = quoted(REQUEST)["offer"]
        assert all(is_booked(offer, number) for number in range(100))
        campaign = call("campaigns/list")[0]["id"]
        with ThreadPoolExecutor(8) as threads:
            answers = list(threads.map(lambda region: is_withdrawn(campaign, region), REGIONS))
        assert answers.count(False) == 1, answers
        kept = REGIONS[answers.index(False)]

    # That server was killed, so this one has only what was saved.
    with running_server():
        details = call("campaigns/details", id=campaign)
        assert details["summary"]["reaches"] == f"Everyone in Region {kept}"
        assert (len(details["withdrawn"]), details["gaps"]["rows"]) == (49, [])
        quote = quoted(REQUEST)
        assert [visitor["region"] for visitor in quote["refused"]] == [kept] * 6


if __name__ == "__main__":
    main()
