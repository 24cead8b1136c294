#!/usr/bin/env python3
"""Starts the built server on data that the last release before baskets wrote.

In that data, Ann has ordered 3 display jaws as order 1001, and cast 1 has been poured and sent.
"""
import pathlib
import sys
import tarfile

SUPPORT = pathlib.Path(__file__).resolve().parent / "support"
sys.path.insert(0, str(SUPPORT))
from app import server, signed_in

tarfile.open(SUPPORT / "before_baskets.tar.gz").extractall()

with server():
    ann = signed_in("ann")
    order = ann.call("tracking/one", number=1001)
    [item] = order["items"]
    assert (item["summary"]["bone"], item["summary"]["item"]["quality"]) == ("Jaw", "display")
    assert item["casts"] == [{"sent": [0, 1]}, {"booked": [0, 2, 0]}, {"booked": [0, 3, 1]}]
    assert (order["summary"]["total"], order["summary"]["stage"]) == (120, "booked")
    assert (order["address"], order["note"]) == ("1 Cave Road", "For Year 9")
    assert order["sending"] == "as_made"
    assert [event["happening"] for event in order["history"]] == [
        {"sent": [1, "Post 7QX"]},
        {"shifted": ["made", 1]},
        {"placed": [3, 0]},
    ]

    ann.call("basket/add", **item["summary"]["item"], quantity=1)
    checkout = {"institution": "Naracoorte High", "address": "1 Cave Road"}
    assert ann.call("orders/place", seen=ann.call("basket/mine"), checkout=checkout) == 1002

    # The old order isn't urgent, so the new one can go ahead of it, until it's marked too.
    assert not order["summary"]["is_urgent"]
    admin = signed_in("admin")
    for number, next_casts in [(1002, [3, 4]), (1001, [2, 3])]:
        admin.call("orders/set_urgent", number=number, is_urgent=True)
        [item] = ann.call("tracking/one", number=1001)["items"]
        assert [cast["booked"][1] for cast in item["casts"][1:]] == next_casts
