#!/usr/bin/env python3
"""Takes the largest order through the built server: 10 items of 30 casts, with the longest texts.

It then releases the largest mold's saved casts.
"""
import pathlib
import sys

sys.path.insert(0, str(pathlib.Path(__file__).resolve().parent / "support"))
from app import server, signed_in

CHECKOUT = {"institution": "🦴" * 80, "address": "🦴" * 300, "note": "🦴" * 500, "sending": "together"}


def add_bone(staff, name):
    bone = {
        "name": name.ljust(80, "🦴"),
        "species": "🦴" * 80,
        "description": "🦴" * 1000,
        "study_price": 100_000,
        "display_price": 100_000,
    }
    bone_id = staff.call("catalog/add", bone=bone)
    staff.call("molds/add", bone_id=bone_id, limits={"expected": 200, "sharp": 30})
    return bone_id


def order_everything(customer, bones):
    for bone_id in bones:
        for quality in ["display", "study"]:
            customer.call("basket/add", bone_id=bone_id, quality=quality, quantity=30)
    return customer.call("orders/place", seen=customer.call("basket/mine"), checkout=CHECKOUT)


def pour_everything(staff, bones):
    for bone_id in bones:
        for _ in range(60):
            pour = staff.call("bench/station", id=bone_id)["molds"][0]["next"]
            staff.call("pours/record", seen=pour, outcome="good", note="")


def release_a_full_drawer(staff):
    """Saves all 200 casts of the largest mold, and then releases them to 7 display orders."""
    bone = {"name": "Jaw", "species": "Diprotodon", "study_price": 1, "display_price": 1}
    bone_id = staff.call("catalog/add", bone=bone)
    saved = {"limits": {"expected": 200, "sharp": 200, "saves_sharp": True}, "is_retired": False}
    staff.call("molds/add", bone_id=bone_id, limits=saved["limits"])
    for _ in range(200):
        pour = staff.call("bench/station", id=bone_id)["molds"][0]["next"]
        staff.call("pours/record", seen=pour, outcome="good", note="")
    for _ in range(7):
        staff.call("basket/add", bone_id=bone_id, quality="display", quantity=30)
        staff.call("orders/place", seen=staff.call("basket/mine"), checkout=CHECKOUT)

    released = saved | {"limits": saved["limits"] | {"saves_sharp": False}}
    shown = staff.call("molds/effects_of", bone_id=bone_id, mold=0, setup=released)
    assert shown == {"pushed_off": 0, "sharp_given": 200}
    change = {"was": saved, "now": released}
    staff.call("molds/revise", bone_id=bone_id, mold=0, shown=shown, change=change)
    assert staff.call("bench/station", id=bone_id)["drawer"] == []


def main():
    admin = signed_in("admin")
    bones = [add_bone(admin, f"Bone {at}") for at in range(5)]

    # Four such orders are all that one account may have open.
    first, second, third, _ = [order_everything(admin, bones) for _ in range(4)]

    # While it's urgent, the third has each mold's first display casts, after the 30 that are saved.
    for is_urgent, number in [(True, 31), (False, 91)]:
        admin.call("orders/set_urgent", number=third, is_urgent=is_urgent)
        display = admin.call("tracking/one", number=third)["items"][::2]
        assert [item["casts"][0] for item in display] == [{"booked": [0, number, number - 1]}] * 5

    pour_everything(admin, bones)

    # Canceling the first passes all of its casts to the second.
    admin.call("orders/cancel", seen=admin.call("tracking/one", number=first)["standing"], reason="")
    standing = admin.call("tracking/one", number=second)["standing"]
    assert len(standing["made"]) == 300
    admin.call("orders/send", seen=standing, note="🦴" * 500)

    assert [(order["stage"], order["total"]) for order in admin.call("tracking/all")] == [
        ("canceled", 0),
        ("sent", 30_000_000),
        ("waiting", 30_000_000),
        ("waiting", 30_000_000),
    ]

    release_a_full_drawer(admin)
    for export, seconds in admin.slowest.items():
        print(f"{export}: {seconds * 1000:.0f} ms")


if __name__ == "__main__":
    with server():
        main()
