#!/usr/bin/env python3
"""Closes a day of 3,000 rooms with credited taxes, where 150 hold two guests' bills or a refund."""
from decimal import Decimal

from hotel import ROOMS, Hotel

hotel, keys, total = Hotel(), "", 0


def bill(room, rate, posted="08 02:00"):
    lines = [("room", rate), ("tax", Decimal(rate) / 10)]
    return sum(hotel.charge(room, item, amount, posted) for item, amount in lines)


for room in ROOMS:
    # The walk-ins come first, or a missing guest could have moved to their rooms.
    kind = "walk-in" if room < 1030 else {0: "crews", 25: "no-show", 50: "refund"}.get(room % 75)
    if kind == "walk-in":
        hotel.book("Di", room, "day", "07 09:00", "07 14:00", 79)
        total += bill(room, 79, "07 09:00") + bill(room, 79, "07 21:00")
        hotel.report(room, "07 15:00", "empty")
        hotel.report(room, "07 22:00", "occupied")
        keys += "rwEd\rnight\r21:00\r07:00\r79\rJo\ry"
    elif kind == "crews":
        hotel.book("A", room, "crew", "07 06:15", "07 17:00", 89)
        hotel.book("B", room, "crew", "07 17:00", "08 14:00", 89)
        total += 2 * 89
        keys += "aa"
    elif kind == "no-show":
        hotel.book("Ann", room, "night", "06 18:00", "07 10:00", 99)
        hotel.book("Bo", room, "night", "07 19:45", "08 11:00", 129)
        hotel.report(room, "07 22:00", "empty")
        bill(room, 159)
        bill(room, -30, "08 02:20")
        runs = 50 if room == 1075 else 1
        for _ in range(runs):
            bill(room, 99)
        keys += "a" * (1 + runs)
    elif kind == "refund":
        hotel.book("Bo", room, "night", "07 19:45", "08 11:00", 129)
        total += bill(room, 129) + bill(room, -129, "08 02:20") + bill(room, 109, "08 02:21")
        keys += "rcJo\ry"
    else:
        hotel.book("Di", room, "day", "07 09:00", "07 14:00", 79)
        total += bill(room, 109) + bill(room, -30, "08 02:20")

hotel.close(total, "", first_sitting=keys)
