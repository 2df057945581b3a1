#!/usr/bin/env python3
"""Closes a day of 3,000 rooms with credited taxes, where 150 hold two guests' bills or a refund."""
import time
from decimal import Decimal
from pathlib import Path

from drive import audit

bookings = ["booking,guest,room,kind,arrives,leaves,rate"]
reports = ["room,time,state"]
charges = ["charge,room,time,item,amount"]
keys = ""
total = 0


def book(guest, room, kind, arrives, leaves, rate):
    bookings.append(f"{guest}{room},{guest},{room},{kind},2027-01-{arrives},2027-01-{leaves},{rate}")


def bill(room, rate, posted="08 02:00"):
    for item, amount in [("room", rate), ("tax", Decimal(rate) / 10)]:
        charges.append(f"C{len(charges)},{room},2027-01-{posted},{item},{amount}")
    return rate + Decimal(rate) / 10


for room in range(1000, 4000):
    # The walk-ins come first, or a missing guest could have moved to their rooms.
    kind = "walk-in" if room < 1030 else {0: "crews", 25: "no-show", 50: "refund"}.get(room % 75)
    if kind == "walk-in":
        book("Di", room, "day", "07 09:00", "07 14:00", 79)
        total += bill(room, 79, "07 09:00") + bill(room, 79, "07 21:00")
        reports += [f"{room},2027-01-07 15:00,empty", f"{room},2027-01-07 22:00,occupied"]
        keys += "rwEd\rnight\r21:00\r07:00\r79\rJo\ry"
    elif kind == "crews":
        book("A", room, "crew", "07 06:15", "07 17:00", 89)
        book("B", room, "crew", "07 17:00", "08 14:00", 89)
        total += 2 * 89
        keys += "aa"
    elif kind == "no-show":
        book("Ann", room, "night", "06 18:00", "07 10:00", 99)
        book("Bo", room, "night", "07 19:45", "08 11:00", 129)
        reports.append(f"{room},2027-01-07 22:00,empty")
        bill(room, 159)
        bill(room, -30, "08 02:20")
        runs = 50 if room == 1075 else 1
        for _ in range(runs):
            bill(room, 99)
        keys += "a" * (1 + runs)
    elif kind == "refund":
        book("Bo", room, "night", "07 19:45", "08 11:00", 129)
        total += bill(room, 129) + bill(room, -129, "08 02:20") + bill(room, 109, "08 02:21")
        keys += "rcJo\ry"
    else:
        book("Di", room, "day", "07 09:00", "07 14:00", 79)
        total += bill(room, 109) + bill(room, -30, "08 02:20")

Path("hotel").mkdir()
for name, rows in [("bookings", bookings), ("housekeeping", reports), ("charges", charges)]:
    Path(f"hotel/{name}.csv").write_text("\n".join(rows))

start = time.monotonic()
assert "is still open" in audit("hotel", keys + "q")
output = audit("hotel", "xy")
assert "is closed" in output and f"total {total:.2f}" in output, (total, output[-500:])
print(f"closed in {time.monotonic() - start:.1f} s")
