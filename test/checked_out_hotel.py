#!/usr/bin/env python3
"""Closes a day of 3,000 rooms, 150 of them billed after checkout, after quitting and resuming."""
import time
from pathlib import Path

from drive import audit

bookings = ["booking,guest,room,kind,arrives,leaves,rate"]
reports = ["room,time,state"]
charges = ["charge,room,time,item,amount"]
keys = ""
total = 0


def bill(key, room, rate):
    for item, amount in [("room", rate), ("tax", rate // 10), ("levy", 4)]:
        charges.append(f"{item}{key},{room},2027-01-08 02:00,{item},{amount}")
    return rate + rate // 10 + 4


for room in range(1000, 4000):
    bookings.append(f"A{room},Ann,{room},night,2027-01-06 18:00,2027-01-07 10:00,99")
    reports.append(f"{room},2027-01-07 15:00,empty")
    # How often the batch billed Ann, and whether the room was let again.
    runs, is_let = {0: (1, False), 20: (1, True), 40: (2, False)}.get(room % 60, (0, True))
    if room == 1000:
        runs = 50
    for run in range(runs):
        bill(f"A{room}-{run}", room, 99)
        keys += "a"
    if is_let:
        bookings.append(f"B{room},Bo,{room},night,2027-01-07 19:45,2027-01-08 06:00,129")
        total += bill(f"B{room}", room, 129)

Path("hotel").mkdir()
for name, rows in [("bookings", bookings), ("housekeeping", reports), ("charges", charges)]:
    Path(f"hotel/{name}.csv").write_text("\n".join(rows))

start = time.monotonic()
assert "is still open" in audit("hotel", keys + "uq")
output = audit("hotel", "axy")
assert "is closed" in output and f"total {total}.00" in output, (total, output[-500:])
handover = Path("hotel/2027-01-07-handover.txt").read_text()
assert handover.count("Ann was billed after checking out") == len(keys)
print(f"closed in {time.monotonic() - start:.1f} s")
