#!/usr/bin/env python3
"""Closes a day of 3,000 rooms with 200 answers, 40 of each kind, after quitting and resuming."""
import time
from pathlib import Path

from drive import audit

bookings = ["booking,guest,room,kind,arrives,leaves,rate"]
reports = ["room,time,state"]
charges = ["charge,room,time,item,amount"]
keys = ""
total = 0
for room in range(1000, 4000):
    rate = 100 + room % 7
    # When the desk has the guest leave, what housekeeping saw, what's billed and what's really owed.
    answer, leaves, state, billed, owed = {
        0: ("rd2027-01-08 11:00\r", "07", "occupied", 0, rate),
        15: (f"rwCy\rnight\r20:00\r07:00\r{rate}\r", None, "occupied", 0, rate),
        30: ("rv", "07", "empty", rate, 0),
        45: ("rs", "08", "empty", rate, rate),
        60: ("rc", "08", "occupied", 80, 80),
    }.get(room % 75, (None, "08", "occupied", rate, rate))
    total += owed
    reports.append(f"{room},2027-01-07 21:00,{state}")
    if leaves:
        bookings.append(f"B{room},Guest,{room},night,2027-01-06 15:00,2027-01-{leaves} 11:00,{rate}")
    if billed:
        charges.append(f"R{room},{room},2027-01-08 02:00,room,{billed}")
    if answer:
        keys += f"{answer}Jo\ry"

Path("hotel").mkdir()
for name, rows in [("bookings", bookings), ("housekeeping", reports), ("charges", charges)]:
    Path(f"hotel/{name}.csv").write_text("\n".join(rows))

start = time.monotonic()
assert "is still open" in audit("hotel", keys + "q")
output = audit("hotel", "xy")
assert "is closed" in output and f"total {total}.00" in output, (total, output[-500:])
handover = Path("hotel/2027-01-07-handover.txt").read_text()
assert handover.count("    Jo\n") == 200 and "dropped" not in handover
print(f"closed in {time.monotonic() - start:.1f} s")
