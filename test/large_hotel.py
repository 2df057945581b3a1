#!/usr/bin/env python3
"""Closes a day of 3,000 rooms with 200 planted mistakes, and expects the total without them."""
import time
from pathlib import Path

from drive import audit

bookings = ["booking,guest,room,kind,arrives,leaves,rate"]
reports = ["room,time,state"]
charges = ["charge,room,time,item,amount"]
total = 0
for room in range(1000, 4000):
    rate = 100 + room % 7
    total += rate + 20
    mistake = {0: "twice", 15: "never posted", 30: "wrong rate", 45: "moved"}.get(room % 60)
    bookings.append(f"B{room},Guest {room},{room},night,2027-01-07 15:00,2027-01-08 11:00,{rate}")
    charges.append(f"E{room},{room},2027-01-07 16:00,bar,20")
    reports.append(f"{room},2027-01-07 21:00,{'empty' if mistake == 'moved' else 'occupied'}")
    if mistake == "moved":
        reports.append(f"W{room},2027-01-07 21:30,occupied")
    for copy in range({"twice": 2, "never posted": 0}.get(mistake, 1)):
        amount = rate + 50 if mistake == "wrong rate" else rate
        charges.append(f"R{room}-{copy},{room},2027-01-08 02:00,room,{amount}")

Path("hotel").mkdir()
for name, rows in [("bookings", bookings), ("housekeeping", reports), ("charges", charges)]:
    Path(f"hotel/{name}.csv").write_text("\n".join(rows))

start = time.monotonic()
output = audit("hotel", "a" * 200 + "xy")
assert "is closed" in output and f"total {total}.00" in output, output[-500:]
print(f"closed in {time.monotonic() - start:.1f} s")
