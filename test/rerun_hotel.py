#!/usr/bin/env python3
"""Closes a day of 3,000 rooms whose batch ran after the cutoff, with 150 bills rerun or misposted."""
import time
from pathlib import Path

from drive import audit

bookings = ["booking,guest,room,kind,arrives,leaves,rate"]
reports = ["room,time,state"]
charges = ["charge,room,time,item,amount,hotel_day"]
total = 0
for room in range(1000, 4000):
    rate, tax = room, room // 10
    total += rate + tax
    bookings.append(f"B{room},Guest {room},{room},night,2027-01-07 15:00,2027-01-09 11:00,{rate}")
    postings = {
        0: [(room, "03:05"), (room, "03:25")],
        20: [(room + 1, "03:05")],
        40: [(room + 1, "03:25")],
    }.get(room % 60, [(room, "03:05")])
    for run, (typed, posted) in enumerate(postings):
        charges.append(f"R{room}-{run},{typed},2027-01-08 {posted},room,{rate},2027-01-07")
        charges.append(f"T{room}-{run},{typed},2027-01-08 {posted},tax,{tax},2027-01-07")
    charges.append(f"N{room},{room},2027-01-09 02:00,room,{rate},")

Path("hotel").mkdir()
for name, rows in [("bookings", bookings), ("housekeeping", reports), ("charges", charges)]:
    Path(f"hotel/{name}.csv").write_text("\n".join(rows))

start = time.monotonic()
output = audit("hotel", "a" * 150 + "xy")
assert "is closed" in output and f"total {total}.00" in output, (total, output[-500:])
handover = Path("hotel/2027-01-07-handover.txt").read_text()
assert handover.count("Void tax") == 50 and handover.count("Move tax") == 100
print(f"closed in {time.monotonic() - start:.1f} s")
