#!/usr/bin/env python3
"""Closes a day of 3,000 rooms whose stays each pay a tax and a levy, with 150 planted mistakes."""
import time
from decimal import Decimal
from pathlib import Path

from drive import audit

DAY = "day,2027-01-07 08:30,2027-01-07 15:00"
NIGHT = "night,2027-01-07 19:45,2027-01-08 06:00"
CREWS = ["crew,2027-01-07 06:15,2027-01-07 17:00", "crew,2027-01-07 20:30,2027-01-08 14:00"]

bookings = ["booking,guest,room,kind,arrives,leaves,rate"]
reports = ["room,time,state"]
charges = ["charge,room,time,item,amount"]
total = 0
for room in range(1000, 4000):
    mistake = {0: "twice", 20: "no-show", 40: "wrong rate"}.get(room % 60)
    for turn, stay in enumerate([[DAY, NIGHT], [DAY], [NIGHT], CREWS][room % 4]):
        rate = Decimal(99 + turn * (room % 3))
        slip = mistake if turn == 0 else None
        key, posted = f"{room}-{turn}", f"2027-01-08 02:0{turn * (room % 7)}"
        bookings.append(f"B{key},Guest {key},{room},{stay},{rate}")
        charges.append(f"R{key},{room},{posted},room,{rate + 50 if slip == 'wrong rate' else rate}")
        charges.append(f"T{key},{room},{posted},tax,{rate / 10}")
        for copy in range(2 if slip == "twice" else 1):
            charges.append(f"L{key}-{copy},{room},{posted},city levy,4")
        if slip == "no-show":
            reports.append(f"{room},2027-01-07 11:00,empty")
        else:
            total += rate + rate / 10 + 4

Path("hotel").mkdir()
for name, rows in [("bookings", bookings), ("housekeeping", reports), ("charges", charges)]:
    Path(f"hotel/{name}.csv").write_text("\n".join(rows))

start = time.monotonic()
output = audit("hotel", "a" * 150 + "xy")
assert "is closed" in output and f"total {total:.2f}" in output, (total, output[-500:])
print(f"closed in {time.monotonic() - start:.1f} s")
