#!/usr/bin/env python3
"""Closes a day of 3,000 rooms whose batch ran after the cutoff, with 150 bills rerun or misposted."""
from hotel import ROOMS, Hotel

hotel, total = Hotel(has_hotel_days=True), 0
for room in ROOMS:
    rate, tax = room, room // 10
    total += rate + tax
    hotel.book(f"Guest {room}", room, "night", "07 15:00", "09 11:00", rate)
    postings = {
        0: [(room, "08 03:05"), (room, "08 03:25")],
        20: [(room + 1, "08 03:05")],
        40: [(room + 1, "08 03:25")],
    }.get(room % 60, [(room, "08 03:05")])
    for typed, posted in postings:
        hotel.charge(typed, "room", rate, posted, hotel_day="2027-01-07")
        hotel.charge(typed, "tax", tax, posted, hotel_day="2027-01-07")
    hotel.charge(room, "room", rate, "09 02:00")

handover = hotel.close(total, "a" * 150)
assert handover.count("Void tax") == 50 and handover.count("Move tax") == 100
