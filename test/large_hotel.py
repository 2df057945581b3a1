#!/usr/bin/env python3
"""Closes a day of 3,000 rooms with 200 planted mistakes, and expects the total without them."""
from hotel import ROOMS, Hotel

hotel, total = Hotel(), 0
for room in ROOMS:
    rate = 100 + room % 7
    mistake = {0: "twice", 15: "never posted", 30: "wrong rate", 45: "moved"}.get(room % 60)
    hotel.book(f"Guest {room}", room, "night", "07 15:00", "08 11:00", rate)
    total += rate + hotel.charge(room, "bar", 20, "07 16:00")
    hotel.report(room, "07 21:00", "empty" if mistake == "moved" else "occupied")
    if mistake == "moved":
        hotel.report(f"W{room}", "07 21:30", "occupied")
    for _ in range({"twice": 2, "never posted": 0}.get(mistake, 1)):
        hotel.charge(room, "room", rate + 50 if mistake == "wrong rate" else rate)

hotel.close(total, "a" * 200)
