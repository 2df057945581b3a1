#!/usr/bin/env python3
"""Closes a day of 3,000 rooms whose stays each pay a tax and a levy, with 150 planted mistakes."""
from decimal import Decimal

from hotel import ROOMS, Hotel

DAY = ("day", "07 08:30", "07 15:00")
NIGHT = ("night", "07 19:45", "08 06:00")
CREWS = [("crew", "07 06:15", "07 17:00"), ("crew", "07 20:30", "08 14:00")]

hotel, total = Hotel(), 0
for room in ROOMS:
    mistake = {0: "twice", 20: "no-show", 40: "wrong rate"}.get(room % 60)
    for turn, stay in enumerate([[DAY, NIGHT], [DAY], [NIGHT], CREWS][room % 4]):
        rate = Decimal(99 + turn * (room % 3))
        slip = mistake if turn == 0 else None
        posted = f"08 02:0{turn * (room % 7)}"
        hotel.book(f"Guest {room}-{turn}", room, *stay, rate)
        hotel.charge(room, "room", rate + 50 if slip == "wrong rate" else rate, posted)
        hotel.charge(room, "tax", rate / 10, posted)
        for _ in range(2 if slip == "twice" else 1):
            hotel.charge(room, "city levy", 4, posted)
        if slip == "no-show":
            hotel.report(room, "07 11:00", "empty")
        else:
            total += rate + rate / 10 + 4

hotel.close(total, "a" * 150)
