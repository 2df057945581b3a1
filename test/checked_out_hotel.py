#!/usr/bin/env python3
"""Closes a day of 3,000 rooms, 150 of them billed after checkout, after quitting and resuming."""
from hotel import ROOMS, Hotel

hotel, keys, total = Hotel(), "", 0


def bill(room, rate):
    lines = [("room", rate), ("tax", rate // 10), ("levy", 4)]
    return sum(hotel.charge(room, item, amount) for item, amount in lines)


for room in ROOMS:
    hotel.book("Ann", room, "night", "06 18:00", "07 10:00", 99)
    hotel.report(room, "07 15:00", "empty")
    # How often the batch billed Ann, and whether the room was let again.
    runs, is_let = {0: (1, False), 20: (1, True), 40: (2, False)}.get(room % 60, (0, True))
    if room == 1000:
        runs = 50
    for _ in range(runs):
        bill(room, 99)
        keys += "a"
    if is_let:
        hotel.book("Bo", room, "night", "07 19:45", "08 06:00", 129)
        total += bill(room, 129)

handover = hotel.close(total, "a", first_sitting=keys + "u")
assert handover.count("Ann was billed after checking out") == len(keys)
