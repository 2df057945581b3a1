#!/usr/bin/env python3
"""Closes a day of 3,000 rooms with 200 answers, 40 of each kind, after quitting and resuming."""
from hotel import ROOMS, Hotel

hotel, keys, total = Hotel(), "", 0
for room in ROOMS:
    rate = 100 + room % 7
    # When the desk has the guest leave, what housekeeping saw, what's billed and what's really owed.
    answer, leaves, state, billed, owed = {
        0: ("rd2027-01-08 11:00\r", "07 11:00", "occupied", 0, rate),
        15: (f"rwCy\rnight\r20:00\r07:00\r{rate}\r", None, "occupied", 0, rate),
        30: ("rv", "07 11:00", "empty", rate, 0),
        45: ("rs", "08 11:00", "empty", rate, rate),
        60: ("rc", "08 11:00", "occupied", 80, 80),
    }.get(room % 75, (None, "08 11:00", "occupied", rate, rate))
    total += owed
    hotel.report(room, "07 21:00", state)
    if leaves:
        hotel.book("Guest", room, "night", "06 15:00", leaves, rate)
    if billed:
        hotel.charge(room, "room", billed)
    if answer:
        keys += f"{answer}Jo\ry"

handover = hotel.close(total, "", first_sitting=keys)
assert handover.count("    Jo\n") == 200 and "dropped" not in handover
