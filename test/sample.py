#!/usr/bin/env python3
"""Works through the sample night in the built program."""
import shutil
from pathlib import Path

from drive import audit

Path("hotel").mkdir()
for name in ["bookings.csv", "housekeeping.csv", "charges.csv"]:
    shutil.copy(Path(__file__).parent.parent / "sample" / name, "hotel")

audit("hotel", "aq")
assert "room_move" in Path("hotel/2027-01-07-audit.json").read_text()
