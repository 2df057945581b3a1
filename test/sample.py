#!/usr/bin/env python3
"""Works through the sample night in the built program."""
import csv
import shutil
from decimal import Decimal
from pathlib import Path

from drive import audit

Path("hotel").mkdir()
for name in ["bookings.csv", "housekeeping.csv", "charges.csv"]:
    shutil.copy(Path(__file__).parent.parent / "sample" / name, "hotel")

assert "is still open" in audit("hotel", "aaaq")
assert "is closed" in audit("hotel", "aaachnLift 2 is out\rxy")

with open("hotel/2027-01-07-corrections.csv") as corrections:
    assert sum(Decimal(row["change"]) for row in csv.DictReader(corrections)) == Decimal("-110.80")
handover = Path("hotel/2027-01-07-handover.txt").read_text()
assert "Posted 1664.10, corrections -110.80, total 1553.30" in handover
assert "Housekeeping to check\n- 440" in handover and "- Lift 2 is out" in handover
