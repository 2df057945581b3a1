"""A hotel of 3,000 rooms, for a script to plant mistakes in and then close."""
import time
from pathlib import Path

from drive import audit

ROOMS = range(1000, 4000)


class Hotel:
    """Its times are in January 2027, so "08 02:00" is the night of the 7th."""

    def __init__(self, has_hotel_days=False):
        self.has_hotel_days = has_hotel_days
        self.bookings = ["booking,guest,room,kind,arrives,leaves,rate"]
        self.reports = ["room,time,state"]
        self.charges = ["charge,room,time,item,amount" + (",hotel_day" if has_hotel_days else "")]

    def book(self, guest, room, kind, arrives, leaves, rate):
        booking = f"B{len(self.bookings)}"
        self.bookings.append(f"{booking},{guest},{room},{kind},2027-01-{arrives},2027-01-{leaves},{rate}")

    def report(self, room, seen, state):
        self.reports.append(f"{room},2027-01-{seen},{state}")

    def charge(self, room, item, amount, posted="08 02:00", hotel_day=""):
        """Returns the amount, for adding up what's owed. The ids are in the order of the rows."""
        row = f"C{len(self.charges):05},{room},2027-01-{posted},{item},{amount}"
        self.charges.append(f"{row},{hotel_day}" if self.has_hotel_days else row)
        return amount

    def close(self, total, keys, first_sitting=None):
        """Types the keys, expects the day to close at this total, and returns the handover.

        The keys of a `first_sitting` are typed in an earlier run, which then quits.
        """
        Path("hotel").mkdir()
        files = {"bookings": self.bookings, "housekeeping": self.reports, "charges": self.charges}
        for name, rows in files.items():
            Path(f"hotel/{name}.csv").write_text("\n".join(rows))

        start = time.monotonic()
        if first_sitting:
            assert "is still open" in audit("hotel", first_sitting + "q")
        output = audit("hotel", keys + "xy")
        assert "is closed" in output and f"total {total:.2f}" in output, (total, output[-500:])
        print(f"closed in {time.monotonic() - start:.1f} s")
        return Path("hotel/2027-01-07-handover.txt").read_text()
