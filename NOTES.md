# Notes

## Open questions
- SPEC.md names no hotel system, so the records are three CSV files of our own design. Can the
  hotel export them?
- How are crews billed? We assume one charge for each 24 hours begun, counted from their arrival.
- Does a no-show pay? We assume not, so that explanation voids the room charge, and says so.

## Rules that must always hold
1. An explanation that I'm offered removes every mismatch that it names, and creates no other.
2. Two separate stays in one room are never treated as duplicates.
3. Moving a charge never changes the day's total by a cent.
4. The correction list accounts for every cent between the opening and the closing total.
5. The day doesn't close while a mismatch is neither explained nor handed over for a check.
6. A decision that the screen shows as made is saved, and the hotel's own files are never changed.
