# Close the Hotel Day

A night audit queue for the terminal. It compares the desk's bookings, housekeeping's reports and
billing's charges, and proposes explanations that clear several mismatches at once: a room move,
swapped digits, a charge entered twice or never posted, a no-show, an early departure, an extra
night or a room that was billed after checkout. You accept one, request a check or enter what you've
found out, and close the day with a correction list and handover notes.

    stet build
    tmp/main sample 2027-01-07

To finish that sample night, press `a` six times, then `c` `h`, then `x` `y`.

| Key | What it does |
|-|-|
| ↑ ↓, or `k` `j` | Choose a mismatch. A • marks all that the explanation on the screen would clear |
| `o`, or ← → | Show another explanation |
| Space, Backspace | Scroll through the explanation and the rooms' records |
| `a` | Accept the explanation |
| `c` | Ask housekeeping, the desk or billing to check the room, which is then marked ?. You may ask several |
| `r` | Record an answer to the mismatch, whether or not you've requested a check |
| `n` | Write a note for the morning shift |
| `u` | Undo the last decision |
| `x` | Read the handover, and close the day with `y` |
| `q` | Quit. The next run carries on from there |

## Answers
The menu under `r` shows those that fit.

| Key | Answer | For | What it does |
|-|-|-|-|
| `d` | Departure | Any mismatch in a room with a stay that didn't end in a move | Sets the stay's true departure. It posts a room charge that the stay then owes and lacks, or voids its bill if it no longer owes |
| `w` | Walk-in | Not booked, stray charge | Adds a booking with a new id, and posts a room charge that it owes and lacks |
| `v` | Void | Stray charge | Voids it. A room charge takes the extras that it would take to another room |
| `s` | Strike the report | Not booked, found empty | That report no longer counts |
| `c` | Confirm as billed | Stray charge, billed twice, wrong rate, unbilled | Takes that mismatch out of the queue. Nothing can then void, move or change its charge, or bill its unbilled stay |

Press Enter after each entry, or Tab to move between them. Page Down and Page Up scroll the room's
records. A time is in full, as in the exports, or HH:MM within this hotel day, but a walk-in's HH:MM
departure is the first such time after its arrival. The last entry says who told you, or why.

You then see what the answer clears, its corrections and its change to the total. `y` saves it, `e`
goes back to what you typed, and Escape backs out at any step. It's refused, with the reason, if it
would leave its mismatch, create another, or break a rule that protects a bill.

The handover lists your answers. If a new export no longer bears one out, it's dropped, and the
screen and the handover say so.

## Files
The folder needs three UTF-8 CSV files with these columns, as in sample/. Times look like
`2027-01-07 14:30`, and amounts like `129.50`.

| File | Columns |
|-|-|
| bookings.csv | booking, guest, room, kind (`night`, `day` or `crew`), arrives, leaves, rate |
| housekeeping.csv | room, time, state (`occupied`, or `empty` of both guest and luggage) |
| charges.csv | charge (its id), room, time, item (`room`, or any extra), amount, and optionally hotel_day |

The program never changes them. Beside them it keeps your decisions in DATE-audit.json, and closing
writes DATE-corrections.csv, to key into the hotel's systems, and DATE-handover.txt.

The day runs from 03:00 on DATE to 03:00 the next morning. `--cutoff 04:00` changes that. It's
saved with the night's decisions, so you needn't give it again to carry on. `--reopen` goes back into
a closed day. NOTES.md has the rules for what counts as a mismatch.

A charge's `hotel_day`, such as `2027-01-07`, alone decides which day's audit has it. Every other rule
uses its time. Where that column is blank or absent, the time decides the day too, and that has a
limit. A room charge that's posted after the cutoff, such as a late batch or a correction that's keyed
in at 03:40, falls into the next day. Its own day then offers it as never posted, and the next offers
to void a night as entered twice. So have billing fill in `hotel_day` for those.

A walk-in's bill is told from a duplicate only if the room was found empty between the two charges,
and is "not booked" after that. So if both are in one night's batch, enter the walk-in first.

A room with more than three stays or three credits may need a needless check, since not every way of
matching its credits to its stays is tried.

## Taxes and levies
A charge doesn't say whose it is. So an extra **goes with** a stay if it's posted to the room at most
one minute before or after the room charge that's matched to that stay. Its name doesn't matter, nor
whether the room charge is at the right rate. A **tax credit** goes with the stay too: that's any
credit within a minute of the one that brings its room charge down to the rate, if an extra of that
item, at least as large, goes with the stay.

- An extra that goes with a stay is never stray, even if the guest has left or hasn't yet come.
- Where extras of the same item and amount go with several stays, each stay may have one, and only
  those beyond that number can be called duplicates. The earliest stand, and of equal times, those
  whose ids come first. But no stay loses its only one to another's second.
- Any other extra is an ordinary one, even beside a room charge that's matched to no stay.

A room charge that's matched to no stay still has the extras that are **beside** it, within a minute.

- If it's moved as posted to the wrong room, swapped digits included, it takes them along.
- If it's voided as a duplicate, it takes one only if another of that item and amount remains, and
  goes with a stay in the room.
- Room charges that were posted together take one each of an item, the higher charge the higher
  amount. If there isn't one each, that item stays. So does one that may be a stay's only tax.
- A no-show, a departure or a room move leaves it its share, and any item that there isn't one each
  of. Those don't become mismatches of their own while it's there.
- If it's voided as billed after checkout, it takes every one. But of those that may be another
  stay's, because that stay was billed in the same minute, it takes only its share, as just above.
- Posting a room charge or changing its amount works out no tax. The handover asks billing to.

The limit is that a tax posted further from its room charge is taken for an ordinary extra, so it
may be called stray or a duplicate. So may a tax whose room charge was never posted, or is matched to
no stay. While that item goes with some stay in the room, though, it isn't voided by itself as a
duplicate unless the room has more of them than stays that are due. And a stay's tax that's beside a
spare room charge, and not beside the stay's own, is taken for the spare's. If two bills in one batch
don't have one each of an item, it ends up with whichever you correct last.

## Limits
These can close the day on a wrong bill, or lose a decision. REVIEWS.md has an example of each.

Bills:
- Two bills in one batch get each other's discounts, if those differ.
- A bill after checkout voids a free stay's levy, if the two levies differ.
- A departed guest's tax can stay on the next guest's bill, unlisted, if there isn't one each.
- A purchase in the batch's minute isn't a sign of a guest, and a no-show voids it.
- Two stays' equal taxes are offered as entered twice if they're over a minute from their room charges.
- A room charge that's posted after the cutoff with no `hotel_day` is offered as never posted.
- A refunded night is offered again in the new room after a recorded move.
- A duplicate that billing has credited under another item's name is refunded again.

Bookings:
- If a booking has several rows in one room, an early departure may be set before its row began, and
  void a night that's owed.
- A move whose two rows overlap, even by a minute, is billed in both rooms.
- An explanation may double-book a room on another day.
- If two missing guests fit one move equally well, neither one's mismatch says so.
- A booking that's moved as mistyped may take the last guest's late minibar charge along.

New exports:
- The same records in another order may drop decisions that still fit, though the screen says so.
- A new order of rows, or a corrected name, may drop a requested check without saying so, and its
  mismatch is then open again.
- The day can close on exports that were replaced while the program was open.

## How sure is it?
Checked for each explanation before it's offered, and each answer before it's shown, by trying it on
the rooms that it touches:
- It removes just the mismatches that it names, the chosen one among them, and creates none.
- It leaves each confirmed charge in its room as it was, and a stay that's confirmed as unbilled
  gains no room charge there.
- If it posts a room charge for one guest, it clears no other guest's "unbilled" or "wrong rate".
- If it says that a guest stayed on, moved or was booked under the wrong number, it clears something
  other than a stray refund. For a move, that's in the new room.

It's proved that whatever passes these checks keeps those rules for the whole hotel, and that no
decision, even a saved one, creates a mismatch in this day's queue or breaks a confirmation. An extra
that's left with a leftover room charge, as above, doesn't count as a new mismatch.

### Proved of guests' bills
These hold for any records, once they've been read.

Duplicates and stray charges:
- A charge is called a duplicate only if the room has another of the same item and amount, and the two
  weren't posted during, or within an hour of, two separate booked stays.
- A room charge is called a duplicate only if, without it, the room has one for every stay that owes.
- Where equal extras go with several stays, one of them is called a duplicate only if there are enough
  for them all without it, and each stay that it goes with keeps another.
- A stay's room charge, and the credit that settles it, are never called stray or a duplicate, or
  moved as posted to the wrong room.
- An extra isn't called stray if it goes with a stay, or was posted during or within an hour of one.

Explanations and answers:
- An explanation that moves a charge doesn't change the day's total by a cent.
- If a credit has cancelled a room charge, no explanation or answer posts one of that amount in that
  room, or changes another charge there to it.
- A double entry voids just that charge and, if it's a room charge, extras beside it. It takes an
  extra only if an equal one remains and goes with a stay.
- "Billed after checking out" is offered only for a stray room charge at the named stay's rate, where
  that stay ended in this day and not in a move, housekeeping found the room empty between the
  departure and the charge, and the room has no "not booked" mismatch.
- It voids that charge and extras within a minute of it, does nothing else, and changes the total by
  just those.
- Neither it nor a void that you enter takes a stay's room charge, or the credit that settles it.
- If a room charge that's matched to no stay is voided or moved, and takes an extra that's beside a
  stay's room charge, that stay is left one of that item.
- A no-show, an early departure or a departure that you enter voids either nothing or that stay's
  bill: its room charge, its credit, and every extra that's beside that room charge alone. It voids an
  extra that's also beside another room charge, a stay's or not, only if that one keeps one of the
  item. Of tax credits, it's proved only that it voids none but those that go with that stay. It voids
  nothing if the stay still owes its room charge.
- A guest who is moved to another room takes only charges from that bill, and other extras from their
  time in the room. Such an extra was posted while nobody else was booked there, and is beside no room
  charge.
- No answer but a departure or a void takes away a charge.

The rules above rest on these, which are proved too:
- The stays that owe a room charge are the ones that NOTES.md names.
- A credit reverses just one charge, of the same item and amount. If there's an earlier one left for
  it to reverse, it does.
- No room charge or credit is matched twice, and a stay goes without a room charge only if none is
  left.
- No stay and room charge would both fit better with each other than with their matches, by amount
  and then by time. A charge that a credit brings to the rate counts as a perfect fit.
- A room charge that no credit settles goes to a stay that it wasn't posted during only if each stay
  at that rate that it was posted during has a charge from its own time, a settled one, or one at a
  better price.

**These rules don't prove that each guest ends with the right bill.** A charge doesn't say whose it
is, so they go by how charges are matched, which may not be what billing meant. Two of the limits
above come from these gaps:
- They protect a guest's extras only beside a room charge in that room, so a free stay's levy isn't
  covered.
- A stay that keeps "one of that item" may keep the wrong one, such as another guest's discount.

### Proved of the night's work
- Saving an answer clears just the mismatches that were worked out for it beforehand, and changes the
  total by just its corrections.
- The closing total is the opening total plus the corrections of the explanations and answers. The
  correction list that's saved at closing has one CSV row for each correction, and its `change` column
  adds up to that difference.
- With one cutoff, the rule that picks a charge's hotel day picks exactly one.
- The day closes only if every mismatch that remains in the corrected records has a check requested,
  or is confirmed. No decision confirms a mismatch but your answer to that one.
- No later decision erases a department's check.
- The screen takes up a decision only after saving it, with the night's cutoff, has succeeded, and
  the program saves no file but its decisions and its two documents.

The proofs say nothing of a run that stops with a panic.

### Only tested
- **Reading:** the files, that their charges are put in hotel days by the rule above, which rows are
  separate stays and which a recorded move, and which cutoff a run uses.
- **Mismatches:** the desk's leeway and the ten-minute window, that every real mismatch is found, that
  a night whose records agree has an empty queue, which of several equal charges a credit reverses or
  settles, and which of two stays at one rate gets a credited room charge.
- **Explanations:** that the right one is found and comes first, that accepting applies the one on the
  screen, that a correction doesn't repeat billing's own adjustment or void a tax that has lost its
  room charge, that a move or a voided room charge leaves behind nothing that it should take, which
  room charge gets which of two shared taxes, that a tax credit leaves with its own stay and no other
  bill, that two bills come out the same in either order, and that a walk-in's bill isn't voided as
  entered twice.
- **A bill after checkout:** that it's offered whenever it should be, which of several stays it names,
  that it takes every extra that it should, and that it leaves each stay the right tax, a misposted
  bill its extras and a free stay a levy of the same amount.
- **Answers:** the menu, reading what's typed, that a good answer isn't refused, when a room charge is
  posted or a bill voided, that a walk-in's id isn't another day's booking's, and that a stay that's
  confirmed as unbilled isn't moved to another room.
- **Saving and showing:** what's on the screen, the words in both documents, that the handover lists
  each check, that undo takes back just the last decision, which decisions a new export drops, that
  the saved files' names aren't the exports', and recovery from a crash or a failing disk.

Many of those tests use generated nights, with taxes, partial credits, recorded moves, and times on
and a second past the edge of each window.
