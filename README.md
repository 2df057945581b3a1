# Close the Hotel Day

This program helps a hotel's night auditor close the day, in a terminal. It compares the desk's
bookings, housekeeping's reports and billing's charges, and puts each **mismatch** between them in a
queue, such as a room that's occupied but unbilled.

It then proposes **explanations** that clear several mismatches at once: a room move, swapped digits,
a charge entered twice or never posted, a wrong rate, a no-show, an early departure, an extra night,
or a room billed after checkout. You accept one, enter what you've found out, or ask for a check.
Closing gives you a list of corrections, and notes for the morning shift. The hotel's own records
are never changed.

## Try it
From the top of this project, these commands build the program and open a fresh copy of the sample
night. You can run them as often as you like.

    stet build
    night=$(mktemp -d)
    cp sample/*.csv "$night"
    tmp/main "$night" 2027-01-07

The queue is on the left, and the best explanation of its first mismatch is on the right, above the
rooms' records. A • marks each mismatch that it would clear. The screen begins like this:

    Night audit 2027-01-07           Posted 1664.10, corrections 0.00, total 1664.10
    ╭ Queue: 13 open ─────╮╭ Room 214: explanation 1 of 3 ─────────────────────────╮
    │• 214  found empty   ││ Unrecorded room move from 214 to 305                ┃ │
    │  220  billed twice  ││                                                     ┃ │
    │  226  not booked    ││ Clears 3 mismatches                                 ┃ │
    │  226  not booked    ││ 214 Empty at 21:40, but booked to Ngozi Okafor      ┃ │
    │  233  wrong rate    ││ 305 Occupied at 22:05, but nobody is booked         ┃ │
    │• 305  not booked    ││ 305 No stay accounts for room service 31.50 (C206)  ┃ │

1. Press `a` six times, to accept six explanations. Only room 440 is left, and nothing explains it.
2. Press `c` and then `h`, to ask housekeeping to check that room.
3. Press `x` to read the handover, and `y` to close the day.

The program prints this line, and then where it has written two documents:

    2027-01-07 is closed. Posted 1664.10, corrections -110.80, total 1553.30

- **2027-01-07-corrections.csv** has a row for each correction to key into the hotel's systems, such
  as "Void restaurant 46.80 (C205) in 220", with its change to the total.
- **2027-01-07-handover.txt** tells the morning shift the totals, who should check what, and your
  notes, corrections and answers.

## Close your own night

### 1. Export the records
Put three UTF-8 CSV files in a folder, with these columns, as in sample/. Times look like
`2027-01-07 14:30`, and amounts like `129.50`.

| File | Columns |
|-|-|
| bookings.csv | booking, guest, room, kind (`night`, `day` or `crew`), arrives, leaves, rate |
| housekeeping.csv | room, time, state (`occupied`, or `empty` of both guest and luggage) |
| charges.csv | charge (its id), room, time, item (`room`, or any other), amount, and optionally hotel_day |

Then run `tmp/main FOLDER DATE`. The day runs from 03:00 on DATE to 03:00 the next morning. To use
another **cutoff**, add `--cutoff 04:00`, which is saved with that night's decisions.

A charge belongs to the day in its `hotel_day` column, such as `2027-01-07`, or else to the day of its
time. So have billing fill that in for any room charge that's posted after the cutoff.

### 2. Work through the queue
| Key | What it does |
|-|-|
| ↑ ↓, or `k` `j` | Choose a mismatch |
| `o`, or ← → | Show another explanation |
| Space, Backspace | Scroll through the explanation and the rooms' records |
| `a` | Accept the explanation |
| `c` | Ask housekeeping, the desk or billing to check the room, which is then marked ?. You may ask several |
| `r` | Record an answer to the mismatch |
| `n` | Write a note for the morning shift |
| `u` | Undo the last decision |
| `x` | Read the handover, and close the day with `y` |
| `q` | Quit |

An **answer** is something that you've found out, whether or not you asked for a check. The menu
under `r` shows those that fit the mismatch. A **stay** is one booking's time in one room, and a
**stray charge** is one that no stay accounts for.

| Key | Answer | For | What it does |
|-|-|-|-|
| `d` | Departure | Any mismatch in a room with a stay that didn't end in a move | Sets the true departure. It posts a room charge that the stay then owes and lacks, or voids its bill if it no longer owes |
| `w` | Walk-in | Not booked, stray charge | Adds a booking, and posts a room charge that it owes and lacks |
| `v` | Void | Stray charge | Voids it, and a room charge's share of the taxes too |
| `s` | Strike the report | Not booked, found empty | That report no longer counts |
| `c` | Confirm as billed | Stray charge, billed twice, wrong rate, unbilled | Takes the mismatch out of the queue, and protects its charge or its unbilled stay from later corrections |

Press Enter after each entry, or Tab to move between them. Page Down and Page Up scroll the room's
records. Type a time in full, or as HH:MM within this hotel day.

You then see what the answer would clear and correct. Press `y` to save it, `e` to edit it, or Escape
to back out. It's refused, with the reason, if it would leave its mismatch, create another, or break
a rule that protects a bill.

### 3. Close the day
You can close once every mismatch is explained, answered or handed over for a check. Until then,
each decision is saved in the folder, as DATE-audit.json, so you can quit and carry on later. If the
files have been exported again, a decision that no longer fits them is dropped, and the screen and
the handover say so. To go back into a closed day, add `--reopen`.

## How it reads a bill
A charge doesn't say whose it is, so the program has to work that out. The rest of this page uses
these words, and NOTES.md has the full rules.

- A **room charge** has the item `room` and a positive amount. Each stay that owes for the day is
  **matched** to one, by amount and then by time. One that's matched to no stay is a **leftover**.
- A **credit** is a negative amount. It **cancels** an earlier charge of the same item and amount, or
  **settles** an earlier room charge that it brings down to the rate. A night is **refunded** if its
  room charge was cancelled.
- Any other charge or credit is an **extra**, such as a tax, a levy or a drink.
- An extra is **beside** a room charge if it's posted to the same room within a minute of it. It
  **goes with** the stay that's matched to that charge, whatever its name, and even if the rate is
  wrong. It's then never stray, even if the guest has left or hasn't yet come.
- A **tax credit** goes with the stay too. That's a credit within a minute of the one that settles
  the room charge, if an extra of that item, at least as large, is beside that charge.
- A **bill** is a room charge, with its credits and the extras that it takes along when it's moved or
  voided. Bills that were posted together, in one **batch**, each take one of an item as their share.

## Limits
Some of these only cost you a needless check, but most can close the day on a wrong bill, or lose a
decision.

### Taxes and other extras
- No tax is worked out for a room charge that's posted or changed. The handover asks billing to do it.
- A tax that isn't beside its stay's room charge is taken for an ordinary extra, so it may be called
  stray or a duplicate. Two stays' equal taxes are then offered as entered twice. The same goes for a
  tax whose room charge was never posted, or is a leftover.
- A stay's tax that's beside a leftover, and not beside the stay's own room charge, is taken for the
  leftover's.
- If two bills in one batch don't have one each of an item, it ends up with whichever you correct
  last. So a departed guest's tax can stay on the next guest's bill without being listed.
- Two bills in one batch get each other's discounts, if those differ. The dearer room is given -9.90
  and not -12.90, since that's the higher number.
- Voiding a bill after checkout also voids the levy of a free stay in that room, if the two levies
  are beside it and differ in amount.
- A purchase that's beside the room charge isn't taken as a sign that the guest came. So a no-show
  may still be offered, and voids it.

### Room charges and credits
- A room charge that's posted after the cutoff with no `hotel_day` falls into the next day. Its own
  day then offers it as never posted, and the next offers to void a night as entered twice.
- A walk-in's bill may be offered as a duplicate of an earlier guest's. They're told apart only if
  the room was found empty between the two charges, and is "not booked" after that. So if both are in
  one batch, enter the walk-in first.
- If a guest's night is refunded in one room, and the desk then records a move, that night is offered
  as never posted in the new room.
- If billing has credited a duplicate under another item's name, such as `adjustment`, it's still
  offered for voiding, so the guest is paid back twice.
- A room with more than three stays or three credits may need a needless check, since not every way
  of matching them is tried.

### Bookings
- If a booking has several rows in one room, an early departure may end a later row at a time before
  it began, and void a night that's owed.
- If the two rows of a recorded move overlap, even by a minute, the guest owes for both rooms.
- Only this day is checked, so a longer stay or a moved booking may double-book a room on another.
- If two missing guests fit one room move equally well, each is offered it with no word of the other.
- A booking that's moved because its room number was mistyped may take along a minibar charge that
  was posted just after the room's last guest left.

### New exports
- The same records in another order may drop decisions that still fit, though the screen says so.
- A new order of rows, or a corrected name, may drop a requested check without saying so. Its
  mismatch is then open again.
- The files are read only at the start. If they're replaced while the program is open, the day still
  closes on the old ones.

## What's proved, and what's only tested
Every explanation and answer is tried out before you see it. It must clear just the mismatches that
it names, create none, respect what you've confirmed, and not bill one guest to clear another's
mismatch. It can't rest on a credit alone to put a guest in a room.

These rules are proved for any records once they've been read, unless the run stops with a panic:
- Whatever passes that trial keeps its rules for the whole hotel. No decision, even a saved one, adds
  a mismatch to the queue or breaks a confirmation.
- Of the mismatches that are found, the queue leaves out only those that you've confirmed, and some
  stray or repeated extras while they're beside a leftover. That's for a tax which a no-show, a
  departure or a move leaves with another guest's room charge.
- Moving a charge never changes the total. The closing total is the opening total plus the
  corrections, and the correction list adds up to that difference.
- The day closes only if every mismatch in the queue has a check requested. The screen takes up a
  decision only once it's saved, and no file is saved but the decisions and the two documents.
- No room charge or credit is matched twice, and no stay and room charge would both fit each other
  better than their matches. A stay that owes goes without a room charge only if none is left.
- Equal charges from two separate booked stays don't make each other duplicates. A room charge is
  called one only if the room has enough for every stay without it.
- A stay's room charge, and the credit that settles it, are never called stray or a duplicate. An
  extra isn't called stray if it goes with a stay, or is posted during or within an hour of one.
- A refunded night isn't posted again in that room, and no other charge there is changed to it.
- A no-show, a departure or a move takes only that stay's bill, and a move also the guest's purchases.
  Tax credits aside, another room charge that's beside the same extras keeps one of each item. So does
  a stay's, when a leftover is voided or moved.
- A double entry voids only that charge, and repeated extras beside it. A bill after checkout voids
  only a stray room charge and extras beside it, and only if the room was found empty between the
  departure and the charge.

`stet prove --list-claims` prints these in full, and the smaller rules that they rest on. **They don't
prove that each guest ends with the right bill,** since the matching may not be what billing meant.
They protect only extras that are beside a room charge, so not a free stay's levy. And a stay that
keeps one of an item may keep the wrong one, such as another guest's discount.

The rest is only tested, on examples and on generated nights:
- The files are read correctly, with each charge in its day, and each recorded move told from separate
  stays.
- Every real mismatch is found, and a night whose records agree has an empty queue.
- The right explanation is found and comes first, and a good answer isn't refused.
- Each bill gets the right taxes and credits, and takes all that it should when it's moved or voided.
- No correction repeats billing's partial adjustment, or takes a walk-in's bill for a duplicate.
- The screen and both documents say the right thing, each key does what it should, a new export drops
  the right decisions, and the exports and your work survive a crash or a failing disk.

To run the proofs and the tests, use `stet prove` and `stet test --scripts`. AGENTS.md has a map of
the code.
