# Reviews

## 2027-01-08, at e6bea95
I read the code, and typed about 30 hand-made nights into the built program. Most had two bills in
one batch, or two rules that meet. These went as they should: a byte order mark, CR LF, quotes and
other scripts in a name, the years 1 and 9999, the largest rate, bad amounts, a 40 by 12 screen, a
saved night that's cut short, and a second audit through a link. So did about 6,900 random nights
with random keys, a restart and a closing: none panicked or lost a decision, and each correction list
added up. With 3,000 rooms, 300 acceptances took under 2 s.

Below, the day is 2027-01-07, and charges are in 108 at 02:00 on 8 January unless a case says
otherwise. The guests are:
- Ann: night, 108, 18:00 on 6 January to 10:00, at 99.00. Where she's in a case, 108 is empty at 15:00.
- Bo: night, 108, 19:45 to 11:00 on 8 January, at 129.00.
- Cy: night, 305, 16:00 to 11:00 on 8 January, at 99.00.

### Bugs, worst first
**1. A no-show, a departure or a room move takes another guest's tax.**
- Input: Bo and Cy. 108 is empty at 22:00. It has Bo's room 129.00 and tax 12.90, and Cy's misposted
  room 99.00 and tax 9.90. Press `a` `a` `x` `y`.
- Right: 108.90, which is Cy's room and tax. NOTES.md's rules 8 and 10 protect Cy's tax, and its first
  open question counts a misposted bill as another stay's. The program itself closes at 108.90 if the
  wrong room is accepted first, by `j` `a` `a`.
- Seen: Bo's no-show voids both taxes, and Cy's room charge then moves alone. The day closes at 99.00,
  with an empty queue and no warning. If Bo arrived on 6 January, and his departure is answered as
  11:00, it's the same.
- Also: Ann and Bo, with those four charges. 108 is empty at 22:00, and 210 is occupied at 22:05. With
  the same keys, Bo's move takes both taxes to 210, and "Ann was billed after checking out" voids only
  99.00. Bo pays Ann's tax, and the day closes at 151.80 and not 141.90.

**2. Two bills in one batch get each other's discounts.**
- Input: Ann and Bo, each with 10% off: room 99.00, discount -9.90, room 129.00 and discount -12.90.
  Press `a` `x` `y`.
- Right: void 99.00 and -9.90, and close at 116.10, which is Bo's own bill. The larger discount is
  the dearer room's, as the larger tax is. "The higher charge the higher amount" can hardly mean that
  -9.90 is the higher.
- Seen: it voids 99.00 and Bo's -12.90, and closes at 119.10 with an empty queue. Bo is overcharged
  3.00.
- Also: with Cy in place of Ann, the wrong room moves Bo's -12.90 to 305. With a day guest at 99.00
  from 09:00 to 14:00 in place of Ann, and 108 empty at 22:00, Bo's no-show voids her -9.90 (rule 8).

**3. One crew's missing charge is posted for the next crew, which is then billed twice.**
- Input: in 502, crew A from 06:15 to 17:00, and crew B from 19:00 to 14:00 on 8 January, both at
  89.00. No charges or reports. Press `o` `a` `a` `x` `y`.
- Right: each crew's mismatch is offered a charge for that crew, and the list posts one for each.
- Seen: crew B's mismatch says "No explanation fits". Crew A's has a second explanation, which clears
  "Crew A isn't billed" by posting for crew B. Crew B is then still unbilled, and is offered it again.
  The handover says "Post room charge 89.00 to 502 for Crew B (B)" twice, and has nothing for crew A.

**4. A bill after checkout voids a free stay's levy, if the two levies differ.**
- Input: Ann, and Bo at a rate of 0. Room 99.00, levy 8.00 for Ann's party of two, and levy 4.00 for
  Bo. Press `a` `x` `y`.
- Right: Bo keeps a levy. Rule 10 says so, and so does "One that may be a free or a rebilled stay's is
  left".
- Seen: both levies are voided, and the day closes at 0.00.

**5. The same records, exported in another order, drop decisions that still fit.**
- Input: Bo, with room 129.00 and tax 12.90 posted to 180. Accept the swapped digits, and quit.
  Exchange the two rows of charges.csv, and run again.
- Right: the explanation stands, since only one "that no longer fits" is dropped.
- Seen: "Dropped, as the records have changed". The same two moves are then offered again.
- Also: Bo, with room 129.00 twice. Exchanging those rows drops an accepted "Charge entered twice". It
  drops "Confirm as billed" too, and the other of the two charges is then offered for voiding.

### For the owner to decide
README.md or NOTES.md allows each of these. I tried each, and the day closed with the bill as below.
- **Ann's tax can stay on Bo's bill, unlisted.** If Bo is exempt, a bill after checkout voids her 99.00
  and leaves her 9.90. If each has two taxes that are both named `tax`, it leaves both of hers. Should
  the handover list what's left behind?
- **A refunded night is offered again after a recorded move.** Bo is billed in 509 at 15:00, credited
  in full at 15:50, and moved to 510 at 16:00. "Never posted in 510" charges him 129.00, since rule 9
  looks only at the same room.
- **A charge at check-in may be matched to the crew that has just left.** In bug 3's room, with 89.00
  posted at 19:00 as crew B arrives, it's crew B that's called unbilled and charged.
- **A purchase in the batch's minute isn't a sign of a guest.** If 108 is empty at 22:00, and Bo has a
  restaurant bill of 80.00 at 02:01, he's offered as a no-show, which voids it.
- **Two stays' equal taxes, three minutes after their room charges,** are offered as entered twice.
  You've settled this one.
- **A room charge at 03:40 with no `hotel_day`** is offered as never posted, so the night is billed
  twice. The only hint is the count of what was left out.

## 2027-01-08, a second look, at edb1c49
The code is as it was above, so those five bugs still stand, and I number on from them. I looked where
that review didn't: refunds, guests who aren't booked, bookings of several rows, other days' stays,
and checks after a new export. I typed about 60 nights into the built program. These went as they
should: pasted lines, scrolling, reopening, a lost terminal, a document's name that's a link to an
export or is a folder, a closing that fails and is tried again, repeated columns, short rows, and a
name that's a formula. A year's exports for 600 rooms open in under 2 s. No key took a second, even
with 600 rooms that each have 24 contradicted reports, or 3,000 that were billed twice after checkout.

The day, the defaults, and Ann, Bo and Cy are as above, but 108 has only the reports that a case names.

### Bugs, worst first
**6. "Wrong rate" charges again for a night that billing has refunded.**
- Input: Bo and Cy. 108 has Bo's room 129.00, Cy's misposted room 99.00, and room -129.00 at 02:20.
  Press `a` `a` `x` `y`.
- Right: Bo's night stays refunded, or goes for a check (rule 9), and the day's total stays 99.00.
  Without Cy and the 99.00, the program does hold Bo for a check.
- Seen: 108's only explanation raises the 99.00 to 129.00, and Cy's is "never posted". The day closes
  at 228.00 with an empty queue, and Bo pays in full. With Ann in place of Cy, and 108 empty at 15:00,
  her bill after checkout is raised in the same way.
- Also: Bo alone, with room 129.00, room -129.00 at 02:20, and room 99.00 at 02:21, as billing refunds
  him and bills him less. The 99.00 is raised to 129.00.

**7. A walk-in's bill is voided as a duplicate of the day guest's.**
- Input: Di's day stay in 108, from 09:00 to 14:00 at 99.00, with room 99.00 and tax 9.90 at 09:00. 108
  is empty at 15:00, has room 99.00 and tax 9.90 at 21:00, and is occupied at 22:00. Press `j` `a`,
  `c` `h`, `x` `y`.
- Right: both bills stand, at 217.80. SPEC.md says that two separate stays in one room aren't treated
  as duplicates, and the reports show two. A bill after checkout isn't voided in a room that's "not
  booked", for this reason. Entering the walk-in first does close at 217.80.
- Seen: the 21:00 charge is "billed twice", and its only explanation, "Charge entered twice", voids it
  and its tax. The day closes at 108.90. The handover voids that bill while asking housekeeping to
  check who is in the room.

**8. A refund is taken as a sign of a guest, who is then charged a night.**
- Input: Ann, with no reports, and one charge: minibar -8.00 at 14:00, as the desk refunds a disputed
  item after she has gone. Press `a` `x` `y`.
- Right: nothing is posted, and the total stays -8.00. Money that's paid back doesn't show that anyone
  is in the room.
- Seen: the only explanation is "Ann stayed on in 108", which posts 99.00, and the day closes at 91.00.
  It's the same with room -30.00, a part of last night's charge.
- Also: Bo, with room 129.00, and 108 empty at 22:00. Vacant 410 has minibar -8.00 at 21:00. The first
  explanation moves Bo to 410, ahead of his no-show, so he pays 129.00.

**9. An early departure is set before its stay began, and voids a night that's owed.**
- Input: Bo's booking has three rows at 129.00: 108 from 18:00 on 6 January to 12:00, 210 until 20:00,
  and 108 again until 11:00 on 9 January. 108 is empty at 10:30 and 01:00, 210 is occupied at 18:00,
  and 108 has room 129.00. Press `j` `a`, `c` `h`, `x` `y`.
- Right: he left at 01:00, after midnight, and still owes 129.00. That's what is offered without the
  10:30 report. A stay can't end before it begins.
- Seen: the only explanation of the 01:00 report ends the stay that began at 20:00 at 10:30, though he
  was in 210 at 18:00. It voids the night, and the day closes at 0.00.
- Also: a night stay that's extended by a second row in 108 from 12:00, with 108 empty at 09:00 and
  22:00. The second row is ended at 09:00.

**10. A new export drops a requested check, and doesn't say so.**
- Input: Bo, and Eve in 108 at the same times at 99.00, each with a room charge. Press `c` `d` `q`.
  Exchange the two rows of bookings.csv, run again, and press `c` `h`, `x` `y`.
- Right: the mismatch remains, so the desk's check is in the handover (rule 12).
- Seen: "booked twice" is open again, with no notice, and the handover has nothing for the desk. This
  is like bug 5, but there the screen says what was dropped.
- Also: a check on unbilled Bo goes in the same way if the desk corrects his name to Bo Li.

### For the owner to decide
README.md or NOTES.md allows each of these, or doesn't rule it out. I tried each.
- **An explanation may double-book another day.** Ann is seen in 108 at 21:00, and bookings.csv gives
  108 to a crew from 06:15 on 8 January. "Ann stayed on" keeps her there until 10:00, and nothing
  mentions the crew. Once that's keyed in, 8 January has "booked twice". A mistyped booking is likewise
  moved into a room that others have on its earlier and later nights. SPEC.md says "without creating
  others". Should that cover other days, or the handover warn of it?
- **A move whose two rows overlap by a minute is billed twice.** Bo's booking has 108 from 15:00 to
  16:01, and 210 from 16:00, where he's billed. "Never posted in 108" closes the day at 258.00.
- **A duplicate that billing has credited under another name is refunded again.** Bo has room 129.00
  twice, and adjustment -129.00 at 02:20. "Entered twice" closes the day at 0.00.
- **A tie between two guests isn't pointed out on either one's mismatch.** Bo and Cy are billed, both
  rooms are empty at 22:00, and 410 is occupied at 22:05. Only Cy's room was seen occupied, at 17:30.
  The first screen moves Bo to 410, with no hint that Cy fits as well, and the day closes at 228.00.
  Beginning with Cy moves her, makes Bo a no-show, and closes at 99.00.
- **A moved booking takes the last guest's minibar.** A crew leaves 108 at 17:00, its minibar 24.00 is
  posted at 17:05, and Bo is due at 18:00. "The desk typed 108 for 180" takes that to 180 with him.
- **A day can close on exports that have been replaced.** Accept "never posted" for Bo, export
  charges.csv again with his late 129.00 while the program is open, and close. The list posts it a
  second time, with no warning. Should closing look at the files again?
