# Reviews

## 2027-01-08, at e6bea95
I read the code, and typed about 30 hand-made nights into the built program. Most had two bills in
one batch, or two rules that meet. These went as they should: a byte order mark, CR LF, quotes and
other scripts in a name, the years 1 and 9999, the largest rate, bad amounts, a 40 by 12 screen, a
saved night that's cut short, and a second audit through a link. So did about 6,900 random nights
with random keys, a restart and a closing: none panicked or lost a decision, and each correction list
added up. With 3,000 rooms, 300 acceptances took under 2 s.

Below, the day is 2027-01-07, and charges are in 108 at 02:00 on 8 January unless a case says
otherwise. The guests are:
- Ann: night, 108, 18:00 on 6 January to 10:00, at 99.00. Where she's in a case, 108 is empty at 15:00.
- Bo: night, 108, 19:45 to 11:00 on 8 January, at 129.00.
- Cy: night, 305, 16:00 to 11:00 on 8 January, at 99.00.

### Bugs, worst first
**1. A no-show, a departure or a room move takes another guest's tax.**
- Input: Bo and Cy. 108 is empty at 22:00. It has Bo's room 129.00 and tax 12.90, and Cy's misposted
  room 99.00 and tax 9.90. Press `a` `a` `x` `y`.
- Right: 108.90, which is Cy's room and tax. NOTES.md's rules 8 and 10 protect Cy's tax, and its first
  open question counts a misposted bill as another stay's. The program itself closes at 108.90 if the
  wrong room is accepted first, by `j` `a` `a`.
- Seen: Bo's no-show voids both taxes, and Cy's room charge then moves alone. The day closes at 99.00,
  with an empty queue and no warning. If Bo arrived on 6 January, and his departure is answered as
  11:00, it's the same.
- Also: Ann and Bo, with those four charges. 108 is empty at 22:00, and 210 is occupied at 22:05. With
  the same keys, Bo's move takes both taxes to 210, and "Ann was billed after checking out" voids only
  99.00. Bo pays Ann's tax, and the day closes at 151.80 and not 141.90.

**2. Two bills in one batch get each other's discounts.**
- Input: Ann and Bo, each with 10% off: room 99.00, discount -9.90, room 129.00 and discount -12.90.
  Press `a` `x` `y`.
- Right: void 99.00 and -9.90, and close at 116.10, which is Bo's own bill. The larger discount is
  the dearer room's, as the larger tax is. "The higher charge the higher amount" can hardly mean that
  -9.90 is the higher.
- Seen: it voids 99.00 and Bo's -12.90, and closes at 119.10 with an empty queue. Bo is overcharged
  3.00.
- Also: with Cy in place of Ann, the wrong room moves Bo's -12.90 to 305. With a day guest at 99.00
  from 09:00 to 14:00 in place of Ann, and 108 empty at 22:00, Bo's no-show voids her -9.90 (rule 8).

**3. One crew's missing charge is posted for the next crew, which is then billed twice.**
- Input: in 502, crew A from 06:15 to 17:00, and crew B from 19:00 to 14:00 on 8 January, both at
  89.00. No charges or reports. Press `o` `a` `a` `x` `y`.
- Right: each crew's mismatch is offered a charge for that crew, and the list posts one for each.
- Seen: crew B's mismatch says "No explanation fits". Crew A's has a second explanation, which clears
  "Crew A isn't billed" by posting for crew B. Crew B is then still unbilled, and is offered it again.
  The handover says "Post room charge 89.00 to 502 for Crew B (B)" twice, and has nothing for crew A.

**4. A bill after checkout voids a free stay's levy, if the two levies differ.**
- Input: Ann, and Bo at a rate of 0. Room 99.00, levy 8.00 for Ann's party of two, and levy 4.00 for
  Bo. Press `a` `x` `y`.
- Right: Bo keeps a levy. Rule 10 says so, and so does "One that may be a free or a rebilled stay's is
  left".
- Seen: both levies are voided, and the day closes at 0.00.

**5. The same records, exported in another order, drop decisions that still fit.**
- Input: Bo, with room 129.00 and tax 12.90 posted to 180. Accept the swapped digits, and quit.
  Exchange the two rows of charges.csv, and run again.
- Right: the explanation stands, since only one "that no longer fits" is dropped.
- Seen: "Dropped, as the records have changed". The same two moves are then offered again.
- Also: Bo, with room 129.00 twice. Exchanging those rows drops an accepted "Charge entered twice". It
  drops "Confirm as billed" too, and the other of the two charges is then offered for voiding.

### For the owner to decide
README.md or NOTES.md allows each of these. I tried each, and the day closed with the bill as below.
- **Ann's tax can stay on Bo's bill, unlisted.** If Bo is exempt, a bill after checkout voids her 99.00
  and leaves her 9.90. If each has two taxes that are both named `tax`, it leaves both of hers. Should
  the handover list what's left behind?
- **A refunded night is offered again after a recorded move.** Bo is billed in 509 at 15:00, credited
  in full at 15:50, and moved to 510 at 16:00. "Never posted in 510" charges him 129.00, since rule 9
  looks only at the same room.
- **A charge at check-in may be matched to the crew that has just left.** In bug 3's room, with 89.00
  posted at 19:00 as crew B arrives, it's crew B that's called unbilled and charged.
- **A purchase in the batch's minute isn't a sign of a guest.** If 108 is empty at 22:00, and Bo has a
  restaurant bill of 80.00 at 02:01, he's offered as a no-show, which voids it.
- **Two stays' equal taxes, three minutes after their room charges,** are offered as entered twice.
  You've settled this one.
- **A room charge at 03:40 with no `hotel_day`** is offered as never posted, so the night is billed
  twice. The only hint is the count of what was left out.
