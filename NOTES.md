# Notes

## Open questions
- Should the tax that a no-show, a departure or a move leaves with another guest's room charge be
  listed as stray? Rule 1 would then forbid that explanation until the other bill had gone. So we
  assume not, and the room charge's own mismatch covers it.
- Is an empty room "other evidence" of a mistyped booking, if the room with swapped digits has only a
  refund? We assume so, as it is without the refund. It's offered, but after the no-show.
- Does the stay that a room charge was posted during come before its amount? We assume not. So a stay
  keeps a charge at its rate that's near it alone, and one at a wrong price from its own time goes to
  the other stay at that rate.

## Rules that must always hold
1. An explanation that I'm offered removes every mismatch that it names, and creates no other.
2. Two separate stays in one room are never treated as duplicates, in their room charges or in what
   goes with them.
3. Moving a charge, with its tax or without, never changes the day's total by a cent.
4. The correction list accounts for every cent between the opening and the closing total.
5. The day closes only when every mismatch is explained, answered or handed over for a check.
6. A decision that the screen shows as made is saved, and the hotel's own files are never changed.
7. A night whose records agree has an empty queue, even when each room charge is posted with its tax.
8. A no-show, an early departure or a move never takes a charge that's another stay's alone.
9. A correction doesn't refund or charge again what billing has already adjusted.
10. Voiding or moving a room charge never costs another stay its own tax.
11. With one cutoff, each charge counts in exactly one hotel day.
12. Each check that I've requested and not undone is in the handover, while its mismatch remains.
13. While a confirmation stands, nothing voids, moves or changes its charge, or bills its unbilled
    stay.
14. An answer clears just the mismatches that it showed me, creates none, and changes the total by
    just what it showed me.
15. An answer breaks no rule that protects a bill from an explanation, such as 8, 9 and 10.
16. "Billed after checking out" is offered only where housekeeping found the room empty between the
    guest's departure and the charge.
17. Accepting it changes the total by just the charges that it lists.
18. No explanation takes a refund as proof that somebody was in a room.
19. A room charge that's posted is for the guest whose mismatch it clears.
20. A no-show, a departure or a room move leaves another guest's bill its tax.

## Other rules
- Times are on the hotel's wall clock, and a change to or from summer time is ignored.
- The cutoff is before noon. Other days' reports and charges are left out, and the screen and the
  handover say how many.
- A charge whose `hotel_day` brings it in from another day is judged by the stays at its own time.
- Every stay owes one room charge on the hotel day that it arrives, unless its rate is 0. A night
  stay owes another on each later day whose midnight it reaches, and a crew for each 24 hours begun.
- The desk's times may be an hour off either way, and a crew's departure three hours.
- Room charges are matched to stays by amount first, and then by time. A charge at one stay's rate
  goes to a cheaper stay with a credit only if more stays then come to their rates. In a room with
  more than three stays or three credits, not every such match may be tried, so a stay that's been
  rightly credited may need a check.
- Of stays at the same rate, a room charge belongs first to one that it was posted during, by the
  desk's times as written, both ends included.
- If one unbilled stay lies wholly within another at the same rate, it may have no explanation until
  the other is billed, since its charge would be matched to that one.
- An extra needs a guest in the room at its time, unless it goes with a stay, as README.md describes.
- An extra is a duplicate if the same item and amount was posted up to ten minutes before it, unless
  it's the one that a stay may have. No two charges are duplicates if their times could put them in
  separate stays.
- If an item goes with a stay, and the room has no more of it than stays that are due, free ones
  included, a duplicate of it isn't offered for voiding by itself. It may be another stay's, and
  needs a check.
- A credit cancels an earlier charge of the same item and amount, or settles one earlier room charge
  that it brings down to the rate. Either way it's never stray or a duplicate. Any other credit is
  treated as an extra. Of equal charges, it cancels one that was rung up twice, or else the latest.
- A credit that's matched to nothing may be part of a refund of an earlier charge of that item. So
  that charge isn't lowered, and neither is voided without the other. But a duplicate credit against
  a room charge that already comes to its rate may be.
- A tax credit that goes with a stay is voided or moved with that stay's tax, and holds up no
  correction of another bill. Stays that were credited together each take one, the larger for the
  larger difference. If there isn't one each, it's treated as matched to nothing.
- No room charge is posted, as never posted or for a guest who stayed on, if a credit has cancelled
  one of that stay's rate in that room. Nor is another charge there changed to that rate, up or down.
  The mismatch stays in the queue, for a check or an answer.
- A leftover room charge may be a top-up, if it and a stay's charge are together within the rate. So
  it isn't voided, and the stay's charge isn't raised.
- Two rows of one booking and guest, where one ends as the next begins, are a recorded room move.
  The last room of the day pays. But in one room they're separate stays, unless both are nights.
- Room numbers ignore case and leading zeros. Only a room that some file names can be proposed.
- "Swapped digits" means two neighboring digits, as in 013 for 103.
- Charges under swapped digits move singly or all together. A duplicate extra that no room charge
  takes joins them only if it's beside none, and one moves too that takes none of that item. One
  that can't be voided without a check can't be moved by itself either.
- If the room would be left with fewer of an item than stays that are due, a voided or moved room
  charge leaves one that's also beside a reversed room charge. It then also leaves equal ones that
  are beside it, if a stay is free.
- A duplicate room charge needs a check if an extra that it would take has been partly credited.
- A room charge or its extras aren't voided as entered twice if the room was found empty between it
  and the charge that it repeats, and is "not booked" after that report. A charge repeats the last
  like it so far, or else the next. A report at the very time of just one of the two is between them.
- A room move is proposed only if the old room was found empty, and the new one has a report or a
  charge that nobody accounts for. A mistyped booking needs more evidence than a charge.
- A negative amount is no evidence that a guest stayed on, moved in or was booked under the wrong
  number, and doesn't give a move its time. Such an explanation may still clear it.
- An early departure voids nothing if the shortened stay still owes its room charge.
- When a stay's room charge is voided or moves with it, so do the credit that settles it and the
  extras that go with that stay. But a move leaves the extras that were posted while the guest was
  in the old room, unless another bill would then be taken to own them, or their tax credit is timed
  outside the stay.
- Room charges that were posted together each take one of an item, whether they're matched to a stay
  or not, and the higher takes the higher amount if their times allow it. If there isn't one each,
  none that could be another bill's is voided or moved. Room charges with a gap of over two minutes
  between them share separately.
- An extra that a no-show, a departure or a move leaves beside a leftover room charge doesn't become
  a stray charge or a duplicate by that (rule 1). It's moved, voided or left to stand with that room
  charge.
- Explanations that clear more come first, not counting a refund that's no evidence for them. Of
  equals, one inside a room comes before one between swapped numbers, and then the rest. A tie is
  pointed out.
- A check covers the mismatches that its room has at the time. They can still be explained later.
  Each department's request stands. The screen names each, and the handover lists the mismatch once
  under each. Undo takes back only the last request, even one that repeats an earlier one.
- The cutoff is saved with a night's decisions, for that night alone. One that's given wins, and is
  saved from the next decision, undo or closing. A night that was saved without one is at 03:00.
- The exports are read at the start. If they've changed, an accepted explanation that no longer fits
  is dropped, and the screen and the handover say so. So is an older night's that's no longer offered
  with the same corrections.
- A reopened day is open from its first new decision or undo. Its old documents stay until it's
  closed again.
- One bad row, a repeated charge id or an amount beyond ten billion stops the program at the start,
  with the file and the line.
- One audit at a time can use a folder.

### Billed after checking out
- It's offered for a stray room charge at the rate of a stay that ended in this hotel day, and not in
  a move, if the room was found empty at or after that departure, and at or before the charge. It
  isn't offered while the room has a "not booked" mismatch.
- Of several such stays it names the last to leave, and of those the first by booking id, as text.
- It voids the charge and every extra within a minute of it, and leaves the booking as it is. An
  extra that a credit has cancelled, or one of 0.00, needs no voiding.
- An extra that also goes with a stay is voided only if it's the charge's share, which it would take
  to another room. The same goes for one that's beside another leftover room charge, while some stay
  is unbilled at that charge's amount. One that may be a free or a rebilled stay's is left, as it is
  by any voided room charge.

### Answers
- A departure can be given for the stays in the room's records, which leave out other days' stays.
- A departure posts or voids only this day's room charge, however many nights it adds or takes away.
- A departure or a walk-in is refused if it would post a refunded night. A departure or a void is
  refused if billing may have adjusted what it would void.
- An answer is refused if it would post for one guest, and clear another's "unbilled" or "wrong rate".
- A walk-in's id is made from its room and arrival, as in W108-20270107-2000. It gains a number if
  any other booking has it, even one that's exported for another day.
- A struck report is a correction of 0.00. A confirmation has no correction.
- A confirmed mismatch isn't counted among those that an explanation or another answer clears. Its
  charge stays protected even once a later answer accounts for it.
- A stay that's confirmed as unbilled can't be left a charge that another stay gives up, or be moved
  to another room. Its departure can be changed only so that it no longer owes.
- An answer is dropped if the exports change so that its mismatch is gone, it would be refused, or
  its corrections would differ. Any change to a record that it corrects counts as a difference.

### Settled by the owner
- The hotel exports its records as the three CSV files that README.md describes.
- The one-minute rule has no exception for taxes. If two stays' equal taxes are both further than
  that from their room charges, the second is offered for voiding.
- A crew pays one charge for each 24 hours begun, counted from its arrival.
- A second row in the same room doesn't extend a crew's or a daytime stay, since two crews may share
  a booking. Each row owes a room charge.
- A no-show doesn't pay, so that explanation voids the room charge and the extras that go with it.
- Billing exports no accounts that aren't rooms, such as the restaurant's till. One would need a
  booking at a rate of 0, its equal sales would look like duplicates, and with a thousand charges a
  key may take over a second.
- If the earliest taxes both go with one stay, its second is the duplicate, and not a later stay's
  only one.
- An extra whose like no other stay has isn't protected while its guest is in the room. So a drink
  rung up at 01:55, and again beside the room charge, is a duplicate.
- A charge that billing mends with several credits, or with a top-up, stays in the queue and needs a
  check, even if the entries add up to its rate. A no-show with such a credit is offered only as an
  early departure.
- A room with more than three stays or three credits may need a needless check, despite rule 7.
- A duplicate doesn't take its tax if another stay that was charged the same has none, since that
  stay's bare room charge may be the real duplicate (rule 10). If that stay is really exempt, the
  second tax stays, and may not be listed.
- A moved room charge takes its tax even if the room's own guest has an equal charge with none,
  though the two may be matched the wrong way round.
- An extra that a voided or moved room charge leaves behind isn't listed, unless it's stray or a
  duplicate by the usual rules. So a tax that can't be shared out may go unnoticed.
- A stay whose night was refunded may be offered a stray room charge from another room, since that
  may be the charge posted afresh, and moving it adds nothing to the total.
- A walk-in or a longer stay isn't given a room charge that leaves another stay without one. That
  charge is the other stay's, so a new one is posted.
- A departure voids the bill of a stay that no longer owes, even if another stay in the room is
  unbilled at the same rate. The other is then still offered as never posted. An early departure's
  explanation leaves it the charge instead.
- A stray tax is voided on an answer, even if it may be a stay's only one. The rule that holds such a
  tax for a check is about duplicates, and the answer is what a check found.
- A confirmed stray charge isn't a sign that a guest moved in or stayed on, since it's been accounted
  for.
- "Billed after checking out" keeps rule 10. Where another stay was billed in the same minute, it voids
  only the stray charge's share. That includes a stay in another room whose bill may have been posted
  to this one.
- It isn't offered if billing has partly credited a charge that it would void, or I've confirmed one
  (rules 9 and 13).
- It voids something that the room's next guest bought within that minute, unless that goes with that
  guest's stay.
