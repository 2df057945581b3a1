# Notes

No question about the spec is open. README.md explains the terms that are used here, such as
"leftover", "beside" and "goes with", and gives the program's limits.

## Rules that must always hold
1. An explanation or an answer removes just the mismatches that it showed me, creates no other, and
   changes the total by just the corrections that it lists. The one exception is an extra that a
   no-show, a departure or a room move leaves beside a leftover room charge. It isn't listed as a new
   stray charge or duplicate while it's beside one, since it's moved, voided or confirmed with that.
2. Two separate stays in one room are never treated as duplicates, in their room charges or in what
   goes with them.
3. Moving a charge never changes the day's total by a cent.
4. The correction list accounts for every cent between the opening and the closing total.
5. The day closes only when every mismatch is explained, answered or handed over for a check. Each
   check that I've requested and not undone is in the handover, while its mismatch remains.
6. A decision that the screen shows as made is saved, and the hotel's own files are never changed.
7. A night whose records agree has an empty queue, even when each room charge is posted with its tax.
8. An explanation or an answer leaves other guests their bills. A no-show, a departure or a room move
   never takes a charge that's another stay's alone. Neither they, nor voiding or moving a room
   charge, ever cost another guest's bill its tax.
9. No explanation or answer refunds or charges again what billing has already adjusted.
10. With one cutoff, each charge counts in exactly one hotel day.
11. While a confirmation stands, nothing voids, moves or changes its charge, or bills its unbilled
    stay.
12. "Billed after checking out" is offered only where housekeeping found the room empty between the
    guest's departure and the charge.
13. No explanation takes a credit as proof that somebody was in a room.
14. A room charge that's posted is for the guest whose mismatch it clears. An answer that would post
    for one guest, and clear another's "unbilled" or "wrong rate", is refused.

## Other rules

### The day and its exports
- Times are on the hotel's wall clock, and a change to or from summer time is ignored.
- The cutoff is before noon. Other days' reports and charges are left out, and the screen and the
  handover say how many.
- `hotel_day` decides only which day has a charge. Every other rule uses its time, so one that's
  brought in from another day is judged by the stays at that time.
- Room numbers ignore case and leading zeros. Only a room that some file names can be proposed.
- One bad row, a repeated charge id or an amount beyond ten billion stops the program at the start,
  with the file and the line.
- Billing exports no accounts that aren't rooms, such as the restaurant's till. One would need a
  booking at a rate of 0, its equal sales would look like duplicates, and with a thousand charges a
  key may take over a second.

### Stays, and what they owe
- Every stay owes one room charge on the hotel day that it arrives, unless its rate is 0. A night
  stay owes another on each later day whose midnight it reaches, and a crew for each 24 hours begun,
  counted from its arrival.
- The desk's times may be an hour off either way, and a crew's departure three hours.
- Two rows of one booking and guest, where one ends as the next begins, are a recorded room move.
  The last room of the day pays. But in one room they're separate stays that each owe, unless both
  are nights, since two crews may share a booking.

### Matching room charges and credits
- Room charges are matched to stays by amount first, and then by time. Of stays at the same rate, a
  room charge belongs first to one that it was posted during, by the desk's times as written, both
  ends included. But the amount still comes first. So a stay keeps a charge at its rate that's near it
  alone, and one at a wrong price from its own time goes to the other stay at that rate.
- A charge at one stay's rate goes to a cheaper stay with a credit only if more stays then come to
  their rates.
- If one unbilled stay lies wholly within another at the same rate, it may have no explanation until
  the other is billed, since its charge would be matched to that one.
- A credit that cancels or settles a charge is never stray or a duplicate. Any other is treated as an
  extra. Of equal charges, it cancels one that was rung up twice, or else the latest.
- Stays that were credited together each take one tax credit, the larger for the larger difference.
  If there isn't one each, it's treated as matched to nothing.

### Stray and repeated extras
- An extra is stray unless a guest may be in the room at its time, or it goes with a stay.
- An extra is a duplicate if the same item and amount was posted up to ten minutes before it. No two
  charges are duplicates if their times could put them in separate stays.
- Where extras of the same item and amount go with several stays, each stay may have one, and only
  those beyond that number are duplicates. The earliest stand, and of equal times, those whose ids
  come first. But if the earliest both go with one stay, its second is the duplicate, and not a later
  stay's only one.
- An extra whose like no other stay has isn't protected while its guest is in the room. So a drink
  rung up at 01:55, and again beside the room charge, is a duplicate.

### What a room charge takes along
- Room charges that were posted together each take one of an item, whether they're matched to a stay
  or not, and the higher takes the higher amount if their times allow it. If there isn't one each,
  none that could be another bill's is voided or moved. Room charges with a gap of over two minutes
  between them share separately.
- When a stay's room charge is voided or moves with it, so do the credit that settles it, its share
  of the extras, and their tax credits. But a move leaves the extras that were posted while the guest
  was in the old room, unless another bill would then be taken to own them, or their tax credit is
  timed outside the stay.
- A leftover room charge takes its share if it's moved as posted to the wrong room, or voided on an
  answer. It does so even if the room's own guest has an equal charge with no tax, though the two may
  be matched the wrong way round.
- One that's voided as a duplicate takes an extra only if another of that item and amount remains,
  and goes with a stay. It doesn't take its tax if another stay that was charged the same has none,
  since that stay's bare room charge may be the real duplicate (rule 8). If that stay is really
  exempt, the second tax stays.
- If the room would be left with fewer of an item than stays that are due, a voided or moved room
  charge leaves one that's also beside a cancelled room charge. It then also leaves equal ones that
  are beside it, if a stay is free.
- An extra that a voided or moved room charge leaves behind isn't listed, unless it's stray or a
  duplicate by the usual rules. So a tax that can't be shared out may go unnoticed.

### Corrections that are held back
The mismatch then stays in the queue, for a check or an answer.
- No room charge is posted if a credit has cancelled one of that stay's rate in that room. Nor is
  another charge there changed to that rate, up or down. The stay may still be offered a stray room
  charge from another room, since that may be the charge posted afresh, and moving it adds nothing
  to the total.
- A credit that's matched to nothing may have been taken off an earlier charge of that item. So that
  charge isn't lowered, and neither is voided without the other. That holds back a duplicate room
  charge or a bill after checkout whose extra has been partly credited, and leaves a no-show with
  such a credit offered only as an early departure. But a duplicate credit against a room charge
  that already comes to its rate may be voided, and a stay's tax credit holds up no other bill.
- A leftover room charge may be a top-up, if it and a stay's charge are together within the rate. So
  it isn't voided, and the stay's charge isn't raised.
- A charge that billing mends with several credits, or with a top-up, stays in the queue even if the
  entries add up to its rate.
- If an item goes with a stay, and the room has no more of it than stays that are due, free ones
  included, a duplicate of it isn't voided by itself, since it may be another stay's. A stray one is
  still voided on an answer, since the answer is what a check found.
- A room charge or its extras aren't voided as entered twice if the room was found empty between it
  and the charge that it repeats, and is "not booked" after that report. A charge repeats the last
  like it so far, or else the next. A report at the very time of just one of the two is between them.

### Explanations
- Explanations that clear more come first, not counting a credit that's no evidence for them. Of
  equals, one inside a room comes before one between swapped numbers, and then the rest. A tie is
  pointed out.
- "Swapped digits" means two neighboring digits, as in 013 for 103.
- Charges under swapped digits move singly or all together. A duplicate extra that no room charge
  takes joins them only if it's beside none, and one moves too that takes none of that item. One
  that can't be voided without a check can't be moved by itself either.
- A room move is proposed only if the old room was found empty, and the new one has a report or a
  charge that nobody accounts for.
- A mistyped booking needs more evidence than a charge. An empty room is enough, even if the room
  with swapped digits has only a credit, but the no-show then comes first.
- Neither a negative amount nor a confirmed stray charge is evidence that a guest stayed on, moved in
  or was booked under the wrong number, or gives a move its time. Such an explanation may still clear
  a negative amount.
- A no-show doesn't pay, so that explanation voids the stay's bill. An early departure voids nothing
  if the shortened stay still owes its room charge.

### Billed after checking out
- It's offered for a stray room charge at the rate of a stay that ended in this hotel day, and not in
  a move, if the room was found empty at or after that departure, and at or before the charge. It
  isn't offered while the room has a "not booked" mismatch.
- Of several such stays it names the last to leave, and of those the first by booking id, as text.
- It voids the charge and every extra beside it, even one that the room's next guest bought. An extra
  that a credit has cancelled, or one of 0.00, needs no voiding.
- But of extras that also go with a stay, it voids only the charge's share (rule 8). The same goes
  for those that are beside another leftover room charge, while a stay in any room is unbilled at
  that charge's amount.

### Answers
- A departure can be given for the stays in the room's records, which leave out other days' stays.
- A departure posts or voids only this day's room charge, however many nights it adds or takes away.
- A departure voids the bill of a stay that no longer owes, even if another stay in the room is
  unbilled at the same rate. The other is then still offered as never posted. An early departure's
  explanation leaves it the charge instead.
- A walk-in or a longer stay isn't given a room charge that leaves another stay without one. That
  charge is the other stay's, so a new one is posted.
- A departure or a walk-in is refused if it would post a refunded night. A departure or a void is
  refused if billing may have adjusted what it would void.
- A walk-in's HH:MM departure is the first such time after its arrival. Every answer ends with who
  told me, or why, which can't be blank.
- A walk-in's id is made from its room and arrival, as in W108-20270107-2000. It gains a number if
  any other booking has it, even one that's exported for another day.
- A struck report is a correction of 0.00. A confirmation has no correction.
- A confirmed mismatch isn't counted among those that an explanation or another answer clears. Its
  charge stays protected even once a later answer accounts for it.
- A stay that's confirmed as unbilled can't be left a charge that another stay gives up, or be moved
  to another room. Its departure can be changed only so that it no longer owes.

### Checks, saving and carrying on
- A check covers the mismatches that its room has at the time. They can still be explained later.
  Each department's request stands. The screen names each, and the handover lists the mismatch once
  under each. Undo takes back only the last request, even one that repeats an earlier one.
- A saved cutoff is for that night alone. One that's given wins, and is saved from the next decision,
  undo or closing. A night that was saved without one is at 03:00.
- The exports are read at the start. An accepted explanation is dropped if it's no longer offered
  with the same corrections, whether the exports or the program's rules have changed.
- An answer is dropped if its mismatch is gone, it would be refused, or its corrections would differ.
  Any change to a record that it corrects counts as a difference.
- A reopened day is open from its first new decision or undo. Its old documents stay until it's
  closed again.
- One audit at a time can use a folder.
