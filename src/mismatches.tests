import ./records { Stay }
import ./testing/drawn
import ./testing/fixtures {
  day_of, empty, extra, occupied, overnight, problems_of, room_charge, stay, today,
}

test "records that agree have no problems" {
  charges = [room_charge("C1"), extra("C2", "20:00")]
  expect problems_of([overnight("Ito")], charges, [empty("12:00"), occupied("21:00")]) == []
}

test "a room is occupied but unbilled" {
  ito = overnight("Ito")
  expect problems_of([ito], [], [occupied("21:00")]) == [:unbilled(ito.booking)]
  expect problems_of([], [], [occupied("21:00")]) == [:no_booking(occupied("21:00"))]
}

test "a room is billed but empty" {
  ito = overnight("Ito")
  charge = room_charge("C1")
  expect problems_of([ito], [charge], [empty("21:00")])
    == [:found_empty(ito.booking, empty("21:00"))]
  expect problems_of([], [charge], [empty("21:00")]) == [:stray(charge)]
  expect problems_of([ito], [charge, extra("C2", "09:00")]) == [:stray(extra("C2", "09:00"))]
}

test "a charge differs from the rate" {
  ito = overnight("Ito")
  charge = room_charge("C1", 129.01)
  expect problems_of([ito], [charge]) == [:wrong_rate(ito.booking, charge)]
}

test "two free stays need no charge, but can't share a room" {
  (ito, roy) = (overnight("Ito", 0), overnight("Roy", 0))
  expect problems_of([ito, roy], []) == [:double_booked(ito.booking, roy.booking)]
}

test "a daytime guest and a crew are rightly billed for rooms that are empty by night" {
  gone = each(stay("Ito", :day, "09:00", "16:00"), stay("Crew", :crew, "09:00", "01:30"))
  expect problems_of([gone], [room_charge("C1")], [occupied("12:00"), empty("23:00")]) == []
}

test "two stays in one room aren't duplicates, whenever they're billed" {
  stays = [stay("Ito", each(:day, :crew), "06:00", "14:00"), overnight("Roy")]
  first = room_charge("C1", time: each("06:00", "14:30", "15:00", "02:00"))
  second = room_charge("C2", time: each("06:00", "14:30", "15:00", "02:00"))
  expect problems_of(stays, [first, second]) == []
}

test "a stay that's billed at the next guest's rate isn't a duplicate" {
  ito = stay("Ito", :day, "06:00", "14:00", 79)
  expect problems_of([ito, overnight("Roy")], [room_charge("C1"), room_charge("C2")])
    == [:wrong_rate(ito.booking, room_charge("C2"))]
}

test "a charge to this morning's guest isn't a duplicate of tonight's" {
  stays = [stay("Ito", :night, "06 15:00", "11:00"), overnight("Roy")]
  morning = room_charge("C1", time: each("10:50", "11:30"))
  expect problems_of(stays, [morning, room_charge("C2")]) == [:stray(morning)]
}

test "two guests may buy the same thing minutes apart" {
  stays = [stay("Ito", :day, "06:00", "15:00", 0), overnight("Roy", 0)]
  expect problems_of(stays, [extra("C1", each("14:58", "15:01")), extra("C2", "15:03")]) == []
}

test "a third charge for two stays is a repeat" {
  stays = [stay("Ito", :day, "06:00", "14:00"), overnight("Roy")]
  again = room_charge("C2", time: "06:01")
  expect problems_of(stays, [room_charge("C3"), again, room_charge("C1", time: "06:00")])
    == [:repeated(again)]
}

test "an extra is a repeat only within ten minutes" {
  stays = [overnight("Ito", 0)]
  again = extra("C2", each("20:00", "20:10"))
  expect problems_of(stays, [again, extra("C1", "20:00")]) == [:repeated(again)]
  expect problems_of(stays, [extra("C1", "20:00"), extra("C2", "20:11")]) == []
}

test "a charge that billing has already reversed isn't reported" {
  charges = [room_charge("C1"), room_charge("C2"), room_charge("C3", -129, "02:10")]
  expect problems_of([overnight("Ito")], charges) == []
}

test "an overcharge that billing has already credited isn't corrected again" {
  charges = [room_charge("C1", 192), room_charge("C2", -63, "02:10")]
  expect problems_of([overnight("Ito")], charges) == []
}

test "a refund doesn't cancel a later charge" {
  expect problems_of([overnight("Ito")], [room_charge("C1", -129, "16:00"), room_charge("C2")])
    == []
}

test "mismatches are listed in the order of their rooms" {
  room = Room { reports: [occupied("21:00")] }
  day = day_of([("1001", room), ("305", room), ("214", room)])
  expect find(day).map(mismatch => mismatch.room) == ["214", "305", "1001"]
}

// What follows is a plain model of NOTES.md's windows, in seconds. It mustn't use the real helpers.
fn seconds_from(earlier: Moment, later: Moment) -> Int { (later - earlier).seconds() }

fn leaving_leeway(guest: Stay) -> Int {
  if guest.booking.kind is :crew and not guest.has_moved_on { 10_800 } else { 3600 }
}

fn may_be_in(guest: Stay, time: Moment) -> Bool {
  seconds_from(time, guest.from) <= 3600
    and seconds_from(guest.until, time) <= leaving_leeway(guest)
}

fn must_be_in(guest: Stay, time: Moment) -> Bool {
  seconds_from(guest.from, time) >= 3600 and seconds_from(time, guest.until) > leaving_leeway(guest)
}

fn looks_entered_again(room: Room, first: Charge, second: Charge) -> Bool {
  guests = room.stays.filter(guest => may_be_in(guest, first.at) or may_be_in(guest, second.at))
  could_be_separate = guests.size > 1
    and guests.any(guest => may_be_in(guest, first.at))
    and guests.any(guest => may_be_in(guest, second.at))
  (first.item, first.amount) == (second.item, second.amount)
    and (first.at, first.id) < (second.at, second.id)
    and seconds_from(first.at, second.at) <= 600
    and not could_be_separate
}

fn is_batched(a: Charge, b: Charge) -> Bool { seconds_from(a.at, b.at).abs() <= 60 }

fn goes_with(charge: Charge, pair: billing.Pair, standing: [Charge]) -> Bool {
  if is_batched(charge, pair.charge) { return true }
  settling = pair.credit else return false
  taxes = standing.filter(other => other.item != "room" and is_batched(other, pair.charge))
  charge.amount < 0
    and is_batched(charge, settling)
    and taxes.any(tax => tax.item == charge.item and tax.amount + charge.amount >= 0)
}

test "on a drawn night, each extra is judged by the windows, to the second" (night: drawn.Night) {
  for _, room in night.day().rooms {
    found = problems(room, today())
    matching = Matching(room, today())
    (standing, pairs) = (matching.charges, matching.pairs)
    for charge in standing.filter(charge => charge.item != "room" or charge.amount < 0) {
      is_stray = found.has(:stray(charge))
      is_repeated = found.has(:repeated(charge))
      is_again = standing.any(first => looks_entered_again(room, first, charge))
      if pairs.any(pair => pair.credit == charge) {
        expect not is_stray and not is_repeated
      } else if pairs.any(pair => goes_with(charge, pair, standing)) {
        expect not is_stray and (is_again or not is_repeated)
      } else if room.stays.any(guest => may_be_in(guest, charge.at)) {
        expect not is_stray and is_repeated == is_again
      } else {
        expect is_stray and not is_repeated
      }
    }
  }
}

test "on a drawn night, each report is judged by the desk's leeway, to the second" (
  night: drawn.Night,
) {
  for _, room in night.day().rooms {
    found = problems(room, today())
    for report in room.reports {
      is_unbooked = not room.stays.any(guest => may_be_in(guest, report.at))
      expect found.has(:no_booking(report)) == (report.state is :occupied and is_unbooked)
      missing = room.stays.count(guest => report.state is :empty and must_be_in(guest, report.at))
      expect found.count(problem => problem is :found_empty(_, it) and it == report) == missing
    }
  }
}

test "a drawn night without its slips has an empty queue" (visits: drawn.Visits) {
  expect find(drawn.Night { visits, slips: [] }.day()) == []
}
