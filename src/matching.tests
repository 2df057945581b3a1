// Which stay a room charge is for, and which credit settles it.
import ./records { Amount, Charge, Room, Stay }
import ./testing/drawn_rooms { Guests, Overcharges, credited_room }
import ./testing/fixtures {
  credit, crew_a, crew_b, ito, problems_of, room_charge, roy, stay, today,
}
import ./testing/offering { expect_close }

test "of stays at one rate, a room charge at any price is for the one that it was posted during" {
  (guest, time) = each((crew_a(), "06:15"), (crew_a(), "17:00"), (crew_b(), "19:00"))
  (amount, is_credited) = each<(Amount, Bool)>((89, false), (70, false), (109, true))
  var stays: List<Stay> = [crew_a(), crew_b()]
  var charges: List<Charge> = [room_charge("R1", amount, time)]
  if is_credited { charges.push(credit("K1", 20, "20:00")) }

  // The other crew may be billed too, outside both their times.
  if each(false, true) {
    charges.push(room_charge("R2", 89, each("18:30", "02:00", "04:00")))
  }

  // A dearer stay's rate is what the credited crew was charged.
  if is_credited and each(false, true) {
    stays.push(stay("Eve", :day, "03:00", "04:00", 109))
    charges.push(room_charge("R3", 109))
  }

  if each(false, true) { stays.reverse() }
  if each(false, true) { charges.reverse() }
  room = Room { stays, charges }
  pairs = Matching(room, today()).pairs
  own = pairs.first_where(pair => pair.charge.id == "R1") else panic("it's left over")

  // The amount comes first, so a crew keeps a charge at its rate that's near it alone.
  is_outbid = amount != 89
    and charges.any(it => it.id == "R2" and stays.filter(each => each.may_cover(it.at)) == [guest])
  expect own.stay == guest or is_outbid
}

test "a credit that settles a room charge isn't stray, though the guest has left" {
  expect_close([ito()], [room_charge("R1", 129), credit("K1", 30)], total: 99)
}

test "a credit settles only an earlier room charge, and only if it comes to the cent" {
  charge = room_charge("R1", 129)
  other = each(credit("K1", 29.99), credit("K1", 30.01), credit("K1", 30, "08 01:59:59"))
  expect problems_of([roy()], [charge, other]) == [:wrong_rate(roy().booking, charge)]
}

fn both_overcharged() -> List<Charge> { [room_charge("R1", 129), room_charge("R2", 129)] }

test "two stays' credits aren't duplicates" {
  charges = both_overcharged() + [credit("K1", 30), credit("K2", 30, "02:11")]
  expect_close([ito(), roy()], charges, total: 198)
}

test "one credit doesn't settle two stays' overcharges" {
  expect problems_of([ito(), roy()], both_overcharged() + [credit("K1", 30)])
    == [:wrong_rate(ito().booking, room_charge("R2", 129))]
}

test "a credit that's entered twice is a duplicate, wherever it's listed" {
  var charges: List<Charge> = [room_charge("R1", 129), credit("K1", 30)]
  charges.insert(each(0..3), credit("K2", 30))
  expect_close([roy()], charges, total: 99, voiding: [credit("K2", 30)])
}

test "a credited room charge is matched by what it comes to, before its time" {
  stays = [ito(79), roy()]
  charges = [room_charge("R1", 89), credit("K1", 10), room_charge("R2", 129), credit("K2", 30)]
  expect_close(stays, charges, total: 178)
}

test "a charge at another stay's rate is matched to the stay that its credit is for" {
  stays = [stay("Air A", :crew, "06:00", "08:00", 79), ito()]
  charges = [room_charge("R1", 99, "08:00"), credit("K1", 20, "08:10"), room_charge("R2", 99)]
  expect_close(stays, charges, total: 178)
}

test "a goodwill credit doesn't take a stay's charge to a cheaper stay" {
  cheap = stay("Air A", :crew, "06:00", "08:00", 79)
  charges = [room_charge("R2", 99), credit("K1", 20)]
  expect problems_of([cheap, roy()], charges) == [:unbilled(cheap.booking)]
  expect_close([cheap, roy()], charges + [room_charge("R1", 79)], total: 158)
}

test "records that agree have an empty queue, with any stays' overcharges credited" (
  guests: Guests,
  overcharges: Overcharges,
  seed: u64,
) {
  room = credited_room(guests, overcharges, seed)
  expect problems_of(room.stays, room.charges) == []
}
