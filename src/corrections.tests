import ./testing/fixtures { at, day_of, extra, overnight, room_charge, today }

fn two_rooms() -> Day {
  charges = [room_charge("C1"), extra("C2", "20:00")]
  day_of([("214", Room { stays: [overnight("Ito")], charges }), ("305", Room {})])
}

fn corrected_by(correction: Correction) -> Day {
  apply(two_rooms(), Fix { from: "214", to: "305", corrections: [correction] })
    else panic("refused")
}

test "a moved charge is in the other room, and the total is as it was" {
  day = corrected_by(:move_charge(room_charge("C1")))
  expect day.room("214").charges == [extra("C2", "20:00")]
  expect day.room("305").charges == [room_charge("C1")]
  expect day.total() == 147.50
}

test "voiding, posting and changing an amount change the total" {
  expect corrected_by(:void_charge(room_charge("C1"))).total() == 18.50
  expect corrected_by(:post_charge(overnight("Ito").booking, at("15:00"))).total() == 276.50
  expect corrected_by(:change_amount(room_charge("C1"), 192)).total() == 210.50
}

test "a guest who moves owes for the new room alone" {
  day = corrected_by(:move_stay(overnight("Ito"), at("21:00")))
  expect day.room("214").stays.map(stay => stay.until) == [at("21:00")]
  expect day.room("214").due_stays(today()).is_empty()
  expect day.room("305").due_stays(today()).map(stay => stay.from) == [at("21:00")]
}

test "a stay that moves from its start leaves nothing behind" {
  day = corrected_by(:move_stay(overnight("Ito"), at("15:00")))
  expect day.room("214").stays == [] and day.room("305").stays == [overnight("Ito")]
}

test "a charge can't be moved twice, or to a room that isn't there" {
  move = Correction.move_charge(room_charge("C1"))
  expect apply(two_rooms(), Fix { from: "214", to: "305", corrections: [move, move] }) is none
  expect apply(two_rooms(), Fix { from: "214", to: "999", corrections: [move] }) is none
}
