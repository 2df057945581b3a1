import json
import ./audit { Audit }
import ./exports { Exports }
import ./folder { Progress }
import ./proposals { Proposal }
import ./testing/fixtures { at, day_of, occupied, today }

fn unbooked() -> Day { day_of([("108", Room { reports: [occupied("21:00")] })]) }

// Types a walk-in's five details, and returns what would be saved.
fn entered(details: [Str]) -> Proposal? {
  var entry = Form(mismatches.find(unbooked())[0], unbooked().room("108"))
  for index, text in details { entry.typed[fields(:walk_in)[index]] = text }
  entry.typed[:line] = "Jo said"
  _ = entry.enter(:walk_in, :line, unbooked())
  if entry.step is :reviewing(_, shown) { shown.proposal } else { none }
}

fn booked(details: [Str]) -> Stay? {
  proposal = try entered(details)
  :add_stay(stay) = proposal.fix.corrections[0] else panic("the booking comes first")
  stay
}

test "a walk-in's HH:MM departure is the first such time after its arrival" {
  (typed, meant) = each(("07:00", "08 07:00"), ("20:00", "08 20:00"), ("20:01", "20:01"))
  expect booked(["Cy", "night", "20:00", typed, "129"])?.until == at(meant)
}

test "a walk-in is checked and read as an exported booking is, and survives a restart" {
  var details: [Str; 5] = ["Cy", "night", "2027-01-07 20:00", "2027-01-08 07:00", "129"]
  details[each(0..5)] = each(
    "",
    " ",
    " Crew ",
    "a\x07b",
    "0",
    "-0.01",
    "1.005",
    "1e3",
    "10000000000",
    "10000000000.01",
    "2027-01-07 20:00",
    "2027-01-07 20:00:01.5",
    "0000-01-01 00:00",
    "9999-12-31 23:59",
  )
  [guest, kind, arrives, leaves, rate] = details
  row = "B1,{guest},108,{kind},{arrives},{leaves},{rate}"
  exported = Exports {
    ..fixtures.sample(),
    bookings: "booking,guest,room,kind,arrives,leaves,rate\n{row}",
  }

  imported = exports.read(exported, today()) catch _ {
    expect entered(details) is none
    return
  }

  var stay = booked(details) else panic("it was refused")
  stay.booking.id = "B1"
  expect imported.day.room("108").stays == [stay]

  decision = audit.Decision.accept(entered(details) else panic("it was refused"))
  saved = json.encode(Progress { decisions: [decision], is_closed: false })
  expect Audit(unbooked(), json.decode_saved<Progress>(saved).decisions).accepted.size == 1
}
