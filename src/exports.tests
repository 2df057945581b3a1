import ./mismatches
import ./testing/fixtures { at, sample, today }
import ./testing/offering { first_offers }

fn read_rows(bookings: Str = "", reports: Str = "", charges: Str = "") -> Imported {
  exports = Exports {
    bookings: "booking,guest,room,kind,arrives,leaves,rate\n{bookings}",
    housekeeping: "\u{feff}Room, Time ,State,Attendant\r\n{reports}",
    charges: "charge,room,time,item,amount\n{charges}",
  }

  read(exports, today())
}

fn refusal(bookings: Str = "", reports: Str = "", charges: Str = "") -> Text {
  _ = read_rows(bookings, reports, charges) catch e { return e.message }
  "accepted"
}

test "the sample has mismatches only where they were planted" {
  day = read(sample(), today()).day
  expect day.total() == 1664.10
  expect Set.of(mismatches.find(day).map(mismatch => mismatch.room)).keys()
    == ["214", "220", "226", "233", "305", "318", "412", "421", "440"]
}

test "spellings of one room, and copies of one report, are merged" {
  day = read_rows(reports: "012a,2027-01-07 10:00,Empty,Jo\n 12A ,2027-01-07 10:00,empty,Al").day
  expect day.rooms.keys() == ["12A"] and day.room("12A").reports.size == 1
}

// Whether a drink that was posted to room `typed` is moved to the guest in room `meant`.
fn finds_room(typed: Str, meant: Str) -> Bool {
  day = read_rows(
    "B1,Ito,{meant},night,2027-01-07 15:00,2027-01-08 11:00,0",
    charges: "C1,{typed},2027-01-07 21:00,bar,8",
  ).day
  first_offers(day).any(each => each.proposal.fix.to == meant)
}

test "swapped digits are found when a zero comes to the front" {
  expect finds_room(typed: "013", meant: "103")
}

test "any two neighboring digits of any room may be swapped, however zeros are written" (
  room: u16,
  choice: u8,
) {
  meant = "{room}".pad_start(3, '0')
  left = choice % (meant.size - 1)
  typed = meant[..left] + meant[left + 1..left + 2] + meant[left..left + 1] + meant[left + 2..]
  if typed != meant { expect finds_room(typed, "{room}") }
}

test "another day's records are counted and left out" {
  imported = read_rows(
    reports: "1,2027-01-07 02:59,empty,Jo",
    charges: "C1,1,2027-01-07 03:00,bar,5\nC2,1,2027-01-08 03:00,bar,7",
  )
  expect imported.left_out == 2 and imported.day.total() == 5
}

test "a recorded move is billed once, in the room that the guest has when the day ends" {
  (moved, billed) = each(("06 20:00", "2"), ("07 20:00", "2"), ("08 03:00", "1"), ("08 20:00", "1"))
  day = read_rows(
    "B1,Ito,2,night,2027-01-{moved},2027-01-09 11:00,129\nB1,Ito,1,night,2027-01-06 15:00,2027-01-{moved},129"
  ).day
  expect mismatches.find(day).map(mismatch => mismatch.room) == [billed]
}

test "a crew may have several rooms on one booking" {
  times = "crew,2027-01-07 06:00,2027-01-07 20:00,89"
  expect mismatches.find(read_rows("B1,Crew,1,{times}\nB1,Crew,2,{times}").day).size == 2
}

fn back_to_back(first: Str, second: Str) -> Text {
  "B1,Ito,1,{first},2027-01-07 06:00,2027-01-07 18:00,89\nB1,Ito,1,{second},2027-01-07 18:00,2027-01-08 06:00,89"
}

const a_charge = "R1,1,2027-01-08 02:00,room,89"

test "two stays of one booking in one room aren't a move, and each pays" {
  (first, second) = each(("day", "night"), ("crew", "crew"), ("day", "day"))
  charges = "{a_charge}\n{a_charge.replace("R1", "R2")}"
  expect mismatches.find(read_rows(back_to_back(first, second), charges: charges).day) == []
}

test "a night stay that's split into two rows pays once" {
  expect mismatches.find(read_rows(back_to_back("night", "night"), charges: a_charge).day) == []
}

type Shifts = early | late | both

test "in a block of rooms on one booking, only a room that's given up goes unbilled" (
  block: [Shifts; 4],
  kind: StayKind,
) {
  var rows = List<Text>()
  for number, shifts in block {
    if shifts is not :late {
      rows.push("B1,Air A,{number},crew,2027-01-07 06:00,2027-01-07 18:00,89")
    }

    if shifts is not :early {
      rows.push("B1,Air A,{number},{kind.name},2027-01-07 18:00,2027-01-08 06:00,89")
    }
  }

  day = read_rows(rows.join("\n")).day
  for number, shifts in block {
    due = day.room("{number}").due_stays(today()).size
    if shifts is not :early {
      expect due == if shifts is :both { 2 } else { 1 }
    }
  }

  moves = min(block.count(shifts => shifts is :early), block.count(shifts => shifts is :late))
  expect mismatches.find(day).size == rows.size - moves
}

test "a bad row is refused, with its place" {
  good = "B1,Ito,1,night,2027-01-07 15:00,2027-01-08 11:00,129"
  expect refusal("{good}\n{good}") == "bookings.csv, line 3: booking B1 is listed twice"
  expect refusal(good.replace("night", "week")).ends_with("kind must be night, day or crew")
  expect refusal(good.replace("01-08", "01-07")).ends_with("leaves must be after arrives")
  expect refusal(good.replace("129", "-1")).ends_with("rate can't be negative")
  expect refusal(good.replace("Ito", " ")).ends_with("guest is blank")
  expect refusal(reports: "1,10:00,empty,Jo").ends_with("time must be like 2027-01-07 14:30")
  expect refusal(reports: "1,2027-01-07 10:00,dirty,Jo").ends_with("occupied or empty")
  expect refusal(charges: "C1,1").starts_with("charges.csv, line 2")
}

test "a charge is never rounded, and its id is its own" {
  row = "C1,1,2027-01-07 10:00,bar"
  expect refusal(charges: "{row},1.005").ends_with("amount must be like 129.50")
  expect refusal(charges: "{row},10000000000.01").ends_with("amount is beyond ten billion")
  expect refusal(charges: "{row},1\n{row},2") == "charges.csv, line 3: charge C1 is listed twice"
}

test "an empty file isn't taken for a day without charges" {
  expect read(Exports { ..sample(), charges: "" }, today()) fails BadExport {
    message: "charges.csv has no column named charge",
  }
}

fn read_dated(bookings: Str, charges: Str, hours: Hours = today()) -> Imported {
  exports = Exports {
    bookings: "booking,guest,room,kind,arrives,leaves,rate\n{bookings}",
    housekeeping: "room,time,state",
    charges: "charge,room,time,item,amount,hotel_day\n{charges}",
  }

  read(exports, hours)
}

const two_nights = "B2,Roy,108,night,2027-01-07 19:45,2027-01-09 06:00,99"

test "a room charge that's keyed in the next morning counts in its own hotel day" {
  charges = "R1,108,2027-01-08 03:40,room,99,2027-01-07\nR2,108,2027-01-09 02:00,room,99,"
  imported = read_dated(two_nights, charges, Hours { start: at(each("07 03:00", "08 03:00")) })
  expect mismatches.find(imported.day) == []
  expect imported.day.total() == 99 and imported.left_out == 1
}

test "a hotel day that isn't a date makes a bad row, whichever day the row's time is in" {
  hotel_day = each("Thursday", "2027-02-30", "2027-1-7", "2027-01-07 03:00")
  charges = "R1,108,2027-01-08 {each("02:00", "03:40")},room,99,{hotel_day}"
  expect read_dated(two_nights, charges) fails BadExport {
    message: "charges.csv, line 2: hotel_day must be like 2027-01-07, or blank",
  }
}

type HalfHours = Int where 0 <= it < 24
type DayOfMonth = Int where 6 <= it <= 8

test "with one cutoff, a guest's purchase counts in just one hotel day, and is never stray" (
  cutoff: HalfHours,
  bought_on: DayOfMonth,
  bought_at: HalfHours,
  hotel_day: DayOfMonth?,
) {
  bought = at("0{bought_on} 00:00") + 30m * bought_at
  guest = "B1,Ito,108,day,{clock.in_full(bought)},{clock.in_full(bought + 1h)},0"
  cell = if hotel_day is some(day) { "2027-01-0{day}" } else { " " }
  counted_on = hotel_day else (if bought_at < cutoff { bought_on - 1 } else { bought_on })
  for day in 4..=9 {
    hours = Hours { start: at("0{day} 00:00") + 30m * cutoff }
    imported = read_dated(guest, "E1,108,{clock.in_full(bought)},bar,8,{cell}", hours)
    expect imported.day.total() == if day == counted_on { 8 } else { 0 }
    expect imported.left_out == Int(day != counted_on) and mismatches.find(imported.day) == []
  }
}
