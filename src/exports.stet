// Reads the three CSV files that the hotel's systems export.
import csv
import printf
import time
import ./clock { Hours }
import ./records {
  Amount, Booking, Charge, Day, Money, Report, Room, RoomNumber, RoomState, Stay, StayKind,
}

pub data Exports { bookings: Text, housekeeping: Text, charges: Text }

// `left_out` counts the reports and charges that belong to other days.
pub data Imported { day: Day, left_out: Int = 0 }

pub data BadExport { message: Text }

pub fn read(exports: Exports, hours: Hours) -> Imported {
  stays = read_stays(exports.bookings, hours)
  exported_ids = Frozen.of(Set.of(stays.map(((_, stay)) => stay.booking.id)))
  var day = Day { hours, rooms: Map(), exported_ids }, left_out = 0
  for (number, _) in stays { _ = day.rooms.get_or_insert(number, Room {}) }

  for (number, report) in read_reports(exports.housekeeping) {
    edit room = day.rooms.get_or_insert(number, Room {})
    if hours.has(report.at) { _ = room.reports.push_unique(report) } else { left_out += 1 }
  }

  for (number, charge, hotel_day) in read_charges(exports.charges) {
    edit room = day.rooms.get_or_insert(number, Room {})
    if hours.has_charge(charge.at, hotel_day) { room.charges.push(charge) } else { left_out += 1 }
  }

  // A charge that's timed in another day is judged by who had the room then.
  for (number, stay) in stays {
    edit room = day.rooms[number]
    if stay.overlaps(hours)
        or stay.may_cover(hours.start)
        or stay.may_cover(hours.end())
        or room.charges.any(charge => stay.may_cover(charge.at)) {
      room.stays.push(stay)
    }
  }

  Imported { day, left_out }
}

fn read_stays(text: Str, hours: Hours) -> List<(RoomNumber, Stay)> {
  var stays = Set<(RoomNumber, Stay)>()
  for row in rows("bookings.csv", text, [
    "booking", "guest", "room", "kind", "arrives", "leaves", "rate",
  ]) {
    kind =
      StayKind.from_name(row.word("kind")) else fail row.error("kind must be night, day or crew")
    booking = Booking {
      id: row.cell("booking"),
      guest: row.cell("guest"),
      kind,
      arrives: row.time("arrives"),
      rate: row.amount("rate"),
    }

    stay = Stay { booking, from: booking.arrives, until: row.time("leaves") }
    if booking.rate < 0 { fail row.error("rate can't be negative") }
    if stay.until <= stay.from { fail row.error("leaves must be after arrives") }
    if not stays.add((row.room(), stay)) { fail row.error("booking {booking.id} is listed twice") }
  }

  with_moves_linked(stays.keys(), hours)
}

// The moment at which a booking's row begins or ends in a room.
data Boundary { booking: Text, guest: Text, at: Moment, room: RoomNumber? }

fn boundary(number: RoomNumber, stay: Stay, at: Moment) -> Boundary {
  Boundary { booking: stay.booking.id, guest: stay.booking.guest, at, room: number }
}

// A move that the desk did record is two rows of a booking, where one ends as the next begins.
// Two such rows in one room are separate stays, unless they're parts of one night stay.
fn with_moves_linked(stays: [(RoomNumber, Stay)], hours: Hours) -> List<(RoomNumber, Stay)> {
  begins = Set.of(stays.map(((number, stay)) => boundary(number, stay, stay.from)))
  ends = Set.of(stays.map(((number, stay)) => boundary(number, stay, stay.until)))
  kept = begins.intersection(ends)

  var linked = stays.sorted_by(((_, stay)) => stay.from)
  var by_end = Map<Boundary, List<Size>>()
  for index in 0..linked.size {
    (number, stay) = copy linked[index]
    begin = boundary(number, stay, stay.from)
    if stay.from < hours.end()
        and by_end.get_or_insert(meeting_point(begin, kept), []).pop() is some(previous)
        and (not kept.has(begin)
          or (linked[previous].1.booking.kind is :night and stay.booking.kind is :night)) {
      linked[previous].1.has_moved_on = true
      linked[index].1.booking.arrives = linked[previous].1.booking.arrives
    }

    by_end.get_or_insert(meeting_point(boundary(number, stay, stay.until), kept), []).push(index)
  }

  linked
}

// Nobody moves into or out of a room that the booking keeps, so its rows only meet each other.
fn meeting_point(edge: Boundary, kept: Set<Boundary>) -> Boundary {
  if kept.has(edge) { edge } else { Boundary { ..edge, room: none } }
}

fn read_reports(text: Str) -> List<(RoomNumber, Report)> {
  reports = rows("housekeeping.csv", text, ["room", "time", "state"]).map(row => {
    state =
      RoomState.from_name(row.word("state")) else fail row.error("state must be occupied or empty")
    (row.room(), Report { at: row.time("time"), state })
  })

  reports.sorted_by(((_, report)) => report.at)
}

fn read_charges(text: Str) -> List<(RoomNumber, Charge, time.Date?)> {
  var ids = Set<Text>(), charges = List<(RoomNumber, Charge, time.Date?)>()
  for row in rows("charges.csv", text, ["charge", "room", "time", "item", "amount"]) {
    id = row.cell("charge")
    if not ids.add(id) { fail row.error("charge {id} is listed twice") }
    charges.push(
      (
        row.room(),
        Charge { id, at: row.time("time"), item: row.word("item"), amount: row.amount("amount") },
        row.optional_date("hotel_day"),
      )
    )
  }

  charges
}

type Row { file: Text, line: Int, cells: Map<Text, Text> }

fn rows(file: Str, text: Str, columns: [Str]) -> List<Row> {
  var found = List<Row>()
  {
    var reader = csv.named_reader(text, ',')
    reader.rename_columns(name => name.trim().lower_ascii())
    for column in columns {
      if not reader.names.has(column) {
        fail BadExport { message: "{file} has no column named {column}" }
      }
    }

    while reader.next() {
      var row = Row { file, line: reader.line, cells: Map() }
      for index, name in reader.names {
        row.cells[name] = printf.replace_control_chars(reader.row[index].trim())
      }

      found.push(row)
    }
  } catch csv.ParseError(e) {
    fail BadExport { message: "{file}, line {e.line}: {e.kind.message()}" }
  }

  found
}

fn Row.error(self, reason: Str) -> BadExport {
  BadExport { message: "{@file}, line {@line}: {reason}" }
}

fn Row.cell(self, column: Str) -> Text {
  if @cells[column].is_empty() { fail @error("{column} is blank") }
  @cells[column]
}

fn Row.word(self, column: Str) -> Text { @cell(column).lower_ascii() }

// The three systems may spell one room as 012a and 12A.
fn Row.room(self) -> RoomNumber {
  number = @cell("room").upper_ascii()
  zeros = number.skip(0, "0")
  if zeros == number.size { "0" } else { number[zeros..] }
}

fn Row.time(self, column: Str) -> Moment {
  clock.parse(@cell(column)) else fail @error("{column} must be like 2027-01-07 14:30")
}

fn Row.optional_date(self, column: Str) -> time.Date? {
  cell = try @cells.get(column)
  if cell.is_empty() { return none }
  time.Date.parse(cell) else fail @error("{column} must be like 2027-01-07, or blank")
}

fn Row.amount(self, column: Str) -> Amount {
  money = Money.read(@cell(column)) else fail @error("{column} must be like 129.50")
  Amount.of(money) else fail @error("{column} is beyond ten billion")
}
