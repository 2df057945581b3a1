// Generated days whose records are unrelated. There are few rooms, times and rates, so that they
// often collide.
import ../records { Amount, Booking, Charge, Day, Report, Room, RoomState, Stay, StayKind }
import ./drawn { Slot }
import ./fixtures { day_of }

pub type Hour = Int where 0 <= it < 24

pub type Record =
  | booked(Slot, StayKind, from: Hour, length: Hour, rate: Slot)
  | seen(Slot, Hour, RoomState)
  | charged(Slot, Hour, is_for_room: Bool, amount: Slot)

const numbers: [Str; 3] = ["412", "421", "305"]
const rates: [Amount; 3] = [129, 79, 0]
const amounts: [Amount; 3] = [129, 79, -129]

pub fn jumbled_day(entries: [Record]) -> Day {
  var day = day_of(numbers.map(number => (number, Room {})))
  start = day.hours.start
  for id, entry in entries.first_items(14) {
    match entry {
      :booked(slot, kind, hour, length, rate) => {
        from = start + 2h * (hour - 12)
        booking = Booking { id: "B{id}", guest: "Ito", kind, arrives: from, rate: rates[rate] }

        day.rooms[numbers[slot]].stays.push(Stay { booking, from, until: from + 2h * (length + 1) })
      }
      :seen(slot, hour, state) => {
        _ = day.rooms[numbers[slot]].reports.push_unique(Report { at: start + 1h * hour, state })
      }
      :charged(slot, hour, is_for_room, amount) => {
        item = if is_for_room { "room" } else { "bar" }
        day.rooms[numbers[slot]].charges.push(Charge {
          id: "C{id}",
          at: start + 1h * hour,
          item,
          amount: amounts[amount],
        })
      }
    }
  }

  day
}
