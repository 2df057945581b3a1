// Generated hotel days. Each is a few rightly billed visits, and then slips that are timed on or
// just past the edge of a window around some other record. They're read from CSV, as real ones are.
import time
import ../clock
import ../exports { Exports }
import ../records { Amount, Charge, Day, Report, RoomState, StayKind }
import ./fixtures { at, today }

pub type Slot = Int where 0 <= it < 3
type Length = Int where 1 <= it <= 12

const numbers: [Str; 3] = ["412", "421", "305"]
const rates: [Amount; 3] = [99, 79, 0]
const items: [Str; 3] = ["bar", "tax", "levy"]

pub table Gap      | length: Duration {
  nothing          | 0s
  a_minute         | 1m
  past_a_minute    | 61s
  ten_minutes      | 10m
  past_ten_minutes | 601s
  an_hour          | 1h
  past_an_hour     | 3601s
  three_hours      | 3h
}

// A time that's this far from one of the times so far.
pub data Near { choice: u8, gap: Gap, is_before: Bool }

pub type Posting = in_batch(Slot) | on_arrival

pub data Visit {
  room: Slot,
  kind: StayKind,
  came_yesterday: Bool,
  length: Length,
  rate: Slot,
  posting: Posting,
  // The desk records a move to this room halfway through the visit.
  moves_to: Slot?,
}

// A u8 chooses one of the charges or visits so far.
pub type Slip =
  | entered_again(u8, Gap)
  | never_posted(u8)
  | mistyped(u8, room: Slot)
  | overcharged(u8, credited: Gap?, tax_credited: Gap?)
  | reversed(u8, Gap)
  | bought(room: Slot, item: Slot, Near)
  | seen(room: Slot, RoomState, Near)
  | missed(u8, seen_in: Slot?)

pub type Visits = List<Visit> where 1 <= it.size <= 4
pub type Slips = List<Slip> where it.size <= 6

pub data Night { visits: Visits, slips: Slips }

type Hotel {
  bookings: List<Text> = [],
  reports: List<(Slot, Report)> = [],
  charges: List<(Slot, Charge)> = [],
  times: List<Moment> = [],
  // Where each visit ends, and a time when the guest should be found there.
  guests: List<(Slot, Moment)> = [],
  vacated: [Moment; 3],
}

pub fn Night.day(self) -> Day {
  var hotel = Hotel { vacated: [at("05:00"); 3] }
  for id, visit in @visits { hotel.book(id, visit) }
  for id, slip in @slips { hotel.make("S{id}", slip) }
  (exports.read(hotel.exports(), today()).day) catch e { panic("{e.message}") }
}

fn Hotel.book(edit self, id: Int, visit: Visit) {
  last_room = visit.moves_to else visit.room
  begins = max(@vacated[visit.room], @vacated[last_room]) + 30m
  (moves, leaves) = (begins + 1h * visit.length, begins + 2h * visit.length)
  if moves >= today().end() { return }
  arrives = if visit.came_yesterday and id == 0 { at("06 15:00") } else { begins }
  rate = rates[visit.rate]
  rows: List<(Slot, Moment, Moment)> = if last_room == visit.room {
    [(visit.room, arrives, leaves)]
  } else {
    [(visit.room, arrives, moves), (last_room, moves, leaves)]
  }

  for (room, from, until) in rows {
    @bookings.push(
      "B{id},Guest {id},{numbers[room]},{visit.kind.name},{to_the_second(from)},{to_the_second(until)},{rate}"
    )
    @vacated[room] = until
    @times += [from, until]
  }

  @guests.push((last_room, moves + 30m * visit.length))
  owes = arrives == begins
    or (visit.kind is :night and leaves >= at("00:00"))
    or (visit.kind is :crew and leaves > at("15:00"))
  if rate == 0 or not owes { return }

  posted = match visit.posting {
    :in_batch(minute) => at("02:00") + 1m * minute
    :on_arrival => begins
  }

  @post(last_room, Charge { id: "R{id}", at: posted, item: "room", amount: rate })
  @post(last_room, Charge { id: "T{id}", at: posted + 1m, item: "tax", amount: rate - 70 })
  @post(last_room, Charge { id: "L{id}", at: posted, item: "levy", amount: 4 })
}

fn Hotel.post(edit self, room: Slot, charge: Charge) {
  @charges.push((room, charge))
  @times.push(charge.at)
}

fn Hotel.time(self, near: Near) -> Moment {
  anchor = @times[near.choice % @times.size]
  if near.is_before { anchor - near.gap.length } else { anchor + near.gap.length }
}

fn Hotel.make(edit self, id: Str, slip: Slip) {
  match slip {
    :entered_again(choice, gap) => {
      (room, first) = copy @charges[@charge_at(choice) else return]
      @post(room, Charge { ..first, id, at: first.at + gap.length })
    }
    :never_posted(choice) => _ = @charges.remove(@charge_at(choice) else return)
    :mistyped(choice, room) => @charges[@charge_at(choice) else return].0 = room
    :overcharged(choice, credited, tax_credited) => {
      // Where no charge has been dropped, every third is a room charge.
      index = (@charge_at(choice) else return) / 3 * 3
      @charges[index].1.amount += 20
      (room, charge) = copy @charges[index]
      gap = credited else return
      @post(room, Charge { ..charge, id, at: charge.at + gap.length, amount: -20 })
      given = charge.at + gap.length + (tax_credited else return).length
      @post(room, Charge { id: "{id}t", at: given, item: "tax", amount: -2 })
    }
    :reversed(choice, gap) => {
      (room, charge) = copy @charges[@charge_at(choice) else return]
      @post(room, Charge { ..charge, id, at: charge.at + gap.length, amount: -charge.amount })
    }
    :bought(room, item, near) =>
      @post(room, Charge { id, at: @time(near), item: items[item], amount: 4 })
    :seen(room, state, near) => @reports.push((room, Report { at: @time(near), state }))
    :missed(choice, seen_in) => {
      (room, time) = @guests[choice % @guests.size]
      @reports.push((room, Report { at: time, state: :empty }))
      @reports.push((seen_in else return, Report { at: time, state: :occupied }))
    }
  }
}

fn Hotel.charge_at(self, choice: u8) -> Int? {
  if @charges.is_empty() { none } else { choice % @charges.size }
}

fn Hotel.exports(self) -> Exports {
  reports = @reports.map(
    ((room, report)) => "{numbers[room]},{to_the_second(report.at)},{report.state.name}"
  )
  charges = @charges.map(
    ((room, it)) => "{it.id},{numbers[room]},{to_the_second(it.at)},{it.item},{it.amount}"
  )
  Exports {
    bookings: "booking,guest,room,kind,arrives,leaves,rate\n{@bookings.join("\n")}",
    housekeeping: "room,time,state\n{reports.join("\n")}",
    charges: "charge,room,time,item,amount\n{charges.join("\n")}",
  }
}

fn to_the_second(moment: Moment) -> Text {
  "{clock.in_full(moment)}:{time.time_of_day(moment).second.zero_pad(2)}"
}
