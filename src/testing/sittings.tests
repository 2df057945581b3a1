// Runs the real program on a simulated machine, whose folder hotel/ has the exports.
import extra/tui
import server/scenarios { HostProcess, becomes_true, read_file, start_command, write_file }
import ../clock
import ../exports { Exports }
import ../main
import ../records { Charge, Room, Stay }

pub const tonight = "hotel 2027-01-07"

pub fn at_the_hotel(exports: Exports, scene: fn()) {
  scenarios.run(main.main, autostart: false, () => {
    export(exports)
    scene()
  })
}

// The hotel's systems write their three files afresh.
pub fn export(exports: Exports) {
  write_file("hotel/bookings.csv", exports.bookings)
  write_file("hotel/housekeeping.csv", exports.housekeeping)
  write_file("hotel/charges.csv", exports.charges)
}

pub fn exports_of(rooms: [(Str, Room)]) -> Exports {
  var exports = Exports {
    bookings: "booking,guest,room,kind,arrives,leaves,rate\n",
    housekeeping: "room,time,state\n",
    charges: "charge,room,time,item,amount\n",
  }

  for (number, room) in rooms {
    for Stay { booking, from, until, .. } in room.stays {
      terms = "{booking.kind.name},{clock.in_full(from)},{clock.in_full(until)},{booking.rate}"
      exports.bookings.add("{booking.id},{booking.guest},{number},{terms}\n")
    }

    for report in room.reports {
      exports.housekeeping.add("{number},{clock.in_full(report.at)},{report.state.name}\n")
    }

    for Charge { id, at, item, amount } in room.charges {
      exports.charges.add("{id},{number},{clock.in_full(at)},{item},{amount}\n")
    }
  }

  exports
}

// The exports of a hotel whose only room is 108.
pub fn in_108(room: Room) -> Exports { exports_of([("108", room)]) }

// One run of the program, on a terminal of its own.
pub data Sitting { program: HostProcess }

// Starts tonight's audit, types the keys, and expects the screen to show each text.
pub fn sit(keys: Str = "", expected: [Str] = [], options: Str = "") -> Sitting {
  sitting = Sitting { program: start_command("{tonight} {options}".trim(), has_terminal: true) }
  sitting.press("", ["Queue", "q quit"])
  sitting.press(keys, expected)
  sitting
}

pub fn Sitting.press(self, keys: Str, expected: [Str]) {
  @program.type_text(keys)
  _ = becomes_true(5s, () => expected.all(text => @screen().contains(text)))
  for text in expected { expect @screen().contains(text) }
}

pub fn Sitting.screen(self) -> Text {
  var pane = tui.Pane.new(80, 24, 0)
  _ = pane.push(@program.terminal_output().bytes)
  pane.frame(0).text()
}

// Ends with Ctrl-C, which works even in a dialog.
pub fn Sitting.interrupt(self) {
  @program.type_text("\x03")
  expect @program.wait_for_exit(1s) == 130
}

pub fn Sitting.quit(self) {
  @press("q", ["2027-01-07 is still open"])
  expect @program.wait_for_exit(1s) == 0
}

pub fn Sitting.close(self) {
  @press("xy", ["2027-01-07 is closed"])
  expect @program.wait_for_exit(1s) == 0
}

pub fn handover_notes() -> Text {
  read_file("hotel/2027-01-07-handover.txt") else panic("there's no handover")
}

// The lines of the correction list that follow its heading.
pub fn listed_rows() -> List<Text> {
  list = read_file("hotel/2027-01-07-corrections.csv") else panic("there's no correction list")
  list.lines()[1..].map(line => "{line}")
}

// The correction list's instructions, whichever was accepted first.
pub fn instructions() -> List<Text> {
  listed_rows().map(row => "{row.split(',').get(1) else ""}".replace(`"`, "")).sorted()
}
