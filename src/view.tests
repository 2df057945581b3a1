// A Session runs the view with no terminal.
import system { FakeDisk }
import ./audit { Audit }
import ./folder { Folder }
import ./testing/fixtures { sample_day, today }

with Fs, Disk, FileInfo, FileControl = FakeDisk.new()

const down = "\x1b[B"

fn here() -> Folder { Folder { path: ".", date: today().date() } }

fn render(edit session: ui.Session, edit app: App) -> Text {
  session.render((edit provider) => with ui.View = edit provider { show(edit app) }).text()
}

// Returns the text on the screen after these keys are typed at the sample night.
fn screen_after(keys: Str) -> Text {
  var app = App(here(), Audit(sample_day()), 0), session = ui.Session.new((80, 24))
  session.send_keys(keys, uses_alt: false)
  render(edit session, edit app)
}

test "the first mismatch is explained, and all that it would clear is marked" {
  screen = screen_after("")
  expect screen.contains("Queue: 13 open") and screen.contains("room move from 214 to 305")
  expect screen.contains("Corrections (total unchanged)") and screen.count("•") == 3
}

test "accepting saves, and goes on to the next mismatch" {
  screen = screen_after("{down}a")
  expect screen.contains("corrections -46.80, total 1617.30") and screen.contains("Room 226")
  expect here().read_progress().decisions.size == 1
}

test "the explanation that's accepted is the one on the screen" {
  expect screen_after("aao").contains("Room 226: explanation 1 of 1")
  expect screen_after("aaaao").contains("Room 318: explanation 2 of 2")
  expect screen_after("aaaaoa").contains("Saved: Luc Moreau left 318 without checking out")
}

test "undo goes back to the mismatch" {
  screen = screen_after("jau")
  expect screen.contains("Queue: 13 open") and screen.contains("Room 220")
  expect here().read_progress().decisions == []
}

test "a decision that can't be saved isn't made" {
  Fs.free_bytes = 0
  screen = screen_after("a")
  expect screen.contains("Not saved") and screen.contains("Queue: 13 open")
}

test "the day doesn't close while a mismatch is open" {
  expect screen_after("aaaaaaxy")
    .contains("Not yet: 1 mismatch needs an explanation, an answer or a check.")
  expect not here().read_progress().is_closed
}

test "a check covers its room, and can be canceled or undone" {
  expect screen_after("jjcd").contains("Queue: 11 open")
  expect screen_after("jjcdk").contains("Desk will check this.")
  expect screen_after(each("jjc\x1b", "jjcdu")).contains("Queue: 13 open")
}

test "the screen names each department that will check" {
  screen = screen_after("jjchkcbk")
  expect screen.contains("Housekeeping will check this.")
  expect screen.contains("Billing will check this.") and not screen.contains("Desk will")
}

test "the letters of a note aren't taken as commands" {
  screen = screen_after("na quick check\rx")
  expect screen.contains("- a quick check") and screen.contains("13 mismatches need")
}

test "keys after the closing change nothing" {
  _ = screen_after("aaaaaachxyuu")
  expect here().read_progress().is_closed and here().read_progress().decisions.size == 7
}

test "whatever is pressed, the saved decisions give the audit on the screen" (
  choices: List<u8>,
  width: u8,
) {
  var app = App(here(), Audit(sample_day()), 0), session = ui.Session.new((Int(width), 24))
  keys = "aaajjkochdbn\r\x1buxy\trs"
  for choice in choices.first_items(20) {
    session.send_keys("{Char(keys[choice % keys.size])}", uses_alt: false)
  }

  _ = render(edit session, edit app)
  resumed = Audit(sample_day(), here().read_progress().decisions)
  expect resumed.lapsed == [] and resumed.day == app.night.day
  expect documents.handover(resumed, 0) == documents.handover(app.night, 0)
  expect app.queue.is_empty() or app.selected < app.queue.size
}

test "Space scrolls to the second room's records" {
  expect screen_after("").contains("Records of 214")
    and not screen_after("").contains("Records of 305")
  expect screen_after(" ").contains("Records of 305")
  expect screen_after(" \x7f") == screen_after("")
}

test "a note leaves the same explanation on the screen" {
  expect screen_after("onask Jo\r").contains("Room 214: explanation 2 of 3")
}

test "an answer is shown before it's saved, and is undone like any decision" {
  shown = screen_after("jrca quick second dinner\r")
  expect shown.contains("Clears 1 mismatch") and shown.contains("Corrections (total unchanged)")
  expect here().read_progress().decisions == []

  saved = screen_after("jrca quick second dinner\ry")
  expect saved.contains("Queue: 12 open") and saved.contains("Saved: Answer in 220: Confirmed")
  expect here().read_progress().decisions.size == 1
  expect screen_after("jrcJo\ryu").contains("Queue: 13 open")
}

test "Escape backs out of an answer at any step" {
  keys = each("r", "rs", "rsJo", "rsJo\r")
  expect screen_after("{keys}\x1by") == screen_after("")
  expect here().read_progress().decisions == []
}

test "an answer's line can't be blank, and the room's records are in sight" {
  screen = screen_after("rs{each("", "  ", "\u{a0}")}\ry")
  expect screen.contains("Who or why can't be blank.") and screen.contains("laundry 12.00 (C203)")
  expect here().read_progress().decisions == []
}

test "an answer can be edited once it's been shown" {
  expect screen_after("rsJo\re rang\ryx").contains("    Jo rang")
}

test "an answer that can't be saved is kept for another try" {
  var app = App(here(), Audit(sample_day()), 0), session = ui.Session.new((80, 24))
  free = replace(edit Fs.free_bytes, 0)
  session.send_keys("rsJo\ry", uses_alt: false)
  expect render(edit session, edit app).contains("Not saved") and app.night.decisions == []

  Fs.free_bytes = free
  session.send_keys("y", uses_alt: false)
  expect render(edit session, edit app).contains("Queue: 12 open")
}

test "after a bad entry or a refusal, what was typed can be mended" {
  expect screen_after("jjrd25:00\r").contains("Departure must be like 14:30")
  expect screen_after("rd14:10\r").contains("must be after the arrival, 2027-01-07 14:10")

  // Ctrl-A and two Deletes take out the hour, and Ctrl-E goes back to the end.
  too_early = "jjrd25:00\x01\x1b[3~\x1b[3~12\rJo\r"
  refused = screen_after(too_early)
  expect refused.contains("Refused. This mismatch would remain.")
  expect refused.contains("Departure  12:00") and refused.contains("Who or why Jo")

  mended = screen_after("{too_early}\x05\x7f\x7f30\r\r")
  expect mended.contains("Departure of Sofia Marin (B106) at 2027-01-07 12:30")
}

test "a busy room's records can be paged through while an answer is typed" {
  charges = List.filled_by(25, id => fixtures.extra("E{id}", "21:00"))
  day = fixtures.day_of([("108", records.Room { charges })])
  var app = App(here(), Audit(day), 0), session = ui.Session.new((80, 24))
  (page_down, page_up) = ("\x1b[6~", "\x1b[5~")
  session.send_keys("rwC{page_down.repeat(3)}y", uses_alt: false)
  screen = render(edit session, edit app)
  expect screen.contains("Guest      Cy")
    and screen.contains("(E24)")
    and not screen.contains("(E1)")

  session.send_keys(page_up.repeat(3), uses_alt: false)
  expect render(edit session, edit app).contains("(E1)")
}
