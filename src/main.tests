// These tests run the real main on a simulated machine.
import extra/tui
import server/scenarios {
  HostProcess, becomes_true, read_file, run_command, start_command, write_file,
}
import ./fixtures { sample }

const tonight = "hotel 2027-01-07"

fn at_the_hotel(scene: fn()) {
  scenarios.run(main, autostart: false, () => {
    write_file("hotel/bookings.csv", sample().bookings)
    write_file("hotel/housekeeping.csv", sample().housekeeping)
    write_file("hotel/charges.csv", sample().charges)
    scene()
  })
}

fn screen(program: HostProcess) -> Text {
  var pane = tui.Pane.new(80, 24, 0)
  _ = pane.push(program.terminal_output().bytes)
  pane.frame(0).text()
}

// Starts an audit, types the keys, and waits for the screen to show the text.
fn audit_until(keys: Str, expected: Str, arguments: Str = tonight) -> HostProcess {
  program = start_command(arguments, has_terminal: true)
  program.type_text(keys)
  expect becomes_true(5s, () => screen(program).contains(expected))
  program
}

fn refusal(arguments: Str = tonight) -> Text {
  result = run_command(arguments)
  expect result.exit_code == 1
  result.stderr
}

test "an audit carries on after a power cut" with scenarios {
  at_the_hotel(() => {
    _ = audit_until("aa", "Queue: 9 open")
    scenarios.power_loss()
    _ = audit_until("", "Queue: 9 open")
  })
}

test "a correction that billing has since made isn't made again" with scenarios {
  at_the_hotel(() => {
    first = audit_until("aa", "total 1617.30")
    first.type_text("q")
    expect first.wait_for_exit(1s) == 0

    write_file(
      "hotel/charges.csv",
      sample().charges + "C221,220,2027-01-08 02:50,restaurant,-46.80\n",
    )
    second = audit_until("", "records have changed: 1 accepted explanation")
    expect screen(second).contains("corrections 0.00, total 1617.30")
  })
}

test "a second auditor is kept out until the first has stopped" with scenarios {
  at_the_hotel(() => {
    first = audit_until("a", "Queue: 10 open")
    expect refusal() == "night-audit: another audit is using that folder\n"
    first.type_text("\x03")
    expect first.wait_for_exit(1s) == 130
    _ = audit_until("", "Queue: 10 open")
  })
}

test "it warns of charges that the cutoff leaves out" with scenarios {
  at_the_hotel(
    () => _ = audit_until("", "outside this day: 12 reports or charges", "{tonight} --cutoff 01:00")
  )
}

test "it says what keeps it from starting" with scenarios {
  at_the_hotel(() => {
    expect refusal().contains("can't use the terminal")
    expect run_command("{tonight} --cutoff 23:00").stderr.contains("must be before noon")
    expect refusal("motel 2027-01-07").contains("no such file or folder")
    write_file("hotel/charges.csv", sample().charges.replace("21.00", "21,00"))
    expect refusal().starts_with("night-audit: charges.csv, line 2: ")
    write_file("hotel/2027-01-07-audit.json", "shopping list")
    expect refusal().contains("is damaged")
    expect read_file("hotel/2027-01-07-audit.json") == "shopping list"
  })
}

const whole_night = "aaaaaachxy"

test "a closed day stays closed until it's reopened" with scenarios {
  at_the_hotel(() => {
    expect audit_until(whole_night, "2027-01-07 is closed").wait_for_exit(1s) == 0
    expect refusal().contains("that day is closed")
    _ = audit_until("uq", "is still open", "{tonight} --reopen")
  })
}

test "whatever fails, the exports are untouched, and a closed day has its documents"
    with scenarios {
  at_the_hotel(() => {
    first = audit_until("aaaaaaq", "is still open")
    _ = first.wait_for_exit(1s)
    simulate(() => {
      program = start_command(tonight, has_terminal: true)
      program.type_text("chxy\x03")
      _ = program.wait_for_exit(1m)
    })

    scenarios.power_loss()
    expect read_file("hotel/bookings.csv") == sample().bookings
    expect read_file("hotel/housekeeping.csv") == sample().housekeeping
    expect read_file("hotel/charges.csv") == sample().charges
    saved = read_file("hotel/2027-01-07-audit.json") else panic("the decisions are gone")
    progress = json.decode_saved<folder.Progress>(saved)
    expect progress.decisions.count(decision => decision is :accept(_)) == 6
    if progress.is_closed {
      expect read_file("hotel/2027-01-07-corrections.csv") is some(list) and list.lines().size == 11
      expect read_file("hotel/2027-01-07-handover.txt") is some(notes) and notes.contains("- 440")
    }
  })
}

// A hotel with one guest, in 108 at 99.00, and these charges.
fn with_one_guest(charges: Str, scene: fn()) {
  at_the_hotel(() => {
    write_file(
      "hotel/bookings.csv",
      """
        booking,guest,room,kind,arrives,leaves,rate
        B2,Roy,108,night,2027-01-07 19:45,2027-01-08 06:00,99.00
        """,
    )
    write_file("hotel/housekeeping.csv", "room,time,state")
    write_file("hotel/charges.csv", "charge,room,time,item,amount\n{charges}")
    scene()
  })
}

fn type_and_quit(keys: Str, arguments: Str = tonight) {
  expect audit_until("{keys}q", "is still open", arguments).wait_for_exit(1s) == 0
}

fn handover_after(keys: Str, arguments: Str = tonight) -> Text {
  expect audit_until("{keys}xy", "is closed", arguments).wait_for_exit(1s) == 0
  read_file("hotel/2027-01-07-handover.txt") else panic("there's no handover")
}

test "two departments' checks of one room both stand, until the last is undone" with scenarios {
  with_one_guest("", () => {
    unbilled = "to check\n- 108: Roy isn't billed the 99.00 due\n"
    type_and_quit("chcb")
    expect handover_after("").ends_with("0.00\n\nHousekeeping {unbilled}\nBilling {unbilled}")
    for keys in ["u", "ch", "u"] {
      expect handover_after(keys, "{tonight} --reopen").ends_with("0.00\n\nHousekeeping {unbilled}")
    }
  })
}

const late_charges = "R1,108,2027-01-08 03:30,room,99\nR2,108,2027-01-08 03:31,room,99"

// The first screen of a run that decides nothing.
fn glance(arguments: Str = tonight) -> Text {
  program = audit_until("", "q quit", arguments)
  shown = screen(program)
  program.type_text("q")
  expect program.wait_for_exit(1s) == 0
  shown
}

test "a night carries on at its own cutoff, unless it's given another" with scenarios {
  with_one_guest(late_charges, () => {
    type_and_quit("a", "{tonight} --cutoff 04:00")
    resumed = glance()
    expect resumed.contains("Queue: 0 open") and resumed.contains("total 99.00")
    expect not resumed.contains("Dropped") and not resumed.contains("Left out")

    earlier = glance("{tonight} --cutoff 03:00")
    expect earlier.contains("outside this day: 2 reports or charges")
    expect earlier.contains("records have changed: 1 accepted explanation")
    expect glance() == resumed
  })
}

test "whatever a run does, the next has the cutoff of the last that saved anything" with scenarios {
  (first, second) = (each("00:00", "11:59"), each("", "03:00", "05:30"))
  keys = each("", "a", "cb", "nask Jo\r", "u", "xy")
  with_one_guest("", () => {
    type_and_quit("ch", "{tonight} --cutoff {first}")
    arguments = if second.is_empty() { "{tonight}" } else { "{tonight} --cutoff {second}" }
    expect audit_until("{keys}q", "2027-01-07 is ", arguments).wait_for_exit(1s) == 0

    kept = if keys.is_empty() or second.is_empty() { first } else { second }
    expect handover_after("ch", "{tonight} --reopen").starts_with("Night audit, 2027-01-07 {kept}")
  })
}

test "a night that was saved without its cutoff opens at 03:00, unless it's given one"
    with scenarios {
  (option, cutoff) = each(("", "03:00"), (" --cutoff 04:00", "04:00"))
  with_one_guest("", () => {
    write_file("hotel/2027-01-07-audit.json", `{"decisions":[{"note":"ask Jo"}],"is_closed":false}`)
    handover = handover_after("a", "{tonight}{option}")
    expect handover.starts_with("Night audit, 2027-01-07 {cutoff}")
      and handover.contains("- ask Jo")
  })
}
