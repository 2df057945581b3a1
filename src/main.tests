// These tests run the real main on a simulated machine.
import extra/tui
import server/scenarios {
  HostProcess, becomes_true, read_file, run_command, start_command, write_file,
}
import ./testing/fixtures { sample }

const tonight = "hotel 2027-01-07"

fn at_the_hotel(scene: fn()) {
  scenarios.run(main, autostart: false, () => {
    write_file("hotel/bookings.csv", sample().bookings)
    write_file("hotel/housekeeping.csv", sample().housekeeping)
    write_file("hotel/charges.csv", sample().charges)
    scene()
  })
}

fn screen(program: HostProcess) -> Text {
  var pane = tui.Pane.new(80, 24, 0)
  _ = pane.push(program.terminal_output().bytes)
  pane.frame(0).text()
}

// Starts an audit, types the keys, and waits for the screen to show the text.
fn audit_until(keys: Str, expected: Str, arguments: Str = tonight) -> HostProcess {
  program = start_command(arguments, has_terminal: true)
  program.type_text(keys)
  expect becomes_true(5s, () => screen(program).contains(expected))
  program
}

fn refusal(arguments: Str = tonight) -> Text {
  result = run_command(arguments)
  expect result.exit_code == 1
  result.stderr
}

test "an audit carries on after a power cut" with scenarios {
  at_the_hotel(() => {
    _ = audit_until("aa", "Queue: 9 open")
    scenarios.power_loss()
    _ = audit_until("", "Queue: 9 open")
  })
}

test "a correction that billing has since made isn't made again" with scenarios {
  at_the_hotel(() => {
    first = audit_until("aa", "total 1617.30")
    first.type_text("q")
    expect first.wait_for_exit(1s) == 0

    write_file(
      "hotel/charges.csv",
      sample().charges + "C221,220,2027-01-08 02:50,restaurant,-46.80\n",
    )
    second = audit_until("", "records have changed: 1 accepted explanation")
    expect screen(second).contains("corrections 0.00, total 1617.30")
  })
}

test "a second auditor is kept out until the first has stopped" with scenarios {
  at_the_hotel(() => {
    first = audit_until("a", "Queue: 10 open")
    expect refusal() == "night-audit: another audit is using that folder\n"
    first.type_text("\x03")
    expect first.wait_for_exit(1s) == 130
    _ = audit_until("", "Queue: 10 open")
  })
}

test "it warns of charges that the cutoff leaves out" with scenarios {
  at_the_hotel(
    () => _ = audit_until("", "outside this day: 12 reports or charges", "{tonight} --cutoff 01:00")
  )
}

test "it says what keeps it from starting" with scenarios {
  at_the_hotel(() => {
    expect refusal().contains("can't use the terminal")
    expect run_command("{tonight} --cutoff 23:00").stderr.contains("must be before noon")
    expect refusal("motel 2027-01-07").contains("no such file or folder")
    write_file("hotel/charges.csv", sample().charges.replace("21.00", "21,00"))
    expect refusal().starts_with("night-audit: charges.csv, line 2: ")
    write_file("hotel/2027-01-07-audit.json", "shopping list")
    expect refusal().contains("is damaged")
    expect read_file("hotel/2027-01-07-audit.json") == "shopping list"
  })
}

const whole_night = "aaaaaachxy"

test "a closed day stays closed until it's reopened" with scenarios {
  at_the_hotel(() => {
    expect audit_until(whole_night, "2027-01-07 is closed").wait_for_exit(1s) == 0
    expect refusal().contains("that day is closed")
    _ = audit_until("uq", "is still open", "{tonight} --reopen")
  })
}

test "whatever fails, the exports are untouched, and a closed day has its documents"
    with scenarios {
  at_the_hotel(() => {
    first = audit_until("aaaaaaq", "is still open")
    _ = first.wait_for_exit(1s)
    simulate(() => {
      program = start_command(tonight, has_terminal: true)
      program.type_text("chxy\x03")
      _ = program.wait_for_exit(1m)
    })

    scenarios.power_loss()
    expect read_file("hotel/bookings.csv") == sample().bookings
    expect read_file("hotel/housekeeping.csv") == sample().housekeeping
    expect read_file("hotel/charges.csv") == sample().charges
    saved = read_file("hotel/2027-01-07-audit.json") else panic("the decisions are gone")
    progress = json.decode_saved<folder.Progress>(saved)
    expect progress.decisions.count(decision => decision is :accept(_)) == 6
    if progress.is_closed {
      expect read_file("hotel/2027-01-07-corrections.csv") is some(list) and list.lines().size == 11
      expect read_file("hotel/2027-01-07-handover.txt") is some(notes) and notes.contains("- 440")
    }
  })
}

// A hotel with one guest, in 108 at 99.00, and these charges.
fn with_one_guest(charges: Str, scene: fn()) {
  at_the_hotel(() => {
    write_file(
      "hotel/bookings.csv",
      """
        booking,guest,room,kind,arrives,leaves,rate
        B2,Roy,108,night,2027-01-07 19:45,2027-01-08 06:00,99.00
        """,
    )
    write_file("hotel/housekeeping.csv", "room,time,state")
    write_file("hotel/charges.csv", "charge,room,time,item,amount\n{charges}")
    scene()
  })
}

fn type_and_quit(keys: Str, arguments: Str = tonight) {
  expect audit_until("{keys}q", "is still open", arguments).wait_for_exit(1s) == 0
}

fn handover_after(keys: Str, arguments: Str = tonight) -> Text {
  expect audit_until("{keys}xy", "is closed", arguments).wait_for_exit(1s) == 0
  read_file("hotel/2027-01-07-handover.txt") else panic("there's no handover")
}

test "two departments' checks of one room both stand, until the last is undone" with scenarios {
  with_one_guest("", () => {
    unbilled = "to check\n- 108: Roy isn't billed the 99.00 due\n"
    type_and_quit("chcb")
    expect handover_after("").ends_with("0.00\n\nHousekeeping {unbilled}\nBilling {unbilled}")
    for keys in ["u", "ch", "u"] {
      expect handover_after(keys, "{tonight} --reopen").ends_with("0.00\n\nHousekeeping {unbilled}")
    }
  })
}

const late_charges = "R1,108,2027-01-08 03:30,room,99\nR2,108,2027-01-08 03:31,room,99"

// The first screen of a run that decides nothing.
fn glance(arguments: Str = tonight) -> Text {
  program = audit_until("", "q quit", arguments)
  shown = screen(program)
  program.type_text("q")
  expect program.wait_for_exit(1s) == 0
  shown
}

test "a night carries on at its own cutoff, unless it's given another" with scenarios {
  with_one_guest(late_charges, () => {
    type_and_quit("a", "{tonight} --cutoff 04:00")
    resumed = glance()
    expect resumed.contains("Queue: 0 open") and resumed.contains("total 99.00")
    expect not resumed.contains("Dropped") and not resumed.contains("Left out")

    earlier = glance("{tonight} --cutoff 03:00")
    expect earlier.contains("outside this day: 2 reports or charges")
    expect earlier.contains("records have changed: 1 accepted explanation")
    expect glance() == resumed
  })
}

test "whatever a run does, the next has the cutoff of the last that saved anything" with scenarios {
  (first, second) = (each("00:00", "11:59"), each("", "03:00", "05:30"))
  keys = each("", "a", "cb", "nask Jo\r", "u", "xy")
  with_one_guest("", () => {
    type_and_quit("ch", "{tonight} --cutoff {first}")
    arguments = if second.is_empty() { "{tonight}" } else { "{tonight} --cutoff {second}" }
    expect audit_until("{keys}q", "2027-01-07 is ", arguments).wait_for_exit(1s) == 0

    kept = if keys.is_empty() or second.is_empty() { first } else { second }
    expect handover_after("ch", "{tonight} --reopen").starts_with("Night audit, 2027-01-07 {kept}")
  })
}

test "a night that was saved without its cutoff opens at 03:00, unless it's given one"
    with scenarios {
  (option, cutoff) = each(("", "03:00"), (" --cutoff 04:00", "04:00"))
  with_one_guest("", () => {
    write_file("hotel/2027-01-07-audit.json", `{"decisions":[{"note":"ask Jo"}],"is_closed":false}`)
    handover = handover_after("a", "{tonight}{option}")
    expect handover.starts_with("Night audit, 2027-01-07 {cutoff}")
      and handover.contains("- ask Jo")
  })
}

const ann = "B1,Ann,108,night,2027-01-06 18:00,2027-01-07 10:00,99.00\n"
const bo = "B2,Bo,108,night,2027-01-07 19:45,2027-01-08 06:00,99.00\n"

fn export(bookings: Str, reports: Str, charges: Str) {
  write_file("hotel/bookings.csv", "booking,guest,room,kind,arrives,leaves,rate\n{bookings}")
  write_file("hotel/housekeeping.csv", "room,time,state\n{reports}")
  write_file("hotel/charges.csv", "charge,room,time,item,amount\n{charges}")
}

fn report(time: Str, state: Str) -> Text { "108,{clock.in_full(fixtures.at(time))},{state}\n" }

fn charge(id: Str, time: Str, item_and_amount: Str, room: Str = "108") -> Text {
  "{id},{room},{clock.in_full(fixtures.at(time))},{item_and_amount}\n"
}

// Types the keys into a running audit, and waits for the screen to show each text.
fn press(program: HostProcess, keys: Str, expected: [Str]) {
  program.type_text(keys)
  _ = becomes_true(5s, () => expected.all(text => screen(program).contains(text)))
  for text in expected { expect screen(program).contains(text) }
}

// One run, which is ended by Ctrl-C once the screen shows each text.
fn sitting(keys: Str, expected: [Str]) {
  program = audit_until("", "Queue")
  press(program, keys, expected)
  program.type_text("\x03")
  expect program.wait_for_exit(1s) == 130
}

fn correction_rows() -> List<Text> {
  list = read_file("hotel/2027-01-07-corrections.csv") else panic("there's no correction list")
  list.lines()[1..].map(line => "{line}")
}

const clear_field = "\x15"

test "a late checkout is mended until it fits, and undoing it brings back its check"
    with scenarios {
  at_the_hotel(() => {
    export(
      ann,
      report("11:15", "occupied") + report("15:00", "empty"),
      charge("E1", "12:30", "bar,18"),
    )
    program = audit_until("ch", "Housekeeping will check")
    press(program, "rd10:10\rDesk agreed a late checkout\r", ["This mismatch would remain"])
    press(program, "{clear_field}17:00\r\r", [`create "found empty": Empty at 15:00`])
    press(program, "{clear_field}25:00\r", ["Departure must be like", "25:00", "Desk agreed"])
    press(program, "{clear_field}13:00\r\r", ["Clears 2 mismatches", "18.00, a change of 0.00"])
    press(program, "y", ["All clear", "total 18.00"])
    press(program, "u", ["? 108  not booked", "? 108  stray charge", "Housekeeping will check"])
    press(program, "rd13:00\rDesk agreed a late checkout\ryq", ["is still open"])
    expect program.wait_for_exit(1s) == 0

    handover = handover_after("")
    expect handover.contains("Desk agreed a late checkout") and not handover.contains("to check")
    expect correction_rows() is [row]
      and row.starts_with("108,Set the departure of Ann (B1) from 108 to 13:00,0.00,")
  })
}

test "a later departure posts the night, whose tax is left to billing" with scenarios {
  at_the_hotel(() => {
    export(ann, report("21:00", "occupied"), "")
    sitting("rd2027-01-09 10:00\rJo\ry", ["All clear", "corrections +99.00"])
    expect handover_after("").contains("Billing must work out the tax")
  })
}

test "an earlier departure voids the night and its tax" with scenarios {
  at_the_hotel(() => {
    bill = charge("R1", "02:00", "room,99") + charge("T1", "02:00", "tax,9.90")
    export(ann.replace("07 10:00", "08 10:00"), report("15:00", "empty"), bill)
    sitting("rd09:00\rJo\ry", ["All clear", "corrections -108.90, total 0.00"])
  })
}

fn walk_in_at(rate: Str) -> Text { "rwCy\rnight\r20:00\r07:00\r{rate}\rJo\r" }

test "a walk-in is booked and billed, until the exports have it" with scenarios {
  at_the_hotel(() => {
    (seen, drink) = (report("21:00", "occupied"), charge("E1", "22:30", "bar,18"))
    export("", seen, drink)
    sitting("{walk_in_at("129.00")}y", ["All clear", "total 147.00"])
    is_keyed_in = each(false, true)
    if is_keyed_in {
      cy = "B3,Cy,108,night,2027-01-07 20:00,2027-01-08 07:00,129"
      export(cy, seen, drink + charge("R1", "02:00", "room,129"))
      sitting("", ["records have changed: 1 answer", "All clear", "0.00, total 147.00"])
    }

    expect handover_after("").contains("Answered, but dropped") == is_keyed_in
    if is_keyed_in { return }
    [booked, billed] = correction_rows() else panic("there should be two rows")
    expect booked.starts_with(`108,"Book Cy (W108-20270107-2000) into 108, night, `)
      and booked.contains(`from 2027-01-07 20:00 to 2027-01-08 07:00, at 129.00",0.00,`)
    expect billed.starts_with(
      "108,Post room charge 129.00 to 108 for Cy (W108-20270107-2000),129.00,"
    )
  })
}

test "a walk-in that billing has charged has to be at that rate" with scenarios {
  at_the_hotel(() => {
    bill = charge("R1", "02:00", "room,129") + charge("T1", "02:00", "tax,12.90")
    export("", report("21:00", "occupied"), charge("E1", "22:30", "bar,18") + bill)
    program = audit_until(walk_in_at("99"), `create "wrong rate": Cy is billed 129.00, not 99.00`)
    press(program, "\t\t\t\t{clear_field}129\r\r", ["Clears 4 mismatches", "(total unchanged)"])
    press(program, "y", ["All clear", "corrections 0.00, total 159.90"])
  })
}

fn export_after_ann_left(more: Str = "") {
  bill = charge("R1", "02:00", "room,99") + charge("T1", "02:00", "tax,9.90")
  export(ann, report("15:00", "empty"), charge("E1", "12:30", "minibar,8") + bill + more)
}

test "a void and a confirmation close the day with no check" with scenarios {
  at_the_hotel(() => {
    export_after_ann_left()
    handover = handover_after("jrvShe had left\ryrcFound at noon\ry")
    expect handover.contains("total 8.00") and correction_rows().size == 2
    expect handover.ends_with("""
      Answers
      - 108: No stay accounts for room charge 99.00 (R1)
          Charge voided
          She had left
      - 108: No stay accounts for minibar 8.00 (E1)
          Confirmed as billed
          Found at noon

      """)
  })
}

test "a void is refused if its tax is confirmed, or billing has given a credit" with scenarios {
  at_the_hotel(() => {
    export_after_ann_left(charge("K1", "02:20", "room,-30"))
    sitting("jrvJo\r", ["Refused. Billing may have adjusted"])
    export_after_ann_left()
    sitting("jjrcJo\ryjrvJo\r", ["Refused. It would change what you confirmed", "(T1)."])
  })
}

test "confirmations outlast a restart, but not a change to their own charge" with scenarios {
  at_the_hotel(() => {
    drinks = charge("E1", "21:00", "bar,8") + charge("E2", "21:05", "bar,8")
    export(bo, "", drinks + charge("R1", "02:00", "room,79"))
    for keys in ["rcA second drink\ryrcA discount\ry", ""] {
      sitting(keys, ["All clear", "corrections 0.00, total 95.00"])
    }

    export(bo, "", drinks + charge("R1", "02:00", "room,69"))
    sitting("", ["records have changed: 1 answer", "Queue: 1 open", "wrong rate"])
  })
}

test "a confirmed charge or stay isn't paired with another room's" with scenarios {
  at_the_hotel(() => {
    export(bo, "", charge("R1", "02:00", "room,99", room: "305"))
    program = audit_until("", "explanation 1 of 2")
    press(program, "jrcJo\ry", ["explanation 1 of 1", "never posted"])
    press(program, "a", ["All clear", "total 198.00"])
    press(program, "uukrcJo\ry", ["Room 305", "No explanation fits"])
    press(program, "rvJo\ry", ["All clear", "total 0.00"])
  })
}

// The keys that an answer's menu lists.
fn menu(program: HostProcess) -> Text {
  press(program, "r", ["An answer for"])
  ["d", "w", "v", "s", "c"].filter(key => screen(program).contains("│ {key} ")).join("")
}

test "the menu has the answers that fit, and a departure is for the stay that's chosen"
    with scenarios {
  at_the_hotel(() => {
    di = "B4,Di,108,day,2027-01-07 08:30,2027-01-07 23:00,79\n"
    bills = charge("R1", "02:00", "room,79") + charge("R2", "02:00", "room,99")
    export(di + bo, report("23:30", "empty"), bills)
    program = audit_until("", "booked twice")
    expect menu(program) == "d"
    press(program, "dj\r15:00\r", ["must be after the arrival, 2027-01-07 19:45"])
    press(program, "\x1brd\r15:00\rJo\ry", ["Queue: 1 open", "Departure of Di"])
    expect menu(program) == "ds"
    press(program, "s\r", ["can't be blank"])
    press(program, "Jo\r\x1b", ["Queue: 1 open"])
    press(program, "rsJo\ry", ["All clear", "total 178.00"])
  })
}

const after_checkout = "Ann was billed after checking out of 108"

// Ann's room is found empty and then billed, and the exports have these rows too.
fn export_slow_checkout(bookings: Str = "", reports: Str = "", charges: Str = "") {
  export(
    ann + bookings,
    report("15:00", "empty") + reports,
    charge("R1", "02:00", "room,99") + charges,
  )
}

test "a room that was billed after checkout is voided, and listed in both documents"
    with scenarios {
  at_the_hotel(() => {
    export_slow_checkout()
    sitting("", ["explanation 1 of 1", after_checkout])
    sitting("a", ["All clear", "total 0.00"])
    expect handover_after("").contains("- {after_checkout}\n")
    expect correction_rows()
      == [`"108","Void room charge 99.00 (R1) in 108","-99.00","` + after_checkout + `"`]
  })
}

test "a bill after checkout takes its tax and levy, and is saved and undone as one" with scenarios {
  at_the_hotel(() => {
    extras = charge("E1", "12:30", "minibar,8")
      + charge("T1", "02:00", "tax,9.90")
      + charge("L1", "02:01", "levy,4")
      + charge("E2", "02:02", "parking,15")
    export_slow_checkout(charges: extras)
    sitting("", ["Queue: 5 open", "total 135.90", "minibar 8.00", "No explanation fits"])
    for keys in ["j", "jj", "jjj"] { sitting(keys, [after_checkout, "Clears 3 mismatches"]) }
    sitting("jjjj", ["No stay accounts for parking", "No explanation fits"])

    for keys in ["ja", ""] { sitting(keys, ["Queue: 2 open", "total 23.00"]) }
    sitting("", ["No stay accounts for minibar"])
    sitting("j", ["No stay accounts for parking"])
    sitting("u", ["Queue: 5 open", "total 135.90"])
  })
}

test "a bill after checkout needs an empty report from the departure to the charge" with scenarios {
  (reports, shown) = each(
    (report("10:00", "empty"), after_checkout),
    (report("02:00", "empty"), after_checkout),
    (report("09:59", "empty"), "No explanation fits"),
    (report("02:01", "empty"), "No explanation fits"),
    ("", "Ann stayed on in 108"),
  )
  at_the_hotel(() => {
    export(ann, reports, charge("R1", "02:00", "room,99"))
    expect glance().contains(shown) and not glance().contains("1 of 2")
  })
}

test "a charge at another rate wasn't billed after checkout" with scenarios {
  at_the_hotel(() => {
    export(ann, report("15:00", "empty"), charge("R1", "02:00", "room,129"))
    sitting("", ["Queue: 1 open", "No explanation fits"])
  })
}

test "a bill after checkout waits until an unbooked guest's report is struck" with scenarios {
  at_the_hotel(() => {
    export_slow_checkout(reports: report("21:00", "occupied"))
    sitting("", ["Occupied at 21:00", "No explanation fits"])
    sitting("j", ["No stay accounts for room charge", "No explanation fits"])
    sitting("rsWrong room\ry", ["Queue: 1 open", after_checkout])
    sitting("a", ["All clear", "total 0.00"])
  })
}

test "a wrong room that clears more comes before a bill after checkout" with scenarios {
  at_the_hotel(() => {
    export_slow_checkout(bookings: bo.replace("108", "305"))
    sitting("", ["1 of 2", "Wrong room: billing typed 108 for 305", "Clears 2 mismatches"])
    sitting("o", ["2 of 2", after_checkout])
    sitting("oa", ["total 0.00", "Queue: 1 open", "305  unbilled"])
  })
}

test "a bill after checkout leaves a later daytime guest's" with scenarios {
  at_the_hotel(() => {
    di = "B4,Di,108,day,2027-01-07 11:30,2027-01-07 14:00,79\n"
    hers = charge("R2", "11:30", "room,79") + charge("T2", "11:30", "tax,7.90")
    export_slow_checkout(bookings: di, charges: charge("T1", "02:00", "tax,9.90") + hers)
    sitting("", [after_checkout, "Void room charge 99.00 (R1)", "Void tax 9.90 (T1)"])
    sitting("a", ["All clear", "total 86.90"])
  })
}

test "a bill after checkout is dropped once the exports lack it" with scenarios {
  at_the_hotel(() => {
    export_slow_checkout()
    type_and_quit("a")
    export(ann, report("15:00", "empty"), "")
    sitting("", ["records have changed: 1 accepted explanation", "All clear", "total 0.00"])
    expect handover_after("")
      .ends_with("Accepted, but dropped when the records changed\n- {after_checkout}\n")
  })
}

const bo_at_129 = "B2,Bo,108,night,2027-01-07 19:45,2027-01-08 11:00,129\n"
const cy_in_305 = "B3,Cy,305,night,2027-01-07 16:00,2027-01-08 11:00,99\n"

fn refunded_night() -> Text {
  charge("R1", "02:00", "room,129") + charge("K1", "02:20", "room,-129")
}

test "a night that's refunded and billed lower isn't raised to its rate again" with scenarios {
  at_the_hotel(() => {
    lower = charge("R2", "02:21", "room,99")
    export(bo_at_129, "", lower)
    sitting("", ["Wrong rate posted in 108"])
    export(bo_at_129, "", refunded_night() + lower)
    sitting("", ["Bo is billed 99.00, not 129.00", "No explanation fits"])
    sitting("rcJo\ry", ["All clear", "total 99.00"])
  })
}

test "another guest's charge isn't raised in place of a refunded night" with scenarios {
  (other, reports, keys, total) =
    each((cy_in_305, "", "aja", "198.00"), (ann, report("15:00", "empty"), "a", "99.00"))
  at_the_hotel(() => {
    export(bo_at_129 + other, reports, refunded_night() + charge("R2", "02:00", "room,99"))
    sitting(keys, ["Queue: 1 open", "108  wrong rate", "No explanation fits", "total {total}"])
  })
}

test "a refund after checkout doesn't show that the guest stayed on" with scenarios {
  (refund, total) = each(("minibar,-8", "total -8.00"), ("room,-30", "total -30.00"))
  at_the_hotel(() => {
    export(ann, "", charge("K1", "14:00", refund))
    sitting("", ["Queue: 1 open", "No explanation fits"])
    sitting("rcJo\ry", ["All clear", total])
  })
}

test "a guest who was seen to stay on accounts for a refund too" with scenarios {
  at_the_hotel(() => {
    export(ann, report("21:00", "occupied"), charge("K1", "14:00", "minibar,-8"))
    sitting("", ["Ann stayed on in 108", "Clears 2 mismatches"])
    sitting("a", ["All clear", "total 91.00"])
  })
}

test "a refund in a vacant room doesn't show that a missing guest is there" with scenarios {
  // An empty room is reason enough to suspect swapped digits, but only after a no-show.
  (vacant, offered) = each(("410", "explanation 1 of 2"), ("180", "explanation 1 of 4"))
  at_the_hotel(() => {
    refund = charge("K1", "21:00", "minibar,-8", room: vacant)
    export(bo_at_129, report("22:00", "empty"), charge("R1", "02:00", "room,129") + refund)
    sitting("", ["No-show: Bo never came to 108", offered])
  })
}

const di_by_day = "B4,Di,108,day,2027-01-07 09:00,2027-01-07 14:00,99\n"

test "a walk-in's bill isn't a second entry of the daytime guest's" with scenarios {
  bills = charge("R1", "09:00", "room,99")
    + charge("T1", "09:00", "tax,9.90")
    + charge("R2", "21:00", "room,99")
    + charge("T2", "21:00", "tax,9.90")
  at_the_hotel(() => {
    export(di_by_day, report("15:00", "empty") + report("22:00", "occupied"), bills)
    sitting("", ["Queue: 3 open", "Occupied at 22:00", "No explanation fits"])
    sitting("j", ["A second entry of room charge 99.00 (R2)", "No explanation fits"])
    sitting("jj", ["No stay accounts for tax 9.90 (T2)", "No explanation fits"])
    sitting("rwEd\rnight\r21:00\r07:00\r99\rJo\ry", ["All clear", "total 217.80"])
    sitting("ursJo\ry", ["Charge entered twice in 108"])
    sitting("a", ["All clear", "total 108.90"])
  })
}

const two_crews = """
  A,Crew A,502,crew,2027-01-07 06:15,2027-01-07 17:00,89
  B,Crew B,502,crew,2027-01-07 19:00,2027-01-08 14:00,89
  """

test "a charge at one crew's check-in isn't the last crew's" with scenarios {
  at_the_hotel(() => {
    export(two_crews, "", charge("R1", "19:00", "room,89", room: "502"))
    sitting("", ["Queue: 1 open", "Crew A isn't billed", "to 502 for Crew A"])
    expect handover_after("a").contains("total 178.00")
  })
}

test "each unbilled crew has one explanation, which bills that crew" with scenarios {
  (keys, first, second) = each(("", "A", "B"), ("j", "B", "A"))
  at_the_hotel(() => {
    export(two_crews, "", "")
    sitting(keys, ["1 of 1", "Crew {first} isn't billed", "to 502 for Crew {first}"])
    sitting("{keys}a", ["Queue: 1 open", "Crew {second} isn't billed", "for Crew {second}"])
    sitting("a", ["All clear", "total 178.00"])
  })
}

test "two crews that are billed in one batch have an empty queue" with scenarios {
  at_the_hotel(() => {
    batch = ["R1", "R2"].map(id => charge(id, "02:00", "room,89", room: "502"))
    export(two_crews, "", batch.join(""))
    sitting("", ["All clear", "total 178.00"])
  })
}

test "one crew's departure doesn't post a charge that clears the other's mismatch" with scenarios {
  at_the_hotel(() => {
    export(two_crews, "", "")
    sitting("rdj\r2027-01-08 13:00\rJo\r", ["Refused. This mismatch would remain"])
  })
}

fn two_bills() -> Text {
  charge("R1", "02:00", "room,129")
    + charge("T1", "02:00", "tax,12.90")
    + charge("R2", "02:00", "room,99")
    + charge("T2", "02:00", "tax,9.90")
}

// The correction list's instructions, whichever was accepted first.
fn instructions() -> List<Text> {
  correction_rows().map(row => "{row.split(',').get(1) else ""}".replace(`"`, "")).sorted()
}

test "a no-show or a departure leaves a misposted bill its tax, in either order" with scenarios {
  (arrives, keys, stay_change) = each(
    ("07 19:45", "a", "Mark Bo (B2) in 108 as a no-show"),
    ("06 19:45", "rd11:00\rJo\ry", "Set the departure of Bo (B2) from 108 to 11:00"),
  )
  at_the_hotel(() => {
    guests = bo_at_129.replace("07 19:45", arrives) + cy_in_305
    export(guests, report("22:00", "empty"), two_bills())
    expect handover_after(each("{keys}a", "ja{keys}")).contains("total 108.90")
    expected: List<Text> = [
      stay_change,
      "Void room charge 129.00 (R1) in 108",
      "Void tax 12.90 (T1) in 108",
      "Move room charge 99.00 (R2) from 108 to 305",
      "Move tax 9.90 (T2) from 108 to 305",
    ]
    expect instructions() == expected.sorted()
  })
}

test "a room move leaves a bill after checkout its tax, in either order" with scenarios {
  at_the_hotel(() => {
    seen = report("22:05", "occupied").replace("108", "210")
    export(ann + bo_at_129, report("15:00", "empty") + report("22:00", "empty") + seen, two_bills())
    expect handover_after(each("aa", "jaa")).contains("total 141.90")
    expect instructions() == [
      "Move Bo (B2) from 108 to 210 as of 22:00",
      "Move room charge 129.00 (R1) from 108 to 210",
      "Move tax 12.90 (T1) from 108 to 210",
      "Void room charge 99.00 (R2) in 108",
      "Void tax 9.90 (T2) in 108",
    ]
  })
}

// Billing brings 129.00 down to a rate of 99.00, and credits the tax on the difference.
fn credited_bill(tax_credited: Str = "02:20") -> Text {
  charge("R1", "02:00", "room,129")
    + charge("T1", "02:00", "tax,12.90")
    + charge("K1", "02:20", "room,-30")
    + charge("K2", tax_credited, "tax,-3")
}

test "a tax that's credited with its room charge isn't stray" with scenarios {
  (time, shown) = each(("02:20", "All clear"), ("02:22", "No stay accounts for tax -3.00"))
  at_the_hotel(() => {
    export(di_by_day, "", credited_bill(time))
    sitting("", [shown, "total 108.90"])
  })
}

test "a no-show is refunded a bill whose room charge and tax were both credited" with scenarios {
  at_the_hotel(() => {
    export(cy_in_305.replace("305", "108"), report("22:00", "empty"), credited_bill())
    sitting("", ["No-show: Cy never came to 108"])
    expect handover_after("a").contains("total 0.00")
    expect instructions().count(each => each.starts_with("Void")) == 4
  })
}

test "a charge that's left out by its hotel day isn't said to be timed elsewhere" with scenarios {
  at_the_hotel(() => {
    export("", "", "")
    write_file(
      "hotel/charges.csv",
      "charge,room,time,item,amount,hotel_day\nR1,108,2027-01-07 03:40,room,99,2027-01-06",
    )
    warning = "Left out, as outside this day: 1 report or charge"
    expect glance().contains(warning) and handover_after("").contains(warning)
  })
}

// An older program raised Cy's misposted 99.00 to Bo's refunded rate, and then posted Cy's night.
const older_night: Str = embed "../test/older-audit.json"

test "an older night opens, and drops just the explanation that's no longer offered"
    with scenarios {
  at_the_hotel(() => {
    export(bo_at_129 + cy_in_305, "", refunded_night() + charge("R2", "02:00", "room,99"))
    write_file("hotel/2027-01-07-audit.json", older_night)
    sitting("", ["Dropped", "1 accepted explanation", "108  wrong rate", "total 198.00"])
    expect handover_after("cb").ends_with("records changed\n- Wrong rate posted in 108\n")
  })
}
