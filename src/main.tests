// Starting, stopping and closing a night, with the real main on a simulated machine.
import server/scenarios { becomes_true, read_file, run_command, start_command, write_file }
import ./exports { Exports }
import ./records { Charge, Room, Stay }
import ./testing/fixtures {
  ann, at, bill, bo, credit, cy, empty, extra, minibar, occupied, refunded_night, room_charge, roy,
  sample, stay,
}
import ./testing/sittings {
  Sitting, at_the_hotel, export, exports_of, handover_notes, in_108, listed_rows, sit, tonight,
}

fn refusal(arguments: Str = tonight) -> Text {
  result = run_command(arguments)
  expect result.exit_code == 1
  result.stderr
}

test "it says what keeps it from starting" with scenarios {
  at_the_hotel(sample(), () => {
    expect refusal().contains("can't use the terminal")
    expect run_command("{tonight} --cutoff 23:00").stderr.contains("must be before noon")
    expect refusal("motel 2027-01-07").contains("no such file or folder")
    write_file("hotel/charges.csv", sample().charges.replace("21.00", "21,00"))
    expect refusal().starts_with("night-audit: charges.csv, line 2: ")
    write_file("hotel/2027-01-07-audit.json", "shopping list")
    expect refusal().contains("is damaged")
    expect read_file("hotel/2027-01-07-audit.json") == "shopping list"
  })
}

test "keys that are typed before the first screen aren't lost" with scenarios {
  at_the_hotel(sample(), () => {
    early = Sitting { program: start_command(tonight, has_terminal: true) }
    early.press("aanask Jo\r", ["Queue: 9 open", "Saved: Note, ask Jo"])
  })
}

test "a second auditor is kept out until the first has stopped" with scenarios {
  at_the_hotel(sample(), () => {
    first = sit("a", ["Queue: 10 open"])
    expect refusal() == "night-audit: another audit is using that folder\n"
    first.interrupt()
    sit("", ["Queue: 10 open"]).quit()
  })
}

test "an audit carries on after a power cut" with scenarios {
  at_the_hotel(sample(), () => {
    _ = sit("aa", ["Queue: 9 open"])
    scenarios.power_loss()
    sit("", ["Queue: 9 open"]).quit()
  })
}

test "it warns of charges that the cutoff leaves out" with scenarios {
  at_the_hotel(sample(), () => {
    sit("", ["outside this day: 12 reports or charges"], "--cutoff 01:00").quit()
  })
}

test "a charge that's left out by its hotel day isn't said to be timed elsewhere" with scenarios {
  charges = "charge,room,time,item,amount,hotel_day\nR1,108,2027-01-07 03:40,room,99,2027-01-06"
  at_the_hotel(Exports { ..exports_of([]), charges }, () => {
    warning = "Left out, as outside this day: 1 report or charge"
    sit("", [warning]).close()
    expect handover_notes().contains(warning)
  })
}

test "a night carries on at its own cutoff, unless it's given another" with scenarios {
  late = [room_charge("R1", 99, "08 03:30"), room_charge("R2", 99, "08 03:31")]
  at_the_hotel(in_108(Room { stays: [roy()], charges: late }), () => {
    sit("a", options: "--cutoff 04:00").quit()
    resumed = sit("", ["Queue: 0 open", "total 99.00"])
    shown = resumed.screen()
    expect not shown.contains("Dropped") and not shown.contains("Left out")
    resumed.quit()

    notices = ["outside this day: 2 reports or charges", "have changed: 1 accepted explanation"]
    sit("", notices, "--cutoff 03:00").quit()
    expect sit().screen() == shown
  })
}

test "whatever a run does, the next has the cutoff of the last that saved anything" with scenarios {
  (first, second) = (each("00:00", "11:59"), each("", "03:00", "05:30"))
  keys = each("", "a", "cb", "nask Jo\r", "u", "xy")
  at_the_hotel(in_108(Room { stays: [roy()] }), () => {
    sit("ch", options: "--cutoff {first}").quit()
    sitting = sit(options: if second.is_empty() { "" } else { "--cutoff {second}" })
    sitting.press("{keys}q", ["2027-01-07 is "])
    expect sitting.program.wait_for_exit(1s) == 0

    kept = if keys.is_empty() or second.is_empty() { first } else { second }
    sit("ch", options: "--reopen").close()
    expect handover_notes().starts_with("Night audit, 2027-01-07 {kept}")
  })
}

test "a night that was saved without its cutoff opens at 03:00, unless it's given one"
    with scenarios {
  (options, cutoff) = each(("", "03:00"), ("--cutoff 04:00", "04:00"))
  at_the_hotel(in_108(Room { stays: [roy()] }), () => {
    write_file("hotel/2027-01-07-audit.json", `{"decisions":[{"note":"ask Jo"}],"is_closed":false}`)
    sit("a", [], options).close()
    expect handover_notes().starts_with("Night audit, 2027-01-07 {cutoff}")
    expect handover_notes().contains("- ask Jo")
  })
}

test "a closed day stays closed until it's reopened" with scenarios {
  at_the_hotel(sample(), () => {
    sit("aaaaaach").close()
    expect refusal().contains("that day is closed")
    sit("u", options: "--reopen").quit()
  })
}

test "whatever fails, the exports are untouched, and a closed day has its documents"
    with scenarios {
  at_the_hotel(sample(), () => {
    sit("aaaaaa").quit()
    simulate(() => {
      program = start_command(tonight, has_terminal: true)
      program.type_text("chxy\x03")
      _ = program.wait_for_exit(1m)
    })

    scenarios.power_loss()
    expect read_file("hotel/bookings.csv") == sample().bookings
    expect read_file("hotel/housekeeping.csv") == sample().housekeeping
    expect read_file("hotel/charges.csv") == sample().charges
    saved = read_file("hotel/2027-01-07-audit.json") else panic("the decisions are gone")
    progress = json.decode_saved<folder.Progress>(saved)
    expect progress.decisions.count(decision => decision is :accept(_)) == 6
    if progress.is_closed {
      expect read_file("hotel/2027-01-07-corrections.csv") is some(list) and list.lines().size == 11
      expect read_file("hotel/2027-01-07-handover.txt") is some(notes) and notes.contains("- 440")
    }
  })
}

test "two departments' checks of one room both stand, until the last is undone" with scenarios {
  at_the_hotel(in_108(Room { stays: [roy()] }), () => {
    unbilled = "to check\n- 108: Roy isn't billed the 99.00 due\n"
    sit("chcb").quit()
    sit().close()
    expect handover_notes().ends_with("0.00\n\nHousekeeping {unbilled}\nBilling {unbilled}")
    for keys in ["u", "ch", "u"] {
      sit(keys, options: "--reopen").close()
      expect handover_notes().ends_with("0.00\n\nHousekeeping {unbilled}")
    }
  })
}

test "a correction that billing has since made isn't made again" with scenarios {
  at_the_hotel(sample(), () => {
    sit("aa", ["total 1617.30"]).quit()
    credited = sample().charges + "C221,220,2027-01-08 02:50,restaurant,-46.80\n"
    export(Exports { ..sample(), charges: credited })
    sit("", ["records have changed: 1 accepted explanation", "corrections 0.00, total 1617.30"])
      .quit()
  })
}

// An older program raised Cy's misposted 99.00 to Bo's refunded rate, and then posted Cy's night.
const older_night: Str = embed "../test/older-audit.json"

test "an older night opens, and drops just the explanation that's no longer offered"
    with scenarios {
  var host = Room { stays: [bo()], charges: refunded_night(129) + [room_charge("R2", 99)] }
  var guest = Room { stays: [cy()] }
  host.stays[0].booking.id = "B2"
  guest.stays[0].booking.id = "B3"
  at_the_hotel(exports_of([("108", host), ("305", guest)]), () => {
    write_file("hotel/2027-01-07-audit.json", older_night)
    sit("", ["Dropped", "1 accepted explanation", "108  wrong rate", "total 198.00"]).interrupt()
    sit("cb").close()
    expect handover_notes().ends_with("records changed\n- Wrong rate posted in 108\n")
  })
}

const clear_field = "\x15"

test "a late checkout is mended until it fits, and undoing it brings back its check"
    with scenarios {
  reports = [occupied("11:15"), empty("15:00")]
  at_the_hotel(
    in_108(Room { stays: [ann()], reports, charges: [extra("E1", "12:30", 18)] }),
    () => {
      sitting = sit("ch", ["Housekeeping will check"])
      sitting.press("rd10:10\rDesk agreed a late checkout\r", ["This mismatch would remain"])
      sitting.press("{clear_field}17:00\r\r", [`create "found empty": Empty at 15:00`])
      sitting.press("{clear_field}25:00\r", ["Departure must be like", "25:00", "Desk agreed"])
      sitting.press("{clear_field}13:00\r\r", ["Clears 2 mismatches", "18.00, a change of 0.00"])
      sitting.press("y", ["All clear", "total 18.00"])
      sitting.press("u", ["? 108  not booked", "? 108  stray charge", "Housekeeping will check"])
      sitting.press("rd13:00\rDesk agreed a late checkout\ry", [])
      sitting.quit()

      sit().close()
      expect handover_notes().contains("Desk agreed a late checkout")
      expect not handover_notes().contains("to check")
      expect listed_rows() is [row]
        and row.starts_with("108,Set the departure of Ann (B-Ann) from 108 to 13:00,0.00,")
    },
  )
}

test "a later departure posts the night, whose tax is left to billing" with scenarios {
  at_the_hotel(in_108(Room { stays: [ann()], reports: [occupied("21:00")] }), () => {
    sit("rd2027-01-09 10:00\rJo\ry", ["All clear", "corrections +99.00"]).interrupt()
    sit().close()
    expect handover_notes().contains("Billing must work out the tax")
  })
}

test "an earlier departure voids the night and its tax" with scenarios {
  booked_on = Stay { ..ann(), until: at("08 10:00") }
  at_the_hotel(
    in_108(Room { stays: [booked_on], reports: [empty("15:00")], charges: bill(1) }),
    () => {
      sit("rd09:00\rJo\ry", ["All clear", "corrections -108.90, total 0.00"]).interrupt()
    },
  )
}

fn walk_in_at(rate: Str) -> Text { "rwCy\rnight\r20:00\r07:00\r{rate}\rJo\r" }

test "a walk-in is booked and billed, until the exports have it" with scenarios {
  room = Room { reports: [occupied("21:00")], charges: [extra("E1", "22:30", 18)] }
  at_the_hotel(in_108(room), () => {
    sit("{walk_in_at("129.00")}y", ["All clear", "total 147.00"]).interrupt()
    is_keyed_in = each(false, true)
    if is_keyed_in {
      stays = [stay("Cy", :night, "20:00", "08 07:00")]
      export(in_108(Room { ..room, stays, charges: room.charges + [room_charge("R1")] }))
      sit("", ["records have changed: 1 answer", "All clear", "0.00, total 147.00"]).interrupt()
    }

    sit().close()
    expect handover_notes().contains("Answered, but dropped") == is_keyed_in
    if is_keyed_in { return }
    [booked, billed] = listed_rows() else panic("there should be two rows")
    expect booked.starts_with(`108,"Book Cy (W108-20270107-2000) into 108, night, `)
      and booked.contains(`from 2027-01-07 20:00 to 2027-01-08 07:00, at 129.00",0.00,`)
    expect billed.starts_with(
      "108,Post room charge 129.00 to 108 for Cy (W108-20270107-2000),129.00,"
    )
  })
}

test "a walk-in that billing has charged has to be at that rate" with scenarios {
  charges = [extra("E1", "22:30", 18)] + bill(1, 129)
  at_the_hotel(in_108(Room { reports: [occupied("21:00")], charges }), () => {
    sitting = sit(walk_in_at("99"), [`create "wrong rate": Cy is billed 129.00, not 99.00`])
    sitting.press("\t\t\t\t{clear_field}129\r\r", ["Clears 4 mismatches", "(total unchanged)"])
    sitting.press("y", ["All clear", "corrections 0.00, total 159.90"])
  })
}

// Ann's room has a minibar charge and a night's bill from after she left, and these charges too.
fn after_ann_left(more: [Charge] = []) -> Exports {
  charges = [minibar("E1", "12:30", 8)] + bill(1) + more
  in_108(Room { stays: [ann()], reports: [empty("15:00")], charges })
}

test "a void and a confirmation close the day with no check" with scenarios {
  at_the_hotel(after_ann_left(), () => {
    sit("jrvShe had left\ryrcFound at noon\ry").close()
    expect handover_notes().contains("total 8.00") and listed_rows().size == 2
    expect handover_notes().ends_with("""
      Answers
      - 108: No stay accounts for room charge 99.00 (R1)
          Charge voided
          She had left
      - 108: No stay accounts for minibar 8.00 (E1)
          Confirmed as billed
          Found at noon

      """)
  })
}

test "a void is refused if its tax is confirmed, or billing has given a credit" with scenarios {
  at_the_hotel(after_ann_left([credit("K1", 30, "02:20")]), () => {
    sit("jrvJo\r", ["Refused. Billing may have adjusted"]).interrupt()
    export(after_ann_left())
    sit("jjrcJo\ryjrvJo\r", ["Refused. It would change what you confirmed", "(T1)."]).interrupt()
  })
}

// The keys that an answer's menu lists.
fn menu(sitting: Sitting) -> Text {
  sitting.press("r", ["An answer for"])
  ["d", "w", "v", "s", "c"].filter(key => sitting.screen().contains("│ {key} ")).join("")
}

test "the menu has the answers that fit, and a departure is for the stay that's chosen"
    with scenarios {
  room = Room {
    stays: [stay("Di", :day, "08:30", "23:00", 79), roy()],
    reports: [empty("23:30")],
    charges: [room_charge("R1", 79), room_charge("R2", 99)],
  }

  at_the_hotel(in_108(room), () => {
    sitting = sit("", ["booked twice"])
    expect menu(sitting) == "d"
    sitting.press("dj\r15:00\r", ["must be after the arrival, 2027-01-07 19:45"])
    sitting.press("\x1brd\r15:00\rJo\ry", ["Queue: 1 open", "Departure of Di"])
    expect menu(sitting) == "ds"
    sitting.press("s\r", ["can't be blank"])
    sitting.press("Jo\r\x1b", ["Queue: 1 open"])
    sitting.press("rsJo\ry", ["All clear", "total 178.00"])
  })
}

test "confirmations outlast a restart, but not a change to their own charge" with scenarios {
  drinks: List<Charge> = [extra("E1", "21:00", 8), extra("E2", "21:05", 8)]
  at_the_hotel(in_108(Room { stays: [roy()], charges: drinks + [room_charge("R1", 79)] }), () => {
    for keys in ["rcA second drink\ryrcA discount\ry", ""] {
      sit(keys, ["All clear", "corrections 0.00, total 95.00"]).interrupt()
    }

    export(in_108(Room { stays: [roy()], charges: drinks + [room_charge("R1", 69)] }))
    sit("", ["records have changed: 1 answer", "Queue: 1 open", "wrong rate"]).interrupt()
  })
}

test "a confirmed charge or stay isn't paired with another room's" with scenarios {
  misposted = Room { charges: [room_charge("R1", 99)] }
  at_the_hotel(exports_of([("108", Room { stays: [roy()] }), ("305", misposted)]), () => {
    sitting = sit("", ["explanation 1 of 2"])
    sitting.press("jrcJo\ry", ["explanation 1 of 1", "never posted"])
    sitting.press("a", ["All clear", "total 198.00"])
    sitting.press("uukrcJo\ry", ["Room 305", "No explanation fits"])
    sitting.press("rvJo\ry", ["All clear", "total 0.00"])
  })
}
