// Starting, stopping and closing a night, with the real main on a simulated machine.
import server/scenarios { becomes_true, read_file, run_command, start_command, write_file }
import ./exports { Exports }
import ./records { Room }
import ./testing/fixtures { bo, room_charge, roy, sample }
import ./testing/sittings {
  Sitting, at_the_hotel, exports_of, handover_notes, in_108, listed_rows, sit, tonight,
}

fn refusal(arguments: Str = tonight) -> Text {
  result = run_command(arguments)
  expect result.exit_code == 1
  result.stderr
}

test "it says what keeps it from starting" with scenarios {
  at_the_hotel(sample(), () => {
    expect refusal().contains("can't use the terminal")
    expect run_command("{tonight} --cutoff 23:00").stderr.contains("must be before noon")
    expect refusal("motel 2027-01-07").contains("no such file or folder")
    write_file("hotel/charges.csv", sample().charges.replace("21.00", "21,00"))
    expect refusal().starts_with("night-audit: charges.csv, line 2: ")
    write_file("hotel/2027-01-07-audit.json", "shopping list")
    expect refusal().contains("is damaged")
    expect read_file("hotel/2027-01-07-audit.json") == "shopping list"
  })
}

test "keys that are typed before the first screen aren't lost" with scenarios {
  at_the_hotel(sample(), () => {
    early = Sitting { program: start_command(tonight, has_terminal: true) }
    early.press("aanask Jo\r", ["Queue: 9 open", "Saved: Note, ask Jo"])
  })
}

test "a second auditor is kept out until the first has stopped" with scenarios {
  at_the_hotel(sample(), () => {
    first = sit("a", ["Queue: 10 open"])
    expect refusal() == "night-audit: another audit is using that folder\n"
    first.interrupt()
    sit("", ["Queue: 10 open"]).quit()
  })
}

test "an audit carries on after a power cut" with scenarios {
  at_the_hotel(sample(), () => {
    _ = sit("aa", ["Queue: 9 open"])
    scenarios.power_loss()
    sit("", ["Queue: 9 open"]).quit()
  })
}

test "it warns of charges that the cutoff leaves out" with scenarios {
  at_the_hotel(sample(), () => {
    sit("", ["outside this day: 12 reports or charges"], "--cutoff 01:00").quit()
  })
}

test "a charge that's left out by its hotel day isn't said to be timed elsewhere" with scenarios {
  charges = "charge,room,time,item,amount,hotel_day\nR1,108,2027-01-07 03:40,room,99,2027-01-06"
  at_the_hotel(Exports { ..exports_of([]), charges }, () => {
    warning = "Left out, as outside this day: 1 report or charge"
    sit("", [warning]).close()
    expect handover_notes().contains(warning)
  })
}

test "a night carries on at its own cutoff, unless it's given another" with scenarios {
  late = [room_charge("R1", 99, "08 03:30"), room_charge("R2", 99, "08 03:31")]
  at_the_hotel(in_108(Room { stays: [roy()], charges: late }), () => {
    sit("a", options: "--cutoff 04:00").quit()
    resumed = sit("", ["Queue: 0 open", "total 99.00"])
    shown = resumed.screen()
    expect not shown.contains("Dropped") and not shown.contains("Left out")
    resumed.quit()

    notices = ["outside this day: 2 reports or charges", "have changed: 1 accepted explanation"]
    sit("", notices, "--cutoff 03:00").quit()
    expect sit().screen() == shown
  })
}

test "whatever a run does, the next has the cutoff of the last that saved anything" with scenarios {
  (first, second) = (each("00:00", "11:59"), each("", "03:00", "05:30"))
  keys = each("", "a", "cb", "nask Jo\r", "u", "xy")
  at_the_hotel(in_108(Room { stays: [roy()] }), () => {
    sit("ch", options: "--cutoff {first}").quit()
    sitting = sit(options: if second.is_empty() { "" } else { "--cutoff {second}" })
    sitting.press("{keys}q", ["2027-01-07 is "])
    expect sitting.program.wait_for_exit(1s) == 0

    kept = if keys.is_empty() or second.is_empty() { first } else { second }
    sit("ch", options: "--reopen").close()
    expect handover_notes().starts_with("Night audit, 2027-01-07 {kept}")
  })
}

test "a night that was saved without its cutoff opens at 03:00, unless it's given one"
    with scenarios {
  (options, cutoff) = each(("", "03:00"), ("--cutoff 04:00", "04:00"))
  at_the_hotel(in_108(Room { stays: [roy()] }), () => {
    write_file("hotel/2027-01-07-audit.json", `{"decisions":[{"note":"ask Jo"}],"is_closed":false}`)
    sit("a", [], options).close()
    expect handover_notes().starts_with("Night audit, 2027-01-07 {cutoff}")
    expect handover_notes().contains("- ask Jo")
  })
}

test "a night that agrees closes with just its totals, and says where both documents are"
    with scenarios {
  at_the_hotel(in_108(Room { stays: [bo()], charges: [room_charge("R1")] }), () => {
    sitting = sit("", ["The desk, housekeeping and billing agree."])
    sitting.close()
    totals = "Posted 129.00, corrections 0.00, total 129.00"
    sitting.press("", [
      "2027-01-07 is closed. {totals}",
      "Correction list: hotel/2027-01-07-corrections.csv",
      "Handover notes: hotel/2027-01-07-handover.txt",
    ])
    expect read_file("hotel/2027-01-07-corrections.csv") == "room,correction,change,explanation\n"
    expect handover_notes() == "Night audit, 2027-01-07 03:00 to 2027-01-08 03:00\n{totals}\n"
  })
}

test "a day whose handover can't be written stays open, and closes once it can" with scenarios {
  at_the_hotel(in_108(Room { stays: [bo()] }), () => {
    in_the_way = "hotel/2027-01-07-handover.txt"
    scenarios.main_host().edit_disk(disk => disk.folders[in_the_way] = true)
    sit("axy", ["Not closed, so try again"]).quit()

    scenarios.main_host().edit_disk(disk => _ = disk.folders.swap_remove(in_the_way))
    sit("", ["All clear"]).close()
    expect handover_notes().contains("total 129.00") and listed_rows().size == 1
  })
}

test "a closed day stays closed until it's reopened" with scenarios {
  at_the_hotel(sample(), () => {
    sit("aaaaaach").close()
    expect refusal().contains("that day is closed")
    sit("u", options: "--reopen").quit()
  })
}

test "whatever fails, the exports are untouched, and a closed day has its documents"
    with scenarios {
  at_the_hotel(sample(), () => {
    sit("aaaaaa").quit()
    simulate(() => {
      program = start_command(tonight, has_terminal: true)
      program.type_text("chxy\x03")
      _ = program.wait_for_exit(1m)
    })

    scenarios.power_loss()
    expect read_file("hotel/bookings.csv") == sample().bookings
    expect read_file("hotel/housekeeping.csv") == sample().housekeeping
    expect read_file("hotel/charges.csv") == sample().charges
    saved = read_file("hotel/2027-01-07-audit.json") else panic("the decisions are gone")
    progress = json.decode_saved<folder.Progress>(saved)
    expect progress.decisions.count(decision => decision is :accept(_)) == 6
    if progress.is_closed {
      expect read_file("hotel/2027-01-07-corrections.csv") is some(list) and list.lines().size == 11
      expect read_file("hotel/2027-01-07-handover.txt") is some(notes) and notes.contains("- 440")
    }
  })
}
