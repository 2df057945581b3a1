// Entering each kind of answer, from its menu to the handover.
import server/scenarios
import ./exports { Exports }
import ./records { Charge, Room, Stay }
import ./testing/fixtures {
  ann, at, bill, credit, empty, extra, minibar, occupied, room_charge, roy, stay,
}
import ./testing/sittings {
  Sitting, at_the_hotel, export, handover_notes, in_108, listed_rows, sit,
}

// The keys that an answer's menu lists.
fn menu(sitting: Sitting) -> Text {
  sitting.press("r", ["An answer for"])
  ["d", "w", "v", "s", "c"].filter(key => sitting.screen().contains("│ {key} ")).join("")
}

test "the menu has the answers that fit, and a departure is for the stay that's chosen"
    with scenarios {
  room = Room {
    stays: [stay("Di", :day, "08:30", "23:00", 79), roy()],
    reports: [empty("23:30")],
    charges: [room_charge("R1", 79), room_charge("R2", 99)],
  }

  at_the_hotel(in_108(room), () => {
    sitting = sit("", ["booked twice"])
    expect menu(sitting) == "d"
    sitting.press("dj\r15:00\r", ["must be after the arrival, 2027-01-07 19:45"])
    sitting.press("\x1brd\r15:00\rJo\ry", ["Queue: 1 open", "Departure of Di"])
    expect menu(sitting) == "ds"
    sitting.press("s\r", ["can't be blank"])
    sitting.press("Jo\r\x1b", ["Queue: 1 open"])
    sitting.press("rsJo\ry", ["All clear", "total 178.00"])
  })
}

const clear_field = "\x15"

test "a late checkout is mended until it fits, and undoing it brings back its check"
    with scenarios {
  reports = [occupied("11:15"), empty("15:00")]
  at_the_hotel(
    in_108(Room { stays: [ann()], reports, charges: [extra("E1", "12:30", 18)] }),
    () => {
      sitting = sit("ch", ["Housekeeping will check"])
      sitting.press("rd10:10\rDesk agreed a late checkout\r", ["This mismatch would remain"])
      sitting.press("{clear_field}17:00\r\r", [`create "found empty": Empty at 15:00`])
      sitting.press("{clear_field}25:00\r", ["Departure must be like", "25:00", "Desk agreed"])
      sitting.press("{clear_field}13:00\r\r", ["Clears 2 mismatches", "18.00, a change of 0.00"])
      sitting.press("y", ["All clear", "total 18.00"])
      sitting.press("u", ["? 108  not booked", "? 108  stray charge", "Housekeeping will check"])
      sitting.press("rd13:00\rDesk agreed a late checkout\ry", [])
      sitting.quit()

      sit().close()
      expect handover_notes().contains("Desk agreed a late checkout")
      expect not handover_notes().contains("to check")
      expect listed_rows() is [row]
        and row.starts_with("108,Set the departure of Ann (B-Ann) from 108 to 13:00,0.00,")
    },
  )
}

test "a later departure posts the night, whose tax is left to billing" with scenarios {
  at_the_hotel(in_108(Room { stays: [ann()], reports: [occupied("21:00")] }), () => {
    sit("rd2027-01-09 10:00\rJo\ry", ["All clear", "corrections +99.00"]).interrupt()
    sit().close()
    expect handover_notes().contains("Billing must work out the tax")
  })
}

test "an earlier departure voids the night and its tax" with scenarios {
  booked_on = Stay { ..ann(), until: at("08 10:00") }
  at_the_hotel(
    in_108(Room { stays: [booked_on], reports: [empty("15:00")], charges: bill(1) }),
    () => {
      sit("rd09:00\rJo\ry", ["All clear", "corrections -108.90, total 0.00"]).interrupt()
    },
  )
}

fn walk_in_at(rate: Str) -> Text { "rwCy\rnight\r20:00\r07:00\r{rate}\rJo\r" }

test "a walk-in is booked and billed, until the exports have it" with scenarios {
  room = Room { reports: [occupied("21:00")], charges: [extra("E1", "22:30", 18)] }
  at_the_hotel(in_108(room), () => {
    sit("{walk_in_at("129.00")}y", ["All clear", "total 147.00"]).interrupt()
    is_keyed_in = each(false, true)
    if is_keyed_in {
      stays = [stay("Cy", :night, "20:00", "08 07:00")]
      export(in_108(Room { ..room, stays, charges: room.charges + [room_charge("R1")] }))
      sit("", ["records have changed: 1 answer", "All clear", "0.00, total 147.00"]).interrupt()
    }

    sit().close()
    expect handover_notes().contains("Answered, but dropped") == is_keyed_in
    if is_keyed_in { return }
    [booked, billed] = listed_rows() else panic("there should be two rows")
    expect booked.starts_with(`108,"Book Cy (W108-20270107-2000) into 108, night, `)
      and booked.contains(`from 2027-01-07 20:00 to 2027-01-08 07:00, at 129.00",0.00,`)
    expect billed.starts_with(
      "108,Post room charge 129.00 to 108 for Cy (W108-20270107-2000),129.00,"
    )
  })
}

test "a walk-in's kind and rate are asked for again until they're valid" with scenarios {
  at_the_hotel(in_108(Room { reports: [occupied("21:00")] }), () => {
    sitting = sit("rwCy\rweek\r", ["Kind must be night, day or crew."])
    sitting.press("{clear_field}night\r20:00\r07:00\r-1\r", ["Rate can't be negative."])
    sitting.press("{clear_field}1.005\r", ["Rate must be like 129.50."])
    sitting.press("{clear_field}99\rJo\ry", ["Saved: Answer in 108", "All clear", "total 99.00"])
  })
}

test "a walk-in that billing has charged has to be at that rate" with scenarios {
  charges = [extra("E1", "22:30", 18)] + bill(1, 129)
  at_the_hotel(in_108(Room { reports: [occupied("21:00")], charges }), () => {
    sitting = sit(walk_in_at("99"), [`create "wrong rate": Cy is billed 129.00, not 99.00`])
    sitting.press("\t\t\t\t{clear_field}129\r\r", ["Clears 4 mismatches", "(total unchanged)"])
    sitting.press("y", ["All clear", "corrections 0.00, total 159.90"])
  })
}

// Ann's room has a minibar charge and a night's bill from after she left, and these charges too.
fn after_ann_left(more: [Charge] = []) -> Exports {
  charges = [minibar("E1", "12:30", 8)] + bill(1) + more
  in_108(Room { stays: [ann()], reports: [empty("15:00")], charges })
}

test "a void and a confirmation close the day with no check" with scenarios {
  at_the_hotel(after_ann_left(), () => {
    sit("jrvShe had left\ryrcFound at noon\ry").close()
    expect handover_notes().contains("total 8.00") and listed_rows().size == 2
    expect handover_notes().ends_with("""
      Answers
      - 108: No stay accounts for room charge 99.00 (R1)
          Charge voided
          She had left
      - 108: No stay accounts for minibar 8.00 (E1)
          Confirmed as billed
          Found at noon

      """)
  })
}

test "a void is refused if its tax is confirmed, or billing has given a credit" with scenarios {
  at_the_hotel(after_ann_left([credit("K1", 30, "02:20")]), () => {
    sit("jrvJo\r", ["Refused. Billing may have adjusted"]).interrupt()
    export(after_ann_left())
    sit("jjrcJo\ryjrvJo\r", ["Refused. It would change what you confirmed", "(T1)."]).interrupt()
  })
}
