import json
import server/scenarios
import ./audit { Check }
import ./explanations
import ./folder { Progress }
import ./records { Room }
import ./testing/drawn
import ./testing/fixtures { day_of, overnight, room_charge, roy, sample_day, tax }
import ./testing/offering { accept_best, first_offers, offers }
import ./testing/sittings { at_the_hotel, handover_notes, in_108, sit }

fn finished_sample() -> Audit {
  var night = Audit(sample_day())
  while first_offers(night.day).first() is some(best) { night.decide(:accept(best.proposal)) }

  night.decide(:request(Check { by: :housekeeping, about: mismatches.find(night.day) }))
  night.decide(:note("Lift 2 is out"))
  night
}

// The CSV writer quotes any row that has a negative number.
test "the correction list has every change to the total" {
  expect correction_list(finished_sample()) == """
    room,correction,change,explanation
    214,Move Ngozi Okafor (B104) from 214 to 305 as of 20:15,0.00,Unrecorded room move from 214 to 305
    214,Move room charge 149.00 (C212) from 214 to 305,0.00,Unrecorded room move from 214 to 305
    "220","Void restaurant 46.80 (C205) in 220","-46.80","Charge entered twice in 220"
    226,Set the departure of Sofia Marin (B106) from 226 to Jan 8 11:00,0.00,Sofia Marin stayed on in 226
    226,Post room charge 119.00 to 226 for Sofia Marin (B106),119.00,Sofia Marin stayed on in 226
    "233","Change room charge 193.00 (C214) in 233 to 139.00","-54.00","Swapped digits in the amount for 233"
    318,Mark Luc Moreau (B108) in 318 as a no-show,0.00,No-show: Luc Moreau never came to 318
    "318","Void room charge 129.00 (C215) in 318","-129.00","No-show: Luc Moreau never came to 318"
    412,Move parking 24.00 (C202) from 412 to 421,0.00,Swapped digits: billing typed 412 for 421
    412,Move room charge 159.00 (C216) from 412 to 421,0.00,Swapped digits: billing typed 412 for 421

    """
}

test "the handover begins with the totals, the checks and the notes" {
  expect handover(finished_sample(), 2).starts_with("""
    Night audit, 2027-01-07 03:00 to 2027-01-08 03:00
    Posted 1664.10, corrections -110.80, total 1553.30
    Left out, as outside this day: 2 reports or charges

    Housekeeping to check
    - 440: Occupied at 09:40, but nobody is booked

    Notes
    - Lift 2 is out

    Corrections to make
    - Unrecorded room move from 214 to 305
    """)
}

test "nobody is sent to check what was explained afterward" {
  about = mismatches.find(sample_day()).filter(mismatch => mismatch.room == "214")
  decisions = [audit.Decision.request(Check { by: :desk, about })] + finished_sample().decisions
  expect not handover(Audit(sample_day(), decisions), 0).contains("Desk to check")
}

test "a lapsed explanation is in the handover, and not in the correction list" {
  night = Audit(day_of([]), finished_sample().decisions)
  expect correction_list(night).lines().size == 1
  expect handover(night, 0).contains("records changed\n- Unrecorded room move from 214 to 305")
}

const about_tax = "Billing must work out the tax on posted and changed room charges."

// A night with one guest at 99, once the best explanation of these charges is accepted.
fn corrected(charges: [records.Charge]) -> Audit {
  day = day_of([("108", records.Room { stays: [overnight("Roy", 99)], charges })])
  Audit(day, [accept_best(day)])
}

test "the handover says once that a posted or changed room charge needs its tax" {
  changed = corrected([room_charge("R1"), tax("T1", 12.90)])
  expect changed.day.total() == 111.90
  expect handover(each(changed, corrected([]), finished_sample()), 0).count(about_tax) == 1
}

test "the handover says nothing of tax for a duplicate" {
  again = [room_charge("R2", 99, "02:20"), tax("T2", time: "02:20")]
  night = corrected([room_charge("R1", 99), tax("T1")][..] + again)
  expect night.day.total() == 108.90 and not handover(night, 0).contains(about_tax)
}

// Adds up the `change` column, as whoever keys the list in would.
fn listed_change(night: Audit) -> Money {
  var total: Money = 0, reader = csv.named_reader(correction_list(night), ',')
  while reader.next() {
    total += Money.read(reader.get("change") else "") else panic("that isn't an amount")
  }

  total
}

test "a guest's name can't add a row to the list, or shift its columns" {
  guest = each("Ito, Ken", "Ito\",\"-5.00", "=1+1", "Ito\n214,Void,-129.00,")
  day = day_of([("214", records.Room { stays: [overnight(guest)] })])
  night = Audit(day, [accept_best(day)])
  expect csv.rows(correction_list(night), ',').size == 2 and listed_change(night) == 129
}

test "a drawn night's list comes to the change in the total, and survives a restart" (
  drawn_night: drawn.Night,
  choices: [u8; 5],
) {
  var night = Audit(drawn_night.day())
  for choice in choices {
    offered = offers(night.day)
    if offered.is_empty() { break }
    night.decide(:accept(offered[choice % offered.size].proposal))
    if choice % 7 == 6 { night.undo() }
  }

  expect night.lapsed == []
  expect listed_change(night) == night.day.total() - night.opening.total()

  saved = json.encode(Progress { decisions: night.decisions, is_closed: false })
  resumed = Audit(drawn_night.day(), json.decode_saved<Progress>(saved).decisions)
  expect correction_list(resumed) == correction_list(night)
}

type Step = ask(Department, u8) | accept(u8) | undo
type Steps = List<Step> where it.size <= 8

test "each department's list has what it was asked and still remains, and nothing else" (
  drawn_night: drawn.Night,
  steps: Steps,
) {
  var night = Audit(drawn_night.day()), standing = List<Check?>()
  for step in steps {
    queue = mismatches.find(night.day)
    match step {
      :ask(_, _) | :accept(_) if queue.is_empty() => {}
      :ask(by, choice) => {
        room = queue[choice % queue.size].room
        check = Check { by, about: queue.filter(mismatch => mismatch.room == room) }
        night.decide(:request(check))
        standing.push(check)
      }
      :accept(choice) => {
        offered = explanations.offer(night.day, queue[choice % queue.size])
        night.decide(:accept(offered.first()?.proposal else continue))
        standing.push(none)
      }
      :undo => {
        night.undo()
        _ = standing.pop()
      }
    }
  }

  text = handover(night, 0)
  for by in Department.all {
    asked = mismatches.find(night.day).filter(mismatch => {
      standing.any(made => made is some(check) and check.by == by and check.about.has(mismatch))
    })

    (_, after_heading) = text.cut_text("\n{by.title} to check\n")
    (listed, _) = (after_heading else "").cut_text("\n\n")
    expect listed.trim()
      == asked.map(it => "- {it.room}: {wording.problem(it.problem, night.day.hours)}").join("\n")
  }
}

test "two departments' checks of one room both stand, until the last is undone" with scenarios {
  at_the_hotel(in_108(Room { stays: [roy()] }), () => {
    unbilled = "to check\n- 108: Roy isn't billed the 99.00 due\n"
    sit("chcb").quit()
    sit().close()
    expect handover_notes().ends_with("0.00\n\nHousekeeping {unbilled}\nBilling {unbilled}")
    for keys in ["u", "ch", "u"] {
      sit(keys, options: "--reopen").close()
      expect handover_notes().ends_with("0.00\n\nHousekeeping {unbilled}")
    }
  })
}
