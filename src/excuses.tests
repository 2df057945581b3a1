import server/scenarios
import ./answers
import ./records { Amount, Money }
import ./testing/fixtures { at, bill, bo, di, empty, levy, prices, room_charge, tax, today }
import ./testing/missing_guest { without_bo }
import ./testing/offering { after, best_offer, offers }
import ./testing/sittings { at_the_hotel, handover_notes, in_108, sit }

test "a tax that a no-show leaves behind is settled with its room charge" {
  day = without_bo(false, Room { charges: bill(1, 129) + bill(2, 99) })
  left = after(day, offers(day)[0])
  [mismatch] = mismatches.find(left) else panic("only the room charge is stray")
  (action, total) = each<(answers.Action, Money)>((:void, 0), (:confirm, 108.90))
  :allowed(shown) = answers.judge(left, answers.Answer { mismatch, action, line: "Jo said" })
    else panic("it was refused")
  expect mismatches.find(after(left, shown)) == [] and after(left, shown).total() == total
}

test "a no-show is offered though the two bills that it leaves have equal extras" {
  others = bill(2, 99) + [levy("L2")] + bill(3, each<Amount>(99, 79)) + [levy("L3")]
  id = each(1, 4)
  his = bill(id, 129) + [levy("L{id}")]
  day = without_bo(false, Room { stays: [di()], charges: his + others })
  best = offers(day)[0]
  expect best.proposal.cause is :no_show(_)
  expect prices(after(day, best).room("108").charges) == prices(others)
}

test "an excused extra is listed again once its leftover room charge has gone" {
  day = without_bo(false, Room { charges: bill(1, 129) + bill(2) })
  var room = copy after(day, best_offer(day)).room("108")
  expect mismatches.problems(room, day.hours) == [:stray(room_charge("R2", 99))]
  room.charges.retain(charge => charge.id != "R2")
  expect mismatches.problems(room, day.hours) == [:stray(tax("T2"))]
}

test "an extra that was already stray or a duplicate isn't excused from that" {
  (time, listed) =
    each(("09:00", Problem.stray(levy("L3", "09:00"))), ("23:30", :repeated(levy("L3", "23:30"))))
  charges = [room_charge("R2", 99, time), levy("L2", time), levy("L3", time), room_charge("R1")]
  room = Room { stays: [bo()], charges }
  expect mismatches.problems(room, today()).has(listed)

  given = once_made([:change_departure(bo(), at("08 10:00"))], room, today())
  expect mismatches.problems(Room { ..room, excuses: given }, today()).has(listed)
}

test "a tax that a no-show leaves behind stays unlisted after a restart, and in the handover"
    with scenarios {
  room = Room { stays: [bo()], reports: [empty("22:00")], charges: bill(1, 129) + bill(2) }
  at_the_hotel(in_108(room), () => {
    sit("a", ["Saved: No-show: Bo never came to 108"]).quit()
    stray = "No stay accounts for room charge 99.00 (R2)"
    resumed = sit("", ["Queue: 1 open", "total 108.90", stray])
    expect not resumed.screen().contains("Dropped")
    resumed.press("cb", ["Saved: Billing to check 1 mismatch"])
    resumed.close()
    expect handover_notes().contains("\nBilling to check\n- 108: {stray}\n\n")
    expect not handover_notes().contains("9.90")
  })
}
