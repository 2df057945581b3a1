// The exception to rule 1: extras that a corrected stay leaves beside a leftover room charge.
import ./answers
import ./mismatches
import ./records { Amount, Money, Room }
import ./testing/fixtures { bill, di, levy, prices }
import ./testing/missing_guest { without_bo }
import ./testing/offering { after, offers }

test "a tax that a no-show leaves behind is settled with its room charge" {
  day = without_bo(false, Room { charges: bill(1, 129) + bill(2, 99) })
  left = after(day, offers(day)[0])
  [mismatch] = mismatches.find(left) else panic("only the room charge is stray")
  (action, total) = each<(answers.Action, Money)>((:void, 0), (:confirm, 108.90))
  :allowed(shown) = answers.judge(left, answers.Answer { mismatch, action, line: "Jo said" })
    else panic("it was refused")
  expect mismatches.find(after(left, shown)) == [] and after(left, shown).total() == total
}

test "a no-show is offered though the two bills that it leaves have equal extras" {
  others = bill(2, 99) + [levy("L2")] + bill(3, each<Amount>(99, 79)) + [levy("L3")]
  id = each(1, 4)
  his = bill(id, 129) + [levy("L{id}")]
  day = without_bo(false, Room { stays: [di()], charges: his + others })
  best = offers(day)[0]
  expect best.proposal.cause is :no_show(_)
  expect prices(after(day, best).room("108").charges) == prices(others)
}
