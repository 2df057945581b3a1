// Whose a credited tax is.
import server/scenarios
import ./billing { Matching }
import ./mismatches { Problem }
import ./records { Amount, Charge, Room }
import ./testing/fixtures {
  bill, credit, credited_bill, cy, day_of, di, extra, ito, prices, problems_of, room_charge, roy,
  stay, tax, today,
}
import ./testing/missing_guest { true_endings, without_bo }
import ./testing/offering { after, offers }
import ./testing/sittings { at_the_hotel, in_108, sit }

test "a credit goes with a stay only beside its settling credit, and if a tax of its covers it" {
  settled = bill(1, 129) + [credit("K1", 30, "02:20")]
  (given, goes_with_it) = each(
    (tax("K2", -3, "02:19"), true),
    (tax("K2", -12.89, "02:21"), true),
    (tax("K2", -3, "08 02:21:01"), false),
    (tax("K2", -12.91, "02:20"), false),
    (tax("K2", 3, "02:20"), false),
    (extra("K2", "02:20", -3), false),
    (credit("K2", 3, "02:20"), false),
  )
  expected: List<Problem> = if goes_with_it { [] } else { [:stray(given)] }
  expect problems_of([ito()], settled + [given]) == expected
}

test "three stays that are credited a minute apart each have their own tax credit" {
  stays = [ito(), stay("Air A", :crew, "15:30", "19:00", 99), roy()]
  var charges = List<Charge>()
  for id in 0..3 {
    charges += [room_charge("R{id}", 119, "02:0{id}"), tax("T{id}", 11.90, "02:0{id}")]
    charges += [credit("K{id}", 20, "02:1{id}"), tax("J{id}", -2, "02:1{id}")]
  }

  room = Room { stays, charges }
  share = Matching(room, today()).folio(stays[each(0..3)]).share
  expect prices(share) == [("tax", -2), ("tax", 11.90)]
}

test "a tax that's credited with its room charge isn't stray" with scenarios {
  (time, shown) = each(("02:20", "All clear"), ("02:22", "No stay accounts for tax -3.00"))
  charges = bill(1, 129) + [credit("K1", 30, "02:20"), tax("K2", -3, time)]
  at_the_hotel(in_108(Room { stays: [di()], charges }), () => {
    sit("", [shown, "total 108.90"]).interrupt()
  })
}

test "a guest who has gone takes his own tax credit, and leaves another's" {
  his = credited_bill(1, 129, each<Amount>(0, 20, 30))
  hers = credited_bill(2, 79, each<Amount>(0, 20, 30), each("02:00", "09:00"))
  room = Room { stays: [di(79)], charges: each(his + hers, hers + his) }

  has_moved = each(false, true)
  [ending] = true_endings(without_bo(has_moved, room), has_moved) else panic("there's one way")
  expect mismatches.find(ending) == [] and prices(ending.room("108").charges) == prices(hers)
  expect prices(ending.room("210").charges) == prices(if has_moved { his } else { [] })
}

test "a misposted bill doesn't take a stay's tax credit that's beside it" {
  (hers, misposted) = (credited_bill(1, 99, 30), bill(2, 159, "02:20"))
  day = day_of([
    ("108", Room { stays: [di()], charges: hers + misposted }),
    ("305", Room { stays: [cy(159)] }),
  ])
  expect after(day, offers(day)[0]).room("108").charges == hers
}

test "a no-show needs a check if one tax credit may be either guest's" {
  charges = credited_bill(1, 129, 30) + credited_bill(2, 99, 30).first_items(3)
  expect not offers(without_bo(false, Room { stays: [di()], charges }))
    .any(each => each.proposal.cause is :no_show(_))
}
