// A guest who was due to leave, and stayed another night.
import server/scenarios
import ../records { Room }
import ../testing/fixtures { ann, credit, day_of, extra, minibar, occupied, stay }
import ../testing/offering { expect_best }
import ../testing/sittings { at_the_hotel, in_108, sit }

test "a guest who stayed on is billed for the night" {
  ito = stay("Ito", :night, "05 15:00", "11:00")
  room = Room { stays: [ito], reports: [occupied("21:00")], charges: [extra("C1", "20:00")] }
  expect_best(day_of([("214", room)]), :stayed_on(ito.booking), clears: 2, change: 129)
}

test "a credit after checkout doesn't show that the guest stayed on" with scenarios {
  (given, total) =
    each((minibar("K1", "14:00", -8), "total -8.00"), (credit("K1", 30, "14:00"), "total -30.00"))
  at_the_hotel(in_108(Room { stays: [ann()], charges: [given] }), () => {
    sit("", ["Queue: 1 open", "No explanation fits"]).interrupt()
    sit("rcJo\ry", ["All clear", total]).interrupt()
  })
}

test "a guest who was seen to stay on accounts for a credit too" with scenarios {
  room = Room {
    stays: [ann()],
    reports: [occupied("21:00")],
    charges: [minibar("K1", "14:00", -8)],
  }

  at_the_hotel(in_108(room), () => {
    sit("", ["Ann stayed on in 108", "Clears 2 mismatches"]).interrupt()
    sit("a", ["All clear", "total 91.00"]).interrupt()
  })
}
