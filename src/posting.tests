import server/scenarios
import ./testing/fixtures { bo, stay }
import ./testing/sittings { at_the_hotel, in_108, instructions, sit }

test "a charge that's timed after the day still counts in it, and is listed with no time"
    with scenarios {
  // Eve's charge waits until Bo, whose night is free, has surely left.
  at_the_hotel(in_108(Room { stays: [bo(), stay("Eve", :day, "21:00", "01:00", 79)] }), () => {
    sitting = sit("jrcOn the house\ry", ["Room charge never posted in 108", "to 108 for Eve"])
    sitting.press("a ", ["Jan 8 12:01 Billing room charge 79.00", "total 79.00"])
    sitting.quit()

    sit("cd", ["total 79.00"]).close()
    expect instructions() == ["Post room charge 79.00 to 108 for Eve (B-Eve)"]
  })
}
