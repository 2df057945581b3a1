// What the screen says of each decision, as it's saved and undone.
import server/scenarios { read_file }
import ./records { Room }
import ./testing/fixtures { bo }
import ./testing/sittings { at_the_hotel, in_108, sit }

test "a note and a check are named as they're saved and undone, and a blank note isn't saved"
    with scenarios {
  at_the_hotel(in_108(Room { stays: [bo()] }), () => {
    sitting = sit("n  ", ["A note for the morning shift"])
    sitting.press("\rux", ["Close the day with this handover?"])
    expect read_file("hotel/2027-01-07-audit.json") is none
    sitting.press("\x1b", ["Queue: 1 open"])
    expect not ["Saved", "Undone", "undo"].any(text => sitting.screen().contains(text))

    sitting.press("nask Jo\r", ["Saved: Note, ask Jo", "u undo"])
    sitting.press("cd", [
      "Saved: Desk to check 1 mismatch",
      "Nothing is left open. Press x to close the day.",
    ])
    sitting.press("u", ["Undone: Desk to check 1 mismatch", "Queue: 1 open"])
    sitting.press("u", ["Undone: Note, ask Jo"])
  })
}
