// The correction list and the handover notes.
import csv
import ./audit { Audit, Department }
import ./clock
import ./mismatches
import ./wording

// One row for each correction, in the order that they have to be made.
pub fn correction_list(night: Audit) -> Text {
  var writer = csv.Writer.for_people(',', line_ending: :lf)
  writer.write_row(["room", "correction", "change", "explanation"])
  for explanation in night.accepted {
    fix = explanation.proposal.fix
    for correction in fix.corrections {
      instruction = wording.correction(correction, fix, night.day.hours)
      writer.write_row([
        fix.from,
        instruction,
        "{correction.change()}",
        wording.title(explanation.proposal),
      ])
    }
  }

  writer.take_text()
}

pub fn totals(night: Audit) -> Text {
  (opening, closing) = (night.opening.total(), night.day.total())
  "Posted {opening}, corrections {wording.signed(closing - opening)}, total {closing}"
}

pub fn left_out_warning(left_out: Int) -> Text {
  "Left out, as timed outside this day: {left_out.with_noun("report or charge", "reports or charges")}"
}

// What the morning shift has to do comes first.
pub fn handover(night: Audit, left_out: Int) -> Text {
  hours = night.day.hours
  var text =
    "Night audit, {clock.in_full(hours.start)} to {clock.in_full(hours.end())}\n{totals(night)}\n"
  if left_out > 0 { text.add("{left_out_warning(left_out)}\n") }

  remaining = mismatches.find(night.day)
  for department in Department.all {
    theirs = remaining.filter(mismatch => night.checks.get(mismatch) == department)
    lines = theirs.map(mismatch => "- {mismatch.room}: {wording.problem(mismatch.problem, hours)}")
    text.add(section("{department.title} to check", lines))
  }

  text.add(section("Notes", night.notes.map(note => "- {note}")))
  text.add(section("Corrections to make", night.accepted.flat_map(explanation => {
    fix = explanation.proposal.fix
    ["- {wording.title(explanation.proposal)}"]
      + fix.corrections.map(correction => "    {wording.correction(correction, fix, hours)}")
  })))

  lapsed = night.lapsed.map(proposal => "- {wording.title(proposal)}")
  text + section("Accepted, but dropped when the records changed", lapsed)
}

fn section(heading: Str, lines: [Text]) -> Text {
  if lines.is_empty() { "" } else { "\n{heading}\n{lines.join("\n")}\n" }
}
