// The correction list and the handover notes.
import csv
import ./answers { Answer }
import ./audit { Audit, Department }
import ./clock { Hours }
import ./corrections { Correction }
import ./mismatches
import ./proposals { Proposal }
import ./records { Money }
import ./wording

const columns: List<Text> = ["room", "correction", "change", "explanation"]

// The amount that somebody would read in a row's `change` column.
spec fn cents_in(row: [Text]) -> Int? {
  [_, _, change, _] = row else return none
  Money.read(change)?.units
}

// One row for each correction, in the order that they have to be made.
pub fn correction_rows(night: Audit) -> List<List<Text>> {
  // The correction list accounts for every cent between the opening and the closing total.
  claim every row in result { cents_in(row) is not none }
  claim result.sum(row => cents_in(row) else 0) == night.day.cents() - night.opening.cents()
  claim result.size == night.accepted.sum(each => each.proposal.fix.corrections.size)

  var rows = List<List<Text>>()
  for done, explanation in night.accepted {
    invariant rows.sum(row => cents_in(row) else 0)
      == night.accepted[..done].sum(each => each.proposal.fix.cents())

    rows += rows_for(explanation.proposal, night.day.hours)
  }

  rows
}

fn rows_for(proposal: Proposal, hours: Hours) -> List<List<Text>> {
  claim result.size == proposal.fix.corrections.size
  claim every index, row in result {
    cents_in(row) == proposal.fix.corrections[index].change().units
  }

  claim result.sum(row => cents_in(row) else 0) == proposal.fix.cents()

  proposal.fix.corrections.map(correction => row_for(correction, proposal, hours))
}

fn row_for(correction: Correction, proposal: Proposal, hours: Hours) -> List<Text> {
  claim cents_in(result) == correction.change().units

  instruction = wording.correction(correction, proposal.fix, hours)
  [proposal.fix.from, instruction, correction.change().text(), wording.title(proposal)]
}

pub fn correction_list(night: Audit) -> Text {
  // Read as CSV, the text has just these rows, whatever is in a guest's name.
  claim csv.is_written_table(result, [columns] + correction_rows(night), ',', true)

  rows = [columns] + correction_rows(night)
  var writer = csv.Writer.for_people(',', line_ending: :lf)
  for done, row in rows {
    spec before = writer.pending_text()
    writer.write_row(row)
    proof csv.written_table_grows(writer.pending_text(), before, rows, done, writer)
  }

  writer.take_text()
}

pub fn totals(night: Audit) -> Text {
  (opening, closing) = (night.opening.total(), night.day.total())
  "Posted {opening}, corrections {wording.signed(closing - opening)}, total {closing}"
}

pub fn left_out_warning(left_out: Int) -> Text {
  "Left out, as outside this day: {left_out.with_noun("report or charge", "reports or charges")}"
}

// What the morning shift has to do comes first.
pub fn handover(night: Audit, left_out: Int) -> Text {
  hours = night.day.hours
  var text =
    "Night audit, {clock.in_full(hours.start)} to {clock.in_full(hours.end())}\n{totals(night)}\n"
  if left_out > 0 { text.add("{left_out_warning(left_out)}\n") }

  remaining = mismatches.find(night.day)
  for department in Department.all {
    theirs = remaining.filter(mismatch => night.has_asked(department, mismatch))
    lines = theirs.map(mismatch => "- {mismatch.room}: {wording.problem(mismatch.problem, hours)}")
    text.add(section("{department.title} to check", lines))
  }

  text.add(section("Notes", night.notes.map(note => "- {note}")))
  text.add(section("Corrections to make", night.accepted.flat_map(explanation => {
    fix = explanation.proposal.fix
    if fix.corrections.is_empty() { return List<Text>() }
    ["- {wording.title(explanation.proposal)}"]
      + fix.corrections.map(correction => "    {wording.correction(correction, fix, hours)}")
  })))

  made = night.accepted.flat_map(explanation => explanation.proposal.fix.corrections)
  if made.any(correction => correction is :post_charge(_, _) | :change_amount(_, _)) {
    text.add("\nBilling must work out the tax on posted and changed room charges.\n")
  }

  answered = night.accepted.filter_map(explanation => explanation.proposal.answer())
  text.add(section("Answers", answer_lines(answered, hours)))

  lapsed = night.lapsed.filter(proposal => proposal.answer() is none)
  titles = lapsed.map(proposal => "- {wording.title(proposal)}")
  text.add(section("Accepted, but dropped when the records changed", titles))

  dropped = night.lapsed.filter_map(proposal => proposal.answer())
  text + section("Answered, but dropped when the records changed", answer_lines(dropped, hours))
}

fn answer_lines(given: [Answer], hours: Hours) -> List<Text> {
  given.flat_map(answer => [
    "- {answer.mismatch.room}: {wording.problem(answer.mismatch.problem, hours)}",
    "    {wording.answer(answer)}",
    "    {answer.line}",
  ])
}

fn section(heading: Str, lines: [Text]) -> Text {
  if lines.is_empty() { "" } else { "\n{heading}\n{lines.join("\n")}\n" }
}
