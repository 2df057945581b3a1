// What the screen shows, and what each key does.
part answer_view

import extra/term_ui as ui
import extra/tui { Style }
import ./answers { Kind }
import ./app { App }
import ./audit { Department }
import ./documents
import ./explanations { Explanation }
import ./form { Form, fields }
import ./mismatches { Mismatch }
import ./records { Day }
import ./timeline
import ./wording

const bold = Style { bold: true }
const muted = Style { dim: true }
const heading = Style { color: :cyan }
const good = Style { color: :green }
const caution = Style { color: :yellow }
const alarm = Style { color: :red, bold: true }

const scroll_rows = 8

pub fn show(edit app: App) {
  // A key that was typed ahead mustn't change a closed day.
  if app.is_closed { return }

  header(app)
  ui.row(height: :fill, () => {
    ui.panel("Queue: {app.open_count()} open", width: :fixed(23), () => queue(edit app))
    ui.panel(detail_title(app), width: :fill, padding: (1, 0), () => detail(app))
  })

  ui.label(app.notice.text, style: if app.notice.is_warning { alarm } else { good })
  shortcuts(edit app)
  ui.key_help()

  match app.dialog {
    none => {}
    some(:check) => check_dialog(edit app)
    some(:answer(_)) => answer_dialog(edit app)
    some(:note) => note_dialog(edit app)
    some(:closing) => closing_dialog(edit app)
  }
}

fn header(app: App) {
  ui.row(() => {
    ui.label("Night audit {app.night.day.hours.date()}", style: bold)
    ui.label(documents.totals(app.night), align: :right, width: :fill)
  })

  if app.left_out > 0 {
    ui.label(documents.left_out_warning(app.left_out), style: caution)
  }

  lapsed_answers = app.night.lapsed.count(proposal => proposal.cause is :answered(_))
  dropped(app.night.lapsed.size - lapsed_answers, "accepted explanation", "accepted explanations")
  dropped(lapsed_answers, "answer", "answers")
}

fn dropped(count: Int, one: Str, several: Str) {
  if count == 0 { return }
  ui.label("Dropped, as the records have changed: {count.with_noun(one, several)}", style: caution)
}

fn shortcuts(edit app: App) {
  if ui.is_pressed(:char('j')) { app.select(app.selected + 1) }
  if ui.is_pressed(:char('k')) { app.select(app.selected - 1) }
  if app.offers.size > 0 and ui.is_pressed(:char('a'), help: "accept") { app.accept() }
  if app.offers.size > 1 and ui.is_pressed(:char('o'), help: "other") { app.show_another(1) }
  if ui.is_pressed(:right) { app.show_another(1) }
  if ui.is_pressed(:left) { app.show_another(-1) }
  if app.queue.size > 0 and ui.is_pressed(:char('c'), help: "check") { app.dialog = :check }
  if app.queue.size > 0 and ui.is_pressed(:char('r'), help: "answer it") { app.begin_answer() }
  if ui.is_pressed(:char('n'), help: "note") { app.dialog = :note }
  if app.night.decisions.size > 0 and ui.is_pressed(:char('u'), help: "undo") { app.undo() }
  if ui.is_pressed(:char(' '), help: "more") { ui.scroll_by(detail_name(app), scroll_rows) }
  if ui.is_pressed(:backspace) { ui.scroll_by(detail_name(app), -scroll_rows) }
  if ui.is_pressed(:char('x'), help: "close day") { app.dialog = :closing }
  if ui.is_pressed(:char('q'), help: "quit") { ui.quit() }
}

// A dot marks what the explanation on the screen would clear, and a question mark what's to be
// checked.
fn queue(edit app: App) {
  clears = app.explanation()?.clears else []
  row = ui.list("queue", app.queue.size, app.selected, index => {
    mismatch = app.queue[index]
    mark = if not app.is_open(mismatch) { "?" } else if clears.has(mismatch) { "•" } else { " " }
    ui.label("{mark} {mismatch.room.pad_end(4)} {wording.tag(mismatch.problem)}", style: Style {
      dim: not app.is_open(mismatch),
    })
  })

  app.select(row)
}

fn detail_title(app: App) -> Text {
  mismatch = app.mismatch() else return "All clear"
  if app.offers.is_empty() { return "Room {mismatch.room}" }
  "Room {mismatch.room}: explanation {app.shown + 1} of {app.offers.size}"
}

// Each name has its own scroll position, so a new explanation starts at its top.
fn detail_name(app: App) -> Text {
  "detail {app.night.decisions.size} {app.selected} {app.shown}"
}

fn detail(app: App) {
  if app.open_count() == 0 {
    ui.text("Nothing is left open. Press x to close the day.\n", style: bold)
  }

  mismatch =
    app.mismatch() else return ui.text("The desk, housekeeping and billing agree.", style: good)

  ui.scroll(detail_name(app), takes_focus: false, () => {
    for by in Department.all {
      if app.night.has_asked(by, mismatch) { ui.text("{by.title} will check this.", style: good) }
    }

    if app.explanation() is some(explanation) {
      explained(app, explanation)
    } else {
      unexplained(app, mismatch)
    }
  })
}

fn explained(app: App, explanation: Explanation) {
  day = app.night.day
  fix = explanation.proposal.fix
  ui.text(wording.title(explanation.proposal), style: bold)
  if app.offers.count(other => other.clears.size >= explanation.clears.size) > 1 {
    ui.text("Another clears as much or more. Press o to compare.", style: caution)
  }

  effects(explanation, day)
  room_records(day, fix.from)
  if fix.to != fix.from { room_records(day, fix.to) }
}

fn effects(explanation: Explanation, day: Day) {
  (fix, hours) = (explanation.proposal.fix, day.hours)
  section("Clears {explanation.clears.size.with_noun("mismatch", "mismatches")}")
  for mismatch in explanation.clears {
    item(mismatch.room, wording.problem(mismatch.problem, hours))
  }

  change = fix.change()
  section(
    if change == 0 {
      "Corrections (total unchanged)"
    } else {
      "Corrections (total {wording.signed(change)})"
    }
  )
  for correction in fix.corrections { item("-", wording.correction(correction, fix, hours)) }
}

fn unexplained(app: App, mismatch: Mismatch) {
  ui.text(wording.problem(mismatch.problem, app.night.day.hours), style: bold)
  if app.is_open(mismatch) {
    ui.text("No explanation fits. Press c to request a check.", style: caution)
    ui.text("Press r if you know the answer.", style: caution)
  }

  room_records(app.night.day, mismatch.room)
}

fn room_records(day: Day, number: Str) {
  section("Records of {number}")
  for event in timeline.of(day.room(number)) {
    item("{day.hours.show(event.at)} {event.source.title}".pad_end(18), event.text)
  }
}

fn check_dialog(edit app: App) {
  ui.dialog("check", "Who should check this room?", width: :fixed(56), () => {
    ui.text("The request goes in the handover notes.")
    if ui.is_pressed(:char('h'), help: "housekeeping") { app.request_check(:housekeeping) }
    if ui.is_pressed(:char('d'), help: "desk") { app.request_check(:desk) }
    if ui.is_pressed(:char('b'), help: "billing") { app.request_check(:billing) }
    dialog_footer(edit app)
  })
}

fn note_dialog(edit app: App) {
  ui.dialog("note", "A note for the morning shift", width: :fixed(64), () => {
    if ui.text_input("text", edit app.typed_note, "Type it, and press Enter") { app.save_note() }
    dialog_footer(edit app)
  })
}

fn closing_dialog(edit app: App) {
  ui.dialog("closing", "Close the day with this handover?", width: :fill, height: :fill, () => {
    handover = documents.handover(app.night, app.left_out)
    rows = handover.lines()
    ui.scroll_list("handover", rows.size, row => ui.text(rows[row]))
    open = app.open_count()
    if open > 0 {
      ui.text(
        "Not yet: {open.with_noun("mismatch needs", "mismatches need")} an explanation, an answer or a check.",
        style: alarm,
      )
    } else if ui.is_pressed(:char('y'), help: "close the day") {
      app.close_day()
      if app.is_closed { ui.quit() }
    }

    dialog_footer(edit app)
  })
}

fn dialog_footer(edit app: App) {
  if ui.is_pressed(:escape, help: "back") { app.dialog = none }
  ui.separator()
  ui.key_help()
}

fn section(title: Str) {
  ui.label("")
  ui.label(title, style: heading)
}

fn item(lead: Str, text: Str) {
  ui.row(gap: 1, () => {
    ui.label(lead, style: muted)
    ui.text(text, width: :fill)
  })
}
