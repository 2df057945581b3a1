// What the screen shows, and what each key does.
import extra/term_ui as ui
import extra/tui { Style }
import ./app { App }
import ./documents
import ./explanations { Explanation }
import ./mismatches { Mismatch }
import ./wording

const bold = Style { bold: true }
const muted = Style { dim: true }
const heading = Style { color: :cyan }
const good = Style { color: :green }
const caution = Style { color: :yellow }
const alarm = Style { color: :red, bold: true }

pub fn show(edit app: App) {
  header(app)
  ui.row(height: :fill, () => {
    ui.panel("Queue: {app.open_count()} open", width: :fixed(23), () => queue(edit app))
    ui.panel(detail_title(app), width: :fill, padding: (1, 0), () => detail(app))
  })

  ui.label(app.notice.text, style: if app.notice.is_warning { alarm } else { good })
  shortcuts(edit app)
  ui.key_help()
}

fn header(app: App) {
  ui.row(() => {
    ui.label("Night audit {app.night.day.hours.date()}", style: bold)
    ui.label(documents.totals(app.night), align: :right, width: :fill)
  })

  if app.left_out > 0 {
    ui.label(documents.left_out_warning(app.left_out), style: caution)
  }

  if not app.night.lapsed.is_empty() {
    count = app.night.lapsed.size.with_noun("accepted explanation", "accepted explanations")
    ui.label("Dropped, as the records have changed: {count}", style: caution)
  }
}

fn shortcuts(edit app: App) {
  if ui.is_pressed(:char('j')) { app.select(app.selected + 1) }
  if ui.is_pressed(:char('k')) { app.select(app.selected - 1) }
  if app.offers.size > 0 and ui.is_pressed(:char('a'), help: "accept") { app.accept() }
  if app.offers.size > 1 and ui.is_pressed(:char('o'), help: "other") { app.show_another(1) }
  if ui.is_pressed(:right) { app.show_another(1) }
  if ui.is_pressed(:left) { app.show_another(-1) }
  if app.night.decisions.size > 0 and ui.is_pressed(:char('u'), help: "undo") { app.undo() }
  if ui.is_pressed(:char('q'), help: "quit") { ui.quit() }
}

// A dot marks what the explanation on the screen would clear.
fn queue(edit app: App) {
  clears = app.explanation()?.clears else []
  row = ui.list("queue", app.queue.size, app.selected, index => {
    mismatch = app.queue[index]
    mark = if clears.has(mismatch) { "•" } else { " " }
    ui.label("{mark} {mismatch.room.pad_end(4)} {wording.tag(mismatch.problem)}")
  })

  app.select(row)
}

fn detail_title(app: App) -> Text {
  mismatch = app.mismatch() else return "All clear"
  if app.offers.is_empty() { return "Room {mismatch.room}" }
  "Room {mismatch.room}: explanation {app.shown + 1} of {app.offers.size}"
}

fn detail(app: App) {
  mismatch =
    app.mismatch() else return ui.text("The desk, housekeeping and billing agree.", style: good)

  // Each name has its own position, so a new explanation starts at its top.
  name = "detail {app.night.decisions.size} {app.selected} {app.shown}"
  ui.scroll(name, () => {
    if app.explanation() is some(explanation) {
      explained(app, explanation)
    } else {
      unexplained(app, mismatch)
    }
  })
}

fn explained(app: App, explanation: Explanation) {
  hours = app.night.day.hours
  fix = explanation.proposal.fix
  ui.text(wording.title(explanation.proposal), style: bold)
  if app.offers.count(other => other.clears.size >= explanation.clears.size) > 1 {
    ui.text("Another clears as much. Press o to compare.", style: caution)
  }

  section("Clears {explanation.clears.size.with_noun("mismatch", "mismatches")}")
  for mismatch in explanation.clears {
    item(mismatch.room, wording.problem(mismatch.problem, hours))
  }

  change = fix.change()
  section(
    if change == 0 {
      "Corrections (total unchanged)"
    } else {
      "Corrections (total {wording.signed(change)})"
    }
  )
  for correction in fix.corrections { item("-", wording.correction(correction, fix, hours)) }
}

fn unexplained(app: App, mismatch: Mismatch) {
  ui.text(wording.problem(mismatch.problem, app.night.day.hours), style: bold)
  ui.text("No explanation fits.", style: caution)
}

fn section(title: Str) {
  ui.label("")
  ui.label(title, style: heading)
}

fn item(lead: Str, text: Str) {
  ui.row(gap: 1, () => {
    ui.label(lead, style: muted)
    ui.text(text, width: :fill)
  })
}
