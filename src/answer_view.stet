// The dialog in which an answer is entered, above its room's records.
part of view

fn answer_dialog(edit app: App) {
  mismatch = app.mismatch() else return
  ui.dialog("answer", "An answer for room {mismatch.room}", width: :fill, height: :fill, () => {
    var is_reviewing = false
    if edit app.dialog is some(:answer(entry)) {
      answer_form(edit entry, app.night.day)
      is_reviewing = entry.step is :reviewing(_, _)
    }

    if is_reviewing and ui.is_pressed(:char('y'), help: "save") { app.save_answer() }
    dialog_footer(edit app)
  })
}

fn answer_form(edit entry: Form, day: Day) {
  ui.text(wording.problem(entry.mismatch.problem, day.hours), style: bold)
  match copy entry.step {
    :menu => answer_menu(edit entry)
    :typing(kind) => answer_fields(edit entry, kind, day)
    :reviewing(kind, shown) => {
      change = shown.proposal.fix.change()
      ui.text("The total would be {day.total() + change}, a change of {wording.signed(change)}.")
      if ui.is_pressed(:char('e'), help: "edit") { entry.start_typing(kind) }
    }
  }

  // Each name has its own scroll position, so what's new is never out of sight.
  name = "records {entry.step is :reviewing(_, _)} {entry.complaint}"
  if ui.is_pressed(:page_down, help: "more") { ui.scroll_by(name, scroll_rows) }
  ui.scroll(name, takes_focus: false, () => {
    if not entry.complaint.is_empty() { ui.text(entry.complaint, style: alarm) }
    if entry.step is :reviewing(_, shown) and shown.proposal.cause is :answered(answer) {
      ui.text("{wording.answer(answer)}\n{answer.line}")
      effects(shown, day)
    }

    room_records(day, entry.mismatch.room)
  })
}

fn answer_menu(edit entry: Form) {
  for kind in Kind.all {
    if not kind.fits(entry.mismatch.problem) { continue }
    item("{kind.key}", kind.title)
    if ui.is_pressed(:char(kind.key)) { entry.start_typing(kind) }
  }
}

fn answer_fields(edit entry: Form, kind: Kind, day: Day) {
  for field in fields(kind) {
    ui.row(gap: 1, () => {
      ui.label(field.title, style: heading, width: :fixed(10))
      if ui.text_input(field.name, edit entry.typed[field], field.hint) {
        ui.focus(entry.enter(kind, field, day).name)
      }
    })
  }

  _ = ui.is_pressed(:enter, help: "next")  // The inputs take this key, but don't list it.
}
