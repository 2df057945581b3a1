// The dialog in which an answer is entered, above its room's records.
part of view

fn answer_dialog(edit app: App) {
  mismatch = app.mismatch() else return
  ui.dialog("answer", "An answer for room {mismatch.room}", width: :fill, height: :fill, () => {
    var is_reviewing = false
    if edit app.dialog is some(:answer(entry)) {
      answer_form(edit entry, app.night.day)
      is_reviewing = entry.step is :reviewing(_, _)
    }

    if is_reviewing and ui.is_pressed(:char('y'), help: "save") { app.save_answer() }
    dialog_footer(edit app)
  })
}

fn answer_form(edit entry: Form, day: Day) {
  ui.text(wording.problem(entry.mismatch.problem, day.hours), style: bold)
  match copy entry.step {
    :menu => answer_menu(edit entry, day)
    :choosing_stay => stay_list(edit entry, day)
    :typing(kind) => answer_fields(edit entry, kind, day)
    :reviewing(kind, shown) => {
      change = shown.proposal.fix.change()
      ui.text("The total would be {day.total() + change}, a change of {wording.signed(change)}.")
      if ui.is_pressed(:char('e'), help: "edit") { entry.start_typing(kind) }
    }
  }

  // Each name has its own scroll position, so what's new is never out of sight.
  name = "records {entry.step is :reviewing(_, _)} {entry.complaint}"
  if ui.is_pressed(:page_down, help: "more") { ui.scroll_by(name, scroll_rows) }
  ui.scroll(name, takes_focus: false, () => {
    if not entry.complaint.is_empty() { ui.text(entry.complaint, style: alarm) }
    if entry.step is :reviewing(_, shown) and shown.proposal.cause is :answered(answer) {
      ui.text("{wording.answer(answer)}\n{answer.line}")
      effects(shown, day)
    }

    room_records(day, entry.mismatch.room)
  })
}

fn answer_menu(edit entry: Form, day: Day) {
  for kind in Kind.all {
    if not kind.fits(entry.mismatch.problem, day.room(entry.mismatch.room)) { continue }
    item("{kind.key}", kind.title)
    if ui.is_pressed(:char(kind.key)) { entry.choose(kind) }
  }
}

fn stay_list(edit entry: Form, day: Day) {
  ui.label("Whose departure? Choose with ↑ ↓", style: heading)
  entry.chosen = ui.list("stays", entry.stays.size, entry.chosen, height: :at_most(5), index => {
    ui.label(wording.stay(entry.stays[index], day.hours))
  })

  if entry.chosen + 1 < entry.stays.size and ui.is_pressed(:char('j')) { entry.chosen += 1 }
  if entry.chosen > 0 and ui.is_pressed(:char('k')) { entry.chosen -= 1 }
  if ui.is_pressed(:enter, help: "choose") { entry.start_typing(:departure) }
}

fn answer_fields(edit entry: Form, kind: Kind, day: Day) {
  ui.text(
    if kind is :departure { wording.stay(entry.stays[entry.chosen], day.hours) } else { kind.title }
  )
  for field in fields(kind) {
    ui.row(gap: 1, () => {
      ui.label(field.title, style: heading, width: :fixed(10))
      if ui.text_input(field.name, edit entry.typed[field], field.hint) {
        ui.focus(entry.enter(kind, field, day).name)
      }
    })
  }

  ui.label("Press Enter to go on.", style: muted)
}
