// Where the auditor is in the queue, and what she can do there.
import printf
import ./audit { Audit, Check, Decision, Department }
import ./explanations { Explanation }
import ./folder { Folder }
import ./form { Form }
import ./mismatches { Mismatch }
import ./wording

pub data Notice { text: Text = "", is_warning: Bool = false }

pub type Dialog = check | answer(Form) | note | closing

// The screen copies this at every key, so its large parts are Frozen.
pub type App {
  folder: Folder,
  pub readonly left_out: Int,
  pub readonly night: Frozen<Audit>,
  pub readonly queue: Frozen<List<Mismatch>>,
  pub readonly selected: Size = 0,
  // The explanations of the selected mismatch, and which of them is on the screen.
  pub readonly offers: Frozen<List<Explanation>>,
  pub readonly shown: Size = 0,
  pub readonly notice: Notice = Notice {},
  pub readonly is_closed: Bool = false,
  pub dialog: Dialog? = none,
  pub typed_note: Text = "",
}

pub fn App.new(folder: Folder, take night: Audit, left_out: Int) -> App {
  queue = Frozen.of(mismatches.find(night.day))
  var app = App {
    folder,
    left_out,
    night: Frozen.of(night),
    queue,
    offers: Frozen.of(List<Explanation>()),
  }

  app.go_to(0)
  app
}

pub fn App.mismatch(self) -> Mismatch? { @queue.get(@selected) }

pub fn App.explanation(self) -> Explanation? { @offers.get(@shown) }

pub fn App.is_open(self, mismatch: Mismatch) -> Bool { not @night.is_handed_over(mismatch) }

pub fn App.open_count(self) -> Int { @queue.count(mismatch => @is_open(mismatch)) }

pub fn App.select(edit self, row: Int) {
  if row == @selected or not (0 <= row < @queue.size) { return }
  @notice = Notice {}
  @go_to(row)
}

fn App.go_to(edit self, row: Size) {
  @selected = row
  @shown = 0
  @offers = Frozen.of(
    if @mismatch() is some(mismatch) { explanations.offer(@night.day, mismatch) } else { [] }
  )
}

pub fn App.show_another(edit self, step: Int) {
  if not @offers.is_empty() { @shown = (@shown + step).floor_mod(@offers.size) }
}

pub fn App.accept(edit self) {
  explanation = @explanation() else return
  _ = @decide(:accept(explanation.proposal))
}

// Whoever looks into a room looks into all of its mismatches.
pub fn App.request_check(edit self, by: Department) {
  @dialog = none
  mismatch = @mismatch() else return
  _ = @decide(:request(Check { by, about: @queue.filter(other => other.room == mismatch.room) }))
}

pub fn App.begin_answer(edit self) {
  mismatch = @mismatch() else return
  @dialog = :answer(Form(mismatch, @night.day.room(mismatch.room)))
}

// An answer that couldn't be saved stays on the screen, to be tried again.
pub fn App.save_answer(edit self) {
  some(:answer(form)) = @dialog else return
  :reviewing(_, shown) = form.step else return
  if @decide(:accept(shown.proposal)) {
    @dialog = none
  } else if edit @dialog is some(:answer(unsaved)) {
    unsaved.complaint = @notice.text
  }
}

// A note that couldn't be saved is still there when the dialog is opened again.
pub fn App.save_note(edit self) {
  @dialog = none
  note = printf.replace_control_chars(@typed_note.trim())
  if note.is_empty() or @decide(:note(note)) { @typed_note.clear() }
}

pub fn App.close_day(edit self) {
  @dialog = none
  if not @night.can_close() { return }
  @folder.close(@night, @left_out) catch e {
    @notice = Notice { text: "Not closed, so try again: {e}", is_warning: true }
    return
  }

  @is_closed = true
}

pub fn App.undo(edit self) {
  last = copy @night.decisions.last() else return
  var night: Audit = @night
  night.undo()
  before = Set.of(@queue)
  if @adopt(night, "Undone: {described(last)}") {
    @go_to(@queue.find_where(mismatch => not before.has(mismatch)) else @next_open(0))
  }
}

// Returns false if it couldn't be saved.
fn App.decide(edit self, decision: Decision) -> Bool {
  var night: Audit = @night
  night.decide(decision)
  passed = Set.of(@queue.first_items(@selected))
  if not @adopt(night, "Saved: {described(decision)}") { return false }
  if decision is not :note(_) {
    @go_to(@next_open(@queue.count(mismatch => passed.has(mismatch))))
  }

  true
}

// The first open mismatch from this row on, or else from the top.
fn App.next_open(self, row: Size) -> Size {
  if @queue[row..].find_where(mismatch => @is_open(mismatch)) is some(offset) {
    return row + offset
  }

  @queue.find_where(mismatch => @is_open(mismatch)) else 0
}

// The screen shows a decision only once it's on the disk.
fn App.adopt(edit self, take night: Audit, done: Str) -> Bool {
  claim if result { Folder.save returned _ } else { identical(@night, old @night) }
  claim before Folder.save(_, saved, cutoff) {
    saved == (old night).decisions and cutoff == (old night).day.hours.cutoff()
  }

  claim if result { @night.decisions == (old night).decisions }

  @folder.save(night.decisions, night.day.hours.cutoff()) catch e {
    @notice = Notice { text: "Not saved, so try again: {e}", is_warning: true }
    return false
  }

  @queue = Frozen.of(mismatches.find(night.day))
  @night = Frozen.of(night)
  @notice = Notice { text: done }
  true
}

fn described(decision: Decision) -> Text {
  match decision {
    :accept(proposal) => wording.title(proposal)
    :request(check) =>
      "{check.by.title} to check {check.about.size.with_noun("mismatch", "mismatches")}"
    :note(text) => "Note, {text}"
  }
}
