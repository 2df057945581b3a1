// An answer that's being entered, from its menu to the last look before it's saved.
import printf
import unicode
import ./answers { Action, Answer, Kind, Line, WalkIn }
import ./clock { Hours }
import ./explanations { Explanation }
import ./mismatches { Mismatch }
import ./records { Amount, Day, Money, Room, Stay, StayKind }
import ./wording

pub table Field | title: Str   | hint: Str {
  guest         | "Guest"      | "A name"
  kind          | "Kind"       | "night, day or crew"
  arrival       | "Arrival"    | "HH:MM, or YYYY-MM-DD HH:MM"
  departure     | "Departure"  | "HH:MM, or YYYY-MM-DD HH:MM"
  rate          | "Rate"       | "An amount, such as 129.50"
  line          | "Who or why" | "Who told you, or why"
}

pub type Step = menu | choosing_stay | typing(Kind) | reviewing(Kind, Explanation)

type BadEntry { field: Field, reason: Text }

pub type Form {
  pub readonly mismatch: Mismatch,
  // The stays that a departure can be for, and which of them is chosen.
  pub readonly stays: List<Stay>,
  pub chosen: Size = 0,
  pub readonly step: Step = :menu,
  pub typed: Map<Field, Text>,
  // Why the last attempt got no further.
  pub complaint: Text = "",
}

pub fn Form.new(mismatch: Mismatch, room: Room) -> Form {
  typed = Map.of(Field.all, field => (field, Text()))
  Form { mismatch, stays: answers.departing(room), typed }
}

pub fn fields(kind: Kind) -> List<Field> {
  match kind {
    :departure => [:departure, :line]
    :walk_in => [:guest, :kind, :arrival, :departure, :rate, :line]
    :void | :strike | :confirm => [:line]
  }
}

pub fn Form.choose(edit self, kind: Kind) {
  @step = if kind is :departure and @stays.size > 1 { :choosing_stay } else { :typing(kind) }
}

pub fn Form.start_typing(edit self, kind: Kind) { @step = :typing(kind) }

// Checks the fields as far as this one, and after the last, the whole answer. Returns the field to
// type in next.
pub fn Form.enter(edit self, kind: Kind, field: Field, day: Day) -> Field {
  @complaint.clear()
  next = fields(kind).first_where(later => Int(later) > Int(field)) else field
  answer = @answer(kind, day.hours) catch bad {
    if Int(bad.field) > Int(field) { return next }
    @complaint = "{bad.field.title} {bad.reason}."
    return bad.field
  }

  if next != field { return next }
  match answers.judge(day, answer) {
    :allowed(explanation) => @step = :reviewing(kind, explanation)
    :refused(objections) => @complaint = wording.refusal(objections, day.hours)
  }

  fields(kind)[0]
}

// Fails at the first bad field.
fn Form.answer(self, kind: Kind, hours: Hours) -> Answer {
  action: Action = match kind {
    :departure => @departure(hours)
    :walk_in => @walk_in(hours)
    :void => :void
    :strike => :strike
    :confirm => :confirm
  }

  line: Line = @text(:line)
  Answer { mismatch: @mismatch, action, line }
}

fn Form.departure(self, hours: Hours) -> Action {
  (stay, at) = (@stays[@chosen], @time(:departure, hours.start))
  check_departure(stay.from, at)
  :departure(stay, at)
}

fn Form.walk_in(self, hours: Hours) -> Action {
  guest: Line = @text(:guest)
  kind = StayKind.from_name(@text(:kind).lower_ascii())
    else fail BadEntry { field: :kind, reason: "must be night, day or crew" }
  arrives = @time(:arrival, hours.start)
  leaves = @time(:departure, arrives + 1ms)
  check_departure(arrives, leaves)
  :walk_in(WalkIn { guest, kind, arrives, leaves, rate: @rate() })
}

fn Form.rate(self) -> Amount {
  rate = Money.read(@text(:rate)) else fail BadEntry { field: :rate, reason: "must be like 129.50" }
  if rate < 0 { fail BadEntry { field: :rate, reason: "can't be negative" } }
  Amount.of(rate) else fail BadEntry { field: :rate, reason: "is beyond ten billion" }
}

fn check_departure(begins: Moment, leaves: Moment) {
  if leaves > begins { return }
  reason = "{clock.in_full(leaves)} must be after the arrival, {clock.in_full(begins)}"
  fail BadEntry { field: :departure, reason }
}

fn Form.time(self, field: Field, earliest: Moment) -> Moment {
  clock.parse_from(earliest, @text(field))
    else fail BadEntry { field, reason: "must be like 14:30 or 2027-01-07 14:30" }
}

fn Form.text(self, field: Field) -> Text {
  text = printf.replace_control_chars(unicode.trim(@typed[field]))
  if text.is_empty() { fail BadEntry { field, reason: "can't be blank" } }
  text
}
