// An answer that's being entered, from its menu to the last look before it's saved.
import printf
import unicode
import ./answers { Action, Answer, Kind, Line }
import ./explanations { Explanation }
import ./mismatches { Mismatch }
import ./records { Day }
import ./wording

pub table Field | title: Str   | hint: Str {
  line          | "Who or why" | "Who told you, or why"
}

pub type Step = menu | typing(Kind) | reviewing(Kind, Explanation)

type BadEntry { field: Field, reason: Text }

pub type Form {
  pub readonly mismatch: Mismatch,
  pub readonly step: Step = :menu,
  pub typed: Map<Field, Text>,
  // Why the last attempt got no further.
  pub complaint: Text = "",
}

pub fn Form.new(mismatch: Mismatch) -> Form {
  Form { mismatch, typed: Map.of(Field.all, field => (field, Text())) }
}

pub fn fields(kind: Kind) -> List<Field> {
  match kind {
    :void | :strike | :confirm => [:line]
  }
}

pub fn Form.start_typing(edit self, kind: Kind) { @step = :typing(kind) }

// Checks the fields as far as this one, and after the last, the whole answer. Returns the field to
// type in next.
pub fn Form.enter(edit self, kind: Kind, field: Field, day: Day) -> Field {
  @complaint.clear()
  next = fields(kind).first_where(later => Int(later) > Int(field)) else field
  answer = @answer(kind) catch bad {
    if Int(bad.field) > Int(field) { return next }
    @complaint = "{bad.field.title} {bad.reason}."
    return bad.field
  }

  if next != field { return next }
  match answers.judge(day, answer) {
    :allowed(explanation) => @step = :reviewing(kind, explanation)
    :refused(objections) => @complaint = wording.refusal(objections, day.hours)
  }

  fields(kind)[0]
}

// Fails at the first bad field.
fn Form.answer(self, kind: Kind) -> Answer {
  action: Action = match kind {
    :void => :void
    :strike => :strike
    :confirm => :confirm
  }

  line: Line = @text(:line)
  Answer { mismatch: @mismatch, action, line }
}

fn Form.text(self, field: Field) -> Text {
  text = printf.replace_control_chars(unicode.trim(@typed[field]))
  if text.is_empty() { fail BadEntry { field, reason: "can't be blank" } }
  text
}
