// Guesses at what went wrong. A guess may be bad, since explanations.stet tries each one before
// it's offered.
import ./clock { Hours }
import ./corrections { Correction, Fix }
import ./mismatches { Problem }
import ./records { Booking, Charge, Day, Report, Room, RoomNumber }

pub type Cause =
  | entered_twice(Charge)
  | never_posted(Booking)
  | wrong_amount(Booking, Charge)
  | wrong_room(List<Charge>)
  | swapped_report(Report)

pub data Proposal { cause: Cause, fix: Fix }

// A room with its problems, which are worked out once for all the rooms that it's compared with.
pub type Findings {
  pub readonly number: RoomNumber,
  pub readonly room: Room,
  pub readonly hours: Hours,
  pub readonly problems: List<Problem>,
}

pub fn Findings.new(day: Day, number: Str) -> Findings {
  room = day.room(number)
  Findings { number, room, hours: day.hours, problems: mismatches.problems(room, day.hours) }
}

data Guess { cause: Cause, corrections: List<Correction> }

// Proposes fixes that move records from `source` to `target`, or stay inside it if they're the
// same.
pub fn between(source: Findings, target: Findings) -> List<Proposal> {
  guesses = if source.number == target.number { inside(source) } else { across(source, target) }
  guesses.map(guess => Proposal {
    cause: guess.cause,
    fix: Fix { from: source.number, to: target.number, corrections: guess.corrections },
  })
}

// Whether swapping two neighboring digits turns one into the other.
pub fn is_digit_swap(a: Str, b: Str) -> Bool {
  if a.size != b.size { return false }
  for at in 1..a.size {
    if a[at - 1] == b[at - 1] { continue }
    return a[at - 1].is_digit()
      and a[at].is_digit()
      and a[at - 1] == b[at]
      and a[at] == b[at - 1]
      and a.bytes[at + 1..] == b.bytes[at + 1..]
  }

  false
}

fn inside(findings: Findings) -> List<Guess> {
  findings.problems.filter_map(problem => billing_slip(problem, findings.hours))
}

fn billing_slip(problem: Problem, hours: Hours) -> Guess? {
  match problem {
    :repeated(charge) => Guess {
      cause: :entered_twice(charge),
      corrections: [:void_charge(charge)],
    }
    :unbilled(booking) => Guess {
      cause: :never_posted(booking),
      corrections: [:post_charge(booking, max(booking.arrives, hours.start))],
    }
    :wrong_rate(booking, charge) => Guess {
      cause: :wrong_amount(booking, charge),
      corrections: [:change_amount(charge, booking.rate)],
    }
    :no_booking(_) | :found_empty(_, _) | :double_booked(_, _) | :stray(_) => none
  }
}

fn across(source: Findings, target: Findings) -> List<Guess> {
  if is_digit_swap(source.number, target.number) {
    swapped_charges(source) + swapped_reports(source)
  } else {
    misposted_charges(source, target)
  }
}

// The charges that don't belong may have been mistyped all together, or just one of them.
fn swapped_charges(source: Findings) -> List<Guess> {
  loose = source.problems.filter_map(problem => problem.loose_charge())
  singly = loose.map(charge => wrong_room([charge]))
  if loose.size > 1 { singly + [wrong_room(loose)] } else { singly }
}

// Between unrelated numbers, the only evidence is a room charge that the other room lacks.
fn misposted_charges(source: Findings, target: Findings) -> List<Guess> {
  source.problems.filter_map(problem => {
    :stray(charge) = problem else return none
    is_lacked =
      target.problems.any(other => other is :unbilled(booking) and booking.rate == charge.amount)
    if charge.is_for_room() and is_lacked { wrong_room([charge]) } else { none }
  })
}

fn wrong_room(charges: [Charge]) -> Guess {
  Guess {
    cause: :wrong_room(charges),
    corrections: charges.map(charge => Correction.move_charge(charge)),
  }
}

fn swapped_reports(source: Findings) -> List<Guess> {
  doubted = source.problems.filter_map(problem => problem.report())
  doubted.map(report => Guess {
    cause: :swapped_report(report),
    corrections: [:move_report(report)],
  })
}

expect is_digit_swap("412", each("421", "142"))
expect not is_digit_swap("412", each("412", "214", "413", "124", "4120", ""))
expect not is_digit_swap("1A", "A1")
