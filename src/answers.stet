// What the auditor has found out about a mismatch, and the corrections that follow from it.
import unicode
import ./corrections { Correction, Fix }
import ./explanations { Explanation }
import ./mismatches { Mismatch, Problem }
import ./proposals { Findings, Proposal }
import ./records { Day }

pub table Kind | key: Char | title: Str {
  strike       | 's'       | "Strike the report"
  confirm      | 'c'       | "Confirm as billed"
}

pub type Action = strike | confirm

// Who told her, or why.
pub type Line = Text where not unicode.trim(it).is_empty()

pub data Answer { mismatch: Mismatch, action: Action, line: Line }

pub type Objection = does_not_fit

pub type Verdict = allowed(Explanation) | refused(List<Objection>)

pub fn Action.kind(self) -> Kind {
  match self {
    :strike => :strike
    :confirm => :confirm
  }
}

pub fn Kind.fits(self, problem: Problem) -> Bool {
  match self {
    :strike => problem is :no_booking(_) | :found_empty(_, _)
    :confirm => problem is :stray(_) | :repeated(_) | :wrong_rate(_, _) | :unbilled(_)
  }
}

// Works out what the answer would do to this day, or why it's refused.
pub fn judge(day: Day, answer: Answer) -> Verdict {
  Mismatch { room: number, problem } = answer.mismatch
  if not day.rooms.has(number) { return :refused([:does_not_fit]) }
  findings = Findings(day, number)
  if not findings.problems.has(problem) or not answer.action.kind().fits(problem) {
    return :refused([:does_not_fit])
  }

  fix = Fix {
    from: number,
    to: number,
    corrections: corrections_for(answer, findings),
    confirms: if answer.action is :confirm { problem } else { none },
  }

  explanation = explanations.try_out(day, Proposal { cause: :answered(answer), fix })
    else panic("it clears its mismatch, creates none and breaks no confirmation")
  :allowed(explanation)
}

// Returns none unless the answer is still allowed, and has the same corrections.
pub fn recheck(day: Day, answer: Answer, fix: Fix) -> Explanation? {
  :allowed(explanation) = judge(day, answer) else return none
  if explanation.proposal.fix == fix { explanation } else { none }
}

fn corrections_for(answer: Answer, findings: Findings) -> List<Correction> {
  problem = answer.mismatch.problem
  match answer.action {
    :strike => {
      // An equal report may have been moved here from another room.
      copies = findings.room.reports.filter(report => problem.report() == report)
      copies.map(report => Correction.strike_report(report))
    }
    :confirm => []
  }
}
