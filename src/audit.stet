// One night's audit: the records as they were exported, and what the auditor has decided since.
import ./answers
import ./confirmations
import ./corrections
import ./explanations { Explanation }
import ./mismatches { Mismatch }
import ./proposals { Proposal }
import ./records { Day }

pub table Department | title: Str {
  housekeeping       | "Housekeeping"
  desk               | "Desk"
  billing            | "Billing"
}

pub data Check { by: Department, about: List<Mismatch> }

// An answer is accepted as an explanation is, and is its proposal's cause.
pub type Decision = accept(Proposal) | request(Check) | note(Text)

// Everything after `decisions` follows from them and `opening`.
pub type Audit {
  pub readonly opening: Day,
  pub readonly decisions: List<Decision> = [],
  pub readonly day: Day,
  pub readonly accepted: List<Explanation> = [],
  // These were accepted before the records were exported again, and no longer fit them.
  pub readonly lapsed: List<Proposal> = [],
  pub readonly checks: Map<Department, Set<Mismatch>> = Map(),
  pub readonly notes: List<Text> = [],
}
  // The corrections account for every cent between the opening total and the present one.
  claim @day.cents() == @opening.cents() + @accepted.sum(each => each.proposal.fix.cents())

  // Each check that's been requested, and not undone, still stands.
  claim every decision in @decisions {
    if decision is :request(check) {
      every mismatch in check.about { @checks.get(check.by) is some(asked) and asked.has(mismatch) }
    }
  }

pub fn Audit.new(take opening: Day, decisions: [Decision] = []) -> Audit {
  var audit = Audit { opening, day: opening }
  for decision in decisions { audit.decide(decision) }
  audit
}

pub fn Audit.decide(edit self, decision: Decision) {
  // No decision creates a mismatch, even one that was saved for other records. This is about the
  // queue, and `excuses.nothing_else_is_hidden` bounds what that leaves out.
  claim every mismatch: Mismatch {
    if mismatches.is_in(@day, mismatch) { mismatches.is_in(old @day, mismatch) }
  }

  // While a confirmation stands, nothing voids, moves or changes its charge, or bills its stay.
  claim confirmations.stand(old @day, @day)

  // Nothing else lets a mismatch leave the queue while the records still disagree.
  claim every mismatch: Mismatch {
    if mismatches.is_confirmed(@day, mismatch) and not mismatches.is_confirmed(old @day, mismatch) {
      decision is :accept(proposal)
        and proposal.cause is :answered(answer)
        and answer.action is :confirm
        and answer.mismatch == mismatch
    }
  }

  // An answer clears just the mismatches that it showed, and changes the total by what it showed.
  claim if decision is :accept(proposal)
      and proposal.cause is :answered(answer)
      and answers.judge(old @day, answer) is :allowed(shown)
      and shown.proposal == proposal {
    @day.cents() == (old @day).cents() + shown.proposal.fix.cents() and every mismatch: Mismatch {
      shown.clears.has(mismatch)
        == (mismatches.is_in(old @day, mismatch) and not mismatches.is_in(@day, mismatch))
    }
  }

  @decisions.push(decision)
  match decision {
    :accept(proposal) => {
      explanation = recheck(@day, proposal) else return @lapsed.push(proposal)
      @day = corrections.apply(@day, proposal.fix) else panic("a checked fix applies")
      @accepted.push(explanation)
    }
    :request(check) => @checks.get_or_insert(check.by, Set()).extend(check.about)
    :note(text) => @notes.push(text)
  }
}

fn recheck(day: Day, proposal: Proposal) -> Explanation? {
  if proposal.cause is :answered(answer) {
    answers.recheck(day, answer, proposal.fix)
  } else {
    explanations.recheck(day, proposal)
  }
}

pub fn Audit.undo(edit self) {
  if @decisions.is_empty() { return }
  self = Audit(@opening, @decisions[..@decisions.size - 1])
}

pub fn Audit.has_asked(self, by: Department, mismatch: Mismatch) -> Bool {
  @checks.get(by) is some(asked) and asked.has(mismatch)
}

pub fn Audit.is_handed_over(self, mismatch: Mismatch) -> Bool {
  claim result == any by: Department { @has_asked(by, mismatch) }

  Department.all.any(by => @has_asked(by, mismatch))
}

// Every mismatch that remains has been handed to somebody.
pub spec fn Audit.is_settled(self) -> Bool {
  every mismatch: Mismatch {
    if mismatches.is_in(@day, mismatch) { @is_handed_over(mismatch) }
  }
}

pub fn Audit.can_close(self) -> Bool {
  claim result == @is_settled()

  mismatches.find(@day).all(mismatch => @is_handed_over(mismatch))
}
