// What it means for an outcome to be shown truly, and for none to be missing. Only claims use this.
part of disputes

// The disputes are the job's, they can all be upheld at once, and that gives what's shown.
pub spec fn Outcome.is_true_of(self, job: Job) -> Bool {
  opaque

  (every name in @upheld {
    any dispute in job.disputes { dispute.name == name }
  })
    and (any changed: Job { is_regrouped(job, changed, @upheld) })
    and every changed: Job {
      if is_regrouped(job, changed, @upheld) {
        rules.pay(changed) == @pay and rules.times(changed) == in_hundredths(@time_on)
      }
    }
}

pub spec fn count_named(disputes: [Dispute], names: [Text]) -> Int {
  disputes.count(dispute => names.has(dispute.name))
}

// If upholding these disputes would change the pay, then they or a part of them are shown with
// that pay.
pub spec fn is_accounted_for(job: Job, upheld: [Text], shown: [Outcome]) -> Bool {
  opaque

  every changed: Job {
    if is_regrouped(job, changed, upheld) and rules.pay(changed) != rules.pay(job) {
      any outcome in shown {
        outcome.pay == rules.pay(changed) and every name in outcome.upheld { upheld.has(name) }
      }
    }
  }
}

spec fn Outcome.is_part_of(self, upheld: [Text]) -> Bool {
  every name in @upheld { upheld.has(name) }
}

// A combination that's shown is its own largest part.
spec fn Outcome.is_largest_part_of(self, upheld: [Text], shown: [Outcome]) -> Bool {
  @is_part_of(upheld) and every other in shown {
    if other.is_part_of(upheld) and @is_part_of(other.upheld) { other.is_part_of(@upheld) }
  }
}

// A reader who goes by any of the largest parts that are shown gets these disputes' real pay.
pub spec fn is_foretold(job: Job, upheld: [Text], shown: [Outcome]) -> Bool {
  opaque

  every changed: Job {
    every outcome in shown {
      if is_regrouped(job, changed, upheld) and outcome.is_largest_part_of(upheld, shown) {
        outcome.pay == rules.pay(changed)
      }
    }
  }
}

pub spec fn Disagreement.is_true_of(self, job: Job) -> Bool {
  any first in job.disputes {
    any second in job.disputes {
      first.name == @first
        and second.name == @second
        and first.moves.get(@task) is some(process)
        and second.moves.get(@task) is some(other)
        and process != other
    }
  }
}

pub spec fn is_shown_if_opposed(shown: [Disagreement], first: Dispute, second: Dispute) -> Bool {
  not disagree(first, second)
    or any pair in shown { pair.first == first.name and pair.second == second.name }
}
