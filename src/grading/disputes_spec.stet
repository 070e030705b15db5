// What it means for an outcome to be shown truly, and for none to be missing. Only claims use this.
part of disputes

// The disputes are the job's, they can all be upheld at once, and that gives what's shown.
pub spec fn Outcome.is_true_of(self, job: Job) -> Bool {
  opaque

  (every name in @upheld {
    any dispute in job.disputes { dispute.name == name }
  })
    and (any changed: Job { is_regrouped(job, changed, @upheld) })
    and every changed: Job {
      if is_regrouped(job, changed, @upheld) {
        rules.pay(changed) == @pay and rules.times(changed) == in_hundredths(@time_on)
      }
    }
}

pub spec fn count_named(disputes: [Dispute], names: [Text]) -> Int {
  disputes.count(dispute => names.has(dispute.name))
}

// An outcome with the present pay is shown only if it undoes a change that's shown.
pub spec fn Outcome.matters(self, job: Job, shown: [Outcome]) -> Bool {
  @pay != rules.pay(job) or any smaller in shown {
    smaller.is_part_of(@upheld) and smaller.pay != rules.pay(job)
  }
}

// If these disputes can all be upheld, what's shown tells their pay.
pub spec fn is_told(job: Job, upheld: [Text], shown: [Outcome]) -> Bool {
  opaque

  every changed: Job {
    if is_regrouped(job, changed, upheld) { tells(job, shown, upheld, rules.pay(changed)) }
  }
}

// Each of the largest parts that are shown gives this pay, and one does unless it's the present
// pay. A combination that's shown is its own largest part.
spec fn tells(job: Job, shown: [Outcome], upheld: [Text], pay: Pay) -> Bool {
  (every outcome in shown {
    not outcome.is_largest_part_of(upheld, shown) or outcome.pay == pay
  })
    and (pay == rules.pay(job)
      or any outcome in shown { outcome.is_part_of(upheld) and outcome.pay == pay })
}

spec fn Outcome.is_largest_part_of(self, upheld: [Text], shown: [Outcome]) -> Bool {
  @is_part_of(upheld) and every other in shown {
    if other.is_part_of(upheld) and @is_part_of(other.upheld) { other.is_part_of(@upheld) }
  }
}

spec fn Outcome.is_part_of(self, upheld: [Text]) -> Bool {
  every name in @upheld { upheld.has(name) }
}

pub spec fn Disagreement.is_true_of(self, job: Job) -> Bool {
  any first in job.disputes {
    any second in job.disputes {
      first.name == @first
        and second.name == @second
        and first.moves.get(@task) is some(process)
        and second.moves.get(@task) is some(other)
        and process != other
    }
  }
}

pub spec fn is_shown_if_they_disagree(
  shown: [Disagreement],
  first: Dispute,
  second: Dispute,
) -> Bool {
  not disagree(first, second)
    or any pair in shown { pair.first == first.name and pair.second == second.name }
}
