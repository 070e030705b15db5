// What it means for an outcome to be shown truly, and for none to be missing. Only claims use this.
part of disputes

// The disputes are the job's, they can all be upheld at once, and that gives what's shown.
pub spec fn Outcome.is_true_of(self, job: Job) -> Bool {
  opaque

  @pay != rules.pay(job)
    and (every name in @upheld {
      any dispute in job.disputes { dispute.name == name }
    })
    and (any changed: Job { is_regrouped(job, changed, @upheld) })
    and every changed: Job {
      if is_regrouped(job, changed, @upheld) {
        rules.pay(changed) == @pay and rules.times(changed) == in_hundredths(@time_on)
      }
    }
}

pub spec fn count_named(disputes: [Dispute], names: [Text]) -> Int {
  disputes.count(dispute => names.has(dispute.name))
}

// If upholding these disputes would change the pay, then they or a part of them are shown with
// that pay.
pub spec fn is_accounted_for(job: Job, upheld: [Text], shown: [Outcome]) -> Bool {
  opaque

  every changed: Job {
    if is_regrouped(job, changed, upheld) and rules.pay(changed) != rules.pay(job) {
      any outcome in shown {
        outcome.pay == rules.pay(changed) and every name in outcome.upheld { upheld.has(name) }
      }
    }
  }
}
