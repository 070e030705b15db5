// Why regrouping by one dispute after another gives the job in which they're all upheld.
part of disputes

spec fn names_at(job: Job, positions: [Size]) -> [Text] {
  positions.map(at => job.disputes.get(at)?.name else "")
}

spec fn Trial.is_of(self, job: Job) -> Bool {
  @next <= job.disputes.size
    and identical(@regrouped.disputes, job.disputes)
    and (every at in @upheld { at < @next })
    and is_regrouped(job, @regrouped, names_at(job, @upheld))
}

proof fn names_are_positions(job: Job, positions: [Size]) {
  require every at in positions { at < job.disputes.size }

  claim every at in 0..job.disputes.size {
    names_at(job, positions).has(job.disputes[at].name) == positions.has(at)
  }
}

proof fn one_more_is_upheld(job: Job, upheld: [Size], before: Job, at: Size, after: Job) {
  require at < job.disputes.size and every other in upheld { other < at }
  require is_regrouped(job, before, names_at(job, upheld))
  require every other in upheld { not disagree(job.disputes[at], job.disputes[other]) }
  require identical(after.scheme, before.scheme) and after.tasks.size == before.tasks.size
  require every i in 0..before.tasks.size {
    after.tasks[i] == Task {
      ..before.tasks[i],
      process: job.disputes[at].moves.get(before.tasks[i].name) else before.tasks[i].process,
    }
  }

  claim is_regrouped(job, after, names_at(job, upheld + [at]))

  names_are_positions(job, upheld + [at])
}

proof fn regrouping_is_unique(job: Job, upheld: [Text], first: Job, second: Job) {
  require is_regrouped(job, first, upheld) and is_regrouped(job, second, upheld)

  claim rules.times(first) == rules.times(second) and rules.grade(first) == rules.grade(second)

  prove every at in 0..job.tasks.size { first.tasks[at] == second.tasks[at] }
}

proof fn trial_is_true(job: Job, trial: Trial, outcome: Outcome) {
  require trial.is_of(job) and outcome.upheld == names_at(job, trial.upheld)
  require outcome.grade == rules.grade(trial.regrouped) and outcome.grade != rules.grade(job)
  require in_hundredths(outcome.time_on) == rules.times(trial.regrouped)

  claim outcome.is_true_of(job)

  prove every changed: Job {
    if is_regrouped(job, changed, outcome.upheld) {
      rules.grade(changed) == outcome.grade
        and rules.times(changed) == in_hundredths(outcome.time_on)
    }
  } by {
    regrouping_is_unique(job, outcome.upheld, changed, trial.regrouped)
  }
}

// Whether `names` are the disputes that are upheld so far, and `count` more from `next` on.
spec fn leads_to(job: Job, upheld: [Size], next: Int, names: [Text], count: Int) -> Bool {
  0 <= next <= job.disputes.size
    and (every at in 0..next { names.has(job.disputes[at].name) == upheld.has(at) })
    and count_named(job.disputes[next..], names) == count
}

proof fn next_is_upheld_or_not(job: Job, upheld: [Size], at: Size, count: Int) {
  require at < job.disputes.size and every other in upheld { other < at }

  claim every names: List<Text> {
    if leads_to(job, upheld, at, names, count) {
      leads_to(job, upheld + [at], at + 1, names, count - 1)
        or leads_to(job, upheld, at + 1, names, count)
    }
  }
}

proof fn contradiction_needs_no_outcome(
  job: Job,
  upheld: [Size],
  at: Size,
  count: Int,
  shown: [Outcome],
) {
  require at < job.disputes.size and every other in upheld { other < at }
  require any other in upheld { disagree(job.disputes[at], job.disputes[other]) }

  claim every names: List<Text> {
    if leads_to(job, upheld + [at], at + 1, names, count) { is_accounted_for(job, names, shown) }
  } by {
    if upheld.first_where(other => disagree(job.disputes[at], job.disputes[other])) is some(other) {
      prove every changed: Job { not is_regrouped(job, changed, names) } by {
        upheld_disputes_agree(job, changed, names, at, other)
      }
    }
  }
}

proof fn upheld_disputes_agree(job: Job, changed: Job, names: [Text], first: Size, second: Size) {
  require first < job.disputes.size and second < job.disputes.size
  require names.has(job.disputes[first].name) and names.has(job.disputes[second].name)
  require is_regrouped(job, changed, names)

  claim not disagree(job.disputes[first], job.disputes[second])
}

proof fn trial_is_accounted_for(job: Job, trial: Trial, outcome: Outcome, shown: [Outcome]) {
  require trial.is_of(job) and outcome.upheld == names_at(job, trial.upheld)
  require outcome.grade == rules.grade(trial.regrouped)
  require outcome.grade == rules.grade(job)
    or any smaller in shown { smaller.accounts_for(outcome) }

  claim every names: List<Text> {
    if leads_to(job, trial.upheld, trial.next, names, 0) { is_accounted_for(job, names, shown) }
  } by {
    names_are_positions(job, trial.upheld)

    prove every name in outcome.upheld { names.has(name) }
    prove is_regrouped(job, trial.regrouped, names)
    prove every changed: Job {
      if is_regrouped(job, changed, names) { rules.grade(changed) == outcome.grade }
    } by {
      regrouping_is_unique(job, names, changed, trial.regrouped)
    }
  }
}
