// Why regrouping by one dispute after another gives the job in which they're all upheld.
part of disputes

spec fn names_at(job: Job, positions: [Size]) -> [Text] {
  positions.map(at => job.disputes.get(at)?.name else "")
}

spec fn Trial.is_of(self, job: Job) -> Bool {
  @next <= job.disputes.size
    and (every at in @upheld { at < @next })
    and is_regrouped(job, @regrouped, names_at(job, @upheld))
}

spec fn disagree(first: Dispute, second: Dispute) -> Bool {
  any task, process in first.moves { second.moves.get(task) is some(other) and other != process }
}

proof fn names_are_positions(job: Job, positions: [Size]) {
  require every at in positions { at < job.disputes.size }

  claim every at in 0..job.disputes.size {
    names_at(job, positions).has(job.disputes[at].name) == positions.has(at)
  }

  prove every i in 0..positions.size {
    names_at(job, positions)[i] == job.disputes[positions[i]].name
  }
}

proof fn one_more_is_upheld(job: Job, upheld: [Size], before: Job, at: Size, after: Job) {
  require at < job.disputes.size and every other in upheld { other < at }
  require is_regrouped(job, before, names_at(job, upheld))
  require every other in upheld { not disagree(job.disputes[at], job.disputes[other]) }
  require identical(after.scheme, before.scheme) and after.tasks.size == before.tasks.size
  require every i in 0..before.tasks.size {
    after.tasks[i] == Task {
      ..before.tasks[i],
      process: job.disputes[at].moves.get(before.tasks[i].name) else before.tasks[i].process,
    }
  }

  claim is_regrouped(job, after, names_at(job, upheld + [at]))

  names_are_positions(job, upheld)
  names_are_positions(job, upheld + [at])
  prove every i in 0..job.tasks.size {
    is_moved(job, names_at(job, upheld + [at]), job.tasks[i], after.tasks[i])
  } by {
    prove is_moved(job, names_at(job, upheld), job.tasks[i], before.tasks[i])
    cases job.disputes[at].moves.has(job.tasks[i].name)
  }
}

proof fn regrouping_is_unique(job: Job, upheld: [Text], first: Job, second: Job) {
  require is_regrouped(job, first, upheld) and is_regrouped(job, second, upheld)

  claim rules.times(first) == rules.times(second) and rules.grade(first) == rules.grade(second)

  prove every at in 0..job.tasks.size { first.tasks[at] == second.tasks[at] }
  prove first.tasks == second.tasks
  prove every at in 0..job.scheme.criteria.rungs.size {
    rules.time_on(first, at) == rules.time_on(second, at)
  }
}

proof fn trial_is_true(job: Job, trial: Trial, outcome: Outcome) {
  require trial.is_of(job) and outcome.upheld == names_at(job, trial.upheld)
  require outcome.grade == rules.grade(trial.regrouped) and outcome.grade != rules.grade(job)
  require in_hundredths(outcome.time_on) == rules.times(trial.regrouped)

  claim outcome.is_true_of(job)

  prove every changed: Job {
    if is_regrouped(job, changed, outcome.upheld) {
      rules.grade(changed) == outcome.grade
        and rules.times(changed) == in_hundredths(outcome.time_on)
    }
  } by {
    regrouping_is_unique(job, outcome.upheld, changed, trial.regrouped)
  }
}
