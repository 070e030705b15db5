// Why the search shows true outcomes, and misses none.
part of disputes

spec fn names_at(job: Job, positions: [Size]) -> [Text] {
  positions.map(at => job.disputes.get(at)?.name else "")
}

spec fn Trial.is_of(self, job: Job) -> Bool {
  @next <= job.disputes.size
    and (every at in @upheld { at < @next })
    and size_of(marks_at(job.disputes.size, @upheld)) == @upheld.size
}

// The disputes can all be upheld at once, and that gives this pay and these times.
spec fn Outcome.follows_in(self, job: Job) -> Bool {
  (any changed: Job { is_regrouped(job, changed, @upheld) }) and every changed: Job {
    if is_regrouped(job, changed, @upheld) {
      rules.pay(changed) == @pay and rules.times(changed) == in_hundredths(@time_on)
    }
  }
}

// What the processes are called makes no difference to the pay.
proof fn regrouping_is_unique(job: Job, upheld: [Text], first: Job, second: Job) {
  require is_regrouped(job, first, upheld) and is_regrouped(job, second, upheld)

  claim rules.times(first) == rules.times(second) and rules.pay(first) == rules.pay(second)

  prove jobs.are_grouped_alike(first, second)

  prove every criterion in 0..job.scheme.criteria.rungs.size {
    rules.time_on(first, criterion) == rules.time_on(second, criterion)
  } by {
    names_make_no_difference(first, second, criterion)
  }
}

proof fn names_make_no_difference(first: Job, second: Job, criterion: Int) {
  require identical(first.scheme, second.scheme) and jobs.are_grouped_alike(first, second)
  require 0 <= criterion < first.scheme.criteria.rungs.size
  require every at, task in first.tasks {
    task.levels == second.tasks[at].levels and task.time == second.tasks[at].time
  }

  claim rules.time_on(first, criterion) == rules.time_on(second, criterion)

  prove every at in 0..first.tasks.size {
    rules.process_meets(first, first.tasks[at].process, criterion)
      == rules.process_meets(second, second.tasks[at].process, criterion)
  } by {
    same_levels_meet_alike(
      first.scheme,
      first.tasks.filter(task => task.process == first.tasks[at].process),
      second.tasks.filter(task => task.process == second.tasks[at].process),
      criterion,
    )
  }
}

proof fn same_levels_meet_alike(scheme: Scheme, first: [Task], second: [Task], criterion: Int) {
  require 0 <= criterion < scheme.criteria.rungs.size
  require every task in first {
    any other in second { other.levels == task.levels }
  }

  require every task in second {
    any other in first { other.levels == task.levels }
  }

  decreases criterion

  claim rules.meets(scheme, first, criterion) == rules.meets(scheme, second, criterion)

  prove every base in scheme.criteria.rungs[criterion].builds_on {
    rules.meets(scheme, first, base) == rules.meets(scheme, second, base)
  } by {
    same_levels_meet_alike(scheme, first, second, base)
  }
}

// Whether `names` are the disputes that are upheld so far, and `count` more from `next` on.
spec fn leads_to(job: Job, upheld: [Size], next: Int, names: [Text], count: Int) -> Bool {
  0 <= next <= job.disputes.size
    and (every at in 0..next { names.has(job.disputes[at].name) == upheld.has(at) })
    and count_named(job.disputes[next..], names) == count
}

proof fn next_is_upheld_or_not(job: Job, upheld: [Size], at: Size, count: Int) {
  require at < job.disputes.size and every other in upheld { other < at }

  claim every names: List<Text> {
    if leads_to(job, upheld, at, names, count) {
      leads_to(job, upheld + [at], at + 1, names, count - 1)
        or leads_to(job, upheld, at + 1, names, count)
    }
  }
}

proof fn disagreement_is_told(job: Job, upheld: [Size], at: Size, count: Int, shown: [Outcome]) {
  require at < job.disputes.size and every other in upheld { other < at }
  require any other in upheld { disagree(job.disputes[at], job.disputes[other]) }

  claim every names: List<Text> {
    if leads_to(job, upheld + [at], at + 1, names, count) { is_told(job, names, shown) }
  }
}

spec fn marks_at(size: Int, positions: [Size]) -> [Bool] {
  range_list(0, size).map(at => any upheld in positions { upheld == at })
}

proof fn one_more_is_marked(size: Int, upheld: [Size], at: Size) {
  require size >= 0 and not upheld.has(at)
  decreases size

  claim size_of(marks_at(size, upheld + [at]))
    == size_of(marks_at(size, upheld)) + (if at < size { 1 } else { 0 })

  if size > 0 { one_more_is_marked(size - 1, upheld, at) }
}

proof fn trial_has_its_marks(job: Job, trial: Trial, combination: [Bool]) {
  require trial.is_of(job) and combination.size == job.disputes.size
  require every at in 0..combination.size { combination[at] == trial.upheld.has(at) }

  claim marks(job, names_at(job, trial.upheld)) == combination
  claim size_of(combination) == trial.upheld.size
  claim every name in names_at(job, trial.upheld) {
    any dispute in job.disputes { dispute.name == name }
  }

  claim every names: List<Text> {
    if leads_to(job, trial.upheld, trial.next, names, 0) { marks(job, names) == combination }
  }
}
