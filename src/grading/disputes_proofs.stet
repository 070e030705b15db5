// Why the search shows true outcomes, and misses none.
part of disputes

// What the processes are called makes no difference to the pay.
proof fn regrouping_is_unique(job: Job, upheld: [Text], first: Job, second: Job) {
  require is_regrouped(job, first, upheld) and is_regrouped(job, second, upheld)

  claim rules.times(first) == rules.times(second) and rules.pay(first) == rules.pay(second)

  prove jobs.are_grouped_alike(first, second)

  prove every criterion in 0..job.scheme.criteria.rungs.size {
    rules.time_on(first, criterion) == rules.time_on(second, criterion)
  } by {
    names_make_no_difference(first, second, criterion)
  }
}

proof fn names_make_no_difference(first: Job, second: Job, criterion: Int) {
  require identical(first.scheme, second.scheme) and jobs.are_grouped_alike(first, second)
  require 0 <= criterion < first.scheme.criteria.rungs.size
  require every at, task in first.tasks {
    task.levels == second.tasks[at].levels and task.time == second.tasks[at].time
  }

  claim rules.time_on(first, criterion) == rules.time_on(second, criterion)

  prove every at in 0..first.tasks.size {
    rules.process_meets(first, first.tasks[at].process, criterion)
      == rules.process_meets(second, second.tasks[at].process, criterion)
  } by {
    same_levels_meet_alike(
      first.scheme,
      first.tasks.filter(task => task.process == first.tasks[at].process),
      second.tasks.filter(task => task.process == second.tasks[at].process),
      criterion,
    )
  }
}

proof fn same_levels_meet_alike(scheme: Scheme, first: [Task], second: [Task], criterion: Int) {
  require 0 <= criterion < scheme.criteria.rungs.size
  require every task in first {
    any other in second { other.levels == task.levels }
  }

  require every task in second {
    any other in first { other.levels == task.levels }
  }

  decreases criterion

  claim rules.meets(scheme, first, criterion) == rules.meets(scheme, second, criterion)

  prove every base in scheme.criteria.rungs[criterion].builds_on {
    rules.meets(scheme, first, base) == rules.meets(scheme, second, base)
  } by {
    same_levels_meet_alike(scheme, first, second, base)
  }
}
