// Why the pay that's worked out without some tasks is that of the changed job.
part of shifts

spec fn total(tasks: [Task]) -> Int { tasks.sum(task => task.time.units) }

proof fn process_keeps_its_time(job: Job, changed: Job, process: Text, rest: [Task]) {
  require is_left_with(job, changed, process, rest)

  claim total(tasks_of(changed, process)) == total(tasks_of(job, process))

  total_splits(job.tasks, process)
  total_splits(changed.tasks, process)
}

proof fn total_splits(tasks: [Task], process: Text) {
  claim total(tasks)
    == total(tasks.filter(task => task.process == process))
      + total(tasks.filter(task => task.process != process))

  if tasks.size > 0 {
    (rest, last) = (tasks[..tasks.size - 1], tasks[tasks.size - 1])
    total_splits(rest, process)
  }
}

proof fn only_task_cannot_end(job: Job, ended: Task) {
  require tasks_of(job, ended.process) == [ended]

  claim ending_gives(job, ended, rules.pay(job))

  prove every changed: Job {
    not is_left_with(job, changed, ended.process, rest_of(job, ended))
  } by {
    process_keeps_its_time(job, changed, ended.process, rest_of(job, ended))
  }
}

// Whether each level that's called for by the second tasks is called for by the first.
spec fn covers(scheme: Scheme, first: [Task], second: [Task]) -> Bool {
  every task in second {
    every had in task.levels { rules.calls_for(scheme.qualities, first, had) }
  }
}

proof fn covering_meets_no_less(scheme: Scheme, first: [Task], second: [Task], end: Int) {
  require covers(scheme, first, second) and 0 <= end <= scheme.criteria.rungs.size
  decreases end

  claim every criterion in 0..end {
    if rules.meets(scheme, second, criterion) { rules.meets(scheme, first, criterion) }
  }

  if end > 0 { covering_meets_no_less(scheme, first, second, end - 1) }
}

proof fn alike_tasks_cover(scheme: Scheme, first: [Task], second: [Task]) {
  require assessments.are_rated_by(scheme, second) and untimed(first) == untimed(second)

  claim covers(scheme, first, second)
}

proof fn alike_tasks_meet_the_same(scheme: Scheme, first: [Task], second: [Task]) {
  require assessments.are_rated_by(scheme, first) and assessments.are_rated_by(scheme, second)
  require untimed(first) == untimed(second)

  claim every criterion in 0..scheme.criteria.rungs.size {
    rules.meets(scheme, first, criterion) == rules.meets(scheme, second, criterion)
  }

  covering_meets_no_less(scheme, first, second, scheme.criteria.rungs.size)
  covering_meets_no_less(scheme, second, first, scheme.criteria.rungs.size)
}

proof fn process_is_judged_by_the_rest(job: Job, changed: Job, process: Text, rest: [Task]) {
  require assessments.are_rated_by(job.scheme, rest)
  require is_left_with(job, changed, process, rest)

  claim every criterion in 0..job.scheme.criteria.rungs.size {
    rules.process_meets(changed, process, criterion) == rules.meets(job.scheme, rest, criterion)
  }

  alike_tasks_meet_the_same(job.scheme, tasks_of(changed, process), rest)
}

proof fn other_process_is_beside(tasks: [Task], process: Text, other: Text) {
  require other != process

  claim tasks.filter(task => task.process == other)
    == tasks.filter(task => task.process != process).filter(task => task.process == other)
}

// The time on a criterion is that of one process, and of the tasks beside it.
proof fn time_splits_at(job: Job, tasks: [Task], process: Text, criterion: Int) {
  claim counted(job, tasks, criterion)
    == (if rules.process_meets(job, process, criterion) {
      total(tasks.filter(task => task.process == process))
    } else {
      0
    }) + counted(job, tasks.filter(task => task.process != process), criterion)

  if tasks.size > 0 {
    (rest, last) = (tasks[..tasks.size - 1], tasks[tasks.size - 1])
    time_splits_at(job, rest, process, criterion)
  }
}

proof fn ending_changes_the_time(
  job: Job,
  changed: Job,
  process: Text,
  rest: [Task],
  criterion: Int,
) {
  require assessments.are_rated_by(job.scheme, rest)
  require is_left_with(job, changed, process, rest)
    and 0 <= criterion < job.scheme.criteria.rungs.size

  spec time = total(tasks_of(job, process))
  claim rules.time_on(changed, criterion)
    == rules.time_on(job, criterion)
      - (if rules.process_meets(job, process, criterion) { time } else { 0 })
      + (if rules.meets(job.scheme, rest, criterion) { time } else { 0 })

  beside = tasks_beside(job, process)
  prove every task in beside {
    tasks_of(changed, task.process) == tasks_of(job, task.process)
  } by {
    other_process_is_beside(job.tasks, process, task.process)
    other_process_is_beside(changed.tasks, process, task.process)
  }

  prove every task in beside {
    rules.process_meets(changed, task.process, criterion)
      == rules.process_meets(job, task.process, criterion)
  }

  prove counted(changed, beside, criterion) == counted(job, beside, criterion)
  process_keeps_its_time(job, changed, process, rest)
  process_is_judged_by_the_rest(job, changed, process, rest)
  time_splits_at(job, job.tasks, process, criterion)
  time_splits_at(changed, changed.tasks, process, criterion)
}

proof fn ending_changes_the_pay(
  job: Job,
  process: Text,
  rest: [Task],
  finding: Finding,
  meets: [Bool],
) {
  require assessments.are_rated_by(job.scheme, rest)
  require is_finding_of(job, finding) and finding.process.name == process
  require meets.size == job.scheme.criteria.rungs.size
  require every at in 0..meets.size { meets[at] == rules.meets(job.scheme, rest, at) }

  spec after = times_after(rules.times(job), finding.time.units, finding.meets, meets)
  claim leaving_gives(job, process, rest, rules.pay_for(job.scheme, after))

  prove every changed: Job {
    if is_left_with(job, changed, process, rest) { rules.times(changed) == after }
  } by {
    prove every criterion in 0..meets.size {
      rules.time_on(changed, criterion) == after[criterion]
    } by {
      ending_changes_the_time(job, changed, process, rest, criterion)
    }
  }
}

proof fn rest_is_of_the_job(job: Job, finding: Finding, ended: Task, rest: Process) {
  require is_finding_of(job, finding) and finding.process.tasks.has(ended)
  require rest.tasks == finding.process.tasks.filter(task => task.name != ended.name)

  claim ended.process == finding.process.name and rest.tasks == rest_of(job, ended)
  claim assessments.are_rated_by(job.scheme, rest.tasks)
}

// Each of the task's levels is shown by another task of its process too.
spec fn is_spare(job: Job, task: Task) -> Bool {
  every level in task.levels {
    any other in tasks_of(job, task.process) { other.shows(level) and other.name != task.name }
  }
}

proof fn spare_task_changes_nothing(job: Job, ended: Task) {
  require tasks_of(job, ended.process).has(ended) and is_spare(job, ended)

  claim every criterion in 0..job.scheme.criteria.rungs.size {
    rules.meets(job.scheme, rest_of(job, ended), criterion)
      == rules.process_meets(job, ended.process, criterion)
  }

  (all, rest, count) =
    (tasks_of(job, ended.process), rest_of(job, ended), job.scheme.criteria.rungs.size)
  alike_tasks_cover(job.scheme, all, all)
  prove every level in ended.levels { rules.calls_for(job.scheme.qualities, rest, level) } by {
    assessments.ranks_follow_the_names(job.scheme, rest, level)
  }

  covering_meets_no_less(job.scheme, rest, all, count)
  covering_meets_no_less(job.scheme, all, rest, count)
}

proof fn spare_task_keeps_the_pay(job: Job, finding: Finding, ended: Task) {
  require is_finding_of(job, finding) and finding.process.tasks.has(ended)
  require is_spare(job, ended)

  claim ending_gives(job, ended, rules.pay(job))

  spare_task_changes_nothing(job, ended)
  ending_changes_the_pay(job, ended.process, rest_of(job, ended), finding, finding.meets)

  // The process meets what it did, so its time stays on the same criteria.
  prove times_after(rules.times(job), finding.time.units, finding.meets, finding.meets)
    == rules.times(job)
}

// `is_shifted` supposes that each process meets what it did. That's so whenever just times change.
pub proof fn time_never_changes_criteria(job: Job, changed: Job, process: Text) {
  require identical(changed.scheme, job.scheme)
  require untimed(tasks_of(changed, process)) == untimed(tasks_of(job, process))

  claim every criterion in 0..job.scheme.criteria.rungs.size {
    rules.process_meets(changed, process, criterion) == rules.process_meets(job, process, criterion)
  }

  alike_tasks_meet_the_same(job.scheme, tasks_of(changed, process), tasks_of(job, process))
}

// No two tasks have the same name, so those that show a level can be told by their names.
proof fn names_tell_the_set(job: Job, process: Text, level: Level, names: [Text]) {
  spec tasks = tasks_of(job, process)

  require names == tasks.filter(task => task.shows(level)).map(task => task.name)

  claim tasks.filter(task => names.has(task.name)) == tasks.filter(task => task.shows(level))
  claim tasks.filter(task => not names.has(task.name))
    == tasks.filter(task => not task.shows(level))

  prove every task in tasks { names.has(task.name) == task.shows(level) }
}

proof fn set_is_true(job: Job, level: Level, set: DecisiveSet) {
  spec tasks = tasks_of(job, set.process)

  require set.names == tasks.filter(task => task.shows(level)).map(task => task.name)
  require 2 <= tasks.count(task => task.shows(level)) < tasks.size and set.pay != rules.pay(job)
  require leaving_gives(job, set.process, tasks.filter(task => not task.shows(level)), set.pay)

  claim set.is_true_of(job)

  names_tell_the_set(job, set.process, level, set.names)
}
