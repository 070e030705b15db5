// Why the pay that's worked out for a task's time in another process is that of the changed job.
part of shifts

// The task is listed, or else its time gives the pay of a plain shift in each process of the pool.
spec fn is_listed_if_exceptional(shown: [EndedTask], job: Job, task: Task, to: Pool) -> Bool {
  lists(shown, task) or every heir in to.names { is_like_a_shift(job, task, heir) }
}

proof fn rest_has_the_other_time(tasks: [Task], ended: Task) {
  require tasks.all_distinct(task => task.name) and tasks.has(ended)

  claim total(tasks.filter(task => task.name != ended.name)) == total(tasks) - ended.time.units

  (rest, last) = (tasks[..tasks.size - 1], tasks[tasks.size - 1])
  if last != ended { rest_has_the_other_time(rest, ended) }
}

// The working time is that of two processes, and of the tasks beside them.
proof fn job_splits_in_three(job: Job, first: Text, second: Text, criterion: Int) {
  require first != second

  spec others = tasks_beside_both(job, first, second)
  claim total(tasks_of(job, first)) + total(tasks_of(job, second)) + total(others) == 10_000
  claim rules.time_on(job, criterion)
    == (if rules.process_meets(job, first, criterion) { total(tasks_of(job, first)) } else { 0 })
      + (if rules.process_meets(job, second, criterion) { total(tasks_of(job, second)) } else { 0 })
      + counted(job, others, criterion)

  other_process_is_beside(job.tasks, first, second)
  total_splits(job.tasks, first)
  total_splits(tasks_beside(job, first), second)
  time_splits_at(job, job.tasks, first, criterion)
  time_splits_at(job, tasks_beside(job, first), second, criterion)
}

proof fn others_count_the_same(job: Job, changed: Job, first: Text, second: Text, criterion: Int) {
  spec others = tasks_beside_both(job, first, second)

  require identical(changed.scheme, job.scheme)
  require tasks_beside_both(changed, first, second) == others

  claim counted(changed, others, criterion) == counted(job, others, criterion)

  prove every task in others {
    tasks_of(changed, task.process) == tasks_of(job, task.process)
  } by {
    other_process_is_beside(job.tasks, first, task.process)
    other_process_is_beside(changed.tasks, first, task.process)
    other_process_is_beside(tasks_beside(job, first), second, task.process)
    other_process_is_beside(tasks_beside(changed, first), second, task.process)
  }

  prove every task in others {
    rules.process_meets(changed, task.process, criterion)
      == rules.process_meets(job, task.process, criterion)
  }
}

proof fn handover_changes_the_time(
  job: Job,
  changed: Job,
  ended: Task,
  heir: Text,
  criterion: Int,
) {
  require is_handed_over(job, changed, ended, heir) and tasks_of(job, ended.process).has(ended)
  require 0 <= criterion < job.scheme.criteria.rungs.size

  spec time = total(tasks_of(job, ended.process))
  claim rules.time_on(changed, criterion)
    == rules.time_on(job, criterion)
      - (if rules.process_meets(job, ended.process, criterion) { time } else { 0 })
      + (if rules.meets(job.scheme, rest_of(job, ended), criterion) {
        time - ended.time.units
      } else {
        0
      })
      + (if rules.process_meets(job, heir, criterion) { ended.time.units } else { 0 })

  rest_has_the_other_time(tasks_of(job, ended.process), ended)
  job_splits_in_three(job, ended.process, heir, criterion)
  job_splits_in_three(changed, ended.process, heir, criterion)
  others_count_the_same(job, changed, ended.process, heir, criterion)
  time_never_changes_criteria(job, changed, heir)
}

proof fn handover_changes_the_pay(
  job: Job,
  ended: Task,
  from: Finding,
  meets: [Bool],
  to: Pool,
  after_shift: [Int],
  pay: Pay,
) {
  spec after_ending =
    times_after(after_shift, from.time.units - ended.time.units, from.meets, meets)

  require is_finding_of(job, from) and from.process.tasks.has(ended) and to.is_of(job)
  require meets.size == job.scheme.criteria.rungs.size
  require every at in 0..meets.size {
    meets[at] == rules.meets(job.scheme, rest_of(job, ended), at)
  }

  require after_shift == times_after(rules.times(job), ended.time.units, from.meets, to.meets)
  require pay == rules.pay_for(job.scheme, after_ending)

  claim every heir in to.names { handover_gives(job, ended, heir, pay) }
  claim every heir in to.names {
    if pay == rules.pay_for(job.scheme, after_shift) { is_like_a_shift(job, ended, heir) }
  } by {
    giver = Pool { names: [ended.process], time: from.time, meets: from.meets }
    prove every plain: Job {
      if heir != ended.process
          and is_shifted(job, plain, [ended.process], [heir], ended.time.units) {
        rules.pay(plain) == pay
      }
    } by {
      shift_changes_the_times(job, plain, giver, Pool { ..to, names: [heir] }, ended.time.units)
    }
  }

  prove every heir in to.names {
    every changed: Job {
      if is_handed_over(job, changed, ended, heir) { rules.times(changed) == after_ending }
    }
  } by {
    prove every criterion in 0..meets.size {
      rules.time_on(changed, criterion) == after_ending[criterion]
    } by {
      handover_changes_the_time(job, changed, ended, heir, criterion)
    }
  }
}

proof fn spare_task_is_like_a_shift(job: Job, ended: Task, from: Finding, to: Pool) {
  require is_finding_of(job, from) and from.process.tasks.has(ended) and to.is_of(job)
  require is_spare(job, ended)

  claim every heir in to.names { is_like_a_shift(job, ended, heir) }

  after_shift = times_after(rules.times(job), ended.time.units, from.meets, to.meets)
  spare_task_changes_nothing(job, ended)
  handover_changes_the_pay(
    job,
    ended,
    from,
    from.meets,
    to,
    after_shift,
    rules.pay_for(job.scheme, after_shift),
  )
}
