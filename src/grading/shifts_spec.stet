// What it means for a shift to be shown truly, and for none to be missing. Only claims use this.
part of shifts

// Whether `changed` is the job after this many hundredths have gone from some processes to others,
// however they're divided among the tasks. A process may be gone, but otherwise meets what it did.
pub spec fn is_shifted(job: Job, changed: Job, from: [Text], to: [Text], moved: Int) -> Bool {
  identical(changed.scheme, job.scheme)
    and time_in(changed.tasks, from) == time_in(job.tasks, from) - moved
    and time_in(changed.tasks, to) == time_in(job.tasks, to) + moved
    and tasks_outside(changed.tasks, from, to) == tasks_outside(job.tasks, from, to)
    and every task in changed.tasks {
      every criterion in 0..job.scheme.criteria.rungs.size {
        rules.process_meets(changed, task.process, criterion)
          == rules.process_meets(job, task.process, criterion)
      }
    }
}

spec fn time_in(tasks: [Task], processes: [Text]) -> Int {
  tasks.sum(task => if processes.has(task.process) { task.time.units } else { 0 })
}

spec fn tasks_outside(tasks: [Task], from: [Text], to: [Text]) -> [Task] {
  tasks.filter(task => not from.has(task.process) and not to.has(task.process))
}

pub spec fn Shift.is_true_of(self, job: Job) -> Bool {
  opaque

  // The shift can be made.
  are_apart(@from, @to)
    and are_processes(job, @from)
    and are_processes(job, @to)
    and (every point in @tipping_points { 0 < point.time.units <= time_in(job.tasks, @from) })
    and every changed: Job {
      every moved in 0..=time_in(job.tasks, @from) {
        if is_shifted(job, changed, @from, @to, moved) {
          @shows(rules.pay(job), moved, rules.pay(changed))
        }
      }
    }
}

// Each point gives its pay, which a hundredth less doesn't, and which holds up to the next point.
spec fn Shift.shows(self, before: Pay, moved: Int, after: Pay) -> Bool {
  after == pay_shown(@tipping_points, before, moved) and every point in @tipping_points {
    (point.time.units != moved or after == point.pay)
      and (point.time.units != moved + 1 or after != point.pay)
  }
}

spec fn pay_shown(points: [TippingPoint], before: Pay, moved: Int) -> Pay {
  last = points.last() else return before
  if last.time.units <= moved {
    last.pay
  } else {
    pay_shown(points[..points.size - 1], before, moved)
  }
}

// If two processes aren't in any of the shifts, no time that goes between them changes the pay.
pub spec fn misses_no_shift(shown: [Shift], job: Job) -> Bool {
  opaque

  every giver in job.tasks {
    every taker in job.tasks {
      giver.process == taker.process
        or (any shift in shown {
          shift.from.has(giver.process) and shift.to.has(taker.process)
        })
        or never_changes_pay(job, giver.process, taker.process)
    }
  }
}

spec fn never_changes_pay(job: Job, from: Text, to: Text) -> Bool {
  every changed: Job {
    every moved in 0..=time_in(job.tasks, [from]) {
      if is_shifted(job, changed, [from], [to], moved) { rules.pay(changed) == rules.pay(job) }
    }
  }
}

spec fn are_apart(from: [Text], to: [Text]) -> Bool {
  every name in from { not to.has(name) }
}

spec fn are_processes(job: Job, names: [Text]) -> Bool {
  names.size > 0 and every name in names {
    any task in job.tasks { task.process == name }
  }
}

// Whether `changed` is the job with just the tasks `rest` left in this process, and otherwise
// differs only in their times. They've taken up the others' time, since every job totals 100%.
pub spec fn is_left_with(job: Job, changed: Job, process: Text, rest: [Task]) -> Bool {
  identical(changed.scheme, job.scheme)
    and tasks_beside(changed, process) == tasks_beside(job, process)
    and untimed(tasks_of(changed, process)) == untimed(rest)
}

spec fn tasks_of(job: Job, process: Text) -> [Task] {
  job.tasks.filter(task => task.process == process)
}

spec fn tasks_beside(job: Job, process: Text) -> [Task] {
  job.tasks.filter(task => task.process != process)
}

spec fn rest_of(job: Job, ended: Task) -> [Task] {
  tasks_of(job, ended.process).filter(task => task.name != ended.name)
}

spec fn untimed(tasks: [Task]) -> [Task] { tasks.map(task => Task { ..task, time: 100 }) }

spec fn leaving_gives(job: Job, process: Text, rest: [Task], pay: Pay) -> Bool {
  opaque

  every changed: Job {
    if is_left_with(job, changed, process, rest) { rules.pay(changed) == pay }
  }
}

spec fn ending_gives(job: Job, task: Task, pay: Pay) -> Bool {
  leaving_gives(job, task.process, rest_of(job, task), pay)
}

pub spec fn DecisiveTask.is_true_of(self, job: Job) -> Bool {
  @pay != rules.pay(job) and any task in job.tasks {
    task.name == @name
      and task.process == @process
      and tasks_of(job, @process).size > 1
      and ending_gives(job, task, @pay)
  }
}

pub spec fn is_shown_if_decisive(shown: [DecisiveTask], job: Job, task: Task) -> Bool {
  (any decisive in shown { decisive.name == task.name }) or ending_gives(job, task, rules.pay(job))
}

// The tasks are two or more of the process's, and not all. Ending them gives the pay that's shown.
pub spec fn DecisiveSet.is_true_of(self, job: Job) -> Bool {
  opaque

  tasks = tasks_of(job, @process)
  @pay != rules.pay(job)
    and 2 <= @names.size < tasks.size
    and @names == tasks.filter(task => @names.has(task.name)).map(task => task.name)
    and leaving_gives(job, @process, tasks.filter(task => not @names.has(task.name)), @pay)
}

// If several of the process's tasks show the level, but not all, then ending them keeps the pay, or
// the pay that it gives is shown for some or all of them.
pub spec fn is_warned_of(
  shown: [DecisiveSet],
  alone: [DecisiveTask],
  job: Job,
  process: Text,
  level: Level,
) -> Bool {
  opaque

  tasks = tasks_of(job, process)
  names = tasks.filter(task => task.shows(level)).map(task => task.name)
  rest = tasks.filter(task => not task.shows(level))
  not (2 <= tasks.count(task => task.shows(level)) < tasks.size)
    or leaving_gives(job, process, rest, rules.pay(job))
    or (any task in alone {
      names.has(task.name) and leaving_gives(job, process, rest, task.pay)
    })
    or any set in shown {
      (every name in set.names { names.has(name) }) and leaving_gives(job, process, rest, set.pay)
    }
}

// Whether `changed` is the job without this task, and otherwise differs only in the times of the
// process `heir`.
pub spec fn is_handed_over(job: Job, changed: Job, ended: Task, heir: Text) -> Bool {
  heir != ended.process
    and identical(changed.scheme, job.scheme)
    and tasks_of(changed, ended.process) == rest_of(job, ended)
    and untimed(tasks_of(changed, heir)) == untimed(tasks_of(job, heir))
    and tasks_beside_both(changed, ended.process, heir)
      == tasks_beside_both(job, ended.process, heir)
}

spec fn tasks_beside_both(job: Job, first: Text, second: Text) -> [Task] {
  tasks_beside(job, first).filter(task => task.process != second)
}

spec fn handover_gives(job: Job, task: Task, heir: Text, pay: Pay) -> Bool {
  opaque

  every changed: Job {
    if is_handed_over(job, changed, task, heir) { rules.pay(changed) == pay }
  }
}

// Whether the task's ending gives the pay of any plain shift of as much time from its process.
spec fn is_like_a_shift(job: Job, task: Task, heir: Text) -> Bool {
  opaque

  every changed: Job {
    every plain: Job {
      if is_handed_over(job, changed, task, heir)
          and is_shifted(job, plain, [task.process], [heir], task.time.units) {
        rules.pay(changed) == rules.pay(plain)
      }
    }
  }
}

pub spec fn EndedTask.is_true_of(self, job: Job, to: [Text]) -> Bool {
  any task in job.tasks {
    task.name == @name and every heir in to { handover_gives(job, task, heir, @pay) }
  }
}

pub spec fn Handover.is_true_of(self, job: Job) -> Bool {
  are_processes(job, @to) and every ended in @tasks { ended.is_true_of(job, @to) }
}

pub spec fn is_shown_if_exceptional(shown: [Handover], job: Job, task: Task, heir: Text) -> Bool {
  (any handover in shown { handover.to.has(heir) and lists(handover.tasks, task) })
    or is_like_a_shift(job, task, heir)
}

spec fn lists(shown: [EndedTask], task: Task) -> Bool {
  any ended in shown { ended.name == task.name }
}
