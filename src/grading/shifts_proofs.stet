// Why the pay that's worked out from the time on each criterion is that of the changed job.
part of shifts

spec fn times_after(hundredths: [Int], moved: Int, from: [Bool], to: [Bool]) -> [Int] {
  range_list(0, hundredths.size).map(
    criterion => (hundredths.get(criterion) else 0)
      - (if from.get(criterion) == true { moved } else { 0 })
      + (if to.get(criterion) == true { moved } else { 0 })
  )
}

spec fn rule_after(scheme: Scheme, hundredths: [Int], from: Pool, to: Pool, moved: Int) -> Pay {
  opaque

  rules.pay_for(scheme, times_after(hundredths, moved, from.meets, to.meets))
}

spec fn is_tipping_point(
  point: TippingPoint,
  scheme: Scheme,
  hundredths: [Int],
  from: Pool,
  to: Pool,
) -> Bool {
  0 < point.time <= from.time
    and point.pay == rule_after(scheme, hundredths, from, to, point.time.units)
    and point.pay != rule_after(scheme, hundredths, from, to, point.time.units - 1)
}

spec fn are_tipping_points(
  points: [TippingPoint],
  scheme: Scheme,
  hundredths: [Int],
  from: Pool,
  to: Pool,
) -> Bool {
  (every point in points { is_tipping_point(point, scheme, hundredths, from, to) })
    and every moved in 0..=from.time.units {
      pay_shown(points, rule_after(scheme, hundredths, from, to, 0), moved)
        == rule_after(scheme, hundredths, from, to, moved)
    }
}

spec fn Pool.gathers(self, findings: [Finding]) -> Bool {
  alike = findings.filter(finding => finding.meets == @meets)
  alike.size > 0
    and @names == alike.map(finding => finding.process.name)
    and @time.units == alike.sum(finding => finding.time.units)
}

// Whether these are the criteria that each of the processes meets.
spec fn all_meet(job: Job, processes: [Text], meets: [Bool]) -> Bool {
  meets.size == job.scheme.criteria.rungs.size and every name in processes {
    every criterion in 0..meets.size {
      rules.process_meets(job, name, criterion) == meets[criterion]
    }
  }
}

spec fn Pool.is_of(self, job: Job) -> Bool {
  all_meet(job, @names, @meets)
    and are_processes(job, @names)
    and @time.units == time_in(job.tasks, @names)
}

spec fn are_pools_of(job: Job, pools: [Pool]) -> Bool {
  (every pool in pools { pool.is_of(job) }) and every task in job.tasks {
    any pool in pools { pool.names.has(task.process) }
  }
}

proof fn pooling_keeps_the_job(job: Job, findings: [Finding], pools: [Pool]) {
  require every finding in findings {
    is_finding_of(job, finding) and finding.process.tasks.size > 0
  }

  require findings.all_distinct(finding => finding.process.name)
  require every task in job.tasks {
    any finding in findings { finding.process.name == task.process }
  }

  require every pool in pools { pool.gathers(findings) }
  require every finding in findings {
    any pool in pools { pool.meets == finding.meets }
  }

  claim are_pools_of(job, pools)

  prove every pool in pools { pool.is_of(job) } by { pool_is_of_the_job(job, findings, pool) }
  prove every finding in findings {
    every pool in pools {
      if pool.meets == finding.meets { pool.names.has(finding.process.name) }
    }
  }
}

proof fn pool_is_of_the_job(job: Job, findings: [Finding], pool: Pool) {
  require every finding in findings {
    is_finding_of(job, finding) and finding.process.tasks.size > 0
  }

  require findings.all_distinct(finding => finding.process.name)
  require pool.gathers(findings)

  claim pool.is_of(job)

  alike = findings.filter(finding => finding.meets == pool.meets)
  pooled_time_adds_up(job, alike)
  prove every finding in alike {
    any task in job.tasks { task.process == finding.process.name }
  }
}

proof fn pooled_time_adds_up(job: Job, findings: [Finding]) {
  require every finding in findings { is_finding_of(job, finding) }
  require findings.all_distinct(finding => finding.process.name)

  claim findings.sum(finding => finding.time.units)
    == time_in(job.tasks, findings.map(finding => finding.process.name))

  if findings.size > 0 {
    (rest, last) = (findings[..findings.size - 1], findings[findings.size - 1])
    (names, others) =
      (findings.map(finding => finding.process.name), rest.map(finding => finding.process.name))
    pooled_time_adds_up(job, rest)
    prove names == others + [last.process.name] and not others.has(last.process.name)
  }
}

// The time on a criterion is that of the two sides of a shift, and of the tasks outside it.
proof fn time_splits(job: Job, changed: Job, from: Pool, to: Pool, criterion: Int) {
  require are_apart(from.names, to.names)
  require all_meet(job, from.names, from.meets) and all_meet(job, to.names, to.meets)
  require 0 <= criterion < job.scheme.criteria.rungs.size
  require every task in changed.tasks {
    rules.process_meets(changed, task.process, criterion)
      == rules.process_meets(job, task.process, criterion)
  }

  claim rules.time_on(changed, criterion)
    == (if from.meets[criterion] { time_in(changed.tasks, from.names) } else { 0 })
      + (if to.meets[criterion] { time_in(changed.tasks, to.names) } else { 0 })
      + counted(job, tasks_outside(changed.tasks, from.names, to.names), criterion)

  tasks_split(job, changed.tasks, from, to, criterion)
}

// The time of those of the tasks whose processes meet the criterion in this job.
spec fn counted(job: Job, tasks: [Task], criterion: Int) -> Int {
  tasks.sum(task => if rules.process_meets(job, task.process, criterion) {
    task.time.units
  } else {
    0
  })
}

proof fn tasks_split(job: Job, tasks: [Task], from: Pool, to: Pool, criterion: Int) {
  require are_apart(from.names, to.names)
  require all_meet(job, from.names, from.meets) and all_meet(job, to.names, to.meets)
  require 0 <= criterion < job.scheme.criteria.rungs.size

  claim counted(job, tasks, criterion)
    == (if from.meets[criterion] { time_in(tasks, from.names) } else { 0 })
      + (if to.meets[criterion] { time_in(tasks, to.names) } else { 0 })
      + counted(job, tasks_outside(tasks, from.names, to.names), criterion)

  if tasks.size > 0 {
    (rest, last) = (tasks[..tasks.size - 1], tasks[tasks.size - 1])
    tasks_split(job, rest, from, to, criterion)
  }
}

proof fn shift_changes_the_times(job: Job, changed: Job, from: Pool, to: Pool, moved: Int) {
  require are_apart(from.names, to.names)
  require all_meet(job, from.names, from.meets) and all_meet(job, to.names, to.meets)
  require is_shifted(job, changed, from.names, to.names, moved)

  claim rules.pay(changed) == rule_after(job.scheme, rules.times(job), from, to, moved)

  after = times_after(rules.times(job), moved, from.meets, to.meets)
  prove every criterion in 0..job.scheme.criteria.rungs.size {
    rules.time_on(changed, criterion) == after[criterion]
  } by {
    time_splits(job, job, from, to, criterion)
    time_splits(job, changed, from, to, criterion)
  }
}

proof fn no_time_changes_nothing(job: Job, from: Pool, to: Pool) {
  claim rule_after(job.scheme, rules.times(job), from, to, 0) == rules.pay(job)
}

proof fn tipping_points_are_true(job: Job, from: Pool, to: Pool, shift: Shift) {
  require from.is_of(job) and to.is_of(job) and from.meets != to.meets
  require shift.from == from.names and shift.to == to.names
  require are_tipping_points(shift.tipping_points, job.scheme, rules.times(job), from, to)

  claim shift.is_true_of(job)

  no_time_changes_nothing(job, from, to)
  prove every changed: Job {
    every moved in 0..=time_in(job.tasks, shift.from) {
      if is_shifted(job, changed, shift.from, shift.to, moved) {
        shift.shows(rules.pay(job), moved, rules.pay(changed))
      }
    }
  } by {
    shift_changes_the_times(job, changed, from, to, moved)
  }
}

// The shift between these pools is shown, or else it has no tipping point.
spec fn is_shown_if_it_tips(shown: [Shift], job: Job, from: Pool, to: Pool) -> Bool {
  (any shift in shown { shift.from == from.names and shift.to == to.names })
    or never_tips(job, from, to)
}

// No amount of time that goes from the one pool to the other changes the pay.
spec fn never_tips(job: Job, from: Pool, to: Pool) -> Bool {
  from.meets == to.meets or are_tipping_points([], job.scheme, rules.times(job), from, to)
}

proof fn pools_cover_the_processes(shown: [Shift], job: Job, pools: [Pool]) {
  require are_pools_of(job, pools)
  require every from in pools {
    every to in pools { is_shown_if_it_tips(shown, job, from, to) }
  }

  claim misses_no_shift(shown, job)

  prove every giver in job.tasks {
    every taker in job.tasks {
      giver.process == taker.process
        or (any shift in shown {
          shift.from.has(giver.process) and shift.to.has(taker.process)
        })
        or never_changes_pay(job, giver.process, taker.process)
    }
  } by {
    if pools.first_where(pool => pool.names.has(giver.process)) is some(from)
        and pools.first_where(pool => pool.names.has(taker.process)) is some(to)
        and giver.process != taker.process
        and never_tips(job, from, to) {
      untipped_pools_change_nothing(job, from, to, giver.process, taker.process)
    }
  }
}

proof fn untipped_pools_change_nothing(job: Job, from: Pool, to: Pool, giver: Text, taker: Text) {
  require from.is_of(job) and to.is_of(job) and never_tips(job, from, to)
  require from.names.has(giver) and to.names.has(taker) and giver != taker

  claim never_changes_pay(job, giver, taker)

  no_time_changes_nothing(job, from, to)
  prove time_in(job.tasks, [giver]) <= from.time.units
  prove every changed: Job {
    every moved in 0..=time_in(job.tasks, [giver]) {
      if is_shifted(job, changed, [giver], [taker], moved) { rules.pay(changed) == rules.pay(job) }
    }
  } by {
    shift_changes_the_times(
      job,
      changed,
      Pool { ..from, names: [giver] },
      Pool { ..to, names: [taker] },
      moved,
    )
    prove rules.pay(changed) == rule_after(job.scheme, rules.times(job), from, to, moved)
    prove if from.meets == to.meets {
      times_after(rules.times(job), moved, from.meets, to.meets) == rules.times(job)
    }
  }
}
