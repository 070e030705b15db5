// Finds the shifts of time that would change a job's pay.
part shifts_sets, shifts_spec, shifts_proofs, shifts_task_proofs, shifts_handover_proofs

import ./assessments { Assessment, Finding, assess, pay_for, in_hundredths, is_finding_of, judge }
import ./jobs { Job, Process, Task }
import ./rules
import ./schemes { Level, Pay, Scheme }
import ./shares { Percent }

// What moving time out of the processes `from` and into those in `to` would do. The processes on
// each side meet the same criteria, so it doesn't matter how the time is divided among them.
pub data Shift { from: List<Text>, to: List<Text>, tipping_points: List<TippingPoint> }

// Moving this much time gives this pay, and so does moving more, up to the next tipping point.
pub data TippingPoint { time: Percent, pay: Pay }

// If all of this task's time went to the rest of its process, the job would get this pay.
pub data DecisiveTask { name: Text, process: Text, pay: Pay }

// What ending a task would do, if all of its time went to the processes `to`, other than its own.
// They meet the same criteria.
pub data Handover { to: List<Text>, tasks: List<EndedTask> }
pub data EndedTask { name: Text, pay: Pay }

// Processes that meet the same criteria.
data Pool { names: List<Text>, time: Percent, meets: List<Bool> }

// Each process is taken to keep its qualities as it grows or shrinks.
pub fn between_processes(job: Job) -> List<Shift> {
  claim every shift in result { shift.is_true_of(job) }
  claim misses_no_shift(result, job)

  assessment = assess(job)
  pools = pooled(assessment.findings)
  prove are_pools_of(job, pools) by { pooling_keeps_the_job(job, assessment.findings, pools) }
  var found = List<Shift>()
  for row, from in pools {
    invariant every shift in found { shift.is_true_of(job) }
    invariant every giver in pools[..row] {
      every taker in pools { is_covered(found, job, giver, taker) }
    }

    for column, to in pools {
      invariant every shift in found { shift.is_true_of(job) }
      invariant every giver in pools[..row] {
        every taker in pools { is_covered(found, job, giver, taker) }
      }

      invariant every taker in pools[..column] { is_covered(found, job, from, taker) }

      if from.meets == to.meets { continue }
      tipping_points = find_tipping_points(job.scheme, assessment.time_on, from, to)
      if tipping_points.is_empty() { continue }
      shift = Shift { from: from.names, to: to.names, tipping_points }
      proof tipping_points_are_true(job, from, to, shift)
      found.push(shift)
    }
  }

  proof pools_cover_the_processes(found, job, pools)
  found
}

// Within a process, a task's time matters only if it ends and no other shows one of its levels.
pub fn within_processes(job: Job) -> List<DecisiveTask> {
  claim every shown in result { shown.is_true_of(job) }
  claim every task in job.tasks { is_shown_if_decisive(result, job, task) }

  assessment = assess(job)
  var found = List<DecisiveTask>()
  for row, finding in assessment.findings {
    invariant every shown in found { shown.is_true_of(job) }
    invariant every earlier in assessment.findings[..row] {
      every task in earlier.process.tasks { is_shown_if_decisive(found, job, task) }
    }

    process = finding.process
    if process.tasks.size == 1 {
      proof only_task_cannot_end(job, process.tasks[0])
      continue
    }

    for column, task in process.tasks {
      invariant every shown in found { shown.is_true_of(job) }
      invariant every earlier in assessment.findings[..row] {
        every other in earlier.process.tasks { is_shown_if_decisive(found, job, other) }
      }

      invariant every other in process.tasks[..column] { is_shown_if_decisive(found, job, other) }

      pay = pay_without(job, assessment, finding, task)
      if pay != assessment.pay() {
        found.push(DecisiveTask { name: task.name, process: process.name, pay })
      }
    }
  }

  found
}

// The exceptions to `between_processes`: tasks that take a quality with them when they end, so that
// their time gives another pay than as much of their process's would.
pub fn out_of_processes(job: Job) -> List<Handover> {
  claim every handover in result { handover.is_true_of(job) }
  claim every task in job.tasks {
    every taker in job.tasks { is_shown_if_exceptional(result, job, task, taker.process) }
  }

  assessment = assess(job)
  pools = pooled(assessment.findings)
  prove are_pools_of(job, pools) by { pooling_keeps_the_job(job, assessment.findings, pools) }
  var found = List<Handover>()
  for row, to in pools {
    invariant every earlier in pools[..row] {
      every heir in earlier.names {
        every task in job.tasks { is_shown_if_exceptional(found, job, task, heir) }
      }
    }

    tasks = exceptional_tasks(job, assessment, to)
    if not tasks.is_empty() { found.push(Handover { to: to.names, tasks }) }
  }

  found
}

fn exceptional_tasks(job: Job, assessment: Assessment, to: Pool) -> List<EndedTask> {
  proved require in_hundredths(assessment.time_on) == rules.times(job) and to.is_of(job)
  proved require every finding in assessment.findings { is_finding_of(job, finding) }
  proved require every task in job.tasks {
    any finding in assessment.findings { finding.process.name == task.process }
  }

  claim every ended in result { ended.is_true_of(job, to.names) }
  claim every task in job.tasks { is_settled(result, job, task, to) }

  var found = List<EndedTask>()
  for row, from in assessment.findings {
    invariant every earlier in assessment.findings[..row] {
      every task in earlier.process.tasks { is_settled(found, job, task, to) }
    }

    if to.names == [from.process.name] { continue }
    for column, task in from.process.tasks {
      invariant every earlier in assessment.findings[..row] {
        every other in earlier.process.tasks { is_settled(found, job, other, to) }
      }

      invariant every other in from.process.tasks[..column] { is_settled(found, job, other, to) }

      meets = meets_without(job, from, task)
      kept = shifted(assessment.time_on, task.time, from.meets, to.meets)
      pay = pay_for(job.scheme, shifted(kept, from.time - task.time, from.meets, meets))
      proof handover_changes_the_pay(job, task, from, meets, to, in_hundredths(kept), pay)
      if pay != pay_for(job.scheme, kept) { found.push(EndedTask { name: task.name, pay }) }
    }
  }

  found
}

fn pay_without(job: Job, assessment: Assessment, finding: Finding, task: Task) -> Pay {
  proved require in_hundredths(assessment.time_on) == rules.times(job)
  proved require is_finding_of(job, finding) and finding.process.tasks.has(task)
  claim ending_gives(job, task, result)

  meets = meets_without(job, finding, task)
  proof ending_changes_the_pay(job, task.process, rest_of(job, task), finding, meets)
  pay_for(job.scheme, shifted(assessment.time_on, finding.time, finding.meets, meets))
}

// The criteria that the rest of the task's process meets.
fn meets_without(job: Job, finding: Finding, task: Task) -> List<Bool> {
  proved require is_finding_of(job, finding) and finding.process.tasks.has(task)
  claim result.size == job.scheme.criteria.rungs.size
  claim every at in 0..result.size {
    result[at] == rules.meets(job.scheme, rest_of(job, task), at)
  }

  process = finding.process
  if not is_sole_evidence(task, process) {
    proof spare_task_changes_nothing(job, task)
    return finding.meets
  }

  rest = Process {
    name: process.name,
    tasks: process.tasks.filter(other => other.name != task.name),
  }

  prove rest.tasks == rest_of(job, task)
  judge(job.scheme, rest).meets
}

fn is_sole_evidence(task: Task, process: Process) -> Bool {
  task.levels.any(
    level => not process.tasks.any(other => other.shows(level) and other.name != task.name)
  )
}

fn pooled(findings: [Finding]) -> List<Pool> {
  claim every pool in result { pool.gathers(findings) }
  claim every finding in findings {
    any pool in result { pool.meets == finding.meets }
  }

  findings.group_by(finding => finding.meets).map((meets, alike) => Pool {
    names: alike.map(finding => finding.process.name),
    time: alike.sum(finding => finding.time),
    meets,
  })
}

// Tries each hundredth of a percent. The pay can rise and then fall as more time moves, so a binary
// search would miss some. All of the pools together have only 10,000 hundredths to move.
fn find_tipping_points(
  scheme: Scheme,
  time_on: [Percent],
  from: Pool,
  to: Pool,
) -> List<TippingPoint> {
  spec hundredths = in_hundredths(time_on)

  // Each point gives its pay, which a hundredth less doesn't.
  claim are_tipping_points(result, scheme, hundredths, from, to)

  // The pay changes nowhere else.
  claim every moved in 1..=from.time.units {
    if rule_after(scheme, hundredths, from, to, moved)
        != rule_after(scheme, hundredths, from, to, moved - 1) {
      any point in result { point.time.units == moved }
    }
  }

  var points = List<TippingPoint>(), before = pay_after(scheme, time_on, from, to, 0)
  for moved in 1..from.time.units + 1 {
    invariant before == rule_after(scheme, hundredths, from, to, moved - 1)
    invariant every point in points {
      point.time.units < moved and is_tipping_point(point, scheme, hundredths, from, to)
    }

    // The points so far give the pay for every smaller amount.
    invariant every earlier in 0..moved {
      pay_shown(points, rule_after(scheme, hundredths, from, to, 0), earlier)
        == rule_after(scheme, hundredths, from, to, earlier)
    }

    pay = pay_after(scheme, time_on, from, to, moved)
    if pay != before {
      points.push(TippingPoint { time: Percent.units(moved), pay })
    }

    before = pay
  }

  points
}

fn pay_after(scheme: Scheme, time_on: [Percent], from: Pool, to: Pool, hundredths: Int) -> Pay {
  claim result == rule_after(scheme, in_hundredths(time_on), from, to, hundredths)

  pay_for(scheme, shifted(time_on, Percent.units(hundredths), from.meets, to.meets))
}

// The time on each criterion, after some has moved from work that meets the criteria `from` to work
// that meets those in `to`.
fn shifted(time_on: [Percent], moved: Percent, from: [Bool], to: [Bool]) -> List<Percent> {
  claim in_hundredths(result) == times_after(in_hundredths(time_on), moved.units, from, to)

  List.filled_by(time_on.size, criterion => {
    lost: Percent = if from[criterion] { moved } else { 0 }
    gained: Percent = if to[criterion] { moved } else { 0 }
    time_on[criterion] - lost + gained
  })
}
