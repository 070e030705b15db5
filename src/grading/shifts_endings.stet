// Finds the tasks that carry a job's pay, alone or between them. If they end, and their time goes
// to the rest of their process, it loses a level that's needed.
part of shifts

// If all of this task's time went to the rest of its process, the job would get this pay.
pub data DecisiveTask { name: Text, process: Text, pay: Pay }

// If these tasks all ended, and their time went to the rest of their process, the job would get
// this pay.
pub data DecisiveSet { names: List<Text>, process: Text, pay: Pay }

// Within a process, a task's time matters only if it ends and no other shows one of its levels.
pub fn within_processes(job: Job) -> List<DecisiveTask> {
  claim every shown in result { shown.is_true_of(job) }
  claim every task in job.tasks { is_shown_if_decisive(result, job, task) }

  assessment = assess(job)
  var found = List<DecisiveTask>()
  for row, finding in assessment.findings {
    invariant every shown in found { shown.is_true_of(job) }
    invariant every earlier in assessment.findings[..row] {
      every task in earlier.process.tasks { is_shown_if_decisive(found, job, task) }
    }

    process = finding.process
    if process.tasks.size == 1 {
      proof only_task_cannot_end(job, process.tasks[0])
      continue
    }

    for column, task in process.tasks {
      invariant every shown in found { shown.is_true_of(job) }
      invariant every earlier in assessment.findings[..row] {
        every other in earlier.process.tasks { is_shown_if_decisive(found, job, other) }
      }

      invariant every other in process.tasks[..column] { is_shown_if_decisive(found, job, other) }

      if not is_sole_evidence(task, process) {
        proof spare_task_keeps_the_pay(job, finding, task)
        continue
      }

      rest = without_task(process, task)
      proof rest_is_of_the_job(job, finding, task, rest)
      pay = pay_if_left_with(job, assessment, finding, rest)
      if pay != assessment.pay() {
        found.push(DecisiveTask { name: task.name, process: process.name, pay })
      }
    }
  }

  found
}

// A set is all of a process's tasks that show one level. It's left out if a listed part of it, or
// one of its tasks alone, gives the same pay.
pub fn sets_within_processes(job: Job) -> List<DecisiveSet> {
  claim every set in result { set.is_true_of(job) }
  claim every task in job.tasks {
    every criterion in job.scheme.criteria.rungs {
      every level in criterion.demands {
        is_warned_of(result, within_processes(job), job, task.process, level)
      }
    }
  }

  assessment = assess(job)
  alone = within_processes(job)
  needs = Set.of(job.scheme.criteria.rungs.flat_map(criterion => criterion.demands)).keys()
  var found = List<DecisiveSet>()
  for row, finding in assessment.findings {
    invariant every set in found { set.is_true_of(job) }
    invariant every earlier in assessment.findings[..row] {
      every level in needs { is_warned_of(found, alone, job, earlier.process.name, level) }
    }

    found += decisive_sets(job, assessment, finding, needs, alone)
  }

  prove every criterion in job.scheme.criteria.rungs {
    every level in criterion.demands { needs.has(level) }
  }

  prove every task in job.tasks {
    every level in needs { is_warned_of(found, alone, job, task.process, level) }
  }

  found
}

fn decisive_sets(
  job: Job,
  assessment: Assessment,
  finding: Finding,
  needs: [Level],
  alone: [DecisiveTask],
) -> List<DecisiveSet> {
  proved require in_hundredths(assessment.time_on) == rules.times(job)
  proved require assessment.pay() == rules.pay(job) and is_finding_of(job, finding)
  claim every set in result { set.is_true_of(job) }
  claim every level in needs {
    is_warned_of(result, alone, job, finding.process.name, level)
  }

  process = finding.process
  levels = shared_levels(process, needs)
  var found = List<DecisiveSet>()
  for at, level in levels {
    invariant every set in found { set.is_true_of(job) }
    invariant every done in levels[..at] { is_warned_of(found, alone, job, process.name, done) }

    rest = without_level(process, level)
    prove rest.tasks == tasks_of(job, process.name).filter(task => not task.shows(level))
    pay = pay_if_left_with(job, assessment, finding, rest)
    if pay == assessment.pay() { continue }

    // Two levels may have the same set, which is then a listed part of itself.
    names = process.tasks.filter(task => task.shows(level)).map(task => task.name)
    ended = Set.of(names)
    is_known = alone.any(task => task.pay == pay and ended.has(task.name))
      or found.any(smaller => smaller.pay == pay and smaller.names.all(name => ended.has(name)))
    proof set_is_true(job, level, DecisiveSet { names, process: process.name, pay })
    if not is_known {
      found.push(DecisiveSet { names, process: process.name, pay })
    }

    prove is_warned_of(found, alone, job, process.name, level)
  }

  found
}

// The pay if the process keeps all of its time, but has only the tasks of `rest` to be judged by.
fn pay_if_left_with(job: Job, assessment: Assessment, finding: Finding, rest: Process) -> Pay {
  proved require in_hundredths(assessment.time_on) == rules.times(job)
  proved require is_finding_of(job, finding) and assessments.are_rated_by(job.scheme, rest.tasks)
  claim leaving_gives(job, finding.process.name, rest.tasks, result)

  meets = judge(job.scheme, rest).meets
  proof ending_changes_the_pay(job, finding.process.name, rest.tasks, finding, meets)
  pay_for(job.scheme, shifted(assessment.time_on, finding.time, finding.meets, meets))
}

fn without_task(process: Process, ended: Task) -> Process {
  Process { name: process.name, tasks: process.tasks.filter(task => task.name != ended.name) }
}

fn without_level(process: Process, level: Level) -> Process {
  Process { name: process.name, tasks: process.tasks.filter(task => not task.shows(level)) }
}

// Whether the task has a level that no other in its process shows. If not, the process meets the
// same criteria without it, so it needn't be copied and judged again.
fn is_sole_evidence(task: Task, process: Process) -> Bool {
  task.levels.any(
    level => not process.tasks.any(other => other.shows(level) and other.name != task.name)
  )
}

// The levels that several of the process's tasks show, but not all. Those of fewer tasks come
// first, and then those of earlier ones.
fn shared_levels(process: Process, needs: [Level]) -> List<Level> {
  claim every level in result { is_shared(process, level) }
  claim every level in needs { result.has(level) or not is_shared(process, level) }

  needs.filter(level => is_shared(process, level)).sorted_by(level => {
    var positions = List<Size>()
    for at, task in process.tasks {
      if task.shows(level) { positions.push(at) }
    }

    (positions.size, positions)
  })
}

fn is_shared(process: Process, level: Level) -> Bool {
  2 <= process.tasks.count(task => task.shows(level)) < process.tasks.size
}
