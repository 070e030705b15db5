// Finds the tasks that change a job's pay in a way of their own if they end, and their time goes to
// another process.
part of shifts

// What ending a task would do, if all of its time went to the processes `to`, other than its own.
// They meet the same criteria.
pub data Handover { to: List<Text>, tasks: List<EndedTask> }
pub data EndedTask { name: Text, pay: Pay }

// The exceptions to `between_processes`: tasks that take a quality with them when they end, so that
// their time gives another pay than as much of their process's would.
pub fn out_of_processes(job: Job) -> List<Handover> {
  claim every handover in result { handover.is_true_of(job) }
  claim every task in job.tasks {
    every taker in job.tasks { is_shown_if_exceptional(result, job, task, taker.process) }
  }

  assessment = assess(job)
  pools = pooled(assessment.findings)
  prove are_pools_of(job, pools) by { pooling_keeps_the_job(job, assessment.findings, pools) }
  var found = List<Handover>()
  for row, to in pools {
    invariant every earlier in pools[..row] {
      every heir in earlier.names {
        every task in job.tasks { is_shown_if_exceptional(found, job, task, heir) }
      }
    }

    tasks = exceptional_tasks(job, assessment, to)
    if not tasks.is_empty() { found.push(Handover { to: to.names, tasks }) }
  }

  found
}

// The tasks whose ending gives another pay than a plain shift of as much time to `to` does.
fn exceptional_tasks(job: Job, assessment: Assessment, to: Pool) -> List<EndedTask> {
  proved require in_hundredths(assessment.time_on) == rules.times(job) and to.is_of(job)
  proved require every finding in assessment.findings { is_finding_of(job, finding) }
  proved require every task in job.tasks {
    any finding in assessment.findings { finding.process.name == task.process }
  }

  claim every ended in result { ended.is_true_of(job, to.names) }
  claim every task in job.tasks { is_listed_if_exceptional(result, job, task, to) }

  var found = List<EndedTask>()
  for row, from in assessment.findings {
    invariant every earlier in assessment.findings[..row] {
      every task in earlier.process.tasks { is_listed_if_exceptional(found, job, task, to) }
    }

    if to.names == [from.process.name] { continue }
    for column, task in from.process.tasks {
      invariant every earlier in assessment.findings[..row] {
        every other in earlier.process.tasks { is_listed_if_exceptional(found, job, other, to) }
      }

      invariant every other in from.process.tasks[..column] {
        is_listed_if_exceptional(found, job, other, to)
      }

      if not is_sole_evidence(task, from.process) {
        proof spare_task_is_like_a_shift(job, task, from, to)
        continue
      }

      // First the task's time moves as in any plain shift, with its process meeting what it did.
      // Then the time that the process has left is judged again, without the task.
      after_shift = shifted(assessment.time_on, task.time, from.meets, to.meets)
      rest = without_task(from.process, task)
      proof rest_is_of_the_job(job, from, task, rest)
      meets = judge(job.scheme, rest).meets
      after_ending = shifted(after_shift, from.time - task.time, from.meets, meets)

      pay = pay_for(job.scheme, after_ending)
      proof handover_changes_the_pay(job, task, from, meets, to, in_hundredths(after_shift), pay)
      if pay != pay_for(job.scheme, after_shift) { found.push(EndedTask { name: task.name, pay }) }
    }
  }

  found
}
