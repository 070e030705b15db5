// The harms that upholding several disputes together must never do.
import ./jobs { Job, is_merged, is_put_in }

// If one process is merged into a second, and that into a third, their tasks share one process,
// apart from any that a dispute takes out of the third. Each task is there once, with its time.
pub proof fn merged_processes_are_one(
  job: Job,
  upheld: [Text],
  first: Text,
  second: Text,
  third: Text,
) {
  require is_merged(job, upheld, first, second) and is_merged(job, upheld, second, third)

  claim if job.regrouped(upheld) is some(changed) {
    changed.tasks.map(task => (task.name, task.time))
        == job.tasks.map(task => (task.name, task.time))
      and every at, task in job.tasks {
        every other_at, other in job.tasks {
          if task.process == first
              and (other.process == first
                or other.process == second
                or is_put_in(job, upheld, other, third)) {
            changed.tasks[at].process == changed.tasks[other_at].process
          }
        }
      }
  }

  jobs.merger_is_a_chain(job, upheld, second, third)
  jobs.chain_can_be_empty(job, upheld, third)
  prove every task in job.tasks {
    if task.process == first or task.process == second or is_put_in(job, upheld, task, third) {
      jobs.goes_to(job, upheld, task, third)
    }
  }
}

// Nothing but a merger takes a task out of the process that it's put in.
pub proof fn only_a_merger_is_followed(job: Job, upheld: [Text], at: Size, process: Text) {
  require at < job.tasks.size and is_put_in(job, upheld, job.tasks[at], process)
  require every to: Text { not is_merged(job, upheld, process, to) }

  claim if job.regrouped(upheld) is some(changed) { changed.tasks[at].process == process }
}

pub proof fn single_dispute_is_as_written(job: Job, upheld: Size) {
  require upheld < job.disputes.size

  claim job.regrouped([job.disputes[upheld].name]) is some(changed)
    and every at, task in job.tasks {
      changed.tasks[at].process == (job.disputes[upheld].moves.get(task.name) else task.process)
    }

  prove every at, task in job.tasks {
    job.regrouped([job.disputes[upheld].name]) is some(changed)
      and changed.tasks[at].process == (job.disputes[upheld].moves.get(task.name) else task.process)
  } by {
    only_a_merger_is_followed(
      job,
      [job.disputes[upheld].name],
      at,
      job.disputes[upheld].moves.get(task.name) else task.process,
    )
  }
}

// Two jobs that uphold the same disputes group their tasks alike, however the disputes are listed.
pub proof fn order_of_disputes_is_ignored(
  job: Job,
  upheld: [Text],
  other: Job,
  other_upheld: [Text],
) {
  require identical(other.scheme, job.scheme) and other.tasks == job.tasks
  require jobs.are_upheld_in(job, upheld, other, other_upheld)
    and jobs.are_upheld_in(other, other_upheld, job, upheld)

  claim if job.regrouped(upheld) is some(first) and other.regrouped(other_upheld) is some(second) {
    jobs.are_grouped_alike(first, second)
  }

  if job.regrouped(upheld) is some(first) {
    jobs.only_the_disputes_matter(job, upheld, other, other_upheld, first)
  }
}
