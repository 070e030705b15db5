// The harms that the grading as a whole must never do.
import json { RawJson }
import ./assessments { assess }
import ./jobs { Description, Job, Task, is_merged, is_put_in }
import ./schemes { Level, Scheme }

// The grade, the report, the shifts and the disputes are all worked out from the Job alone.
pub proof fn jobholder_is_ignored(scheme: Scheme, first: Description, second: Description) {
  require identical(second, Description { ..first, jobholder: second.jobholder })

  claim identical(accepted(scheme, first), accepted(scheme, second))
}

fn accepted(scheme: Scheme, description: Description) -> Job? {
  Job.new(scheme, description) catch _ { return none }
}

// The same holds of two files, if each is a JSON object and their other fields are written alike.
pub proof fn jobholder_in_a_file_is_ignored(scheme: Scheme, first: [u8], second: [u8]) {
  claim if json.decode<Map<Text, RawJson>>(first) returns first_fields
      and json.decode<Map<Text, RawJson>>(second) returns second_fields
      and identical(
        first_fields.entry_list().filter(field => field.key != "jobholder"),
        second_fields.entry_list().filter(field => field.key != "jobholder"),
      ) {
    identical(accepted_file(scheme, first), accepted_file(scheme, second))
  }

  maps_go_by_entries()
}

fn accepted_file(scheme: Scheme, source: [u8]) -> Job? {
  Job.from_json(scheme, source) catch _ { return none }
}

// A task shows a level just when it's rated at that level, or at one that's listed after it.
pub proof fn no_lower_level_passes(job: Job, task: Task, needed: Level, scale: [Text]) {
  require job.tasks.has(task) and needed.is_in(job.scheme.qualities)
  require job.scheme.qualities.get(needed.quality) == scale

  claim scale.find(needed.name) is some(lowest)
    and task.shows(needed) == any had in task.levels {
      had.quality == needed.quality and scale[lowest..].has(had.name)
    }
}

// `chain` begins with the awarded grade, or any grade or case group that's reached, and each in it
// builds on the next. However long it is, the job has the time that each of them requires.
pub proof fn no_prerequisite_is_skipped(job: Job, chain: [Size]) {
  require chain.size > 0
  require assess(job).grade == chain[0] or assess(job).reached.get(chain[0]) == true
  require every grade in chain { grade < job.scheme.grades.rungs.size }
  require every at in 1..chain.size {
    job.scheme.grades.rungs[chain[at - 1]].builds_on.has(chain[at])
  }

  claim every grade in chain { assess(job).reached[grade] }
  claim every grade in chain {
    every required in job.scheme.grades.rungs[grade].demands {
      assessments.has_time(assess(job).time_on, required)
    }
  }

  if chain.size > 1 { no_prerequisite_is_skipped(job, chain[..chain.size - 1]) }
}

// If one process is merged into a second, and that into a third, their tasks share one process,
// apart from any that a dispute takes out of the third. Each task is there once, with its time.
pub proof fn merged_processes_are_one(
  job: Job,
  upheld: [Text],
  first: Text,
  second: Text,
  third: Text,
) {
  require is_merged(job, upheld, first, second) and is_merged(job, upheld, second, third)

  claim if job.regrouped(upheld) is some(changed) {
    changed.tasks.map(task => (task.name, task.time))
        == job.tasks.map(task => (task.name, task.time))
      and every at, task in job.tasks {
        every other_at, other in job.tasks {
          if task.process == first
              and (other.process == first
                or other.process == second
                or is_put_in(job, upheld, other, third)) {
            changed.tasks[at].process == changed.tasks[other_at].process
          }
        }
      }
  }

  jobs.merger_is_a_chain(job, upheld, second, third)
  jobs.chain_can_be_empty(job, upheld, third)
  prove every task in job.tasks {
    if task.process == first or task.process == second or is_put_in(job, upheld, task, third) {
      jobs.goes_to(job, upheld, task, third)
    }
  }
}

// Nothing but a merger takes a task out of the process that it's put in.
pub proof fn only_a_merger_is_followed(job: Job, upheld: [Text], at: Size, process: Text) {
  require at < job.tasks.size and is_put_in(job, upheld, job.tasks[at], process)
  require every to: Text { not is_merged(job, upheld, process, to) }

  claim if job.regrouped(upheld) is some(changed) { changed.tasks[at].process == process }
}

pub proof fn single_dispute_is_as_written(job: Job, upheld: Size) {
  require upheld < job.disputes.size

  claim job.regrouped([job.disputes[upheld].name]) is some(changed)
    and every at, task in job.tasks {
      changed.tasks[at].process == (job.disputes[upheld].moves.get(task.name) else task.process)
    }

  prove every at, task in job.tasks {
    job.regrouped([job.disputes[upheld].name]) is some(changed)
      and changed.tasks[at].process == (job.disputes[upheld].moves.get(task.name) else task.process)
  } by {
    only_a_merger_is_followed(
      job,
      [job.disputes[upheld].name],
      at,
      job.disputes[upheld].moves.get(task.name) else task.process,
    )
  }
}

// Two jobs that uphold the same disputes group their tasks alike, however the disputes are listed.
pub proof fn order_of_disputes_is_ignored(
  job: Job,
  upheld: [Text],
  other: Job,
  other_upheld: [Text],
) {
  require identical(other.scheme, job.scheme) and other.tasks == job.tasks
  require jobs.are_upheld_in(job, upheld, other, other_upheld)
    and jobs.are_upheld_in(other, other_upheld, job, upheld)

  claim if job.regrouped(upheld) is some(first) and other.regrouped(other_upheld) is some(second) {
    jobs.are_grouped_alike(first, second)
  }

  if job.regrouped(upheld) is some(first) {
    jobs.only_the_disputes_matter(job, upheld, other, other_upheld, first)
  }
}
