// The harms that the grading as a whole must never do. Mergers, case groups and combined criteria
// each have a file of their own.
import json { RawJson }
import ./assessments { assess }
import ./jobs { Description, Job, Task }
import ./schemes { Level, Scheme }

// The grade, the report, the shifts and the disputes are all worked out from the Job alone.
pub proof fn jobholder_is_ignored(scheme: Scheme, first: Description, second: Description) {
  require identical(second, Description { ..first, jobholder: second.jobholder })

  claim identical(accepted(scheme, first), accepted(scheme, second))
}

fn accepted(scheme: Scheme, description: Description) -> Job? {
  Job.new(scheme, description) catch _ { return none }
}

// The same holds of two files, if each is a JSON object and their other fields are written alike.
pub proof fn jobholder_in_a_file_is_ignored(scheme: Scheme, first: [u8], second: [u8]) {
  claim if json.decode<Map<Text, RawJson>>(first) returns first_fields
      and json.decode<Map<Text, RawJson>>(second) returns second_fields
      and identical(
        first_fields.entry_list().filter(field => field.key != "jobholder"),
        second_fields.entry_list().filter(field => field.key != "jobholder"),
      ) {
    identical(accepted_file(scheme, first), accepted_file(scheme, second))
  }

  maps_go_by_entries()
}

fn accepted_file(scheme: Scheme, source: [u8]) -> Job? {
  Job.from_json(scheme, source) catch _ { return none }
}

// A task shows a level just when it's rated at that level, or at one that's listed after it.
pub proof fn no_lower_level_passes(job: Job, task: Task, needed: Level, scale: [Text]) {
  require job.tasks.has(task) and needed.is_in(job.scheme.qualities)
  require job.scheme.qualities.get(needed.quality) == scale

  claim scale.find(needed.name) is some(lowest)
    and task.shows(needed) == any had in task.levels {
      had.quality == needed.quality and scale[lowest..].has(had.name)
    }
}

// `chain` begins with the awarded grade, or any grade or case group that's reached, and each in it
// builds on the next. However long it is, the job has the time that each of them requires.
pub proof fn no_prerequisite_is_skipped(job: Job, chain: [Size]) {
  require chain.size > 0
  require assess(job).grade == chain[0] or assess(job).reached.get(chain[0]) == true
  require every grade in chain { grade < job.scheme.grades.rungs.size }
  require every at in 1..chain.size {
    job.scheme.grades.rungs[chain[at - 1]].builds_on.has(chain[at])
  }

  claim every grade in chain { assess(job).reached[grade] }
  claim every grade in chain {
    every required in job.scheme.grades.rungs[grade].demands {
      assessments.has_time(assess(job).time_on, required)
    }
  }

  if chain.size > 1 { no_prerequisite_is_skipped(job, chain[..chain.size - 1]) }
}
