// What a job's pay is, stated for the claims. Nothing here runs, and it calls none of the code
// that it judges.
import ./jobs { Job, Task }
import ./schemes { CaseGroup, Level, Pay, Qualities, Scheme }

// A level includes those that are listed before it. This goes by their names, and not by ranks.
pub spec fn includes(qualities: Qualities, had: Level, needed: Level) -> Bool {
  had.quality == needed.quality
    and qualities.get(needed.quality) is some(scale)
    and scale.find(had.name) is some(high)
    and scale.find(needed.name) is some(low)
    and low <= high
}

pub spec fn calls_for(qualities: Qualities, tasks: [Task], needed: Level) -> Bool {
  any task in tasks {
    any had in task.levels { includes(qualities, had, needed) }
  }
}

// Whether a process that's made up of these tasks meets the criterion. It meets a combined one
// if it meets any of the parts.
pub spec fn meets(scheme: Scheme, tasks: [Task], criterion: Int) -> Bool {
  require 0 <= criterion < scheme.criteria.rungs.size
  decreases criterion

  rung = scheme.criteria.rungs[criterion]
  (every base in rung.builds_on { meets(scheme, tasks, base) })
    and (rung.builds_on_any.size == 0
      or any base in rung.builds_on_any { meets(scheme, tasks, base) })
    and every needed in rung.demands { calls_for(scheme.qualities, tasks, needed) }
}

pub spec fn process_meets(job: Job, process: Text, criterion: Int) -> Bool {
  0 <= criterion < job.scheme.criteria.rungs.size
    and meets(job.scheme, job.tasks.filter(task => task.process == process), criterion)
}

// Each task's time counts once, if its process meets the criterion. It's in hundredths of a
// percent.
pub spec fn time_on(job: Job, criterion: Int) -> Int {
  job.tasks.sum(task => if process_meets(job, task.process, criterion) {
    task.time.units
  } else {
    0
  })
}

pub spec fn times(job: Job) -> [Int] {
  range_list(0, job.scheme.criteria.rungs.size).map(criterion => time_on(job, criterion))
}

// Whether this much time on each criterion reaches the grade or case group at this position.
pub spec fn reaches(scheme: Scheme, hundredths: [Int], at: Int) -> Bool {
  require 0 <= at < scheme.grades.rungs.size
  decreases at

  rung = scheme.grades.rungs[at]
  (every base in rung.builds_on { reaches(scheme, hundredths, base) })
    and (rung.builds_on_any.size == 0
      or any base in rung.builds_on_any { reaches(scheme, hundredths, base) })
    and every required in rung.demands {
      hundredths.get(required.criterion) is some(time)
        and time * required.threshold.denominator >= 10_000 * required.threshold.numerator
    }
}

// The highest rung that's reached. `only_a_grade_is_awarded` proves that it's never a case group.
pub spec fn highest_grade(scheme: Scheme, hundredths: [Int]) -> Int? {
  highest_below(scheme, hundredths, scheme.grades.rungs.size)
}

spec fn highest_below(scheme: Scheme, hundredths: [Int], end: Int) -> Int? {
  require 0 <= end <= scheme.grades.rungs.size
  claim if result is some(highest) { 0 <= highest < end and reaches(scheme, hundredths, highest) }
  claim every at in 0..end {
    if reaches(scheme, hundredths, at) { result is some(highest) and highest >= at }
  }

  if end == 0 { return none }
  if reaches(scheme, hundredths, end - 1) {
    end - 1
  } else {
    highest_below(scheme, hundredths, end - 1)
  }
}

pub spec fn grade(job: Job) -> Int? { highest_grade(job.scheme, times(job)) }

// Of the awarded grade's case groups that are reached, the last with an allowance, or else the
// last.
pub spec fn case_group_for(scheme: Scheme, hundredths: [Int]) -> CaseGroup? {
  awarded = highest_grade(scheme, hundredths) else return none
  groups = scheme.case_groups.get(awarded) else return none
  reached = groups.filter(group => reaches(scheme, hundredths, group.rung))
  reached.filter(group => group.allowance is not none).last() else reached.last()
}

pub spec fn pay_for(scheme: Scheme, hundredths: [Int]) -> Pay {
  opaque

  Pay {
    grade: highest_grade(scheme, hundredths),
    allowance: case_group_for(scheme, hundredths)?.allowance,
  }
}

pub spec fn pay(job: Job) -> Pay { pay_for(job.scheme, times(job)) }
