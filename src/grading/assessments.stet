// Grades a job: judges each process, adds up the time on each criterion, and climbs the grades.
import ./jobs { Job, Process }
import ./schemes { Requirement, Scheme }
import ./shares { Percent }

// What was found of one process. `meets` has an entry for each of the scheme's criteria.
pub data Finding { process: Process, time: Percent, meets: List<Bool> }

pub type Assessment {
  pub readonly findings: List<Finding>,
  pub readonly time_on: List<Percent>,  // for each criterion
  pub readonly reached: List<Bool>,  // for each grade
  pub readonly grade: Size?,  // a position in the scheme's grades, or none if none is reached
}

pub fn assess(job: Job) -> Assessment {
  spec criteria = job.scheme.criteria.rungs
  spec grades = job.scheme.grades.rungs

  // Each process is judged once, and counts toward a criterion with all of its time or none.
  claim result.findings.map(finding => finding.process) == job.processes()
  claim every finding in result.findings { finding == judge(job.scheme, finding.process) }
  claim every finding in result.findings { finding.time.units == finding.process.hundredths() }
  claim result.time_on.size == criteria.size
  claim every criterion in 0..criteria.size {
    result.time_on[criterion].units == result.findings.sum(finding => if finding.meets[criterion] {
      finding.time.units
    } else {
      0
    })
  }

  // No criterion is credited with more time than the position has.
  claim every time in result.time_on { 0 <= time <= 100 }

  // A grade is reached just when its bases are, and the time meets each of its exact fractions.
  claim result.reached.size == grades.size
  claim every at in 0..grades.size {
    result.reached[at]
      == ((every base in grades[at].builds_on { result.reached[base] })
        and every required in grades[at].demands { has_time(result.time_on, required) })
  }

  // The highest grade that's reached is awarded.
  claim if result.grade is some(awarded) { awarded < grades.size and result.reached[awarded] }
  claim every at in 0..grades.size {
    if result.reached[at] { result.grade is some(awarded) and awarded >= at }
  }

  findings = job.processes().map(process => judge(job.scheme, process))
  time_on = List.filled_by(
    job.scheme.criteria.rungs.size,
    criterion => qualifying_time(findings, criterion),
  )
  reached = reached_grades(job.scheme, time_on)
  Assessment { findings, time_on, reached, grade: highest(reached) }
}

// The grade of a position that spends this much time on each criterion.
internal fn grade_for(scheme: Scheme, time_on: [Percent]) -> Size? {
  highest(reached_grades(scheme, time_on))
}

// A process is judged as a whole, so a quality that any of its tasks shows is the process's.
internal fn judge(scheme: Scheme, process: Process) -> Finding {
  spec criteria = scheme.criteria.rungs

  claim result.meets.size == criteria.size
  claim every at in 0..criteria.size {
    result.meets[at]
      == ((every base in criteria[at].builds_on { result.meets[base] })
        and every needed in criteria[at].demands {
          any task in process.tasks { task.shows(needed) }
        })
  }

  meets = scheme.criteria.climb(needed => process.tasks.any(task => task.shows(needed)))
  Finding { process, time: process.time(), meets }
}

fn qualifying_time(findings: [Finding], criterion: Size) -> Percent {
  findings.sum(finding => if finding.meets[criterion] { finding.time } else { 0 })
}

fn reached_grades(scheme: Scheme, time_on: [Percent]) -> List<Bool> {
  scheme.grades.climb(required => time_on[required.criterion] >= required.threshold.least_share())
}

fn highest(reached: [Bool]) -> Size? { reached.find_last_where(is_reached => is_reached) }

pub spec fn has_time(time_on: [Percent], required: Requirement) -> Bool {
  time_on.get(required.criterion) is some(time)
    and time.units * required.threshold.denominator >= 10_000 * required.threshold.numerator
}
