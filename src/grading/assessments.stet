// Grades a job: judges each process, adds up the time on each criterion, and climbs the grades.
part assessments_proofs

import ./jobs { Job, Process, Task }
import ./rules
import ./schemes { CaseGroup, Level, Pay, Requirement, Scheme }
import ./shares { Percent }

// What was found of one process. `meets` has an entry for each of the scheme's criteria.
pub data Finding { process: Process, time: Percent, meets: List<Bool> }

pub type Assessment {
  pub readonly findings: List<Finding>,
  pub readonly time_on: List<Percent>,  // for each criterion
  pub readonly reached: List<Bool>,  // for each grade and case group, as in the scheme's grades
  pub readonly grade: Size?,  // a position in the scheme's grades, or none if none is reached
  pub readonly case_group: CaseGroup?,  // the one that applies, if that grade has case groups
}

// The part of an assessment that follows from the time on each criterion alone. It borrows the case
// group, since a search for shifts works out thousands of these.
data Award { reached: List<Bool>, grade: Size?, case_group: read CaseGroup? }

pub fn Assessment.pay(self) -> Pay { Pay { grade: @grade, allowance: @case_group?.allowance } }

pub fn assess(job: Job) -> Assessment {
  spec criteria = job.scheme.criteria.rungs
  spec grades = job.scheme.grades.rungs

  // The time on each criterion, the award and the findings are those that the rules give.
  claim in_hundredths(result.time_on) == rules.times(job)
  claim result.grade == rules.grade(job)
  claim result.case_group == rules.case_group_for(job.scheme, rules.times(job))
  claim result.pay() == rules.pay(job)
  claim every finding in result.findings { is_finding_of(job, finding) }

  // Each process is judged once, and counts toward a criterion with all of its time or none.
  claim result.findings.map(finding => finding.process) == job.processes()
  claim every finding in result.findings { finding == judge(job.scheme, finding.process) }
  claim every finding in result.findings { finding.time.units == finding.process.hundredths() }
  claim result.time_on.size == criteria.size
  claim every criterion in 0..criteria.size {
    result.time_on[criterion].units == result.findings.sum(finding => if finding.meets[criterion] {
      finding.time.units
    } else {
      0
    })
  }

  // No criterion is credited with more time than the position has.
  claim every time in result.time_on { 0 <= time <= 100 }

  // A rung is reached just when it has its prerequisites, and the time meets its exact fractions.
  claim result.reached.size == grades.size
  claim every at in 0..grades.size {
    result.reached[at] == rules.reaches(job.scheme, rules.times(job), at)
  }

  claim every at in 0..grades.size {
    result.reached[at]
      == (grades[at].has_prerequisites(result.reached)
        and every required in grades[at].demands { has_time(result.time_on, required) })
  }

  // The highest grade that's reached is awarded.
  claim if result.grade is some(awarded) { awarded < grades.size and result.reached[awarded] }
  claim every at in 0..grades.size {
    if result.reached[at] { result.grade is some(awarded) and awarded >= at }
  }

  findings = judge_all(job.scheme, job.processes())
  time_on = List.filled_by(
    job.scheme.criteria.rungs.size,
    criterion => qualifying_time(findings, criterion),
  )
  proof findings_add_up(job, findings)
  prove in_hundredths(time_on) == rules.times(job)
  Award { reached, grade, case_group } = award_for(job.scheme, time_on)
  Assessment { findings, time_on, reached, grade, case_group }
}

// The pay of a position that spends this much time on each criterion.
internal fn pay_for(scheme: Scheme, time_on: [Percent]) -> Pay {
  claim result == rules.pay_for(scheme, in_hundredths(time_on))

  award = award_for(scheme, time_on)
  Pay { grade: award.grade, allowance: award.case_group?.allowance }
}

fn award_for(scheme: Scheme, time_on: [Percent]) -> Award {
  spec hundredths = in_hundredths(time_on)

  claim result.reached.size == scheme.grades.rungs.size
  claim every at in 0..result.reached.size {
    result.reached[at] == rules.reaches(scheme, hundredths, at)
  }

  claim result.grade == rules.highest_grade(scheme, hundredths)
  claim result.case_group == rules.case_group_for(scheme, hundredths)

  reached = reached_rungs(scheme, time_on)
  grade = highest_grade(reached)
  proof if grade is some(awarded) and scheme.case_groups.get(awarded) is some(groups) {
    last_reached_is_found(scheme, hundredths, reached, groups)
  }

  case_group = applying(scheme, grade, reached)
  Award { reached, grade, case_group }
}

// The processes are moved and not copied, since this runs for each combination of disputes.
fn judge_all(scheme: Scheme, take processes: List<Process>) -> List<Finding> {
  spec all = old processes

  claim result == all.map(process => judge(scheme, process))

  var findings = List<Finding>()
  findings.reserve(processes.size)
  for process in take processes { findings.push(judge(scheme, process)) }
  findings
}

// A process is judged as a whole, so a quality that any of its tasks shows is the process's.
internal fn judge(scheme: Scheme, take process: Process) -> Finding {
  spec criteria = scheme.criteria.rungs

  claim result.meets.size == criteria.size
  claim every at in 0..criteria.size {
    result.meets[at]
      == (criteria[at].has_prerequisites(result.meets) and every needed in criteria[at].demands {
        any task in process.tasks { task.shows(needed) }
      })
  }

  // The rules go by the levels' names, so a lower level can't pass for a higher one.
  claim if are_rated_by(scheme, process.tasks) {
    every at in 0..criteria.size { result.meets[at] == rules.meets(scheme, process.tasks, at) }
  }

  meets = scheme.criteria.climb(needed => process.tasks.any(task => task.shows(needed)))
  proof if are_rated_by(scheme, process.tasks) {
    criteria_follow_the_rules(scheme, process.tasks, meets)
  }

  time = process.time()
  Finding { process, time, meets }
}

fn qualifying_time(findings: [Finding], criterion: Size) -> Percent {
  findings.sum(finding => if finding.meets[criterion] { finding.time } else { 0 })
}

// For each grade and case group, whether it's reached.
fn reached_rungs(scheme: Scheme, time_on: [Percent]) -> List<Bool> {
  claim result.size == scheme.grades.rungs.size
  claim every at in 0..result.size {
    result[at] == rules.reaches(scheme, in_hundredths(time_on), at)
  }

  scheme.grades.climb(required => time_on[required.criterion] >= required.threshold.least_share())
}

// The highest rung that's reached is never a case group, since one that's reached gives its grade,
// which comes after it. `only_a_grade_is_awarded` proves that.
fn highest_grade(reached: [Bool]) -> Size? { reached.find_last_where(is_reached => is_reached) }

// The case group that applies, if this grade is awarded.
fn applying(scheme: Scheme, grade: Size?, reached: [Bool]) -> read CaseGroup? {
  groups = try scheme.case_groups.get(try grade)
  groups.last_where(group => reached[group.rung] and group.allowance is not none)
    else groups.last_where(group => reached[group.rung])
}

pub spec fn has_time(time_on: [Percent], required: Requirement) -> Bool {
  time_on.get(required.criterion) is some(time)
    and time.units * required.threshold.denominator >= 10_000 * required.threshold.numerator
}

internal spec fn in_hundredths(time_on: [Percent]) -> [Int] { time_on.map(time => time.units) }

internal spec fn are_rated_by(scheme: Scheme, tasks: [Task]) -> Bool {
  every task in tasks {
    every level in task.levels { level.is_in(scheme.qualities) }
  }
}

pub spec fn is_finding_of(job: Job, finding: Finding) -> Bool {
  finding.process.tasks == job.tasks.filter(task => task.process == finding.process.name)
    and finding.time.units == finding.process.hundredths()
    and finding.meets.size == job.scheme.criteria.rungs.size
    and every at in 0..finding.meets.size {
      finding.meets[at] == rules.process_meets(job, finding.process.name, at)
    }
}
