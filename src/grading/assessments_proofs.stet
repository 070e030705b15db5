// Why an assessment follows the rules.
part of assessments

internal proof fn ranks_follow_the_names(scheme: Scheme, tasks: [Task], needed: Level) {
  require are_rated_by(scheme, tasks) and needed.is_in(scheme.qualities)

  claim (any task in tasks { task.shows(needed) })
    == rules.calls_for(scheme.qualities, tasks, needed)

  // No name is listed twice for a quality, so a level's rank is where its name is found.
  prove every task in tasks {
    every had in task.levels {
      rules.includes(scheme.qualities, had, needed)
        == (had.quality == needed.quality and had.rank >= needed.rank)
    }
  }
}

proof fn criteria_follow_the_rules(scheme: Scheme, tasks: [Task], meets: [Bool]) {
  spec criteria = scheme.criteria.rungs

  require are_rated_by(scheme, tasks) and meets.size <= criteria.size
  require every at in 0..meets.size {
    meets[at]
      == (criteria[at].has_prerequisites(meets) and every needed in criteria[at].demands {
        any task in tasks { task.shows(needed) }
      })
  }

  claim every at in 0..meets.size { meets[at] == rules.meets(scheme, tasks, at) }

  if meets.size > 0 {
    criteria_follow_the_rules(scheme, tasks, meets[..meets.size - 1])
  }
}

proof fn last_reached_is_found(
  scheme: Scheme,
  hundredths: [Int],
  reached: [Bool],
  groups: [CaseGroup],
) {
  require reached.size == scheme.grades.rungs.size
  require every group in groups {
    group.rung < reached.size
      and reached[group.rung] == rules.reaches(scheme, hundredths, group.rung)
  }

  spec chosen = groups.filter(group => rules.reaches(scheme, hundredths, group.rung))
  claim groups.last_where(group => reached[group.rung]) == chosen.last()
  claim groups.last_where(group => reached[group.rung] and group.allowance is not none)
    == chosen.filter(group => group.allowance is not none).last()

  if groups.size > 0 {
    last_reached_is_found(scheme, hundredths, reached, groups[..groups.size - 1])
  }
}

// Adding up whole processes gives the same time as adding up their tasks.
proof fn findings_add_up(job: Job, findings: [Finding]) {
  require every finding in findings { is_finding_of(job, finding) }
  require findings.all_distinct(finding => finding.process.name)
  require every task in job.tasks {
    any finding in findings { finding.process.name == task.process }
  }

  claim every criterion in 0..job.scheme.criteria.rungs.size {
    findings.sum(finding => if finding.meets[criterion] { finding.time.units } else { 0 })
      == rules.time_on(job, criterion)
  } by {
    some_findings_add_up(job, findings, criterion)
  }
}

proof fn some_findings_add_up(job: Job, findings: [Finding], criterion: Int) {
  require every finding in findings { is_finding_of(job, finding) }
  require findings.all_distinct(finding => finding.process.name)
  require 0 <= criterion < job.scheme.criteria.rungs.size

  claim findings.sum(finding => if finding.meets[criterion] { finding.time.units } else { 0 })
    == job.tasks.sum(
      task => if has_finding_for(findings, task)
          and rules.process_meets(job, task.process, criterion) {
        task.time.units
      } else {
        0
      }
    )

  if findings.size > 0 {
    (rest, last) = (findings[..findings.size - 1], findings[findings.size - 1])
    some_findings_add_up(job, rest, criterion)
    prove every task in job.tasks {
      has_finding_for(findings, task)
        == (has_finding_for(rest, task) or task.process == last.process.name)
    }
  }
}

spec fn has_finding_for(findings: [Finding], task: Task) -> Bool {
  any finding in findings { finding.process.name == task.process }
}
