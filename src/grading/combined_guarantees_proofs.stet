// Why a combined criterion follows its parts, in each process and then in the totals.
part of combined_guarantees

proof fn findings_follow_the_parts(job: Job, written: Definitions, at: Size) {
  require is_combined(job, written, at)

  spec parts = parts_of(written, at)
  claim every finding: Finding {
    if is_finding_of(job, finding) {
      finding.meets[at] == any other in parts { finding.meets[other] }
    }
  } by {
    parts_are_kept(job, written, at)
    finding_follows_the_rung(job, finding, parts, at)
  }
}

proof fn parts_are_kept(job: Job, written: Definitions, at: Size) {
  require is_combined(job, written, at)

  spec rung = job.scheme.criteria.rungs[at]
  claim every other in parts_of(written, at) { rung.builds_on_any.has(other) }
  claim every other in rung.builds_on_any { parts_of(written, at).has(other) }
  claim rung.builds_on_any.size > 0

  prove written.criteria[at].parts().size > 0
  prove any other in parts_of(written, at) {
    written.criteria[other].name == written.criteria[at].parts()[0]
  }
}

proof fn finding_follows_the_rung(job: Job, finding: Finding, parts: [Int], at: Size) {
  spec rung = job.scheme.criteria.rungs[at]

  require at < job.scheme.criteria.rungs.size and is_finding_of(job, finding)
  require every other in parts { rung.builds_on_any.has(other) }
  require rung.builds_on_any.size > 0 and every other in rung.builds_on_any { parts.has(other) }

  claim finding.meets[at] == any other in parts { finding.meets[other] }
}

// The time that this process gives to the criterion.
spec fn credit(finding: Finding, criterion: Int) -> Int {
  if finding.meets.get(criterion) == true { finding.time.units } else { 0 }
}

spec fn total(findings: [Finding], criterion: Int) -> Int {
  findings.sum(finding => credit(finding, criterion))
}

proof fn times_add_up(findings: [Finding], time_on: [Percent], parts: [Int], at: Int) {
  require 0 <= at < time_on.size and every other in parts { 0 <= other < time_on.size }
  require every finding in findings {
    finding.time >= 0
      and finding.meets.size == time_on.size
      and finding.meets[at] == any other in parts { finding.meets[other] }
  }

  require every criterion in 0..time_on.size {
    time_on[criterion].units == total(findings, criterion)
  }

  spec sum = added_together(time_on, parts)
  claim every other in parts { time_on[other] <= time_on[at] }
  claim time_on[at].units <= sum
  claim if are_separate(findings, parts) { time_on[at].units == sum }

  prove every finding in findings {
    credit(finding, at) <= parts.sum(other => credit(finding, other))
      and (parts.count(other => finding.meets.get(other) == true) > 1
        or credit(finding, at) == parts.sum(other => credit(finding, other)))
  }

  totals_add_up(findings, parts)
  prove sum == parts.sum(other => total(findings, other))
}

proof fn totals_add_up(findings: [Finding], parts: [Int]) {
  claim parts.sum(other => total(findings, other))
    == findings.sum(finding => parts.sum(other => credit(finding, other)))

  if parts.size > 0 { totals_add_up(findings, parts[..parts.size - 1]) }
}
