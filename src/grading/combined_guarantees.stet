// The harms that combined criteria must never do. These claims go by the names that the officer
// wrote, and not by how a scheme lays them out.
part combined_guarantees_proofs

import ./assessments { Assessment, Finding, assess, is_finding_of }
import ./jobs { Job, is_under }
import ./schemes { Definitions }
import ./shares { Percent }

// No work that meets a listed criterion is left out, and no other work counts.
pub proof fn just_the_listed_work_counts(job: Job, written: Definitions, at: Size) {
  require is_combined(job, written, at)

  claim if assess(job) returns assessment {
    every finding in assessment.findings {
      finding.meets[at] == any other in parts_of(written, at) { finding.meets[other] }
    }
  }

  findings_follow_the_parts(job, written, at)
}

// Combining never loses time, and never makes any up. Where no process meets two of the parts, the
// time is just their sum.
pub proof fn time_is_neither_lost_nor_made_up(job: Job, written: Definitions, at: Size) {
  require is_combined(job, written, at)

  spec parts = parts_of(written, at)
  claim if assess(job) returns assessment {
    (every other in parts { assessment.time_on[other] <= assessment.time_on[at] })
      and assessment.time_on[at].units <= added_together(assessment.time_on, parts)
      and if are_separate(assessment.findings, parts) {
        assessment.time_on[at].units == added_together(assessment.time_on, parts)
      }
  }

  findings_follow_the_parts(job, written, at)
  if assess(job) returns assessment {
    times_add_up(assessment.findings, assessment.time_on, parts, at)
  }
}

// Whether the job is under these definitions, and this criterion of theirs has `combines`.
spec fn is_combined(job: Job, written: Definitions, at: Int) -> Bool {
  is_under(job, written)
    and 0 <= at < written.criteria.size
    and written.criteria[at].combines is not none
}

// The position of each criterion that this one lists, once.
spec fn parts_of(written: Definitions, at: Int) -> [Int] {
  require 0 <= at < written.criteria.size

  spec names = written.criteria[at].parts()
  claim every other in result {
    0 <= other < written.criteria.size and names.has(written.criteria[other].name)
  }

  claim every other, criterion in written.criteria {
    if names.has(criterion.name) { result.has(other) }
  }

  range_list(0, written.criteria.size)
    .filter(other => written.criteria[at].parts().has(written.criteria[other].name))
}

spec fn added_together(time_on: [Percent], parts: [Int]) -> Int {
  require every other in parts { 0 <= other < time_on.size }

  parts.sum(other => time_on[other].units)
}

spec fn are_separate(findings: [Finding], parts: [Int]) -> Bool {
  every finding in findings { parts.count(other => finding.meets.get(other) == true) <= 1 }
}
