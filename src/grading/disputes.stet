// Finds the disputed groupings that would change a job's grade, alone or together.
import ./assessments { assess }
import ./jobs { Dispute, Job }
import ./shares { Percent }

// The most disputes that are tried together. It's the caller's choice, since each further dispute
// doubles the number of all combinations.
pub type Together = Int where it >= 1

pub const default_together: Together = 4

// What upholding just these disputes would give.
pub data Outcome { upheld: List<Text>, time_on: List<Percent>, grade: Size? }

// Lists the outcomes whose grade isn't the job's, with the fewest disputes first. A combination is
// left out if a part of it already gives the same grade.
pub fn decisive(job: Job, together: Together = default_together) -> List<Outcome> {
  grade = assess(job).grade
  var found = List<Outcome>()
  for count in 1..=min(together, job.disputes.size) {
    each_outcome(job, [], job.disputes, count, outcome => {
      if outcome.grade != grade and not found.any(smaller => smaller.accounts_for(outcome)) {
        found.push(outcome)
      }
    })
  }

  found
}

fn Outcome.accounts_for(self, larger: Outcome) -> Bool {
  @grade == larger.grade and @upheld.all(name => larger.upheld.has(name))
}

// Visits each way to uphold `count` of the candidates in a job that's already regrouped by
// `upheld`.
fn each_outcome(
  job: Job,
  upheld: List<Dispute>,
  candidates: [Dispute],
  count: Int,
  visit: fn(Outcome),
) {
  if count == 0 {
    assessment = assess(job)
    names = upheld.map(dispute => dispute.name)
    return visit(Outcome { upheld: names, time_on: assessment.time_on, grade: assessment.grade })
  }

  for at, dispute in candidates {
    if upheld.any(other => contradict(dispute, other)) { continue }
    each_outcome(
      job.regrouped(dispute),
      copy upheld + [dispute],
      candidates[at + 1..],
      count - 1,
      visit,
    )
  }
}

// Two disputes can't both be upheld if they want one task in different processes.
fn contradict(first: Dispute, second: Dispute) -> Bool {
  first.moves.any((task, process) => second.moves.get(task) is some(other) and other != process)
}
