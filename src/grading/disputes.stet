// Finds the disputed groupings that would change a job's pay, alone or together.
part disputes_spec, disputes_proofs, disputes_listing_proofs

import ./assessments { assess, in_hundredths }
import ./combinations { Tried, is_proper_subset, is_subset }
import ./jobs { Dispute, Job, Task, disagree, is_regrouped }
import ./rules
import ./schemes { Pay, Scheme }
import ./shares { Percent }

// The most disputes that are tried together. It's the caller's choice, since each further dispute
// doubles the number of all combinations.
pub type Together = Int where it >= 1

pub const default_together: Together = 4

// What upholding just these disputes would give.
pub data Outcome { upheld: List<Text>, time_on: List<Percent>, pay: Pay }

// Two disputes that name different processes for this task, and so are never tried together.
pub data Disagreement { first: Text, second: Text, task: Text }

// Some of a job's disputes, which are known by their positions. Only those from `next` on may be
// added, so that each combination is tried once.
data Trial { upheld: List<Size>, next: Size }

// Lists the outcomes that a reader couldn't tell from the others, with the fewest disputes first. A
// combination is left out if each of its largest listed parts gives its pay, or if it has no listed
// part and keeps the present pay.
pub fn decisive(job: Job, together: Together = default_together) -> List<Outcome> {
  claim every outcome in result { outcome.is_true_of(job) and outcome.matters(job, result) }
  claim every names: List<Text> {
    if count_named(job.disputes, names) <= together { is_told(job, names, result) }
  }

  nothing = List.filled(job.disputes.size, false)
  var tried = Tried { pays: Map(), listed: Set() }
  tried.pays[nothing] = assess(job).pay()
  tried.listed.add(nothing)
  proof search_starts(job, together, nothing, tried)

  start = Trial { upheld: [], next: 0 }
  var found = List<Outcome>()
  for count in 1..min(together, job.disputes.size) + 1 {
    search(job, together, start, count, edit tried, edit found)
    proof size_is_done(job, together, count, tried, found)
  }

  found
}

// Tries each way to uphold `count` more disputes, and adds the outcomes that are worth showing.
fn search(
  job: Job,
  together: Together,
  trial: Trial,
  count: Size,
  edit tried: Tried,
  edit found: List<Outcome>,
) {
  spec size = trial.upheld.size + count

  proved require trial.is_of(job) and 1 <= size <= together
  proved require is_under_way(job, together, size, tried, found)
  claim is_under_way(job, together, size, tried, found)
  claim every names: List<Text> {
    if count_named(job.disputes, names) == size
        and (is_told(job, names, old found)
          or leads_to(job, trial.upheld, trial.next, names, count)) {
      is_told(job, names, found)
    }
  }

  if count == 0 {
    outcome = trial.outcome(job)
    combination = List.filled_by(job.disputes.size, at => trial.upheld.has(at))
    is_listed = not tried.foretells(combination, outcome.pay)
    spec (last, tried_before, found_before) = (outcome, tried, found)
    proof trial_has_its_marks(job, trial, combination)

    // Most combinations are as large as they may be, and so are part of no other.
    if trial.upheld.size < together {
      tried.pays[combination] = outcome.pay
      if is_listed { tried.listed.add(combination) }
    }

    if is_listed { found.push(outcome) }
    proof if is_listed {
      listing_tells(job, together, size, tried_before, found_before, last)
    } else {
      parts_tell(job, together, size, tried_before, found_before, last)
    }

    proof trial_is_recorded(job, together, size, tried_before, found_before, last, tried, found)
    return
  }

  for at in trial.next..job.disputes.size {
    invariant every names: List<Text> {
      if count_named(job.disputes, names) == size
          and leads_to(job, trial.upheld, trial.next, names, count) {
        is_told(job, names, found) or leads_to(job, trial.upheld, at, names, count)
      }
    }

    proof next_is_upheld_or_not(job, trial.upheld, at, count)
    if trial.upheld.any(other => job.disputes[at].disagrees_with(job.disputes[other])) {
      proof disagreement_is_told(job, trial.upheld, at, count - 1, found)
      continue
    }

    longer = Trial { upheld: copy trial.upheld + [at], next: at + 1 }
    proof one_more_is_marked(job.disputes.size, trial.upheld, at)
    search(job, together, longer, count - 1, edit tried, edit found)
  }
}

fn Trial.outcome(self, job: Job) -> Outcome {
  proved require @is_of(job)
  claim result.upheld == names_at(job, @upheld) and result.follows_in(job)

  names = @upheld.map(at => job.disputes[at].name)
  regrouped = job.regrouped(names) else panic("a trial's disputes don't disagree")
  assessment = assess(regrouped)
  prove every changed: Job {
    if is_regrouped(job, changed, names) {
      rules.pay(changed) == rules.pay(regrouped) and rules.times(changed) == rules.times(regrouped)
    }
  } by {
    regrouping_is_unique(job, names, changed, regrouped)
  }

  Outcome { upheld: names, time_on: assessment.time_on, pay: assessment.pay() }
}

// Lists each pair that can't both be upheld, in the disputes' order, with the first task of the job
// that they disagree over.
pub fn disagreements(job: Job) -> List<Disagreement> {
  claim every shown in result { shown.is_true_of(job) }
  claim every at, first in job.disputes {
    every second in job.disputes[at + 1..] { is_shown_if_they_disagree(result, first, second) }
  }

  var found = List<Disagreement>()
  for at, first in job.disputes {
    moved = job.tasks.filter(task => first.moves.has(task.name))
    for second in job.disputes[at + 1..] {
      if moved.first_where(task => first.disagrees_over(second, task.name)) is some(task) {
        found.push(Disagreement { first: first.name, second: second.name, task: task.name })
      }
    }
  }

  found
}
