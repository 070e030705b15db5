// Finds the disputed groupings that would change a job's pay, alone or together.
part disputes_spec, disputes_proofs, disputes_listing_proofs

import ./assessments { assess, in_hundredths }
import ./combinations {
  Combination, are_all_of_size, can_uphold, extends, is_proper_subset, is_subset, size_of,
}
import ./jobs { Dispute, Job, Task, disagree, is_regrouped }
import ./rules
import ./schemes { Pay, Scheme }
import ./shares { Percent }
import ./tried_combinations { Tried }

// The most disputes that are tried together. It's the caller's choice, since each further dispute
// doubles the number of all combinations.
pub type Together = Int where it >= 1

pub const default_together: Together = 4

// What upholding just these disputes would give.
pub data Outcome { upheld: List<Text>, time_on: List<Percent>, pay: Pay }

// Two disputes that name different processes for this task, and so are never tried together.
pub data Disagreement { first: Text, second: Text, task: Text }

// Lists the outcomes that a reader couldn't tell from the others, with the fewest disputes first. A
// combination is left out if each of its largest listed parts gives its pay, or if it has no listed
// part and keeps the present pay.
pub fn decisive(job: Job, together: Together = default_together) -> List<Outcome> {
  claim every outcome in result { outcome.is_true_of(job) and outcome.matters(job, result) }
  claim every names: List<Text> {
    if count_named(job.disputes, names) <= together { is_told(job, names, result) }
  }

  nothing = List.filled(job.disputes.size, false)
  var tried = Tried { pays: Map(), listed: Set() }
  tried.record(nothing, assess(job).pay(), is_listed: true)
  proof search_starts(job, together, nothing, tried)

  var bases: List<Combination> = [nothing], found = List<Outcome>()
  for size in 1..min(together, job.disputes.size) + 1 {
    bases = try_size(job, together, size, bases, edit tried, edit found)
  }

  found
}

// Goes through the combinations of this size, given those of the size before. It returns them for
// the next size, unless they're as large as they may be, when there can be millions.
fn try_size(
  job: Job,
  together: Together,
  size: Size,
  bases: [Combination],
  edit tried: Tried,
  edit found: List<Outcome>,
) -> List<Combination> {
  proved require 1 <= size <= together and are_all_of_size(bases, job.disputes, size - 1)
  proved require is_under_way(job, together, size, tried, found)
  claim is_under_way(job, together, size + 1, tried, found)
  claim size == together or are_all_of_size(result, job.disputes, size)

  var next_bases = List<Combination>()
  for row, base in bases {
    addable = combinations.addable(job.disputes, base)
    for column, added in addable {
      invariant every kept in next_bases {
        kept.size == job.disputes.size and size_of(kept) == size
      }

      invariant every done in bases[..row] {
        are_extensions_done(job, together, size, done, found, next_bases)
      }

      invariant every done in addable[..column] {
        is_extension_done(job, together, size, base, done, found, next_bases)
      }

      combination = combinations.extended(base, added)
      try_combination(job, together, size, combination, edit tried, edit found)
      if size < together { next_bases.push(combination) }
    }
  }

  proof size_is_done(job, together, size, bases, next_bases, tried, found)
  next_bases
}

// Lists the combination's outcome, unless its listed parts foretell the pay.
fn try_combination(
  job: Job,
  together: Together,
  size: Size,
  combination: Combination,
  edit tried: Tried,
  edit found: List<Outcome>,
) {
  proved require combination.size == job.disputes.size and size_of(combination) == size
  proved require 1 <= size <= together and is_under_way(job, together, size, tried, found)
  claim is_under_way(job, together, size, tried, found)
  claim every whole: Combination {
    if whole == combination or is_told_of(job, whole, size, old found) {
      is_told_of(job, whole, size, found)
    }
  }

  outcome = outcome_of(job, combination)
  is_listed = not tried.foretells(combination, outcome.pay)
  spec (last, tried_before, found_before) = (outcome, tried, found)

  // Most combinations are as large as they may be, and so are part of no other.
  if size < together { tried.record(combination, outcome.pay, is_listed) }
  if is_listed { found.push(outcome) }

  proof if is_listed {
    listing_tells(job, together, size, tried_before, found_before, last)
  } else {
    parts_tell(job, together, size, tried_before, found_before, last)
  }

  proof outcome_is_recorded(job, together, size, tried_before, found_before, last, tried, found)
}

fn outcome_of(job: Job, combination: Combination) -> Outcome {
  proved require combination.size == job.disputes.size
  claim result.is_true_of(job) and combination_of(job, result.upheld) == combination

  names = combinations.names_in(job.disputes, combination)
  regrouped = job.regrouped(names) else panic("a combination's disputes don't disagree")
  assessment = assess(regrouped)
  prove every changed: Job {
    if is_regrouped(job, changed, names) {
      rules.pay(changed) == rules.pay(regrouped) and rules.times(changed) == rules.times(regrouped)
    }
  } by {
    regrouping_is_unique(job, names, changed, regrouped)
  }

  Outcome { upheld: names, time_on: assessment.time_on, pay: assessment.pay() }
}

// Lists each pair that can't both be upheld, in the disputes' order, with the first task of the job
// that they disagree over.
pub fn disagreements(job: Job) -> List<Disagreement> {
  claim every shown in result { shown.is_true_of(job) }
  claim every at, first in job.disputes {
    every second in job.disputes[at + 1..] { is_shown_if_they_disagree(result, first, second) }
  }

  var found = List<Disagreement>()
  for at, first in job.disputes {
    moved = job.tasks.filter(task => first.moves.has(task.name))
    for second in job.disputes[at + 1..] {
      if moved.first_where(task => first.disagrees_over(second, task.name)) is some(task) {
        found.push(Disagreement { first: first.name, second: second.name, task: task.name })
      }
    }
  }

  found
}
