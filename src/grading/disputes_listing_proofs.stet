// Why the outcomes that are listed tell the pay of those that are left out.
part of disputes

// The claims know disputes by their names, as callers do. This is the Combination of those names.
spec fn combination_of(job: Job, names: [Text]) -> [Bool] {
  job.disputes.map(dispute => names.has(dispute.name))
}

spec fn gives(job: Job, names: [Text], pay: Pay) -> Bool {
  any changed: Job {
    is_regrouped(job, changed, names) and rules.pay(changed) == pay
  }
}

spec fn is_pay_of(job: Job, combination: [Bool], pay: Pay) -> Bool {
  opaque

  any names: List<Text> {
    combination_of(job, names) == combination and gives(job, names, pay)
  }
}

// What holds while combinations of `size` disputes are being tried.
spec fn is_under_way(job: Job, together: Int, size: Int, tried: Tried, found: [Outcome]) -> Bool {
  opaque

  (every outcome in found { outcome.is_true_of(job) and outcome.matters(job, found) })
    and (every names: List<Text> {
      if count_named(job.disputes, names) < size { is_told(job, names, found) }
    })
    and (every combination, pay in tried.pays { is_pay_of(job, combination, pay) })
    and (any nothing in tried.listed { nothing == combination_of(job, []) })
    and every outcome in found {
      count_named(job.disputes, outcome.upheld) >= together
        or any listed in tried.listed { listed == combination_of(job, outcome.upheld) }
    }
}

proof fn sizes_agree(job: Job, names: [Text]) {
  claim size_of(combination_of(job, names)) == count_named(job.disputes, names)
}

proof fn a_part_is_smaller(smaller: [Bool], larger: [Bool]) {
  require is_subset(smaller, larger)

  claim size_of(smaller) <= size_of(larger)
  claim smaller == larger
    or (is_proper_subset(smaller, larger) and size_of(smaller) < size_of(larger))

  if smaller.size > 0 {
    a_part_is_smaller(smaller[..smaller.size - 1], larger[..larger.size - 1])
  }
}

proof fn parts_go_by_combination(job: Job, outcome: Outcome, names: [Text]) {
  require outcome.is_true_of(job)

  claim outcome.is_part_of(names)
    == is_subset(combination_of(job, outcome.upheld), combination_of(job, names))
}

proof fn pay_goes_by_combination(
  job: Job,
  first: [Text],
  second: [Text],
  changed: Job,
  other: Job,
) {
  require combination_of(job, first) == combination_of(job, second)
  require is_regrouped(job, changed, first) and is_regrouped(job, other, second)

  claim rules.pay(changed) == rules.pay(other)

  jobs.only_the_disputes_matter(job, first, job, second, changed)
  regrouping_is_unique(job, second, changed, other)
}

proof fn outcome_has_the_pay(job: Job, outcome: Outcome, names: [Text], changed: Job) {
  require outcome.is_true_of(job)
    and combination_of(job, outcome.upheld) == combination_of(job, names)
  require is_regrouped(job, changed, names)

  claim outcome.pay == rules.pay(changed)

  prove every other: Job {
    if is_regrouped(job, other, outcome.upheld) { rules.pay(other) == rules.pay(changed) }
  } by {
    pay_goes_by_combination(job, names, outcome.upheld, changed, other)
  }
}

proof fn no_dispute_keeps_the_grouping(job: Job, names: [Text]) {
  require every dispute in job.disputes { not names.has(dispute.name) }

  claim is_regrouped(job, job, names)

  prove every task in job.tasks { jobs.goes_to(job, names, task, task.process) } by {
    jobs.chain_can_be_empty(job, names, task.process)
  }
}

proof fn search_starts(job: Job, together: Int, nothing: List<Bool>, tried: Tried) {
  require nothing == combination_of(job, []) and tried.listed.has(nothing)
  require every combination, pay in tried.pays { combination == nothing and pay == rules.pay(job) }

  claim is_under_way(job, together, 1, tried, [])

  no_dispute_keeps_the_grouping(job, [])
  prove every names: List<Text> {
    every changed: Job {
      if count_named(job.disputes, names) < 1 and is_regrouped(job, changed, names) {
        rules.pay(changed) == rules.pay(job)
      }
    }
  } by {
    no_dispute_keeps_the_grouping(job, names)
    regrouping_is_unique(job, names, changed, job)
  }
}

// What's shown tells the pay of this combination, if it has this many disputes.
spec fn is_told_of(job: Job, combination: [Bool], size: Int, shown: [Outcome]) -> Bool {
  opaque

  every names: List<Text> {
    if count_named(job.disputes, names) == size and combination_of(job, names) == combination {
      is_told(job, names, shown)
    }
  }
}

// If `base` and the dispute at `added` can be upheld together, their pay is told, and they're kept
// as a base unless they're as large as a combination may be.
spec fn is_extension_done(
  job: Job,
  together: Int,
  size: Int,
  base: [Bool],
  added: Int,
  shown: [Outcome],
  kept: [Combination],
) -> Bool {
  every whole: Combination {
    if can_uphold(job.disputes, whole) and extends(whole, base, added) {
      is_told_of(job, whole, size, shown) and (size == together or kept.has(whole))
    }
  }
}

spec fn are_extensions_done(
  job: Job,
  together: Int,
  size: Int,
  base: [Bool],
  shown: [Outcome],
  kept: [Combination],
) -> Bool {
  every added in 0..job.disputes.size {
    is_extension_done(job, together, size, base, added, shown, kept)
  }
}

proof fn size_is_done(
  job: Job,
  together: Int,
  size: Int,
  bases: [Combination],
  next_bases: [Combination],
  tried: Tried,
  found: [Outcome],
) {
  require size >= 1 and is_under_way(job, together, size, tried, found)
  require are_all_of_size(bases, job.disputes, size - 1)
  require every base in bases {
    are_extensions_done(job, together, size, base, found, next_bases)
  }

  claim is_under_way(job, together, size + 1, tried, found)
  claim every whole: Combination {
    if can_uphold(job.disputes, whole) and size_of(whole) == size {
      is_told_of(job, whole, size, found) and (size == together or next_bases.has(whole))
    }
  } by {
    combinations.base_is_among(bases, job.disputes, whole)
  }

  prove every names: List<Text> {
    if count_named(job.disputes, names) == size { is_told(job, names, found) }
  } by {
    if jobs.are_compatible(job, names) {
      whole = combination_of(job, names)
      combinations.base_is_among(bases, job.disputes, whole)
      prove is_told_of(job, whole, size, found)
    }
  }
}

proof fn listed_is_told(job: Job, shown: [Outcome], outcome: Outcome, names: [Text]) {
  require every other in shown { other.is_true_of(job) }
  require shown.has(outcome) and combination_of(job, outcome.upheld) == combination_of(job, names)

  claim is_told(job, names, shown)

  parts_go_by_combination(job, outcome, names)
  prove every changed: Job {
    if is_regrouped(job, changed, names) { tells(job, shown, names, rules.pay(changed)) }
  } by {
    outcome_has_the_pay(job, outcome, names, changed)
    prove every other in shown {
      if other.is_largest_part_of(names, shown) { other.pay == rules.pay(changed) }
    } by {
      parts_go_by_combination(job, other, names)
      parts_go_by_combination(job, outcome, other.upheld)
    }
  }
}

// A new outcome is no smaller than those tried before it, so it changes nothing that's told of
// them.
proof fn told_stays_told(job: Job, shown: [Outcome], outcome: Outcome, names: [Text]) {
  require outcome.is_true_of(job) and every other in shown { other.is_true_of(job) }
  require count_named(job.disputes, names) <= count_named(job.disputes, outcome.upheld)
  require is_told(job, names, shown)

  claim is_told(job, names, shown + [outcome])

  if outcome.is_part_of(names) {
    // A part that's no smaller is the whole.
    a_part_is_smaller(combination_of(job, outcome.upheld), combination_of(job, names))
    listed_is_told(job, shown + [outcome], outcome, names)
  } else {
    prove every other in shown + [outcome] {
      if other.is_largest_part_of(names, shown + [outcome]) {
        shown.has(other) and other.is_largest_part_of(names, shown)
      }
    }
  }
}

// What `tells` says of these disputes, as far as their shown parts lie within `smaller`.
spec fn is_passed_on(job: Job, shown: [Outcome], smaller: [Bool], pay: Pay, names: [Text]) -> Bool {
  (pay == rules.pay(job) or any other in shown { other.is_part_of(names) and other.pay == pay })
    and every other in shown {
      if other.is_largest_part_of(names, shown)
          and is_subset(combination_of(job, other.upheld), smaller) {
        other.pay == pay
      }
    }
}

// A largest part of the whole is also a largest part of any smaller combination that it's within.
proof fn smaller_is_told(job: Job, shown: [Outcome], smaller: [Bool], pay: Pay, names: [Text]) {
  require every other in shown { other.is_true_of(job) }
  require is_pay_of(job, smaller, pay) and is_proper_subset(smaller, combination_of(job, names))
  require every fewer: List<Text> {
    if count_named(job.disputes, fewer) < count_named(job.disputes, names) {
      is_told(job, fewer, shown)
    }
  }

  claim is_passed_on(job, shown, smaller, pay, names)

  a_part_is_smaller(smaller, combination_of(job, names))
  sizes_agree(job, names)
  prove every fewer: List<Text> {
    if combination_of(job, fewer) == smaller and gives(job, fewer, pay) {
      is_passed_on(job, shown, smaller, pay, names)
    }
  } by {
    sizes_agree(job, fewer)
    prove tells(job, shown, fewer, pay)
    prove every other in shown {
      other.is_part_of(fewer) == is_subset(combination_of(job, other.upheld), smaller)
        and (not other.is_part_of(fewer) or other.is_part_of(names))
    } by {
      parts_go_by_combination(job, other, fewer)
    }
  }
}

proof fn listing_tells(
  job: Job,
  together: Int,
  size: Int,
  tried: Tried,
  found: [Outcome],
  outcome: Outcome,
) {
  require is_under_way(job, together, size, tried, found)
  require outcome.is_true_of(job) and size_of(combination_of(job, outcome.upheld)) == size
  require any smaller, known in tried.pays {
    known != outcome.pay and is_proper_subset(smaller, combination_of(job, outcome.upheld))
  }

  claim outcome.matters(job, found)
  claim every names: List<Text> {
    if combination_of(job, names) == combination_of(job, outcome.upheld) {
      is_told(job, names, found + [outcome])
    }
  } by {
    listed_is_told(job, found + [outcome], outcome, names)
  }

  claim every names: List<Text> {
    if count_named(job.disputes, names) <= size and is_told(job, names, found) {
      is_told(job, names, found + [outcome])
    }
  } by {
    sizes_agree(job, outcome.upheld)
    told_stays_told(job, found, outcome, names)
  }

  prove every smaller, known in tried.pays {
    if known != outcome.pay and is_proper_subset(smaller, combination_of(job, outcome.upheld)) {
      outcome.matters(job, found)
    }
  } by {
    smaller_is_told(job, found, smaller, known, outcome.upheld)
  }
}

proof fn parts_tell(
  job: Job,
  together: Int,
  size: Int,
  tried: Tried,
  found: [Outcome],
  outcome: Outcome,
) {
  spec whole = combination_of(job, outcome.upheld)

  require is_under_way(job, together, size, tried, found) and 1 <= size <= together
  require outcome.is_true_of(job) and size_of(whole) == size
  require tried.covers_parts(whole, outcome.pay)

  claim every names: List<Text> {
    if combination_of(job, names) == whole { is_told(job, names, found) }
  } by {
    sizes_agree(job, names)
    prove every smaller, known in tried.pays {
      if known == outcome.pay and is_proper_subset(smaller, whole) {
        is_passed_on(job, found, smaller, known, names)
      }
    } by {
      smaller_is_told(job, found, smaller, known, names)
    }

    // The empty combination is a listed part of every other.
    sizes_agree(job, [])
    a_part_is_smaller(combination_of(job, []), whole)
    prove any smaller, known in tried.pays {
      known == outcome.pay and is_proper_subset(smaller, whole)
    }

    prove every changed: Job {
      if is_regrouped(job, changed, names) { tells(job, found, names, rules.pay(changed)) }
    } by {
      outcome_has_the_pay(job, outcome, names, changed)
      prove every other in found {
        if other.is_largest_part_of(names, found) { other.pay == outcome.pay }
      } by {
        parts_go_by_combination(job, other, names)
        a_part_is_smaller(combination_of(job, other.upheld), whole)
        sizes_agree(job, other.upheld)
        if combination_of(job, other.upheld) == whole {
          outcome_has_the_pay(job, other, names, changed)
        }
      }
    }
  }
}

proof fn outcome_is_recorded(
  job: Job,
  together: Int,
  size: Int,
  tried: Tried,
  found: [Outcome],
  outcome: Outcome,
  tried_after: Tried,
  found_after: [Outcome],
) {
  spec whole = combination_of(job, outcome.upheld)

  require is_under_way(job, together, size, tried, found)
  require outcome.is_true_of(job) and size_of(whole) == size
  require every combination, pay in tried_after.pays {
    tried.pays.get(combination) == pay or (combination == whole and pay == outcome.pay)
  }

  require every listed in tried.listed { tried_after.listed.has(listed) }
  require found_after == found
    or (found_after == found + [outcome]
      and outcome.matters(job, found)
      and (size >= together or any listed in tried_after.listed { listed == whole }))
  require every names: List<Text> {
    if count_named(job.disputes, names) < size and is_told(job, names, found) {
      is_told(job, names, found_after)
    }
  }

  claim is_under_way(job, together, size, tried_after, found_after)

  sizes_agree(job, outcome.upheld)
  prove gives(job, outcome.upheld, outcome.pay)
  prove is_pay_of(job, whole, outcome.pay)
}
