// Why the outcomes that are listed tell the pay of those that are left out.
part of disputes

// These disputes, as a Combination.
spec fn marks(job: Job, names: [Text]) -> [Bool] {
  job.disputes.map(dispute => names.has(dispute.name))
}

spec fn size_of(combination: [Bool]) -> Int { combination.count(is_upheld => is_upheld) }

spec fn gives(job: Job, names: [Text], pay: Pay) -> Bool {
  any changed: Job {
    is_regrouped(job, changed, names) and rules.pay(changed) == pay
  }
}

spec fn is_pay_of(job: Job, combination: [Bool], pay: Pay) -> Bool {
  opaque

  any names: List<Text> { marks(job, names) == combination and gives(job, names, pay) }
}

// What holds while combinations of `size` disputes are being tried.
spec fn is_under_way(job: Job, together: Int, size: Int, tried: Tried, found: [Outcome]) -> Bool {
  opaque

  (every outcome in found { outcome.is_true_of(job) and outcome.matters(job, found) })
    and (every names: List<Text> {
      if count_named(job.disputes, names) < size { is_told(job, names, found) }
    })
    and (every combination, pay in tried.pays { is_pay_of(job, combination, pay) })
    and (any nothing in tried.listed { nothing == marks(job, []) })
    and every outcome in found {
      count_named(job.disputes, outcome.upheld) >= together
        or any listed in tried.listed { listed == marks(job, outcome.upheld) }
    }
}

proof fn marks_are_counted(job: Job, names: [Text]) {
  claim size_of(marks(job, names)) == count_named(job.disputes, names)
}

proof fn a_part_is_smaller(smaller: [Bool], larger: [Bool]) {
  require is_subset(smaller, larger)

  claim size_of(smaller) <= size_of(larger)
  claim smaller == larger
    or (is_proper_subset(smaller, larger) and size_of(smaller) < size_of(larger))

  if smaller.size > 0 {
    a_part_is_smaller(smaller[..smaller.size - 1], larger[..larger.size - 1])
  }
}

proof fn parts_go_by_marks(job: Job, outcome: Outcome, names: [Text]) {
  require outcome.is_true_of(job)

  claim outcome.is_part_of(names) == is_subset(marks(job, outcome.upheld), marks(job, names))
}

proof fn pay_goes_by_marks(job: Job, first: [Text], second: [Text], changed: Job, other: Job) {
  require marks(job, first) == marks(job, second)
  require is_regrouped(job, changed, first) and is_regrouped(job, other, second)

  claim rules.pay(changed) == rules.pay(other)

  jobs.only_the_disputes_matter(job, first, job, second, changed)
  regrouping_is_unique(job, second, changed, other)
}

proof fn outcome_has_the_pay(job: Job, outcome: Outcome, names: [Text], changed: Job) {
  require outcome.is_true_of(job) and marks(job, outcome.upheld) == marks(job, names)
  require is_regrouped(job, changed, names)

  claim outcome.pay == rules.pay(changed)

  prove every other: Job {
    if is_regrouped(job, other, outcome.upheld) { rules.pay(other) == rules.pay(changed) }
  } by {
    pay_goes_by_marks(job, names, outcome.upheld, changed, other)
  }
}

proof fn no_dispute_keeps_the_grouping(job: Job, names: [Text]) {
  require every dispute in job.disputes { not names.has(dispute.name) }

  claim is_regrouped(job, job, names)

  prove every from: Text {
    every to: Text {
      if jobs.is_chained(job, names, from, to) { from == to }
    }
  }

  prove every task in job.tasks { jobs.goes_to(job, names, task, task.process) } by {
    jobs.chain_can_be_empty(job, names, task.process)
  }
}

proof fn search_starts(job: Job, together: Int, nothing: List<Bool>, tried: Tried) {
  require nothing == marks(job, []) and tried.listed.has(nothing)
  require every combination, pay in tried.pays { combination == nothing and pay == rules.pay(job) }

  claim is_under_way(job, together, 1, tried, [])

  no_dispute_keeps_the_grouping(job, [])
  prove every names: List<Text> {
    every changed: Job {
      if count_named(job.disputes, names) < 1 and is_regrouped(job, changed, names) {
        rules.pay(changed) == rules.pay(job)
      }
    }
  } by {
    no_dispute_keeps_the_grouping(job, names)
    regrouping_is_unique(job, names, changed, job)
  }
}

proof fn size_is_done(job: Job, together: Int, size: Int, tried: Tried, found: [Outcome]) {
  require is_under_way(job, together, size, tried, found)
  require every names: List<Text> {
    if count_named(job.disputes, names) == size { is_told(job, names, found) }
  }

  claim is_under_way(job, together, size + 1, tried, found)
}

proof fn listed_is_told(job: Job, shown: [Outcome], outcome: Outcome, names: [Text]) {
  require every other in shown { other.is_true_of(job) }
  require shown.has(outcome) and marks(job, outcome.upheld) == marks(job, names)

  claim is_told(job, names, shown)

  parts_go_by_marks(job, outcome, names)
  prove every changed: Job {
    if is_regrouped(job, changed, names) { tells(job, shown, names, rules.pay(changed)) }
  } by {
    outcome_has_the_pay(job, outcome, names, changed)
    prove every other in shown {
      if other.is_largest_part_of(names, shown) { other.pay == rules.pay(changed) }
    } by {
      parts_go_by_marks(job, other, names)
      parts_go_by_marks(job, outcome, other.upheld)
    }
  }
}

// A new outcome is no smaller than those tried before it, so it changes nothing that's told of
// them.
proof fn told_stays_told(job: Job, shown: [Outcome], outcome: Outcome, names: [Text]) {
  require outcome.is_true_of(job) and every other in shown { other.is_true_of(job) }
  require count_named(job.disputes, names) <= count_named(job.disputes, outcome.upheld)
  require is_told(job, names, shown)

  claim is_told(job, names, shown + [outcome])

  if outcome.is_part_of(names) {
    parts_go_by_marks(job, outcome, names)

    // A part that's no smaller is the whole.
    a_part_is_smaller(marks(job, outcome.upheld), marks(job, names))
    listed_is_told(job, shown + [outcome], outcome, names)
  } else {
    prove every other in shown + [outcome] {
      if other.is_largest_part_of(names, shown + [outcome]) {
        shown.has(other) and other.is_largest_part_of(names, shown)
      }
    }
  }
}

// What `tells` says of these disputes, as far as their shown parts lie within `smaller`.
spec fn is_passed_on(job: Job, shown: [Outcome], smaller: [Bool], pay: Pay, names: [Text]) -> Bool {
  (pay == rules.pay(job) or any other in shown { other.is_part_of(names) and other.pay == pay })
    and every other in shown {
      if other.is_largest_part_of(names, shown) and is_subset(marks(job, other.upheld), smaller) {
        other.pay == pay
      }
    }
}

// A largest part of the whole is also a largest part of any smaller combination that it's within.
proof fn smaller_is_told(job: Job, shown: [Outcome], smaller: [Bool], pay: Pay, names: [Text]) {
  require every other in shown { other.is_true_of(job) }
  require is_pay_of(job, smaller, pay) and is_proper_subset(smaller, marks(job, names))
  require every fewer: List<Text> {
    if count_named(job.disputes, fewer) < count_named(job.disputes, names) {
      is_told(job, fewer, shown)
    }
  }

  claim is_passed_on(job, shown, smaller, pay, names)

  a_part_is_smaller(smaller, marks(job, names))
  marks_are_counted(job, names)
  prove every fewer: List<Text> {
    if marks(job, fewer) == smaller and gives(job, fewer, pay) {
      is_passed_on(job, shown, smaller, pay, names)
    }
  } by {
    marks_are_counted(job, fewer)
    prove tells(job, shown, fewer, pay)
    prove every other in shown {
      other.is_part_of(fewer) == is_subset(marks(job, other.upheld), smaller)
        and (not other.is_part_of(fewer) or other.is_part_of(names))
    } by {
      parts_go_by_marks(job, other, fewer)
    }
  }
}

proof fn listing_tells(
  job: Job,
  together: Int,
  size: Int,
  tried: Tried,
  found: [Outcome],
  outcome: Outcome,
) {
  require is_under_way(job, together, size, tried, found)
  require outcome.is_true_of(job) and size_of(marks(job, outcome.upheld)) == size
  require any smaller, known in tried.pays {
    known != outcome.pay and is_proper_subset(smaller, marks(job, outcome.upheld))
  }

  claim outcome.matters(job, found)
  claim every names: List<Text> {
    if marks(job, names) == marks(job, outcome.upheld) { is_told(job, names, found + [outcome]) }
  } by {
    listed_is_told(job, found + [outcome], outcome, names)
  }

  claim every names: List<Text> {
    if count_named(job.disputes, names) <= size and is_told(job, names, found) {
      is_told(job, names, found + [outcome])
    }
  } by {
    marks_are_counted(job, outcome.upheld)
    told_stays_told(job, found, outcome, names)
  }

  prove every smaller, known in tried.pays {
    if known != outcome.pay and is_proper_subset(smaller, marks(job, outcome.upheld)) {
      outcome.matters(job, found)
    }
  } by {
    smaller_is_told(job, found, smaller, known, outcome.upheld)
  }
}

proof fn parts_tell(
  job: Job,
  together: Int,
  size: Int,
  tried: Tried,
  found: [Outcome],
  outcome: Outcome,
) {
  spec whole = marks(job, outcome.upheld)

  require is_under_way(job, together, size, tried, found) and 1 <= size <= together
  require outcome.is_true_of(job) and size_of(whole) == size
  require tried.covers_parts(whole, outcome.pay)

  claim every names: List<Text> {
    if marks(job, names) == whole { is_told(job, names, found) }
  } by {
    marks_are_counted(job, names)
    prove every smaller, known in tried.pays {
      if known == outcome.pay and is_proper_subset(smaller, whole) {
        is_passed_on(job, found, smaller, known, names)
      }
    } by {
      smaller_is_told(job, found, smaller, known, names)
    }

    // The empty combination is a listed part of every other.
    marks_are_counted(job, [])
    a_part_is_smaller(marks(job, []), whole)
    prove any smaller, known in tried.pays {
      known == outcome.pay and is_proper_subset(smaller, whole)
    }

    prove every changed: Job {
      if is_regrouped(job, changed, names) { tells(job, found, names, rules.pay(changed)) }
    } by {
      outcome_has_the_pay(job, outcome, names, changed)
      prove every other in found {
        if other.is_largest_part_of(names, found) { other.pay == outcome.pay }
      } by {
        parts_go_by_marks(job, other, names)
        a_part_is_smaller(marks(job, other.upheld), whole)
        marks_are_counted(job, other.upheld)
        if marks(job, other.upheld) == whole { outcome_has_the_pay(job, other, names, changed) }
      }
    }
  }
}

proof fn trial_is_recorded(
  job: Job,
  together: Int,
  size: Int,
  tried: Tried,
  found: [Outcome],
  outcome: Outcome,
  tried_after: Tried,
  found_after: [Outcome],
) {
  spec whole = marks(job, outcome.upheld)

  require is_under_way(job, together, size, tried, found)
  require outcome.is_true_of(job) and size_of(whole) == size
  require every combination, pay in tried_after.pays {
    tried.pays.get(combination) == pay or (combination == whole and pay == outcome.pay)
  }

  require every listed in tried.listed { tried_after.listed.has(listed) }
  require found_after == found
    or (found_after == found + [outcome]
      and outcome.matters(job, found)
      and (size >= together or any listed in tried_after.listed { listed == whole }))
  require every names: List<Text> {
    if count_named(job.disputes, names) < size and is_told(job, names, found) {
      is_told(job, names, found_after)
    }
  }

  claim is_under_way(job, together, size, tried_after, found_after)

  marks_are_counted(job, outcome.upheld)
  prove gives(job, outcome.upheld, outcome.pay)
  prove is_pay_of(job, whole, outcome.pay)
}
