// Makes the combinations of a job's disputes that can be upheld together.
part combinations_proofs

import ./jobs { Dispute, disagree }

// For each of a job's disputes, whether it's upheld.
internal type Combination = List<Bool>

// The disputes that may be added to `base`. They disagree with none of its own, and come after its
// last, so that each combination is made from just one base.
internal fn addable(disputes: [Dispute], base: Combination) -> List<Size> {
  proved require base.size == disputes.size
  claim every at in result { is_after(at, base) }
  claim every whole: Combination {
    every last in 0..disputes.size {
      if can_uphold(disputes, whole) and extends(whole, base, last) { result.has(last) }
    }
  }

  upheld = List.filled_by(base.size, at => at).filter(at => base[at])
  next = if base.find_last_where(is_upheld => is_upheld) is some(last) { last + 1 } else { 0 }
  var found = List<Size>()
  for at in next..disputes.size {
    invariant every whole: Combination {
      every last in 0..at {
        if can_uphold(disputes, whole) and extends(whole, base, last) { found.has(last) }
      }
    }

    if not upheld.any(other => disputes[at].disagrees_with(disputes[other])) { found.push(at) }
  }

  found
}

internal fn extended(base: Combination, added: Size) -> Combination {
  proved require is_after(added, base)
  claim result.size == base.size and size_of(result) == size_of(base) + 1
  claim every whole: Combination {
    if extends(whole, base, added) { whole == result }
  }

  var larger = copy base
  larger[added] = true
  larger
}

// The names of the disputes that are upheld.
internal fn names_in(disputes: [Dispute], combination: Combination) -> List<Text> {
  proved require combination.size == disputes.size
  claim every name in result {
    any at, dispute in disputes { combination[at] and dispute.name == name }
  }

  claim every at, dispute in disputes { not combination[at] or result.has(dispute.name) }

  var names = List<Text>()
  names.reserve(combination.count(is_upheld => is_upheld))
  for at, dispute in disputes {
    if combination[at] { names.push(dispute.name) }
  }

  names
}

// The code's own test, which is kept apart from the `is_subset` that claims judge it by.
internal fn is_subset_at_run_time(smaller: [Bool], larger: [Bool]) -> Bool {
  claim result == is_subset(smaller, larger)

  smaller.size == larger.size and every at in 0..smaller.size { not smaller[at] or larger[at] }
}

// Each dispute of `smaller` is in `larger` too. They may be the same.
internal spec fn is_subset(smaller: [Bool], larger: [Bool]) -> Bool {
  smaller.size == larger.size and every at in 0..smaller.size { not smaller[at] or larger[at] }
}

// The same, and `larger` has at least one more.
internal spec fn is_proper_subset(smaller: [Bool], larger: [Bool]) -> Bool {
  is_subset(smaller, larger) and any at in 0..smaller.size { larger[at] and not smaller[at] }
}

internal spec fn size_of(combination: [Bool]) -> Int { combination.count(is_upheld => is_upheld) }

// No two of its disputes disagree.
internal spec fn can_uphold(disputes: [Dispute], combination: [Bool]) -> Bool {
  combination.size == disputes.size and every first in 0..disputes.size {
    every second in 0..disputes.size {
      not (combination[first]
        and combination[second]
        and disagree(disputes[first], disputes[second]))
    }
  }
}

// Whether there's a dispute at this position, and it comes after all of those in `base`.
internal spec fn is_after(at: Int, base: [Bool]) -> Bool {
  0 <= at < base.size and every later in at..base.size { not base[later] }
}

// Whether `whole` is `base` with one more dispute, which is its last.
internal spec fn extends(whole: [Bool], base: [Bool], last: Int) -> Bool {
  whole.size == base.size and every at in 0..whole.size {
    whole[at] == (base[at] or at == last) and (at < last or not base[at])
  }
}

// Each has this many disputes, and none of that size that can be upheld is missing.
internal spec fn are_all_of_size(made: [Combination], disputes: [Dispute], size: Int) -> Bool {
  (every one in made { one.size == disputes.size and size_of(one) == size })
    and every whole: Combination {
      if can_uphold(disputes, whole) and size_of(whole) == size { made.has(whole) }
    }
}
