// Decides whether the pay of a combination of disputes can be read from its listed parts.
import ./combinations { Combination, is_proper_subset, is_subset, is_subset_at_run_time }
import ./schemes { Pay }

// The combinations that have been tried, and which of them are listed. The empty one counts as
// listed, since the report gives the present pay.
internal data Tried { pays: Map<Combination, Pay>, listed: Set<Combination> }

internal fn Tried.record(edit self, combination: Combination, pay: Pay, is_listed: Bool) {
  @pays[combination] = pay
  if is_listed { @listed.add(combination) }
}

// Whether each of the combination's largest listed parts gives this pay. All of its parts must have
// been tried.
//
// It looks only at those parts, since the whole list may have a million entries. And any part has
// the pay of its own largest listed parts, so nothing inside one that gives this pay matters.
internal fn Tried.foretells(self, whole: Combination, pay: Pay) -> Bool {
  claim if result { @covers_parts(whole, pay) }
  claim result or any smaller, known in @pays { known != pay and is_proper_subset(smaller, whole) }

  var alike = List<Combination>()
  @parts_agree(whole, 0, pay, edit alike)
}

// Goes through the parts that lack only disputes from `first` on, and adds those that give this pay
// to `alike`. Going backward puts each part after all those that contain it, so a listed one that's
// reached is a largest one.
fn Tried.parts_agree(
  self,
  whole: Combination,
  first: Size,
  pay: Pay,
  edit alike: List<Combination>,
) -> Bool {
  claim every kept in old alike { alike.has(kept) }
  claim every added in alike {
    (old alike).has(added) or (@pays.get(added) == pay and is_proper_subset(added, whole))
  }

  claim if result { @are_covered(whole, first, alike) }
  claim result or any smaller, known in @pays { known != pay and is_proper_subset(smaller, whole) }

  for at in reverse first..whole.size {
    // The parts that keep every dispute before this one have been seen to.
    invariant @are_covered(whole, at, alike)

    if not whole[at] { continue }

    var smaller = copy whole
    smaller[at] = false
    if alike.any(larger => is_subset_at_run_time(smaller, larger)) { continue }

    if (@pays.get(smaller) else panic("smaller combinations are tried first")) == pay {
      alike.push(smaller)
    } else if @listed.has(smaller) or not @parts_agree(smaller, at + 1, pay, edit alike) {
      return false
    }
  }

  true
}

// Each listed part is within some part that gives this pay.
internal spec fn Tried.covers_parts(self, whole: [Bool], pay: Pay) -> Bool {
  every listed in @listed {
    if is_proper_subset(listed, whole) {
      any larger, known in @pays {
        known == pay and is_subset(listed, larger) and is_proper_subset(larger, whole)
      }
    }
  }
}

// Each listed part that lacks only disputes from `first` on is within one of `alike`.
spec fn Tried.are_covered(self, whole: [Bool], first: Int, alike: [Combination]) -> Bool {
  every listed in @listed {
    if is_proper_subset(listed, whole)
        and every at in 0..min(first, whole.size) { listed[at] == whole[at] } {
      any larger in alike { is_subset(listed, larger) }
    }
  }
}
