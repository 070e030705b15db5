// Why extending each combination of one size gives all of those of the next.
part of combinations

proof fn extension_is_one_larger(whole: [Bool], base: [Bool], last: Int) {
  require extends(whole, base, last) and last >= 0

  claim size_of(whole) == size_of(base) + (if last < whole.size { 1 } else { 0 })

  if whole.size > 0 {
    extension_is_one_larger(whole[..whole.size - 1], base[..base.size - 1], last)
  }
}

// A combination's base can be upheld too, so it's among those of the size before.
internal proof fn base_is_among(bases: [Combination], disputes: [Dispute], whole: [Bool]) {
  require can_uphold(disputes, whole) and size_of(whole) > 0 and disputes.size <= 1 << 48
  require are_all_of_size(bases, disputes, size_of(whole) - 1)

  claim any base in bases {
    any last in 0..whole.size { extends(whole, base, last) }
  }

  if whole.find_last_where(is_upheld => is_upheld) is some(last) {
    base = range_list(0, whole.size).map(at => whole[at] and at != last)
    extension_is_one_larger(whole, base, last)
  }
}
