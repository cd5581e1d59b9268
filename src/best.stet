// A player's total: the sum of their best few results.
import big { Nat }
import ./rules { Count }

// Returns the sum of the `count` largest worths, or of all of them if there are fewer.
pub fn total(take worths: List<Nat>, count: Count) -> Nat {
  // The ceiling at every bar is at least the best sum, and the lowest ceiling is exactly that.
  claim every bar: Nat { result.value() <= ceiling(old worths, count, bar.value()) }
  claim any bar: Nat { result.value() == ceiling(old worths, count, bar.value()) }

  worths.sort_with((a, b) => a.compare(b) > 0)
  best = worths.first_items(count)
  var sum = Nat.zero()
  for at, worth in best {
    invariant sum.value() == best[..at].sum(each => each.value())

    sum = sum.add(worth)
  }

  prove every bar: Nat { sum.value() <= ceiling(worths, count, bar.value()) } by {
    under_ceiling(worths, count, bar.value())
  }

  spec weakest = if count <= worths.size { worths[count - 1] } else { Nat.zero() }
  proof meets_ceiling(worths, count, weakest.value())
  prove sum.value() == ceiling(old worths, count, weakest.value())
  sum
}

// A limit on the sum of any `count` worths: that many times the bar, plus all that's above the bar.
// It describes the best sum without sorting, so it's easy to compare for two lists.
pub spec fn ceiling(worths: [Nat], count: Int, bar: Int) -> Int {
  count * bar + worths.sum(worth => max(worth.value() - bar, 0))
}

proof fn under_ceiling(worths: [Nat], count: Int, bar: Int) {
  require count >= 0, bar >= 0
  claim worths[..min(count, worths.size)].sum(each => each.value()) <= ceiling(worths, count, bar)

  if count > 0 and worths.size > 0 { under_ceiling(worths[1..], count - 1, bar) }
}

proof fn meets_ceiling(worths: [Nat], count: Int, bar: Int) {
  require count >= 0, count <= worths.size or bar == 0
  require every i in 0..worths.size {
    if i < count { worths[i].value() >= bar } else { worths[i].value() <= bar }
  }

  claim worths[..min(count, worths.size)].sum(each => each.value()) == ceiling(worths, count, bar)

  if count > 0 and worths.size > 0 { meets_ceiling(worths[1..], count - 1, bar) }
}

// One more result, however poor and wherever it comes in the list, never lowers the total.
pub proof fn extra_result_never_lowers(
  before: List<Nat>,
  after: List<Nat>,
  extra: Nat,
  count: Count,
) {
  require is_permutation(after, before + [extra])
  claim total(after, count).value() >= total(before, count).value()
}
