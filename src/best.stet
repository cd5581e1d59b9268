// A player's total: the sum of their best few results.
import big { Nat }
import ./rules { Count }

// The most that any `count` or fewer of the worths add up to: each is either left out or chosen.
pub spec fn best_sum(worths: [Int], count: Int) -> Int {
  claim result >= 0

  if count <= 0 { return 0 }
  last = worths.last() else return 0
  others = worths[..worths.size - 1]
  max(best_sum(others, count), best_sum(others, count - 1) + last)
}

// Returns the sum of the `count` largest worths, or of all of them if there are fewer.
pub fn total(take worths: List<Nat>, count: Count) -> Nat {
  spec values = (old worths).map(each => each.value())
  claim result.value() == best_sum(values, count)

  worths.sort_with((a, b) => a.compare(b) > 0)
  best = worths.first_items(count)
  var sum = Nat.zero()
  for at, worth in best {
    invariant sum.value() == best[..at].sum(each => each.value())

    sum = sum.add(worth)
  }

  // Both sums meet the ceiling whose bar is the weakest result that counts.
  spec sorted = worths.map(each => each.value())
  spec bar = if count <= sorted.size { sorted[count - 1] } else { 0 }
  proof first_meet_ceiling(sorted, count, bar)

  // Sorting changed neither the ceiling nor the cut.
  prove ceiling(sorted, count, bar) == ceiling(values, count, bar), is_cut(values, count, bar)
  proof best_meets_ceiling(values, count, bar)
  sum
}

// Returns the worths from the largest down.
pub fn best_first(take worths: List<Nat>) -> List<Nat> {
  spec values = (old worths).map(each => each.value())
  claim result.map(each => each.value()) == singles(values)

  worths.sort_with((a, b) => a.compare(b) > 0)
  spec sorted = worths.map(each => each.value())
  proof sorted_are_singles(sorted, values)
  worths
}

// The best worth, the second best and so on: what each adds to the sum of those before it.
pub spec fn singles(worths: [Int]) -> [Int] {
  range_list(0, worths.size).map(at => best_sum(worths, at + 1) - best_sum(worths, at))
}

pub spec fn single(singles: [Int], at: Int) -> Int { singles.get(at) else 0 }

pub spec fn beats_at(a: [Int], b: [Int], at: Int) -> Bool {
  single(a, at) > single(b, at)
    and every earlier in 0..at { single(a, earlier) == single(b, earlier) }
}

// Where the two lists first differ, `a` has more.
pub spec fn beats_singly(a: [Int], b: [Int]) -> Bool {
  any at: Int { beats_at(a, b, at) }
}

// Returns -1, 0 or 1, as `a` is worse than, level with or better than `b`, by their best worths,
// then their second best and so on. Both are best first, and a missing worth is 0.
pub fn compare_singly(a: [Nat], b: [Nat]) -> Int {
  spec ours = a.map(each => each.value())
  spec theirs = b.map(each => each.value())
  claim (result > 0) == beats_singly(ours, theirs), (result < 0) == beats_singly(theirs, ours)

  zero = Nat.zero()
  for at in 0..max(a.size, b.size) {
    invariant every earlier in 0..at { single(ours, earlier) == single(theirs, earlier) }

    order = (a.get(at) else zero).compare(b.get(at) else zero)
    if order != 0 { return order }
  }

  0
}

pub proof fn fewer_is_no_better(worths: [Int], count: Int) {
  claim best_sum(worths, count - 1) <= best_sum(worths, count)

  if worths.size > 0 {
    fewer_is_no_better(worths[..worths.size - 1], count)
    fewer_is_no_better(worths[..worths.size - 1], count - 1)
  }
}

// What best_sum says of the last worth is true of any.
pub proof fn left_out_or_chosen(front: [Int], one: Int, back: [Int], count: Int) {
  claim if count > 0 {
    best_sum(front + [one] + back, count)
      == max(best_sum(front + back, count), best_sum(front + back, count - 1) + one)
  }

  if back.size > 0 {
    left_out_or_chosen(front, one, back[..back.size - 1], count)
    left_out_or_chosen(front, one, back[..back.size - 1], count - 1)
  }
}

pub proof fn single_is_the_gain(worths: [Int], at: Int) {
  claim single(singles(worths), at) == best_sum(worths, at + 1) - best_sum(worths, at)
}

// A limit on the sum of any `count` worths: that many times the bar, plus all that's above the bar.
// It doesn't depend on the list's order, so it ties the sorted list to the original.
spec fn ceiling(worths: [Int], count: Int, bar: Int) -> Int {
  count * bar + worths.sum(worth => max(worth - bar, 0))
}

// The best `count` worths include all that are above the bar, and none that's below it.
spec fn is_cut(worths: [Int], count: Int, bar: Int) -> Bool {
  worths.count(worth => worth > bar) <= count
    and (bar == 0 or count <= worths.count(worth => worth >= bar))
}

proof fn first_meet_ceiling(sorted: [Int], count: Int, bar: Int) {
  require count >= 0, count <= sorted.size or bar == 0
  require every i in 0..sorted.size {
    if i < count { sorted[i] >= bar } else { sorted[i] <= bar }
  }

  claim sorted[..min(count, sorted.size)].sum() == ceiling(sorted, count, bar)
  claim is_cut(sorted, count, bar)

  if count > 0 and sorted.size > 0 { first_meet_ceiling(sorted[1..], count - 1, bar) }
}

proof fn best_meets_ceiling(worths: [Int], count: Int, bar: Int) {
  require count >= 0, bar >= 0
  claim best_sum(worths, count) <= ceiling(worths, count, bar)
  claim if is_cut(worths, count, bar) { best_sum(worths, count) == ceiling(worths, count, bar) }

  if count > 0 and worths.size > 0 {
    best_meets_ceiling(worths[..worths.size - 1], count, bar)
    best_meets_ceiling(worths[..worths.size - 1], count - 1, bar)
  }
}

proof fn sorted_are_singles(sorted: [Int], worths: [Int]) {
  require is_permutation(sorted, worths), every worth in sorted { worth >= 0 }
  require every later in 0..sorted.size {
    every earlier in 0..later { sorted[earlier] >= sorted[later] }
  }

  claim sorted == singles(worths)

  prove every count in 0..=sorted.size { best_sum(worths, count) == sorted[..count].sum() } by {
    if count > 0 {
      spec bar = sorted[count - 1]
      first_meet_ceiling(sorted, count, bar)
      prove ceiling(sorted, count, bar) == ceiling(worths, count, bar), is_cut(worths, count, bar)
      best_meets_ceiling(worths, count, bar)
    }
  }
}

pub proof fn singly_is_an_order(a: [Int], b: [Int], c: [Int]) {
  claim if beats_singly(a, c) { beats_singly(a, b) or beats_singly(b, c) }

  prove every at: Int {
    if beats_at(a, c, at) { beats_singly(a, b) or beats_singly(b, c) }
  } by {
    // Where `b` first differs from `a`, it's either below `a` or above `c`.
    if range_list(0, at + 1).find_where(i => single(a, i) != single(b, i)) is some(first) {
      prove every earlier in 0..first { single(a, earlier) == single(b, earlier) }
    }
  }
}
