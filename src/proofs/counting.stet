// Counting the items of any two lists.

// If each item that's counted in `ours` is counted in `theirs`, and none is there twice, ours are
// no more.
pub proof fn distinct_count_is_no_more<T: Exact>(
  ours: [T],
  is_ours: fn(T) -> Bool,
  theirs: [T],
  is_theirs: fn(T) -> Bool,
) {
  require ours.all_distinct(item => item)
  require every item in ours {
    if is_ours(item) { theirs.has(item) and is_theirs(item) }
  }

  claim ours.count(is_ours) <= theirs.count(is_theirs)
  decreases ours.size

  if ours.last() is some(last) {
    spec front = ours[..ours.size - 1]
    if is_ours(last) and theirs.find(last) is some(at) {
      distinct_count_is_no_more(front, is_ours, theirs[..at] + theirs[at + 1..], is_theirs)
    } else {
      distinct_count_is_no_more(front, is_ours, theirs, is_theirs)
    }
  }
}
