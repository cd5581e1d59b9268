import ./scale { nat }

fn total_of(worths: [Int], count: Count) -> Text { "{total(worths.map(n => nat(n)), count)}" }

test total_of {
  [], 2           => "0"
  [7], 2          => "7"
  [3, 9, 1, 5], 2 => "14"
  [5, 5, 5], 2    => "10"
}

type Worths = List<u8> where it.size <= 8
type SmallCount = Int where 1 <= it <= 9

test "the total is that of the best choice of results" (worths: Worths, count: SmallCount) {
  var best = 0
  for choice in 0..1 << worths.size {
    var sum = 0, chosen = 0
    for at, worth in worths {
      if (choice >> at) & 1 == 1 {
        sum += worth
        chosen += 1
      }
    }

    if chosen <= count { best = max(best, sum) }
  }

  expect total(worths.map(worth => nat(worth)), count) == nat(best)
}
