const table: List<Points> = [100, 60, 40, 20]

fn share(value: Int, ahead: Size, tied: Count, kept: FadePercent) -> Text {
  scale = Scale.new([2, 3, 7])
  "{scale.points(scale.award(table, nat(value), ahead, tied).worth(kept))}"
}

test share {
  100, 0, 1, 100 => "100"
  100, 1, 2, 100 => "50"
  100, 0, 3, 100 => "66 2/3"
  100, 3, 3, 100 => "6 2/3"  // Only the first of the three places pays.
  100, 4, 2, 100 => "0"
  100, 9, 1, 100 => "0"
  135, 0, 7, 100 => "42 3/7"
  101, 0, 3, 33  => "22 11/50"
}

type TieSize = Int where 1 <= it <= 12

test "ties neither make nor lose points" (sizes: List<TieSize>, value: u16) {
  scale = Scale.new(sizes.map(size => Count(size)))
  var ahead: Size = 0, paid = Nat.zero()
  for tied in sizes {
    paid = paid.add(scale.award(table, nat(value), ahead, tied).worth(100).mul(nat(tied)))
    ahead += tied
  }

  hundredths = table.first_items(ahead).sum(points => points.units)
  expect scale.points(paid) == Fraction.new(nat(hundredths * value), nat(10_000))
}

test "shares stay exact when their common denominator is past 128 bits" {
  sizes = List.filled_by(150, i => Count(i + 1))
  scale = Scale.new(sizes)
  expect scale.ties.bit_length() > 128
  expect "{scale.points(scale.award(table, nat(100), 0, 149).worth(100))}" == "1 71/149"
  expect "{scale.points(scale.ticks(12.25))}" == "12 1/4"
}
