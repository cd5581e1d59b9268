// Exact points as whole numbers.
//
// Every amount in one circuit is a fraction over one common denominator, so the library only keeps
// the numerator, which it calls *ticks*. Ticks add and compare as whole numbers do, and become a
// Fraction again when they're reported.
import big { Nat }
import ./fraction { Fraction, divide_exactly }
import ./rules { Count, FadePercent, Points }

// A table's points have two decimal places, and are multiplied by two percentages: the event's
// value, and what's left after fading.
const ticks_per_untied_point = 100 * 100 * 100

// `ties` is a multiple of the size of every tie in the circuit.
pub type Scale { pub readonly ties: Nat }
  claim @ties.value() > 0

// What a player won at one event. It's kept as the ticks in 1% of it, so that fading is exact.
pub data Award { one_percent: Nat }

// Returns a scale on which ties of these sizes can be split.
pub fn Scale.new(tie_sizes: [Count]) -> Scale {
  claim every size in tie_sizes { result.ties.value() % size == 0 }

  var ties = nat(1)
  for at, size in tie_sizes {
    invariant every done in tie_sizes[..at] { ties.value() % done == 0 }

    division = ties.div_rem(nat(size)) else panic("a tie isn't empty")
    if not division.remainder.is_zero() { ties = ties.mul(nat(size)) }
  }

  Scale { ties }
}

pub fn nat(n: Int) -> Nat {
  require n >= 0
  claim result.value() == n

  Nat.from_u64(u64(n))
}

pub fn Scale.ticks(self, points: Points) -> Nat {
  claim result.value() * 100 == points.units * @per_point()

  nat(points.units).mul(@ties).mul(nat(ticks_per_untied_point / 100))
}

pub fn Scale.points(self, ticks: Nat) -> Fraction {
  claim @is_exactly(result, ticks.value())

  Fraction.new(ticks, @ties.mul(nat(ticks_per_untied_point)))
}

pub spec fn Scale.per_point(self) -> Int { @ties.value() * ticks_per_untied_point }

pub spec fn Scale.is_exactly(self, points: Fraction, ticks: Int) -> Bool {
  points.numerator.value() * @per_point() == ticks * points.denominator.value()
}

// Returns the ticks that an award is worth when it keeps `percent` of its points.
pub fn Award.worth(self, percent: FadePercent) -> Nat {
  claim result.value() == @one_percent.value() * percent

  @one_percent.mul(nat(percent))
}

// The hundredths of a point that a table pays for `tied` places, after the first `ahead`.
pub spec fn pot(table: [Points], ahead: Int, tied: Int) -> Int {
  claim result >= 0

  if ahead < 0 or tied < 0 { return 0 }
  table[min(ahead, table.size)..min(ahead + tied, table.size)].sum(points => points.units)
}

// The ticks in 1% of an equal share of those places, at `value` percent of the table.
pub spec fn Scale.share(self, table: [Points], value: Int, ahead: Int, tied: Int) -> Int {
  if tied < 1 { 0 } else { pot(table, ahead, tied) * value * (@ties.value() / tied) }
}

// Returns what each of `tied` players wins when `ahead` players beat them, at an event that's worth
// `value` percent of its table. A player who isn't tied is a tie of 1.
pub fn Scale.award(self, table: [Points], value: Nat, ahead: Size, tied: Count) -> Award {
  proved require @ties.value() % tied == 0

  // Together, the shares are exactly the points for the places that the tie covers. Both sides are
  // in ticks times 10,000, since `units` are hundredths and the value is a percentage.
  claim tied * (result.one_percent.value() * 100) * 10_000
    == pot(table, ahead, tied) * value.value() * @per_point()
  claim result.one_percent.value() == @share(table, value.value(), ahead, tied)

  // The check for a remainder never fails.
  claim before divide_exactly(dividend, divisor) { dividend.value() % divisor.value() == 0 }

  paid = table[min(ahead, table.size)..].first_items(tied)
  var hundredths = Nat.zero()
  for at, points in paid {
    invariant hundredths.value() == paid[..at].sum(each => each.units)

    hundredths = hundredths.add(nat(points.units))
  }

  Award { one_percent: divide_exactly(hundredths.mul(value).mul(@ties), nat(tied)) }
}

pub proof fn share_is_equal(
  scale: Scale,
  table: [Points],
  value: Int,
  ahead: Int,
  tied: Int,
  points: Fraction,
) {
  require tied > 0, scale.ties.value() % tied == 0
  require scale.is_exactly(points, scale.share(table, value, ahead, tied) * 100)
  claim points.numerator.value() * tied * 10_000
    == pot(table, ahead, tied) * value * points.denominator.value()

  spec part = scale.ties.value() / tied
  prove scale.ties.value() == part * tied and part > 0
  scaling_keeps_order(
    points.numerator.value() * tied * 10_000,
    pot(table, ahead, tied) * value * points.denominator.value(),
    part,
  )
}

// Fractions compare as the ticks that they stand for do, even on different scales.
pub proof fn compare_as_ticks(
  a_scale: Scale,
  a: Fraction,
  a_ticks: Int,
  b_scale: Scale,
  b: Fraction,
  b_ticks: Int,
) {
  require a_scale.is_exactly(a, a_ticks), b_scale.is_exactly(b, b_ticks)
  claim a.is_at_least(b) == (a_ticks * b_scale.ties.value() >= b_ticks * a_scale.ties.value())

  spec below = a.denominator.value() * b.denominator.value()
  spec scales = a_scale.per_point() * b_scale.ties.value()
  prove a.numerator.value() * b.denominator.value() * scales
    == a_ticks * b_scale.ties.value() * below
  prove b.numerator.value() * a.denominator.value() * scales
    == b_ticks * a_scale.ties.value() * below
}

pub proof fn compare_on_one_scale(on: Scale, a: Fraction, a_ticks: Int, b: Fraction, b_ticks: Int) {
  require on.is_exactly(a, a_ticks), on.is_exactly(b, b_ticks)
  claim a.is_at_least(b) == (a_ticks >= b_ticks)
}

// Two amounts that are the same on two scales are in the same order on both.
pub proof fn scales_keep_order(
  a_one: Int,
  a_other: Int,
  a_ties: Int,
  b_one: Int,
  b_other: Int,
  b_ties: Int,
) {
  require a_ties > 0,
    b_ties > 0,
    a_one * b_ties == b_one * a_ties,
    a_other * b_ties == b_other * a_ties
  claim (a_one > a_other) == (b_one > b_other), (a_one == a_other) == (b_one == b_other)
}

// An amount that's no lower on another scale still reaches a bar that it reached on the first.
pub proof fn stays_above(bar: Int, a: Int, a_ties: Int, b: Int, b_ties: Int) {
  require a_ties > 0, b_ties > 0, a * b_ties <= b * a_ties, a >= bar * a_ties
  claim b >= bar * b_ties
}
