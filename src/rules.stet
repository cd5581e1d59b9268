// The organizer's rules. Each type only allows rules that make sense, such as a table that never
// pays a worse place more, and the other modules rely on that.
import json { Json }
import ./names { Name }

pub type Count = Int where it >= 1
pub type Rank = Int where it >= 1
pub type Days = Int where it >= 1
pub type Percent = Int where it >= 0
pub type FadePercent = Int where 0 <= it <= 100

pub type Hundredths = Decimal(2)
pub type Points = Hundredths where it >= 0

pub data Rules {
  best_results: Count,  // how many of a player's results count
  invitations: Count,   // the worst rank that's invited
  tables: Map<Text, Table>,
  fading: Fading,
  field: FieldRules,
  protection: ProtectionRules,
  divisions: Divisions = [],
}

// The points for first place, second place and so on. Places past the end get none.
pub type Table = List<Points>
  where every i in 1..it.size { it[i] <= it[i - 1] }, "can't pay a worse place more"

// From this many days after its event's last day, a result keeps this much of its points.
pub data FadeStep { after_days: Days, percent: FadePercent }

pub type Fading = List<FadeStep>
  where every i in 1..it.size {
    it[i].after_days > it[i - 1].after_days and it[i].percent < it[i - 1].percent
  }, "each step has to come later and keep less than the one before"

// An event pays its table times a percentage: the base, plus what each player adds.
pub data FieldRules { base_percent: Percent, bands: Bands, newcomers: Newcomers? = none }

// A player who has finished fewer than this many events adds this much in place of their band,
// unless their band adds less.
pub data Newcomers { events: Count, percent: Percent }

// A player with at least this many ranking points adds this much to an event's value.
pub data Band { from_points: Points, percent: Percent }

pub type Bands = List<Band>
  where every i in 1..it.size {
    it[i].from_points > it[i - 1].from_points and it[i].percent >= it[i - 1].percent
  }, "each band has to start higher and add no less than the one before"

// A returning player may use a protected rank this many times, within this many days.
pub data ProtectionRules { entries: Size, within_days: Days }

pub data Division { name: Name, from_rank: Rank }

pub type Divisions = List<Division>
  where it.is_empty() or it[0].from_rank == 1, "the first division has to start from rank 1",
    every i in 1..it.size { it[i].from_rank > it[i - 1].from_rank },
    "each division has to start below the one before"

pub Rules is Json
pub FadeStep is Json
pub FieldRules is Json
pub Newcomers is Json
pub Band is Json
pub ProtectionRules is Json
pub Division is Json

// Returns how much of its points a result keeps, `age` days after its event's last day.
pub fn Rules.percent_kept(self, age: Int) -> FadePercent {
  @fading.last_where(step => step.after_days <= age)?.percent else 100
}

// A rank of none, here and below, is that of a player with no points.
pub fn Rules.is_invited(self, rank: Rank?) -> Bool { rank is some(held) and held <= @invitations }

// Returns none if the circuit has no divisions. An unranked player is in the last one.
pub fn Rules.division(self, rank: Rank?) -> Text? {
  held = rank else return @divisions.last()?.name
  @divisions.last_where(division => division.from_rank <= held)?.name
}
