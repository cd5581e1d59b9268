// Pinball circuit rankings, as other programs see them. Read a History, replay it into a Circuit,
// and ask that about any date.
pub module

import ./src/circuit
import ./src/contenders
import ./src/entries
import ./src/fading
import ./src/fraction
import ./src/history
import ./src/names
import ./src/payouts
import ./src/protected_ranks
import ./src/protection
import ./src/rules
import ./src/seats
import ./src/target

pub type Circuit = circuit.Circuit

// What the organizer supplies.
pub type History = history.History
pub type Event = history.Event
pub type Tie = history.Tie
pub type Qualifying = history.Qualifying
pub type EventCount = history.EventCount
pub type Absence = history.Absence
pub type Name = names.Name

// The rules, and the numbers in them.
pub type Rules = rules.Rules
pub type Table = rules.Table
pub type Fading = rules.Fading
pub type FadeStep = rules.FadeStep
pub type FieldRules = rules.FieldRules
pub type Newcomers = rules.Newcomers
pub type Bands = rules.Bands
pub type Band = rules.Band
pub type ProtectionRules = rules.ProtectionRules
pub type Divisions = rules.Divisions
pub type Division = rules.Division
pub type Count = rules.Count
pub type Rank = rules.Rank
pub type Days = rules.Days
pub type Percent = rules.Percent
pub type FadePercent = rules.FadePercent
pub type Points = rules.Points
pub type Hundredths = rules.Hundredths

// A Circuit's answers.
pub type Standing = circuit.Standing
pub type ProtectedRank = protected_ranks.ProtectedRank
pub type Payout = payouts.Payout
pub type Entry = entries.Entry
pub type Admission = entries.Admission
pub type Defense = fading.Defense
pub type Fade = fading.Fade
pub type Chase = target.Chase
pub type Target = target.Target
pub type Need = target.Need
pub type Seating = seats.Seating
pub type Candidate = seats.Candidate
pub type Status = seats.Status
pub type Obstacle = contenders.Obstacle
pub type Fraction = fraction.Fraction

// What the calls fail with.
pub type Problem = history.Problem
pub type Refused = protection.Refused
pub type Refusal = protection.Refusal
pub type UnknownEvent = circuit.UnknownEvent
pub type NoEntrants = circuit.NoEntrants
pub type NoQualifying = circuit.NoQualifying
pub type EventIsOver = target.EventIsOver
