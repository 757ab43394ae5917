// How far a village's work has got.
import ./household { Status }
import ./report { HouseholdNumber, Language }

pub type Verdict =
  // There are households to visit, or reserves to release.
  | stay
  // Every released household is closed or deferred, and the target is met.
  | leave
  // Every household is closed or deferred, reserves included, and the village is this many
  // interviews short.
  | leave_short(Int)

// The counts are of released households.
pub data Progress {
  verdict: Verdict,
  released_batches: Size,
  open: Size,
  // These are neither open nor closed.
  deferred: Size,
  interviewed: Size,
  declined: Size,
  ineligible: Size,
  unable: Size,
  unreachable: Size,
}

// A released household that's open or deferred.
pub data Outstanding {
  household: HouseholdNumber,
  status: Status,
  // Those heard at the door, or else those that the sample listed.
  languages: List<Language>,
  // How many of its attempts count toward the protocol's.
  attempts: Size,
}
