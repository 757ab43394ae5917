// One sampled household. Its status is worked out from its reports, by the slots that they name, so
// phones may send them late, twice or out of order.
//
// A `spec fn` here says a rule a second time, in other words, so that a claim can check the code
// against it. Never merge the two or let one call the other, since one slip would then change both.
part household/appointments, household/attempts, household/languages, household/neighbors
part household/open_visits, household/status, household/trips, household/unreachable

import json { Json }
import time { Date, days_between }
import ./protocol { Protocol, Shortfall }
import ./report { Absence, HouseholdNumber, Language, Report, Whereabouts }
import ./slot { Slot, TimeOfDay }
import ./visit { Visit }

pub type Household {
  // The main sample is batch 0, and the reserves follow from 1, in their drawn order.
  pub readonly batch: Size,
  pub readonly listed_languages: List<Language>,
  pub readonly reports: List<Report>,
  pub readonly open_visit: Visit? = none,
  // The number for its open visit, or for its next. `Visit.earlier_hand_backs` explains it.
  pub readonly hand_backs: Size = 0,
}
  claim if @open_visit is some(visit) { visit.earlier_hand_backs == @hand_backs }
  claim @open_visit is none or every report in @reports { report.outcome is not :declined }
  // A visit isn't left open once we know how it went.
  claim if @open_visit is some(visit) {
    every report in @reports { not accounts_for(report, visit) }
  }

// Older saves have no `hand_backs`, and `load` expects a save to say all that we'd write.
pub Household is Json { omits_defaults = true }

pub type Households = Map<HouseholdNumber, Household>

pub fn Household.new(batch: Size, languages: [Language]) -> Household {
  Household { batch, listed_languages: languages, reports: [] }
}

pub fn Household.record(edit self, report: Report) {
  claim @reports.has(report)
  claim @reports == if (old @reports).has(report) { old @reports } else { old @reports + [report] }
  claim @open_visit
    == if old @open_visit is some(visit) and not accounts_for(report, visit) { visit } else { none }

  // A phone that sends its old reports again doesn't free a household that's being visited.
  claim if (old @reports).has(report) { self == old self }

  @reports.push_unique(report)
  if @open_visit is some(visit) and settles(report, visit) { @open_visit = none }
}

pub fn Household.withdraw(edit self, report: Report) {
  @reports.retain(kept => kept != report)
  if @open_visit is none { @hand_backs += 1 }
}

pub fn Household.has_declined(self) -> Bool { @reports.any(report => report.outcome is :declined) }

pub fn Household.has_declined_apart_from(self, report: Report) -> Bool {
  @reports.any(other => other.outcome is :declined and other != report)
}

pub fn Household.last_visit(self) -> Slot? { @latest(_ => true)?.slot }

// Returns the wanted report from the latest slot. Within a slot, that's the last one recorded.
fn Household.latest(self, is_wanted: fn(Report) -> Bool) -> Report? {
  claim (result is none) == not @reports.any(is_wanted)
  claim every at, report in @reports {
    if @is_latest(at, is_wanted) { result == report }
  }

  claim if result is some(found) {
    any at, report in @reports { report == found and @is_latest(at, is_wanted) }
  }

  @reports.filter(is_wanted).reversed().max_by(report => report.slot.number())
}

// Checks `latest`. No other wanted report is from a later slot, or from the same slot and recorded
// later.
spec fn Household.is_latest(self, at: Int, is_wanted: fn(Report) -> Bool) -> Bool {
  0 <= at < @reports.size and is_wanted(@reports[at]) and every other, report in @reports {
    if is_wanted(report) {
      not @reports[at].slot.is_before(report.slot)
        and (other <= at or report.slot.is_before(@reports[at].slot))
    }
  }
}
