// Learns when a village's people come home from their fields and markets.
import ./household { Household, Households }
import ./report { Whereabouts }
import ./slot { Slot, TimeOfDay }

data Tally { home: Size = 0, away: Size = 0 }

// Only households that have been found away are counted, since those that are always home say
// nothing about when the others return.
pub type Rhythm { tallies: Map<(Whereabouts, TimeOfDay), Tally> = Map() }

// Before anything is known, people who are out are taken to be likelier home as the day goes on.
table first_guess(time: TimeOfDay) -> F64 {
  :morning   => 0.4
  :midday    => 0.45
  :afternoon => 0.5
  :evening   => 0.6
}

// The first guess counts for as much as this many visits.
const weight_of_guess = 2.0

pub fn Rhythm.new() -> Rhythm { Rhythm {} }

pub fn Rhythm.of(households: Households) -> Rhythm {
  var rhythm = Rhythm()
  for _, household in households { rhythm.learn_from(household) }
  rhythm
}

fn Rhythm.learn_from(edit self, household: Household) {
  if not household.reports.any(report => report.outcome is :away(_)) { return }
  named = places_named(household)
  for report in household.reports {
    whereabouts = report.outcome.place() else place_as_of(report.slot, named)
    match report.outcome {
      :away(absence) => {
        @note(whereabouts, report.slot.time, is_home: false)
        if absence.back is some(back) { @note_neighbors_time(whereabouts, report.slot.time, back) }
      }
      :interviewed | :declined | :appointment(_) | :needs_language(_) =>
        @note(whereabouts, report.slot.time, is_home: true)
      // These can be settled without finding anybody.
      :ineligible | :unable => {}
      // A trip says nothing about the hours that people keep.
      :travelling(_) => {}
    }
  }
}

data PlaceNamed { slot: Slot, place: Whereabouts }

// They're in the order of their slots, and within a slot as they were recorded.
fn places_named(household: Household) -> List<PlaceNamed> {
  var named = household.reports.filter_map(report => PlaceNamed {
    slot: report.slot,
    place: try report.outcome.place(),
  })

  named.sort_by(one => one.slot.number())
  named
}

// Returns the place that was named last in this slot or before, or failing that in the earliest
// slot that names one.
fn place_as_of(slot: Slot, named: [PlaceNamed]) -> Whereabouts {
  earliest = named.first() else return :unknown
  until = max(slot.number(), earliest.slot.number())
  named[named.partition_point(one => one.slot.number() <= until) - 1].place
}

// The neighbors' time counts as a visit at each time of day until the household is back, which may
// be tomorrow.
fn Rhythm.note_neighbors_time(
  edit self,
  whereabouts: Whereabouts,
  asked: TimeOfDay,
  back: TimeOfDay,
) {
  for time in TimeOfDay.all {
    if 0 < asked.slots_until(time) < asked.slots_until(back) {
      @note(whereabouts, time, is_home: false)
    }
  }

  @note(whereabouts, back, is_home: true)
}

fn Rhythm.note(edit self, whereabouts: Whereabouts, time: TimeOfDay, is_home: Bool) {
  edit tally = @tallies.get_or_insert((whereabouts, time), Tally {})
  if is_home { tally.home += 1 } else { tally.away += 1 }
}

// Returns the chance, above 0 and below 1, that people who go to this place are home at this time.
pub fn Rhythm.chance(self, whereabouts: Whereabouts, time: TimeOfDay) -> F64 {
  tally = @tallies.get((whereabouts, time)) else Tally {}
  (F64(tally.home) + first_guess(time) * weight_of_guess)
    / (F64(tally.home) + F64(tally.away) + weight_of_guess)
}

// Weighs up a time of day for one household. What was said about it counts for as much as the
// village's habits, and each of its attempts at that time counts against it.
pub fn Rhythm.promise(self, household: Household, time: TimeOfDay) -> F64 {
  usual = @chance(household.whereabouts(), time)
  expected = if household.slot_of_neighbors_time()?.time == time {
    (usual + 1.0) / 2.0
  } else {
    usual
  }

  expected / F64(1 + household.misses().count(miss => miss.time == time))
}
