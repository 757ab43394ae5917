// What neighbors say about a household that's out: where it is, and the time of day at which it's
// expected home, which is called the neighbors' time.
part of household

// Returns the place that was named last, by which the household's own revisits are timed.
pub fn Household.whereabouts(self) -> Whereabouts {
  @latest(report => report.outcome.place() is not none)?.outcome.place() else :unknown
}

// Returns when the household was last said to be coming home. A time of day that had already passed
// means the next day.
pub fn Household.slot_of_neighbors_time(self) -> Slot? {
  claim if not @reports.any(gives_neighbors_time) { result is none }
  claim every at, told in @reports {
    if told.outcome is :away(absence) and @is_latest(at, gives_neighbors_time) {
      match result {
        some(back) => back.time == absence.back and 0 <= back.number() - told.slot.number() < 4
        // The calendar has no next day.
        none => told.slot.date.plus_days(1) is none
      }
    }
  }

  (asked, time) = try @last_neighbors_time()
  date = if Int(time) < Int(asked.time) { try asked.date.plus_days(1) } else { asked.date }
  Slot { date, time }
}

// Returns the time of day that neighbors gave last, if the team works then and no miss that counts
// was then.
pub fn Household.untried_neighbors_time(self, protocol: Protocol) -> TimeOfDay? {
  claim every time: TimeOfDay {
    (result == time) == (protocol.working_times.has(time) and @is_untried_neighbors_time(time))
  }

  (_, time) = try @last_neighbors_time()
  is_tried = @misses().any(miss => miss.time == time)
  if protocol.working_times.has(time) and not is_tried { time } else { none }
}

// Checks `untried_neighbors_time`, so keep them apart. Neighbors gave this time of day last, and no
// miss that counts was then.
pub spec fn Household.is_untried_neighbors_time(self, time: TimeOfDay) -> Bool {
  not @was_away_at(time) and any at, told in @reports {
    told.outcome is :away(absence) and absence.back == time and @is_latest(at, gives_neighbors_time)
  }
}

// Returns the slot in which neighbors last gave a time, and that time.
fn Household.last_neighbors_time(self) -> (Slot, TimeOfDay)? {
  told = try @latest(has_neighbors_time)
  :away(Absence { back: some(time), .. }) =
    told.outcome else panic("only absences with a time were searched")
  (told.slot, time)
}

fn has_neighbors_time(report: Report) -> Bool {
  claim result == gives_neighbors_time(report)

  report.outcome is :away(absence) and absence.back is not none
}

// Checks `has_neighbors_time`, so keep them apart.
spec fn gives_neighbors_time(report: Report) -> Bool {
  report.outcome is :away(Absence { back: some(_), .. })
}
