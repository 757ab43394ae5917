// How hard a team has to try before it gives up on a household.
import ./slot { Slot, TimeOfDay }

pub type AtLeastOne = Int where it >= 1
pub type AtLeastTwo = Int where it >= 2

// The survey's rules for revisits. A household is unreachable once it has been found away as often
// as `attempts`, `times_of_day` and `days` all ask, since it last made an appointment or needed
// another language, and since it was due back from any trip. If the time that its neighbors gave
// last is a working time, one of those misses has to be then.
pub data Protocol {
  // Knocking twice in one slot is one attempt.
  attempts: AtLeastTwo = 4,
  // How many different times of day the attempts have to cover.
  times_of_day: AtLeastTwo = 3,
  // How many different dates they have to cover.
  days: AtLeastOne = 2,
  // The times of day at which the team makes visits.
  working_times: List<TimeOfDay> = [:morning, :midday, :afternoon, :evening],
  // How many days after a visit an appointment made then may be. Whether the team stays for it
  // depends on `waiting_days`.
  appointment_days: Size = 7,
  // How many days after its first visit the team will wait for a household, or none for no limit.
  waiting_days: Size? = 7,
}
  where times_of_day <= TimeOfDay.all.count(time => working_times.has(time)),
    "can't require more times of day than the team works"

// A Protocol as it's saved. A save that doesn't give `waiting_days` has no limit, and not the
// default one, since that's how villages were saved before there were limits.
pub data SavedProtocol {
  attempts: AtLeastTwo = 4,
  times_of_day: AtLeastTwo = 3,
  days: AtLeastOne = 2,
  working_times: List<TimeOfDay> = [:morning, :midday, :afternoon, :evening],
  appointment_days: Size = 7,
  waiting_days: Size? = none,
}
  where times_of_day <= TimeOfDay.all.count(time => working_times.has(time)),
    "can't require more times of day than the team works"

pub Protocol is StandIn {
  fn stand_in(self) -> SavedProtocol {
    Protocol { attempts, times_of_day, days, working_times, appointment_days, waiting_days } = self
    SavedProtocol { attempts, times_of_day, days, working_times, appointment_days, waiting_days }
  }

  fn from_stand_in(take saved: SavedProtocol) -> Protocol? {
    SavedProtocol { attempts, times_of_day, days, working_times, appointment_days, waiting_days } =
      saved
    Protocol { attempts, times_of_day, days, working_times, appointment_days, waiting_days }
  }
}

// What is still to be tried before a household may be closed as unreachable.
pub data Shortfall { attempts: Int, times_of_day: Int, days: Int }

pub fn Shortfall.is_zero(self) -> Bool { @attempts == 0 and @times_of_day == 0 and @days == 0 }

// `misses` are the slots in which the household was away, in any order and with any repeats.
pub fn Protocol.shortfall(self, misses: [Slot]) -> Shortfall {
  times_tried = TimeOfDay.all.count(time => misses.any(miss => miss.time == time))
  Shortfall {
    attempts: max(@attempts - Set.of(misses).size, 0),
    times_of_day: max(@times_of_day - times_tried, 0),
    days: max(@days - Set.of(misses.map(miss => miss.date)).size, 0),
  }
}

// Says whether a miss in this slot would bring the protocol nearer to its end. A time of day or a
// date is repeated only if that leaves enough attempts for those that are still needed.
pub fn Protocol.is_worth_an_attempt(self, misses: [Slot], slot: Slot) -> Bool {
  left = @shortfall(misses)
  is_new_time = misses.all(miss => miss.time != slot.time)
  is_new_day = misses.all(miss => miss.date != slot.date)
  (is_new_time or left.times_of_day == 0 or left.attempts > left.times_of_day)
    and (is_new_day or left.days == 0 or left.attempts > left.days)
}
