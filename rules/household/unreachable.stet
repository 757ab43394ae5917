// When a household may be given up on.
part of household

fn Household.is_tried_enough(self, protocol: Protocol) -> Bool {
  @shortfall(protocol).is_zero() and @untried_neighbors_time(protocol) is none
}

// All that's claimed of an unreachable household.
pub proof fn nobody_is_written_off_too_soon(household: Household, protocol: Protocol) {
  require household.status(protocol) is :unreachable

  // It has had all of its attempts.
  claim household.was_tried_as_required(protocol)

  // We owe it no visit, for an appointment, a language or a trip.
  claim household.appointment() is none and not household.is_owed_a_speaker()
  claim household.standing_trip() is none and not household.was_last_said_to_be_travelling()

  // Nobody is written off while we've been told when to come, and could, and haven't.
  claim every time in protocol.working_times { not household.is_untried_neighbors_time(time) }

  // Nor is anybody written off because the team always came at the same time.
  claim household.was_away_at_two_times(_ => true)

  // Nor is anybody who answered the door written off for one unlucky visit afterward.
  claim every answer in household.reports {
    if answer.outcome is :appointment(_) | :needs_language(_) {
      household.was_away_at_two_times(slot => answer.slot.is_before(slot))
    }
  }

  // Nor is anybody written off for the days that they were known to be on a trip.
  claim if household.return_date() is some(back) {
    household.was_away_at_two_times(slot => back <= slot.date)
  }
}

// It was missed at two different times of day, both in wanted slots.
spec fn Household.was_away_at_two_times(self, is_wanted: fn(Slot) -> Bool) -> Bool {
  any first in @reports {
    any second in @reports {
      first.outcome is :away(_)
        and second.outcome is :away(_)
        and is_wanted(first.slot)
        and is_wanted(second.slot)
        and first.slot.time != second.slot.time
    }
  }
}
