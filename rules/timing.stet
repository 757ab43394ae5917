// Decides which households are due a visit in a slot.
import ./household { Household }
import ./protocol { Protocol }
import ./slot { Slot }
import ./visit { Purpose }

// A visit may be put off for a better time, but not for more days than this, since the team may
// never be free at that time.
const patience_days = 2

// Returns why a released household should be visited in this slot, or none if it shouldn't.
pub fn purpose_of_visit(household: Household, slot: Slot, protocol: Protocol) -> Purpose? {
  claim if result is not none { household.may_be_visited(slot) }
  claim if household.status(protocol) == :booked(slot) { result == :appointment }

  status = household.status(protocol)
  if status is :booked(agreed) { return purpose_of_booking(agreed, slot) }
  if status is not :waiting { return none }

  last_visit = household.last_visit() else return :first_visit
  if not last_visit.is_before(slot) { return none }
  if household.awaits_speaker() { return :language_callback }
  if protocol.is_worth_an_attempt(household.misses(), slot) { :revisit } else { none }
}

fn purpose_of_booking(agreed: Slot, slot: Slot) -> Purpose? {
  if slot == agreed { return :appointment }
  if slot.is_before(agreed) { return none }

  // The time of day that they chose is still the likeliest one to find them.
  if slot.time == agreed.time or slot.days_since(agreed) > patience_days {
    :overdue_appointment
  } else {
    none
  }
}
