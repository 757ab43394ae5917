// Decides which households are due a visit in a slot.
import ./household { Household }
import ./protocol { Protocol }
import ./rhythm { Rhythm }
import ./slot { Slot }
import ./visit { Purpose }

// Most visits are put off for a better time for no more days than this, since the team may be too
// busy at that time.
const patience_days = 2

// A revisit is put off if its `timeliness` is below this.
const fair_timeliness = 0.6

// Returns why a released household should be visited in this slot, or none if it shouldn't.
pub fn purpose_of_visit(
  household: Household,
  slot: Slot,
  protocol: Protocol,
  rhythm: Rhythm,
) -> Purpose? {
  claim if result is not none { household.may_be_visited(slot) }
  claim if result is not none {
    household.status_with_no_limit(protocol) is :waiting | :booked(_) | :travelling(_)
  }

  claim if household.status(protocol) == :booked(slot) { result == :appointment }
  claim if household.status(protocol) is :waiting and household.reports.is_empty() {
    (result == :first_visit) == protocol.working_times.has(slot.time)
  }

  claim if is_owed_this_slot(household, slot, protocol) { result is not none }
  claim if result is not none {
    protocol.working_times.has(slot.time) or has_asked_for(household, slot)
  }

  claim if result is some(purpose) { is_true_purpose(purpose, household, slot, protocol) }

  status = household.status_with_no_limit(protocol)
  is_working_time = protocol.working_times.has(slot.time)
  if status is :booked(agreed) { return purpose_of_booking(agreed, slot, is_working_time) }
  if not is_working_time { return none }
  if status is :travelling(back) {
    return if slot.date >= back { :return_visit } else { none }
  }

  if status is not :waiting { return none }

  last_visit = household.last_visit() else return :first_visit
  if not last_visit.is_before(slot) { return none }
  if household.awaits_speaker() { return :language_callback }
  if is_time_to_revisit(household, last_visit, slot, protocol, rhythm) { :revisit } else { none }
}

fn is_time_to_revisit(
  household: Household,
  last_visit: Slot,
  slot: Slot,
  protocol: Protocol,
  rhythm: Rhythm,
) -> Bool {
  proved require household.last_visit() == last_visit and last_visit.is_before(slot)
  claim if result and household.slot_of_neighbors_time() is some(back) { not slot.is_before(back) }

  // The neighbors' time has come by any later slot at that time of day, so the extra revisit is due
  // in each.
  claim if household.was_tried_as_required(protocol) {
    result
      == (protocol.working_times.has(slot.time) and household.is_untried_neighbors_time(slot.time))
  }

  if household.slot_of_neighbors_time() is some(back) and slot.is_before(back) { return false }

  match kind_of_revisit(household, slot, protocol) {
    :pointless => false
    :ordinary => suits_ordinary_revisit(household, last_visit, slot, protocol, rhythm)
    :last_required => suits_last_required_revisit(household, slot, protocol, rhythm)
    :extra => suits_extra_revisit(household, slot, protocol)
  }
}

// What a revisit in some slot would do toward the required attempts, if it were a miss.
type RevisitKind =
  // It would repeat a time of day or a date, and so add to the attempts that are needed.
  | pointless
  | ordinary
  // It would complete them.
  | last_required
  // They're already complete.
  | extra

fn kind_of_revisit(household: Household, slot: Slot, protocol: Protocol) -> RevisitKind {
  if household.shortfall(protocol).is_zero() { return :extra }
  misses = household.misses()
  if not protocol.is_worth_an_attempt(misses, slot) { return :pointless }
  if protocol.shortfall(misses + [slot]).is_zero() { :last_required } else { :ordinary }
}

// An ordinary revisit waits for a fairly good time, but not for long.
fn suits_ordinary_revisit(
  household: Household,
  last_visit: Slot,
  slot: Slot,
  protocol: Protocol,
  rhythm: Rhythm,
) -> Bool {
  timeliness(household, slot, protocol, rhythm) >= fair_timeliness
    or slot.days_since(last_visit) > patience_days
}

// The last required attempt waits for its best time, however long that takes. An untried neighbors'
// time is best, or only those who keep the usual hours would be found.
fn suits_last_required_revisit(
  household: Household,
  slot: Slot,
  protocol: Protocol,
  rhythm: Rhythm,
) -> Bool {
  match household.untried_neighbors_time(protocol) {
    some(time) => slot.time == time
    none => timeliness(household, slot, protocol, rhythm) >= 1.0
  }
}

// After its required attempts, a household is open only for an untried neighbors' time.
fn suits_extra_revisit(household: Household, slot: Slot, protocol: Protocol) -> Bool {
  household.untried_neighbors_time(protocol) == slot.time
}

// Compares this slot with the best time of day at which the team could usefully come, and is 1 if
// it's as good. Each household is measured against itself, so being hard to find doesn't cost it
// its turn.
pub fn timeliness(household: Household, slot: Slot, protocol: Protocol, rhythm: Rhythm) -> F64 {
  misses = household.misses()
  now = rhythm.promise(household, slot.time)
  var best = now
  for time in protocol.working_times {
    if protocol.is_worth_an_attempt(misses, Slot { ..slot, time }) {
      best = max(best, rhythm.promise(household, time))
    }
  }

  now / best
}

fn purpose_of_booking(agreed: Slot, slot: Slot, is_working_time: Bool) -> Purpose? {
  if slot == agreed { return :appointment }
  if slot.is_before(agreed) { return none }

  // The time of day that they chose is still the likeliest one to find them.
  if slot.time == agreed.time or (is_working_time and slot.days_since(agreed) > patience_days) {
    :overdue_appointment
  } else {
    none
  }
}

// The household's standing appointment governs, is for this time of day, and is due now or overdue.
pub spec fn has_asked_for(household: Household, slot: Slot) -> Bool {
  opaque
  household.appointment() is some(agreed)
    and household.governing_trip() is none
    and agreed.time == slot.time
    and not slot.is_before(agreed)
}

// The household's standing trip governs, and its return date has come.
spec fn is_due_back(household: Household, slot: Slot) -> Bool {
  household.governing_trip() is some(back) and back.day_number() <= slot.date.day_number()
}

// These visits never wait for a better time: an appointment at its time of day, and in the working
// times a first visit, a language callback, a return visit, and after the required attempts a
// revisit at the time that neighbors gave. Being deferred makes no difference.
pub spec fn is_owed_this_slot(household: Household, slot: Slot, protocol: Protocol) -> Bool {
  opaque
  match household.status(protocol) {
    :booked(_) | :travelling(_) | :deferred(_) => has_asked_for(household, slot)
      or (protocol.working_times.has(slot.time) and is_due_back(household, slot))
    :waiting => protocol.working_times.has(slot.time)
      and (household.reports.is_empty()
        or household.is_owed_a_speaker()
        or (household.was_tried_as_required(protocol)
          and household.is_untried_neighbors_time(slot.time)))
      and every report in household.reports { report.slot.is_before(slot) }
    else => false
  }
}

pub spec fn is_true_purpose(
  purpose: Purpose,
  household: Household,
  slot: Slot,
  protocol: Protocol,
) -> Bool {
  opaque
  (purpose is :return_visit or household.governing_trip() is none) and match purpose {
    :appointment => household.appointment() == slot
    :overdue_appointment => household.appointment() is some(agreed) and agreed.is_before(slot)
    :language_callback => household.appointment() is none and household.is_owed_a_speaker()
    :return_visit => is_due_back(household, slot)
    :revisit => household.appointment() is none
      and not household.reports.is_empty()
      and not household.is_owed_a_speaker()
      and if household.slot_of_neighbors_time() is some(back) { not slot.is_before(back) }
      and if household.was_tried_as_required(protocol) {
        household.is_untried_neighbors_time(slot.time)
      }
    :first_visit => household.reports.is_empty()
  }
}
