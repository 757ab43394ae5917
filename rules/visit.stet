// The visits that are given to a team.
import json { Json }
import ./report { HouseholdNumber, InterviewerId }
import ./slot { Slot }

// Why a household is due a visit, with the most urgent reason first.
pub type Purpose =
  | appointment
  // The team didn't come when it had agreed to.
  | overdue_appointment
  // The last interviewer found somebody home, but didn't speak their language.
  | language_callback
  // The household is due back from a trip.
  | return_visit
  | revisit
  | first_visit

pub data Visit {
  household: HouseholdNumber,
  interviewer: InterviewerId,
  slot: Slot,
  purpose: Purpose,
  // Tells this visit from an earlier one with the same interviewer and slot, so that a late
  // hand-back of that one can't end it. Each household keeps this number, and raises it whenever a
  // slot may be given out a second time: at a hand-back, and, despite the name, at a withdrawal
  // between visits. A withdrawal during a visit needn't raise it, since that visit is in a later
  // slot than any other with its number, and it takes a hand-back or a withdrawal to undo it.
  earlier_hand_backs: Size = 0,
}

// Older saves have no `earlier_hand_backs`, and `load` expects a save to say all that we'd write.
pub Visit is Json { omits_defaults = true }

pub type Obstacle =
  // Nobody on the team speaks the household's language.
  | no_speaker
  // Everyone who does has more urgent visits.
  | no_room

// A household that's due a visit, and didn't get one.
pub data LeftOver { household: HouseholdNumber, purpose: Purpose, obstacle: Obstacle }

pub data Plan {
  // The reserves that this call released, in their drawn order.
  released: List<HouseholdNumber>,
  // The most urgent come first.
  visits: List<Visit>,
  left_over: List<LeftOver>,
}

// Why an open visit shouldn't be made. If several apply, the first is given.
pub type StopReason =
  // Its slot is before the household's standing appointment.
  | before_appointment
  // Its date is before the return date of the household's standing trip.
  | before_return
  // Its interviewer speaks none of the household's known languages.
  | no_shared_language

// An open visit, just as it was given out, that goes against what we know now.
pub data VisitToStop { visit: Visit, reason: StopReason }
