// What the field program says about each visit.
import time { Date }
import ./slot { Slot, TimeOfDay }

// The made-up number that the field program gives a household. The library never learns a name or
// an address.
pub type HouseholdNumber = distinct Int

pub type InterviewerId = distinct Int

// A code of the field program's choosing, such as "lug" or "teo". Codes are compared exactly.
pub type Language = Text where not it.is_empty(), "a language can't be empty"

pub type Whereabouts = fields | market | unknown

// What a child or a neighbor said about a household that was away.
pub data Absence {
  whereabouts: Whereabouts = :unknown,
  // The neighbors' time, which is when they're expected home.
  back: TimeOfDay? = none,
}

pub type Outcome =
  | interviewed
  // The household doesn't want to take part, or has withdrawn its consent.
  | declined
  // The dwelling is empty or gone, or its people are outside the survey's population.
  | ineligible
  // There can be no interview, because of illness or because no interpreter can be found.
  | unable
  // Nobody who could answer was home. Only this outcome counts as an attempt.
  | away(Absence)
  // The household asked the team to come back in this slot.
  | appointment(Slot)
  // Somebody was home, but the interview has to be in this language.
  | needs_language(Language)
  // The household is on a trip, and is due back on this date.
  | travelling(Date)

pub table Outcome.ends_the_work(self) -> Bool {
  :interviewed or :declined or :ineligible or :unable                 => true
  :away(_) or :appointment(_) or :needs_language(_) or :travelling(_) => false
}

// Returns the place that a miss names, or none if it's unknown or this isn't a miss.
pub fn Outcome.place(self) -> Whereabouts? {
  :away(absence) = self else return none
  if absence.whereabouts is :unknown { none } else { absence.whereabouts }
}

pub data Report {
  household: HouseholdNumber,
  interviewer: InterviewerId,
  // When the visit was made.
  slot: Slot,
  outcome: Outcome,
}
