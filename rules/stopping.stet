// Says which open visits have become wrong, through news that came while they were out.
import ./household { Household }
import ./team { Interviewer }
import ./visit { StopReason, Visit }

// Returns why a visit that's out shouldn't be made, or none if it should.
pub fn reason_to_stop(visit: Visit, household: Household, team: [Interviewer]) -> StopReason? {
  claim (result is not none) == is_wrong(visit, household, team)
  claim if result is some(reason) { is_first_reason(reason, visit, household, team) }

  if household.appointment() is some(agreed) and visit.slot.is_before(agreed) {
    return :before_appointment
  }

  // A standing trip that doesn't govern ends by the appointment's date, so it stops nothing more.
  if household.governing_trip() is some(back) and visit.slot.date < back { return :before_return }

  languages = household.languages()
  lacks_language = team.any(one => one.id == visit.interviewer and not one.can_interview(languages))
  if lacks_language { :no_shared_language } else { none }
}

pub spec fn is_wrong(visit: Visit, household: Household, team: [Interviewer]) -> Bool {
  is_before_appointment(visit, household)
    or is_before_return(visit, household)
    or has_no_shared_language(visit, household, team)
}

pub spec fn is_first_reason(
  reason: StopReason,
  visit: Visit,
  household: Household,
  team: [Interviewer],
) -> Bool {
  match reason {
    :before_appointment => is_before_appointment(visit, household)
    :before_return =>
      is_before_return(visit, household) and not is_before_appointment(visit, household)
    :no_shared_language => has_no_shared_language(visit, household, team)
      and not is_before_appointment(visit, household)
      and not is_before_return(visit, household)
  }
}

spec fn is_before_appointment(visit: Visit, household: Household) -> Bool {
  household.appointment() is some(agreed) and visit.slot.number() < agreed.number()
}

spec fn is_before_return(visit: Visit, household: Household) -> Bool {
  household.standing_trip() is some(back) and visit.slot.date.day_number() < back.day_number()
}

spec fn has_no_shared_language(visit: Visit, household: Household, team: [Interviewer]) -> Bool {
  not household.languages().is_empty() and any interviewer in team {
    interviewer.id == visit.interviewer
      and every language in interviewer.languages { not household.languages().has(language) }
  }
}
