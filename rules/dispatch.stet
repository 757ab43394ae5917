// Chooses a slot's visits, by who is due one and who can make it.
import ./household { Household, Households }
import ./protocol { Protocol }
import ./report { HouseholdNumber }
import ./rhythm { Rhythm }
import ./slot { Slot }
import ./team { Interviewer, pair_up }
import ./timing
import ./visit { LeftOver, Obstacle, Purpose, Visit }

data Due { household: HouseholdNumber, purpose: Purpose, timeliness: F64 }

pub fn choose_visits(
  households: Households,
  released_batches: Size,
  protocol: Protocol,
  slot: Slot,
  team: [Interviewer],
) -> (List<Visit>, List<LeftOver>) {
  claim are_to_different_households(result.0)
  claim are_by_urgency(result.0)
  claim every number, household in households {
    if household.batch <= released_batches and timing.is_owed_this_slot(household, slot, protocol) {
      is_listed(number, result.0, result.1)
    }
  }

  claim every visit in result.0 {
    households.get(visit.household) is some(household)
      and household.batch <= released_batches
      and household.status_with_no_limit(protocol) is :waiting | :booked(_) | :travelling(_)
      and is_proper(visit, household, slot, protocol, team)
  }

  claim if not protocol.working_times.has(slot.time) {
    every number, household in households {
      if is_listed(number, result.0, result.1) { timing.has_asked_for(household, slot) }
    }
  }

  due = by_urgency(find_due(households, released_batches, protocol, slot))
  languages = due.map(one => households[one.household].languages())
  pairs = pair_up(languages, team)
  visits = pairs.map(pair => {
    one = due[pair.household]
    Visit {
      household: one.household,
      interviewer: team[pair.interviewer].id,
      slot,
      purpose: one.purpose,
      earlier_hand_backs: households[one.household].hand_backs,
    }
  })

  paired = Set.of(pairs.map(pair => pair.household))
  var left_over = List<LeftOver>()
  for at, one in due {
    invariant every i in 0..at {
      paired.has(i) or any left in left_over { left.household == due[i].household }
    }

    invariant every left in left_over {
      any i in 0..at { left.household == due[i].household }
    }

    if paired.has(at) { continue }
    has_speaker = team.any(interviewer => interviewer.can_interview(languages[at]))
    obstacle: Obstacle = if has_speaker { :no_room } else { :no_speaker }
    left_over.push(LeftOver { household: one.household, purpose: one.purpose, obstacle })
  }

  prove every i in 0..due.size {
    if paired.has(i) {
      any pair in pairs { pair.household == i }
    }
  }

  prove every one in due { is_listed(one.household, visits, left_over) }
  (visits, left_over)
}

// Returns the households that are due a visit, in their drawn order.
fn find_due(
  households: Households,
  released_batches: Size,
  protocol: Protocol,
  slot: Slot,
) -> List<Due> {
  claim has_no_repeats(result)
  claim every number, household in households {
    if household.batch <= released_batches and timing.is_owed_this_slot(household, slot, protocol) {
      any one in result { one.household == number }
    }
  }

  claim every one in result {
    households.get(one.household) is some(household)
      and household.batch <= released_batches
      and household.status_with_no_limit(protocol) is :waiting | :booked(_) | :travelling(_)
      and household.may_be_visited(slot)
      and timing.is_true_purpose(one.purpose, household, slot, protocol)
      and (protocol.working_times.has(slot.time) or timing.has_asked_for(household, slot))
  }

  rhythm = Rhythm.of(households)
  var due = List<Due>()
  for number, household in households {
    invariant has_no_repeats(due) and every one in due { not _rest.has(one.household) }

    if household.batch > released_batches { continue }
    purpose = timing.purpose_of_visit(household, slot, protocol, rhythm) else continue
    timeliness = if purpose is :revisit {
      timing.timeliness(household, slot, protocol, rhythm)
    } else {
      1.0
    }

    due.push(Due { household: number, purpose, timeliness })
  }

  due
}

// The most urgent come first, then the most timely, and ties keep their order.
fn by_urgency(take due: List<Due>) -> List<Due> {
  claim is_permutation(result, old due)
  claim every j in 0..result.size {
    every i in 0..j { turn(result[i].purpose) <= turn(result[j].purpose) }
  }

  // With two stable sorts, the order of purposes doesn't depend on any float.
  due.sorted_by(one => -one.timeliness).sorted_by(one => Int(one.purpose))
}

pub fn give_out(edit households: Households, visits: [Visit]) {
  proved require are_to_different_households(visits)
  proved require every visit in visits {
    households.get(visit.household) is some(household)
      and household.may_be_visited(visit.slot)
      and visit.earlier_hand_backs == household.hand_backs
  }

  claim every visit in visits {
    households.get(visit.household) is some(household) and household.open_visit == visit
  }

  claim households.keys() == (old households).keys()
  claim keeps_records(old households, households)
  claim changes_only(old households, households, visits)

  for at, visit in visits {
    invariant keeps_records(old households, households)
    invariant changes_only(old households, households, visits)
    invariant every done in visits[..at] {
      households.get(done.household) is some(household) and household.open_visit == done
    }

    invariant every i in at..visits.size {
      households.get(visits[i].household) == (old households).get(visits[i].household)
    }

    edit household = households.get(visit.household) else panic("visits are to sampled households")
    household.assign(visit)
  }
}

// The household may be visited in the slot for that purpose, and the interviewer speaks its
// language.
pub spec fn is_proper(
  visit: Visit,
  household: Household,
  slot: Slot,
  protocol: Protocol,
  team: [Interviewer],
) -> Bool {
  visit.slot == slot
    and visit.earlier_hand_backs == household.hand_backs
    and household.may_be_visited(slot)
    and timing.is_true_purpose(visit.purpose, household, slot, protocol)
    and any interviewer in team {
      interviewer.id == visit.interviewer and interviewer.can_interview(household.languages())
    }
}

pub spec fn are_to_different_households(visits: [Visit]) -> Bool {
  every j in 0..visits.size {
    every i in 0..j { visits[i].household != visits[j].household }
  }
}

pub spec fn is_listed(number: HouseholdNumber, visits: [Visit], left_over: [LeftOver]) -> Bool {
  (any visit in visits { visit.household == number })
    or any left in left_over { left.household == number }
}

pub spec fn are_by_urgency(visits: [Visit]) -> Bool {
  every j in 0..visits.size {
    every i in 0..j { turn(visits[i].purpose) <= turn(visits[j].purpose) }
  }
}

// The code sorts by the order of Purpose's cases. This is written out, so that moving one is
// caught.
spec fn turn(purpose: Purpose) -> Int {
  match purpose {
    :appointment => 1
    :overdue_appointment => 2
    :language_callback => 3
    :return_visit => 4
    :revisit => 5
    :first_visit => 6
  }
}

spec fn has_no_repeats(due: [Due]) -> Bool {
  every j in 0..due.size {
    every i in 0..j { due[i].household != due[j].household }
  }
}

spec fn keeps_records(before: Households, after: Households) -> Bool {
  every number, was in before {
    after.get(number) is some(now)
      and now.batch == was.batch
      and now.listed_languages == was.listed_languages
      and now.reports == was.reports
      and now.hand_backs == was.hand_backs
  }
}

spec fn changes_only(before: Households, after: Households, visits: [Visit]) -> Bool {
  every number, was in before {
    after.get(number) == was or any visit in visits { visit.household == number }
  }
}
