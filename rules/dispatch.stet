// Chooses a slot's visits, by who is due one and who can make it.
import ./household { Household }
import ./protocol { Protocol }
import ./report { HouseholdNumber }
import ./rhythm { Rhythm }
import ./slot { Slot }
import ./team { Interviewer, pair_up }
import ./timing
import ./visit { LeftOver, Obstacle, Purpose, Visit }

pub type Households = Map<HouseholdNumber, Household>

data Due { household: HouseholdNumber, purpose: Purpose, timeliness: F64 }

pub fn choose_visits(
  households: Households,
  released_batches: Size,
  protocol: Protocol,
  slot: Slot,
  team: [Interviewer],
) -> (List<Visit>, List<LeftOver>) {
  claim are_to_different_households(result.0)
  claim every visit in result.0 {
    households.get(visit.household) is some(household)
      and household.batch <= released_batches
      and is_proper(visit, household, slot, team)
  }

  due = find_due(households, released_batches, protocol, slot)
  languages = due.map(one => households[one.household].languages())
  pairs = pair_up(languages, team)
  visits = pairs.map(pair => {
    one = due[pair.household]
    Visit {
      household: one.household,
      interviewer: team[pair.interviewer].id,
      slot,
      purpose: one.purpose,
    }
  })

  paired = Set.of(pairs.map(pair => pair.household))
  var left_over = List<LeftOver>()
  for at, one in due {
    if paired.has(at) { continue }
    has_speaker = team.any(interviewer => interviewer.can_interview(languages[at]))
    obstacle: Obstacle = if has_speaker { :no_room } else { :no_speaker }
    left_over.push(LeftOver { household: one.household, purpose: one.purpose, obstacle })
  }

  (visits, left_over)
}

// The most urgent come first, and ties keep their drawn order.
fn find_due(
  households: Households,
  released_batches: Size,
  protocol: Protocol,
  slot: Slot,
) -> List<Due> {
  claim has_no_repeats(result)
  claim every one in result {
    households.get(one.household) is some(household)
      and household.batch <= released_batches
      and household.may_be_visited(slot)
  }

  rhythm = rhythm_of(households)
  var due = List<Due>()
  for number, household in households {
    invariant has_no_repeats(due) and every one in due { not _rest.has(one.household) }

    if household.batch > released_batches { continue }
    purpose = timing.purpose_of_visit(household, slot, protocol, rhythm) else continue
    timeliness = if purpose is :revisit {
      timing.timeliness(household, slot, protocol, rhythm)
    } else {
      1.0
    }

    due.push(Due { household: number, purpose, timeliness })
  }

  due.sorted_by(one => (Int(one.purpose), -one.timeliness))
}

pub fn rhythm_of(households: Households) -> Rhythm {
  var rhythm = Rhythm()
  for _, household in households { rhythm.learn_from(household) }
  rhythm
}

pub fn give_out(edit households: Households, visits: [Visit]) {
  proved require are_to_different_households(visits)
  proved require every visit in visits {
    households.get(visit.household) is some(household) and household.may_be_visited(visit.slot)
  }

  claim every visit in visits {
    households.get(visit.household) is some(household) and household.open_visit == visit
  }

  claim households.keys() == (old households).keys()
  claim keeps_records(old households, households)
  claim changes_only(old households, households, visits)

  for at, visit in visits {
    invariant keeps_records(old households, households)
    invariant changes_only(old households, households, visits)
    invariant every done in visits[..at] {
      households.get(done.household) is some(household) and household.open_visit == done
    }

    invariant every i in at..visits.size {
      households.get(visits[i].household) == (old households).get(visits[i].household)
    }

    edit household = households.get(visit.household) else panic("visits are to sampled households")
    household.assign(visit)
  }
}

// The household may be visited in the slot, and the interviewer speaks its language.
pub spec fn is_proper(visit: Visit, household: Household, slot: Slot, team: [Interviewer]) -> Bool {
  visit.slot == slot and household.may_be_visited(slot) and any interviewer in team {
    interviewer.id == visit.interviewer and interviewer.can_interview(household.languages())
  }
}

pub spec fn are_to_different_households(visits: [Visit]) -> Bool {
  every j in 0..visits.size {
    every i in 0..j { visits[i].household != visits[j].household }
  }
}

spec fn has_no_repeats(due: [Due]) -> Bool {
  every j in 0..due.size {
    every i in 0..j { due[i].household != due[j].household }
  }
}

spec fn keeps_records(before: Households, after: Households) -> Bool {
  every number, was in before {
    after.get(number) is some(now)
      and now.batch == was.batch
      and now.listed_languages == was.listed_languages
      and now.reports == was.reports
  }
}

spec fn changes_only(before: Households, after: Households, visits: [Visit]) -> Bool {
  every number, was in before {
    after.get(number) == was or any visit in visits { visit.household == number }
  }
}
