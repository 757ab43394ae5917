// The households that the statistician drew for one village.
import ./household { Household }
import ./report { HouseholdNumber, Language }

pub data DrawnHousehold {
  number: HouseholdNumber,
  // Any one of these will do for the interview. If none is known, anybody may be sent.
  languages: List<Language> = [],
}

pub data Sample {
  // How many interviews the village should yield.
  target: Size,
  main: List<DrawnHousehold>,
  // The batches of reserves, in the order that they were drawn.
  reserves: List<List<DrawnHousehold>> = [],
}

pub data DrawnTwice { household: HouseholdNumber }

pub DrawnTwice is Shown {
  fn text(self) -> Text { "household {Int(@household)} is in the sample twice" }
}

// Returns every household that was drawn, in its drawn order.
pub fn Sample.households(self) -> Map<HouseholdNumber, Household> fails DrawnTwice {
  claim if succeeds { is_as_drawn(result, @main, 0) }
  claim if succeeds {
    every at, batch in @reserves { is_as_drawn(result, batch, at + 1) }
  }

  claim if succeeds {
    every _, household in result { household.batch <= @reserves.size }
  }

  var households = Map<HouseholdNumber, Household>()
  add_batch(edit households, @main, 0)
  for at, batch in @reserves { add_batch(edit households, batch, at + 1) }
  households
}

fn add_batch(
  edit households: Map<HouseholdNumber, Household>,
  drawn: [DrawnHousehold],
  batch: Size,
) {
  claim if succeeds { is_as_drawn(households, drawn, batch) }
  claim every number, household in old households { households.get(number) == household }
  claim every number, household in households {
    (old households).has(number) or household.batch == batch
  }

  for one in drawn {
    if households.has(one.number) { fail DrawnTwice { household: one.number } }
    households[one.number] = Household(batch, one.languages)
  }
}

// Each one is in the batch, with the languages that the sample lists, and has had no visit.
pub spec fn is_as_drawn(
  households: Map<HouseholdNumber, Household>,
  drawn: [DrawnHousehold],
  batch: Int,
) -> Bool {
  every one in drawn {
    households.get(one.number) is some(household)
      and household.batch == batch
      and household.listed_languages == one.languages
      and household.reports.is_empty()
      and household.open_visit is none
  }
}
