// A village starts with the households that were drawn for it.
import /revisit { Village }
import /rules/protocol { Protocol }
import /rules/report { HouseholdNumber }
import /rules/sample { DrawnTwice, Sample }
import ./helpers { drawn, interviewer, on_day, small_village }

test "the main sample starts out waiting, and the reserves held back" {
  village = small_village()
  expect village.status(HouseholdNumber(1)) == :waiting
  expect village.status(HouseholdNumber(3)) == :in_reserve
  expect village.status(HouseholdNumber(4)) is none
}

test "a household can't be drawn twice" {
  sample = Sample { target: 1, main: drawn([1, 2]), reserves: [drawn([3]), drawn([each(2, 3)])] }
  expect Village(sample, Protocol {}) fails DrawnTwice { .. }
}

test "every sample without repeats is taken whole, in its drawn order" (batches: List<List<Int>>) {
  var seen = Set<Int>()
  without_repeats = batches.map(batch => batch.filter(number => seen.add(number)))
  chosen = each(without_repeats, batches)
  main = chosen.first() else return
  numbers = chosen.flat_map(batch => batch)
  reserves = chosen[1..]

  // The target is out of reach, so every batch is released.
  sample = Sample { target: numbers.size + 1, main: drawn(main), reserves: reserves.map(drawn) }
  if Set.of(numbers).size < numbers.size {
    expect Village(sample, Protocol {}) fails DrawnTwice { .. }
    return
  }

  var village = Village(sample, Protocol {})
  plan = village.assign(on_day(1, :midday), [interviewer(1, [], numbers.size + 1)])
  expect plan.visits.map(visit => Int(visit.household)) == numbers
  expect plan.released.map(number => Int(number)) == numbers[main.size..]
}
