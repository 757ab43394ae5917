import /revisit { Village }
import /rules/protocol { Protocol }
import /rules/report { HouseholdNumber }
import /rules/sample { DrawnTwice, Sample }
import ./helpers { after_three_misses, away, drawn, interviewer, on_day, visited }

const now = on_day(1, :midday)

fn small_village() -> Village {
  Village(Sample { target: 2, main: drawn([1, 2]), reserves: [drawn([3])] }, Protocol {})
}

test "the main sample starts out waiting, and the reserves held back" {
  village = small_village()
  expect village.status(HouseholdNumber(1)) == :waiting
  expect village.status(HouseholdNumber(3)) == :in_reserve
  expect village.status(HouseholdNumber(4)) is none
}

test "a household can't be drawn twice" {
  sample = Sample { target: 1, main: drawn([1, 2]), reserves: [drawn([3]), drawn([each(2, 3)])] }
  expect Village(sample, Protocol {}) fails DrawnTwice { .. }
}

test "every sample without repeats is taken whole, in its drawn order" (batches: List<List<Int>>) {
  var seen = Set<Int>()
  without_repeats = batches.map(batch => batch.filter(number => seen.add(number)))
  chosen = each(without_repeats, batches)
  main = chosen.first() else return
  numbers = chosen.flat_map(batch => batch)
  reserves = chosen[1..]

  // The target is out of reach, so every batch is released.
  sample = Sample { target: numbers.size + 1, main: drawn(main), reserves: reserves.map(drawn) }
  if Set.of(numbers).size < numbers.size {
    expect Village(sample, Protocol {}) fails DrawnTwice { .. }
    return
  }

  var village = Village(sample, Protocol {})
  plan = village.assign(now, [interviewer(1, [], numbers.size + 1)])
  expect plan.visits.map(visit => Int(visit.household)) == numbers
  expect plan.released.map(number => Int(number)) == numbers[main.size..]
}

test "a report changes its own household alone" {
  var village = small_village()
  expect village.record(visited(1, now, :interviewed), now) == :interviewed
  expect village.status(HouseholdNumber(2)) == :waiting
}

test "an interview outside the released sample doesn't count" {
  var village = small_village()
  expect village.record(visited(3, now, :interviewed), now) fails :not_released
  expect village.record(visited(4, now, :interviewed), now) fails :not_in_sample
}

test "a refusal from outside the sample is turned away" {
  var village = small_village()
  expect village.record(visited(4, now, :declined), now) fails :not_in_sample
}

test "a visit can't be in the future" {
  var village = small_village()
  expect village.record(visited(1, on_day(1, :afternoon), away), now) fails :visit_in_future
}

test "a miss with last year's date doesn't close a household" {
  var village = after_three_misses()
  evening = on_day(1, :evening)
  _ = village.record(visited(101, on_day(1 - 365, :evening), away), evening) catch _ {}
  expect village.status(HouseholdNumber(101)) == :waiting
  expect village.assign(evening, []).released == []
}

test "a refusal is kept even if it's misdated, or from a household in reserve" {
  var village = small_village()
  expect village.record(visited(1, on_day(9000, :morning), :declined), now) == :declined
  expect village.record(visited(3, now, :declined), now) == :declined

  // The counts are of released households.
  expect village.progress().declined == 1
}

test "an appointment is after its visit, and at most a week ahead" {
  var village = small_village()
  expect village.record(visited(1, now, :appointment(now)), now) fails :appointment_not_after_visit

  too_far = visited(1, now, :appointment(on_day(9, :morning)))
  expect village.record(too_far, now) fails :appointment_too_far_ahead(7)

  last = on_day(8, :evening)
  expect village.record(visited(1, now, :appointment(last)), now) == :booked(last)
}

test "the protocol sets how far ahead an appointment may be, counted from its visit" {
  var village = Village(Sample { target: 1, main: drawn([1]) }, Protocol { appointment_days: 0 })
  tomorrow = on_day(2, :morning)
  expect village.record(
    visited(1, now, :appointment(tomorrow)),
    tomorrow,
  ) fails :appointment_too_far_ahead(0)

  tonight = on_day(1, :evening)
  expect village.record(visited(1, now, :appointment(tonight)), tomorrow) == :booked(tonight)
}
