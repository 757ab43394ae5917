import /rules/report { Outcome }
import /tests/helpers { drawn, on_day, required_misses, visited }

const now = on_day(3, :morning)

// The reserves' numbers are out of order, to show that only the drawn order matters.
fn village_with_target(target: Size) -> Village {
  reserves = [drawn([92, 91]), drawn([82, 81]), drawn([71])]
  Village(Sample { target, main: drawn([1, 2, 3]), reserves }, Protocol {})
}

fn Village.close(edit self, households: [Int], outcome: Outcome) {
  for household in households { _ = @record(visited(household, now, outcome), now) }
}

fn Village.release(edit self) -> List<Int> { @release_reserves().map(number => Int(number)) }

test "no reserves are released while the open households could meet the target" {
  var village = village_with_target(2)
  village.close([1], :declined)
  expect village.release() == []
}

test "a village that's one interview short gets the whole of its first batch, once" {
  var village = village_with_target(3)
  village.close([1], each(Outcome.declined, :ineligible, :unable))
  expect village.release() == [92, 91]
  expect village.release() == []
  expect village.status(HouseholdNumber(91)) == :waiting
  expect village.status(HouseholdNumber(82)) == :in_reserve
}

test "a larger gap takes more batches, in their drawn order" {
  var village = village_with_target(3)
  village.close([1, 2, 3], :declined)
  expect village.release() == [92, 91, 82, 81]
}

test "a hard household is replaced only after all of its attempts" {
  var village = village_with_target(3)
  for miss in required_misses(1) {
    expect village.release() == []
    _ = village.record(miss, now)
  }

  expect village.release() == [92, 91]
}

test "a batch stays released when a late interview makes it unnecessary" {
  var village = village_with_target(3)
  for miss in required_misses(1) { _ = village.record(miss, now) }
  _ = village.release()
  village.close([1, 2, 3], :interviewed)
  expect village.progress() is Progress { verdict: :stay, open: 2, interviewed: 3, .. }
}

test "a team that has met its target still finishes the households that are open" {
  var village = village_with_target(2)
  village.close([1, 2], :interviewed)
  expect village.progress().verdict == :stay
  for miss in required_misses(3) { _ = village.record(miss, now) }
  expect village.progress() is Progress { verdict: :leave, unreachable: 1, released_batches: 0, .. }
}

test "a team leaves short only when the reserves are used up" {
  var village = village_with_target(3)
  village.close([1, 2, 3], :ineligible)
  expect village.progress() is Progress { verdict: :stay, open: 0, .. }
  _ = village.release()
  village.close([92, 91, 82], :declined)
  village.close([81], :unable)
  expect village.progress().verdict == :stay
  _ = village.release()
  village.close([71], :interviewed)
  expect village.progress() == Progress {
    verdict: :leave_short(2),
    released_batches: 3,
    open: 0,
    deferred: 0,
    interviewed: 1,
    declined: 3,
    ineligible: 3,
    unable: 1,
    unreachable: 0,
  }
}
