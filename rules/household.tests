import ./report { Outcome }
import /tests/helpers { away, on_day, required_misses, visited }

fn status_after(reports: [Report]) -> Status {
  var household = Household(0, [])
  for report in reports { household.record(report) }
  household.status(Protocol {})
}

test "a household is unreachable after the last required attempt, and not before" {
  misses = required_misses(1)
  expect status_after(misses[..each(0..4)]) == :waiting
  expect status_after(misses) == :unreachable
}

test "a report that's sent again isn't another attempt" {
  misses = required_misses(1)
  expect status_after(misses[..3] + misses[..3]) == :waiting
}

test "a refusal stands, whatever is reported before or after it" (others: List<Report>) {
  refusal = visited(1, on_day(1, :morning), :declined)
  expect status_after([refusal] + others) == :declined
  expect status_after(others + [refusal]) == :declined
}

test "a late report of an interview replaces unreachable" {
  interview = visited(1, on_day(1, :evening), :interviewed)
  expect status_after(required_misses(1) + [interview]) == :interviewed
}

test "an empty dwelling or an impossible interview closes a household at once" {
  expect status_after([visited(1, on_day(1, :morning), :ineligible)]) == :ineligible
  expect status_after([visited(1, on_day(1, :morning), :unable)]) == :unable
}

test "if reports disagree, declined wins, then interviewed, ineligible and unable" {
  ranked: List<(Outcome, Status)> = [
    (:declined, :declined),
    (:interviewed, :interviewed),
    (:ineligible, :ineligible),
    (:unable, :unable),
  ]
  loser = each(1..4)
  (outcome, status) = ranked[each(0..loser)]
  reports = [
    visited(1, on_day(2, :morning), outcome),
    visited(1, on_day(each(1, 2, 3), :morning), ranked[loser].0),
  ]
  expect status_after(reports) == status
  expect status_after(reports.reversed()) == status
}

test "an appointment keeps a household open until the team comes, on time or late" {
  agreed = on_day(4, :midday)
  reports = required_misses(1) + [visited(1, on_day(0, :evening), :appointment(agreed))]
  expect status_after(reports) == :booked(agreed)
  expect status_after(reports + [visited(1, on_day(4, :morning), away)]) == :booked(agreed)
  expect status_after(reports + [visited(1, each(agreed, on_day(6, :morning)), away)])
    == :unreachable
}

test "the appointment that was made last stands, even if its report came first" {
  first = visited(1, on_day(1, :morning), :appointment(on_day(5, :evening)))
  second = visited(1, on_day(2, :morning), :appointment(on_day(3, :evening)))
  expect status_after([first, second]) == :booked(on_day(3, :evening))
  expect status_after([second, first]) == :booked(on_day(3, :evening))
}

test "of two appointments made in one slot, the one recorded last stands" {
  first = visited(1, on_day(1, :morning), :appointment(on_day(5, :evening)))
  second = visited(1, on_day(1, :morning), :appointment(on_day(3, :evening)))
  expect status_after([first, second]) == :booked(on_day(3, :evening))
  expect status_after([first, second, first]) == :booked(on_day(3, :evening))
}

test "a household that needed another language is tried again before it's closed" {
  reports = required_misses(1) + [visited(1, on_day(2, :evening), :needs_language("teo"))]
  expect status_after(reports) == :waiting
  expect status_after(reports + [visited(1, on_day(3, :morning), away)]) == :waiting
}

test "the count starts after the slot of the latest answer, whichever report came first" {
  first = visited(1, on_day(0, :morning), :needs_language("teo"))
  misses = required_misses(1)
  (slot, status) = each((on_day(0, :evening), Status.unreachable), (misses[0].slot, Status.waiting))
  latest = visited(1, slot, each(Outcome.needs_language("xog"), :appointment(on_day(2, :morning))))
  reports = [first, latest] + misses
  expect status_after(each(reports, reports.reversed())) == status
}

test "a miss in the slot of a language barrier isn't the visit that was owed" {
  barrier = visited(1, on_day(3, :morning), :needs_language("teo"))
  expect status_after(required_misses(1) + [barrier, visited(1, barrier.slot, away)]) == :waiting
}
