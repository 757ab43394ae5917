// A household that makes an appointment or needs another language starts its attempts again.
import /revisit { Village }
import /rules/household { Status }
import /rules/report { HouseholdNumber }
import /rules/team { Interviewer }
import ./helpers { after_three_misses, away, interviewer, on_day, report_on, send_out, visited }

const crew: List<Interviewer> = [interviewer(1, ["lug", "teo"], 9)]

test "a household that needed another language gets all of its attempts again" {
  var village = after_three_misses()
  _ = report_on(edit village, 101, on_day(2, :evening), :needs_language("teo"))
  expect send_out(edit village, on_day(3, :morning), crew) == [(101, :language_callback)]
  expect report_on(edit village, 101, on_day(3, :morning), away) == :waiting
  expect village.assign(on_day(3, :midday), crew).released == []

  expect report_on(edit village, 101, on_day(3, :midday), away) == :waiting
  expect report_on(edit village, 101, on_day(3, :evening), away) == :waiting
  expect report_on(edit village, 101, on_day(4, :morning), away) == :unreachable
}

test "a household that we stood up isn't closed by the overdue visit" {
  var village = after_three_misses()
  _ = report_on(edit village, 101, on_day(2, :evening), :appointment(on_day(3, :evening)))
  expect send_out(edit village, on_day(6, :morning), crew) == [(101, :overdue_appointment)]
  expect report_on(edit village, 101, on_day(6, :morning), away) == :waiting
}

test "a late report of an answer reopens a household, unless all of its attempts came later" {
  var village = after_three_misses()
  now = on_day(2, :evening)
  expect report_on(edit village, 101, now, away) == :unreachable

  (answered, status) =
    each((on_day(1, :midday), Status.waiting), (on_day(0, :evening), Status.unreachable))
  expect village.record(visited(101, answered, :needs_language("teo")), now) == status
}

// The test above, with its answer on day 1, as it was saved by a build that counted every miss.
// Don't write this file again.
const closed_after_answering: Str = embed "saves/closed_after_answering.json"

test "loading an earlier save reopens a household that was closed too soon after it answered" {
  expect Village.load(closed_after_answering).status(HouseholdNumber(101)) == :waiting
}
