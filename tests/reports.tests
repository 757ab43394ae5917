// Which reports are accepted, and why the others are turned away.
import /revisit { Village }
import /rules/household { Status }
import /rules/protocol { Protocol }
import /rules/report { HouseholdNumber, InterviewerId, Outcome, Report }
import /rules/sample { Sample }
import ./helpers {
  after_three_misses, away, drawn, interviewer, on_day, report_on, small_village, village_of_101,
  visited,
}

const now = on_day(1, :midday)

test "a report changes its own household alone" {
  var village = small_village()
  expect village.record(visited(1, now, :interviewed), now) == :interviewed
  expect village.status(HouseholdNumber(2)) == :waiting
}

test "an interview outside the released sample doesn't count" {
  var village = small_village()
  expect village.record(visited(3, now, :interviewed), now) fails :not_released
  expect village.record(visited(4, now, :interviewed), now) fails :not_in_sample
}

test "an interview that was turned away in reserve counts if it's sent again after the release" {
  var village = village_of_101()
  interview = visited(201, on_day(1, :morning), :interviewed)
  expect village.record(interview, interview.slot) fails :not_released

  _ = report_on(edit village, 101, on_day(3, :morning), :ineligible)
  midday = on_day(3, :midday)
  expect village.assign(midday, []).released == [HouseholdNumber(201)]
  expect village.record(interview, midday) == :interviewed
  expect village.progress().verdict == :leave
}

test "a refusal from outside the sample is turned away" {
  var village = small_village()
  expect village.record(visited(4, now, :declined), now) fails :not_in_sample
}

test "a visit can't be in the future" {
  var village = small_village()
  expect village.record(visited(1, on_day(1, :afternoon), away), now) fails :visit_in_future
}

test "a miss with last year's date doesn't close a household" {
  var village = after_three_misses()
  evening = on_day(1, :evening)
  expect village.record(visited(101, on_day(1 - 365, :evening), away), evening) fails :visit_too_old
  expect village.status(HouseholdNumber(101)) == :waiting
  expect village.assign(evening, []).released == []
}

test "a miss, an appointment or a language barrier is too old after 21 days, by the date" {
  var village = village_of_101()
  saved = village.save()
  today = on_day(23, each(:morning, :evening))
  outcome = each(away, :appointment(on_day(3, :morning)), :needs_language("teo"))
  too_old = each(on_day(1, :evening), on_day(23 - 365, :morning))
  expect village.record(visited(101, too_old, outcome), today) fails :visit_too_old
  expect village.save() == saved
  expect village.record(visited(101, on_day(2, :morning), outcome), today) succeeds
}

test "an exact repeat, or a report that ends the work, is never too old" {
  var village = village_of_101()
  miss = visited(101, on_day(2, :morning), away)
  _ = village.record(miss, on_day(23, :morning))
  saved = village.save()

  april_30 = on_day(61, :morning)
  expect village.record(miss, april_30) == :waiting
  expect village.record(
    Report { ..miss, interviewer: InterviewerId(2) },
    april_30,
  ) fails :visit_too_old
  expect village.save() == saved

  (outcome, status) = each(
    (Outcome.interviewed, Status.interviewed),
    (Outcome.declined, Status.declined),
    (Outcome.ineligible, Status.ineligible),
    (Outcome.unable, Status.unable),
  )
  expect village.record(visited(101, on_day(1 - 365, :morning), outcome), april_30) == status
}

test "a report's age is judged after its household, and before its appointment" {
  var village = small_village()
  long_ago = on_day(-30, :midday)
  outcome: Outcome = :appointment(each(long_ago, now))
  expect village.record(visited(4, long_ago, outcome), now) fails :not_in_sample
  expect village.record(visited(3, long_ago, outcome), now) fails :not_released
  expect village.record(visited(1, long_ago, outcome), now) fails :visit_too_old
}

test "a refusal is kept even if it's misdated, or from a household in reserve" {
  var village = small_village()
  expect village.record(visited(1, on_day(9000, :morning), :declined), now) == :declined
  expect village.record(visited(3, now, :declined), now) == :declined

  // The counts are of released households.
  expect village.progress().declined == 1
}

test "an appointment is after its visit, and at most a week ahead" {
  var village = small_village()
  expect village.record(visited(1, now, :appointment(now)), now) fails :appointment_not_after_visit

  too_far = visited(1, now, :appointment(on_day(9, :morning)))
  expect village.record(too_far, now) fails :appointment_too_far_ahead(7)

  last = on_day(8, :evening)
  expect village.record(visited(1, now, :appointment(last)), now) == :booked(last)
}

test "the protocol sets how far ahead an appointment may be, counted from its visit" {
  var village = Village(Sample { target: 1, main: drawn([1]) }, Protocol { appointment_days: 0 })
  tomorrow = on_day(2, :morning)
  expect village.record(
    visited(1, now, :appointment(tomorrow)),
    tomorrow,
  ) fails :appointment_too_far_ahead(0)

  tonight = on_day(1, :evening)
  expect village.record(visited(1, now, :appointment(tonight)), tomorrow) == :booked(tonight)
}
