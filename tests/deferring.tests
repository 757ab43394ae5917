// The team doesn't wait for a date beyond the protocol's limit, but goes if it's there anyway.
import /revisit { Village }
import /rules/household { Status }
import /rules/progress { Outstanding, Progress }
import /rules/protocol { Protocol }
import /rules/report { HouseholdNumber, Outcome }
import /rules/sample { Sample }
import /rules/team { Interviewer }
import /rules/visit { LeftOver }
import ./helpers {
  away, date_of, drawn, empty_plan, interviewer, on_day, report_on, send_out, travelling_until,
  village_of_101, visited,
}

const home = HouseholdNumber(101)
const start = on_day(1, :morning)
const crew: List<Interviewer> = [interviewer(1, ["lug", "teo"], 9)]

test "a household that's away too long is replaced, and visited if the team comes back" {
  var village = village_of_101()
  expect report_on(edit village, 101, start, travelling_until(9)) == :deferred(date_of(9))
  expect village.progress().verdict == :stay

  midday = on_day(1, :midday)
  expect village.assign(midday, crew).released == [HouseholdNumber(201)]
  _ = village.record(visited(201, midday, :interviewed), midday)
  expect village.progress()
    is Progress { verdict: :leave, open: 0, interviewed: 1, deferred: 1, unreachable: 0, .. }
  expect village.outstanding().map(one => one.household) == [home]

  village = Village.load(village.save())
  expect village.assign(on_day(8, :evening), crew) == empty_plan

  back = on_day(20, :morning)
  visit = village.assign(back, crew).visits[0]
  expect (visit.household, visit.purpose) == (home, :return_visit)
  expect village.progress() is Progress { verdict: :stay, open: 1, deferred: 0, .. }
  expect village.hand_back(visit)
  expect village.status(home) == :deferred(date_of(9))

  expect send_out(edit village, back, crew) == [(101, :return_visit)]
  expect report_on(edit village, 101, back, away) == :waiting
  expect village.progress().verdict == :stay
}

test "the team waits for exactly as many days as the protocol says, by dates alone" {
  days = each(1, 7, 30)
  var village = village_of_101(Protocol { waiting_days: days })
  now = on_day(1, each(:morning, :evening))
  expect report_on(edit village, 101, now, travelling_until(1 + days))
    == :travelling(date_of(1 + days))
  expect report_on(edit village, 101, now, travelling_until(2 + days))
    == :deferred(date_of(2 + days))
}

test "with a limit of 0, the team waits only for an appointment on the same day" {
  var village = village_of_101(Protocol { waiting_days: 0 })
  tonight = on_day(1, :evening)
  expect report_on(edit village, 101, start, :appointment(tonight)) == :booked(tonight)
  tomorrow = each(travelling_until(2), :appointment(on_day(2, :morning)))
  expect report_on(edit village, 101, tonight, tomorrow) == :deferred(date_of(2))
}

test "with no limit, the team waits for any date" {
  var village = village_of_101(Protocol { waiting_days: none })
  expect report_on(edit village, 101, start, travelling_until(9000)) == :travelling(date_of(9000))
}

// Makes appointments for the evenings of the 5th, the 8th and the 10th, each at the one before.
fn put_off_three_times(protocol: Protocol) -> Village {
  var village = village_of_101(protocol), now = start
  for day in [5, 8] {
    agreed = on_day(day, :evening)
    expect report_on(edit village, 101, now, :appointment(agreed)) == :booked(agreed)
    now = agreed
  }

  _ = report_on(edit village, 101, now, :appointment(on_day(10, :evening)))
  village
}

test "a household that keeps putting us off is deferred, and still gets its appointment" {
  var village = put_off_three_times(Protocol {})
  expect village.status(home) == :deferred(date_of(10))
  expect village.assign(on_day(9, :morning), crew).released == [HouseholdNumber(201)]
  expect village.assign(on_day(10, :evening), []).left_over
    == [LeftOver { household: home, purpose: :appointment, obstacle: :no_speaker }]
  expect send_out(edit village, on_day(10, :evening), crew) == [(101, :appointment)]
}

// `put_off_three_times`, as it was saved by a build that had no limits. Don't write this file
// again.
const saved_before_limits: Str = embed "saves/put_off_three_times.json"

test "with no limit, as in an earlier save, a household may go on putting us off" {
  var village =
    each(put_off_three_times(Protocol { waiting_days: none }), Village.load(saved_before_limits))
  village = Village.load(village.save())
  expect village.status(home) == :booked(on_day(10, :evening))
  expect village.assign(on_day(9, :morning), crew).released == []
}

test "the wait is counted from the earliest visit, even if its report comes last" {
  var village = village_of_101()
  now = on_day(2, :morning)
  expect report_on(edit village, 101, now, travelling_until(9)) == :travelling(date_of(9))
  expect village.record(visited(101, on_day(1, :evening), away), now) == :deferred(date_of(9))
}

test "a household is deferred by the date that governs" {
  var village = village_of_101(Protocol { waiting_days: 3 })
  _ = report_on(edit village, 101, start, :appointment(on_day(6, :evening)))
  back = each(3, 6, 7)
  expect report_on(edit village, 101, on_day(2, :morning), travelling_until(back))
    == :deferred(date_of(max(back, 6)))
}

test "a household that's only hard to find is never deferred" {
  var village = village_of_101(Protocol { waiting_days: 0 })
  for day in [1, 10, 20] {
    expect report_on(edit village, 101, on_day(day, :morning), away) == :waiting
  }

  expect report_on(edit village, 101, on_day(30, :morning), :needs_language("teo")) == :waiting
}

test "a later report replaces a mistyped return date" {
  var village = village_of_101()
  expect report_on(edit village, 101, start, travelling_until(367)) == :deferred(date_of(367))
  expect report_on(edit village, 101, on_day(1, :midday), travelling_until(6))
    == :travelling(date_of(6))
  expect report_on(edit village, 101, on_day(2, :morning), :needs_language("teo")) == :waiting
  expect send_out(edit village, on_day(2, :midday), crew) == [(101, :language_callback)]
  expect report_on(edit village, 101, on_day(2, :midday), away) == :waiting
  expect village.outstanding()
    == [Outstanding { household: home, status: :waiting, languages: ["teo"], attempts: 1 }]
}

test "an outcome that ends the work comes before a deferral" {
  var village = village_of_101()
  _ = report_on(edit village, 101, start, travelling_until(30))
  (outcome, status) = each(
    (Outcome.interviewed, Status.interviewed),
    (Outcome.declined, Status.declined),
    (Outcome.ineligible, Status.ineligible),
    (Outcome.unable, Status.unable),
  )
  expect report_on(edit village, 101, on_day(2, :morning), outcome) == status
  expect send_out(edit village, on_day(30, :morning), crew)
    .all(((household, _)) => household != 101)
}

test "a team with no reserves leaves short, and doesn't wait for a deferred household" {
  var village = Village(Sample { target: 1, main: drawn([101]) }, Protocol {})
  _ = report_on(edit village, 101, start, travelling_until(9))
  expect village.progress() is Progress { verdict: :leave_short(1), deferred: 1, .. }
}
