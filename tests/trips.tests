// A household that's on a trip is waited for, and isn't written off for being away.
import /revisit { Village }
import /rules/household { Status }
import /rules/protocol { Protocol }
import /rules/report { HouseholdNumber, InterviewerId, Outcome, Report }
import /rules/sample { Sample }
import /rules/slot { Slot, TimeOfDay }
import /rules/team { Interviewer }
import /rules/visit { LeftOver }
import ./helpers {
  after_three_misses, all_chances, away, date_of, drawn, empty_plan, interviewer, on_day, report_on,
  required_misses, send_out, statuses_and_attempts, travelling_until, village_of_101, visited,
}

const crew: List<Interviewer> = [interviewer(1, ["lug", "teo"], 9)]

test "a trip isn't an attempt, and the village learns nothing from it" {
  var village = after_three_misses()
  before = all_chances(village)
  expect report_on(edit village, 101, on_day(2, :evening), travelling_until(4))
    == :travelling(date_of(4))
  expect all_chances(village) == before
  expect village.progress().open == 1

  for at in TimeOfDay.all { expect village.assign(on_day(3, at), crew) == empty_plan }
  expect village.progress().verdict == :stay
  expect send_out(edit village, on_day(4, :morning), crew) == [(101, :return_visit)]
  expect report_on(edit village, 101, on_day(4, :morning), away) == :waiting
  expect statuses_and_attempts(village) == [(:waiting, 1)]
}

test "a late report of a trip reopens an unreachable household" {
  var village = after_three_misses()
  now = on_day(2, :evening)
  expect report_on(edit village, 101, now, away) == :unreachable
  expect village.outstanding() == []

  (back, status, attempts) = each((3, Status.travelling(date_of(3)), 0), (2, Status.waiting, 1))
  expect village.record(visited(101, on_day(1, :evening), travelling_until(back)), now) == status
  expect statuses_and_attempts(village) == [(status, attempts)]
}

test "a return date has to be later than the visit's date" {
  var village = after_three_misses()
  now = on_day(2, :evening)
  _ = report_on(edit village, 101, now, away)
  saved = village.save()
  trip = visited(101, on_day(1, each(:morning, :evening)), travelling_until(each(1, 0, -365)))
  expect village.record(trip, now) fails :return_not_after_visit
  expect village.save() == saved
}

test "a trip is turned away for a miss's reasons before its own" {
  var village = village_of_101()
  now = on_day(23, :morning)
  trip = travelling_until(each(1, 30))
  expect village.record(visited(999, now, trip), now) fails :not_in_sample
  expect village.record(visited(201, now, trip), now) fails :not_released
  expect village.record(visited(101, on_day(23, :midday), trip), now) fails :visit_in_future
  expect village.record(visited(101, on_day(1, :evening), trip), now) fails :visit_too_old
}

test "the trip from the latest slot stands, and within a slot the last one recorded" {
  var village = village_of_101()
  now = on_day(2, :morning)
  first = visited(101, now, travelling_until(7))
  _ = village.record(first, now)
  expect report_on(edit village, 101, on_day(1, :evening), travelling_until(8))
    == :travelling(date_of(7))
  expect report_on(edit village, 101, now, travelling_until(4)) == :travelling(date_of(4))
  expect village.record(first, on_day(60, :morning)) == :travelling(date_of(4))
}

test "a trip stands until a visit on its return date or later, and only misses from then count" {
  var village = village_of_101()
  _ = report_on(edit village, 101, on_day(1, :morning), travelling_until(3))
  for miss in required_misses(101) {
    expect village.record(miss, miss.slot) == :travelling(date_of(3))
  }

  for at in [TimeOfDay.morning, :midday, :afternoon] {
    expect report_on(edit village, 101, on_day(3, at), away) == :waiting
  }

  expect report_on(edit village, 101, on_day(4, :morning), away) == :unreachable
}

test "a trip that was cancelled or replaced doesn't keep later misses from counting" {
  var village = village_of_101()
  _ = report_on(edit village, 101, on_day(0, :morning), travelling_until(6))
  correction = each(travelling_until(1), :needs_language("teo"), :appointment(on_day(1, :morning)))
  at = each(TimeOfDay.morning, :evening)
  _ = report_on(edit village, 101, on_day(0, at), correction)
  for miss in required_misses(101) { _ = village.record(miss, miss.slot) }

  trip_stands = correction is :needs_language(_) and at == :morning
  expect village.status(HouseholdNumber(101))
    == if trip_stands { Status.travelling(date_of(6)) } else { Status.unreachable }
}

test "an appointment cancels a trip from its slot on, and a language barrier from the next" {
  var village = village_of_101()
  agreed = on_day(2, :evening)
  (outcome, slots_to_cancel, status) = each(
    (Outcome.needs_language("teo"), 1, Status.waiting),
    (Outcome.appointment(agreed), 0, Status.booked(agreed)),
  )

  // The trip may be a colleague's news, and the reports may come in either order, on time or late.
  trip = Report {
    ..visited(101, on_day(1, each(:morning, :midday)), travelling_until(5)),
    interviewer: InterviewerId(each(1, 2)),
  }

  answer = visited(101, on_day(1, each(TimeOfDay.all)), outcome)
  (first, second) = each((trip, answer), (answer, trip))
  late: Slot? = each(none, on_day(1, :evening))

  is_cancelled = Int(answer.slot.time) - Int(trip.slot.time) >= slots_to_cancel
  expected = if is_cancelled { status } else { Status.travelling(date_of(5)) }
  _ = village.record(first, late else first.slot)
  expect village.record(second, late else second.slot) == expected
  expect village.status(HouseholdNumber(101)) == expected
}

const no_ateso = interviewer(1, ["lug"], 4)
const translator = interviewer(2, ["lug", "teo"], 4)

// On the morning of day 1, interviewer 2 hears that household 101 is away until day 5.
const translated_trip = Report {
  ..visited(101, on_day(1, :morning), travelling_until(5)),
  interviewer: translator.id,
}

test "after a trip that was heard of through a translator, the return visit needs that language" {
  var village = village_of_101()
  reports: List<Report> = [
    visited(101, translated_trip.slot, :needs_language("teo")),
    translated_trip,
  ]
  for one in each(reports, reports.reversed()) { _ = village.record(one, one.slot) }
  expect village.outstanding().map(one => (one.status, one.languages, one.attempts))
    == [(:travelling(date_of(5)), ["teo"], 0)]

  both = [no_ateso, translator]
  for slot in [on_day(1, :midday), on_day(4, :evening)] {
    expect village.assign(slot, both) == empty_plan
  }

  expect village.assign(on_day(5, :morning), [no_ateso]).left_over
    == [LeftOver { household: HouseholdNumber(101), purpose: :return_visit, obstacle: :no_speaker }]
  expect village.assign(on_day(5, :morning), both).visits
      .map(visit => (visit.interviewer, visit.purpose))
    == [(translator.id, :return_visit)]
}

// A barrier, `translated_trip` and four misses, as they were saved by a build that took the trip
// for cancelled. Don't write this file again.
const closed_while_travelling: Str = embed "saves/closed_while_travelling.json"

test "loading an earlier save reopens a household that was closed while it was travelling" {
  expect Village.load(closed_while_travelling)
      .outstanding()
      .map(one => (one.status, one.languages, one.attempts))
    == [(:travelling(date_of(5)), ["teo"], 0)]
}

fn booked_and_then_travelling_until(day: Int) -> Village {
  var village = village_of_101()
  _ = report_on(edit village, 101, on_day(1, :morning), :appointment(on_day(5, :evening)))
  _ = report_on(edit village, 101, on_day(2, :morning), travelling_until(day))
  village
}

test "an appointment governs if it's on the return date or later" {
  var village = booked_and_then_travelling_until(each(4, 5))
  expect village.status(HouseholdNumber(101)) == :booked(on_day(5, :evening))
  expect village.assign(on_day(5, :morning), crew) == empty_plan
  expect send_out(edit village, on_day(5, :evening), crew) == [(101, :appointment)]
}

test "a trip governs if it ends after the appointment's date" {
  var village = booked_and_then_travelling_until(6)
  expect village.status(HouseholdNumber(101)) == :travelling(date_of(6))
  expect village.assign(on_day(5, :evening), crew) == empty_plan
  expect send_out(edit village, on_day(6, :morning), crew) == [(101, :return_visit)]
}

test "an appointment that a trip overrides doesn't send anybody out after hours" {
  var village = booked_and_then_travelling_until(6)
  village.set_working_times([:morning, :midday, :afternoon])
  expect village.assign(on_day(each(5, 6, 9), :evening), crew) == empty_plan
}

test "a return visit waits for a working time, and follows appointments and language callbacks" {
  protocol = Protocol { working_times: [:morning, :midday, :afternoon] }
  var village = Village(Sample { target: 4, main: drawn([101, 102, 103, 104]) }, protocol)
  afternoon = on_day(1, :afternoon)
  _ = village.record(visited(102, on_day(1, :morning), travelling_until(2)), on_day(1, :morning))
  _ = village.record(visited(103, afternoon, :needs_language("teo")), afternoon)
  _ = village.record(visited(104, afternoon, :appointment(on_day(3, :morning))), afternoon)

  expect village.assign(on_day(2, :evening), crew) == empty_plan
  expect send_out(edit village, on_day(3, :morning), crew)
    == [(104, :appointment), (103, :language_callback), (102, :return_visit), (101, :first_visit)]
}

test "return visits go before revisits, in drawn order, whatever their dates" {
  var village = Village(Sample { target: 3, main: drawn([7, 5, 3]) }, Protocol {})
  now = on_day(1, :morning)
  _ = village.record(visited(3, now, travelling_until(2)), now)
  _ = village.record(visited(5, now, travelling_until(4)), now)
  _ = village.record(visited(7, now, away), now)
  expect send_out(edit village, on_day(4, each(TimeOfDay.all)), crew)
    == [(5, :return_visit), (3, :return_visit), (7, :revisit)]
}

test "a household that left while it was owed a speaker gets one when it's back" {
  var village = village_of_101()
  _ = report_on(edit village, 101, on_day(1, :morning), :needs_language("xog"))
  _ = report_on(edit village, 101, on_day(1, :midday), travelling_until(3))
  expect village.assign(on_day(2, :evening), crew) == empty_plan
  expect village.assign(on_day(3, :morning), crew).left_over
    == [LeftOver { household: HouseholdNumber(101), purpose: :return_visit, obstacle: :no_speaker }]
}

test "a trip is kept in a save" {
  var village = village_of_101()
  _ = report_on(edit village, 101, on_day(1, :morning), travelling_until(4))
  expect Village.load(village.save()).status(HouseholdNumber(101)) == :travelling(date_of(4))
}
