import /revisit { Village }
import /rules/progress { Progress }
import /rules/protocol { Protocol }
import /rules/report { HouseholdNumber, InterviewerId, Report }
import /rules/sample { Sample }
import /rules/slot { Slot }
import /rules/team { Interviewer, ListedTwice }
import /rules/visit { LeftOver, Purpose }
import ./helpers { away, drawn, interviewer, on_day, report_on, report_on_all, visited, visits_in }

const start = on_day(1, :morning)
const crew: List<Interviewer> = [interviewer(1, ["lug"], 10)]

fn village_of(numbers: [Int]) -> Village {
  Village(Sample { target: 1, main: drawn(numbers) }, Protocol {})
}

// Returns the visits that the team would be given, and leaves the village as it is.
fn due(take village: Village, slot: Slot) -> List<(Int, Purpose)> {
  visits_in(village.assign(slot, crew))
}

test "first visits are given out in their drawn order, as far as there's room" {
  var village = village_of([7, 3, 5])
  plan = village.assign(start, [interviewer(1, [], 2)])
  expect plan.visits.map(visit => Int(visit.household)) == [7, 3]
  expect plan.left_over
    == [LeftOver { household: HouseholdNumber(5), purpose: :first_visit, obstacle: :no_room }]
}

test "revisits that are equally timely keep their drawn order" {
  var village = village_of([7, 3, 5])
  report_on_all(edit village, [3, 5, 7], start, away)
  expect due(village, on_day(1, :evening)) == [(7, :revisit), (3, :revisit), (5, :revisit)]
}

test "an interviewer can't be listed twice" {
  var village = village_of([1])
  expect village.assign(start, crew + crew) fails ListedTwice { interviewer: InterviewerId(1) }

  apart = crew + [interviewer(2, [], 1), interviewer(1, ["teo"], 1)]
  expect village.assign(start, apart) fails ListedTwice { interviewer: InterviewerId(1) }
}

test "a household isn't given out again while a refusal could be on its way" {
  var village = village_of([1])
  _ = report_on(edit village, 1, start, away)
  sent = on_day(2, :evening)
  visit = village.assign(sent, crew).visits[0]

  // Neither an old report that's sent again nor somebody else's says how this visit went.
  _ = report_on(edit village, 1, start, away)
  _ = village.record(Report { ..visited(1, sent, away), interviewer: InterviewerId(2) }, sent)
  expect village.status(HouseholdNumber(1)) == :assigned(visit)
  expect due(village, on_day(9, :midday)) == []

  _ = report_on(edit village, 1, sent, :declined)
  expect not village.hand_back(visit)
  expect due(village, on_day(9, :midday)) == []
}

test "a visit that's handed back is given out again, and wasn't an attempt" {
  var village = village_of([1])
  visit = village.assign(start, crew).visits[0]
  expect village.hand_back(visit)
  expect due(village, start) == [(1, :first_visit)]

  _ = village.assign(on_day(1, :midday), crew)
  expect not village.hand_back(visit)
}

test "a household is left alone until its appointment, which then comes first" {
  var village = village_of([1, 2])
  agreed = on_day(3, :evening)
  _ = report_on(edit village, 2, start, :appointment(agreed))
  expect due(village, on_day(3, :afternoon)) == [(1, :first_visit)]
  expect due(village, agreed) == [(2, :appointment), (1, :first_visit)]
}

test "an appointment outside the team's working times is kept" {
  protocol = Protocol { working_times: [:morning, :midday, :afternoon] }
  var village = Village(Sample { target: 1, main: drawn([1]) }, protocol)
  agreed = on_day(1, :evening)
  _ = report_on(edit village, 1, start, :appointment(agreed))
  expect due(village, agreed) == [(1, :appointment)]
}

test "visits go out by urgency, whatever the drawn order, and the least urgent are left over" {
  var village = village_of([1, 2, 3, 4, 5])
  now = on_day(2, :evening)
  _ = report_on(edit village, 2, start, away)
  _ = report_on(edit village, 3, start, :needs_language("lug"))
  _ = report_on(edit village, 4, start, :appointment(on_day(1, :evening)))
  _ = report_on(edit village, 5, start, :appointment(now))
  order: List<(Int, Purpose)> = [
    (5, :appointment),
    (4, :overdue_appointment),
    (3, :language_callback),
    (2, :revisit),
    (1, :first_visit),
  ]

  room = each(0..=5)
  plan = village.assign(now, [interviewer(1, ["lug"], room)])
  expect visits_in(plan) == order[..room]
  expect plan.left_over.map(left => (Int(left.household), left.purpose)) == order[room..]
}

test "an overdue appointment waits for its time of day, but only for two days" {
  var village = village_of([1])
  _ = report_on(edit village, 1, start, :appointment(on_day(1, :evening)))
  expect due(village, on_day(each(2, 3), :morning)) == []
  expect due(village, each(on_day(2, :evening), on_day(4, :morning))) == [(1, :overdue_appointment)]
}

test "an appointment's two days are counted by the date" {
  var village = village_of([1])
  _ = report_on(edit village, 1, start, :appointment(on_day(1, :midday)))
  expect due(village, on_day(3, :evening)) == []
}

test "each household that's left over says whether it lacked a speaker or room" {
  var village = village_of([1, 2])
  _ = report_on(edit village, 1, start, :needs_language("xog"))
  _ = report_on(edit village, 2, start, :needs_language("teo"))
  plan = village.assign(on_day(1, :midday), crew + [interviewer(2, ["teo"], 0)])
  expect plan.left_over.map(left => left.obstacle) == [:no_speaker, :no_room]
}

test "a household that needs another language waits for somebody who speaks it" {
  var village = village_of([1])
  _ = report_on(edit village, 1, start, :needs_language("teo"))
  later = on_day(1, :midday)
  expect village.assign(later, crew).left_over[0].obstacle == :no_speaker

  visit = village.assign(later, crew + [interviewer(2, ["teo"], 1)]).visits[0]
  expect (visit.interviewer, visit.purpose) == (InterviewerId(2), :language_callback)
}

test "a household isn't given out for a slot that it was already tried in, or an earlier one" {
  var village = village_of([1])
  _ = report_on(edit village, 1, on_day(1, :midday), away)
  expect due(village, each(start, on_day(1, :midday))) == []
}

test "released reserves are given out at once, apart from one that has declined" {
  sample = Sample { target: 1, main: drawn([1]), reserves: [drawn([2, 3]), drawn([4])] }
  var village = Village(sample, Protocol {})
  _ = report_on(edit village, 1, start, :ineligible)
  _ = report_on(edit village, 2, start, :declined)
  plan = village.assign(on_day(1, :midday), crew)
  expect plan.released == [HouseholdNumber(2), HouseholdNumber(3)]
  expect plan.visits.map(visit => Int(visit.household)) == [3]
}

test "a batch that has all declined in reserve is released with the next, and only then counted" {
  sample = Sample { target: 1, main: drawn([101]), reserves: [drawn([201]), drawn([301])] }
  var village = Village(sample, Protocol {})
  expect report_on(edit village, 201, start, :declined) == :declined
  expect village.progress().declined == 0
  _ = report_on(edit village, 101, start, :ineligible)

  plan = village.assign(on_day(1, :midday), [interviewer(1, ["lug"], 4)])
  expect plan.released == [HouseholdNumber(201), HouseholdNumber(301)]
  expect visits_in(plan) == [(301, :first_visit)] and plan.left_over == []
  expect village.progress() is Progress { released_batches: 2, declined: 1, .. }
}
