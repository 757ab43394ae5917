// News that arrives while a visit is out can make it wrong, and the field program has to be told.
import /revisit { Village }
import /rules/progress { Progress }
import /rules/protocol { Protocol }
import /rules/report { HouseholdNumber, InterviewerId, Outcome, Report }
import /rules/sample { DrawnHousehold, Sample }
import /rules/team { Interviewer, ListedTwice }
import /rules/visit { StopReason, Visit, VisitToStop }
import ./helpers {
  away, date_of, drawn, empty_plan, interviewer, on_day, report_on, send_out, statuses_and_attempts,
  travelling_until, village_of_101, visited,
}

const crew: List<Interviewer> = [interviewer(1, ["lug"], 4)]
const morning = on_day(1, :morning)
const midday = on_day(1, :midday)

// A report from interviewer 2's morning arrives at midday.
fn hear_from_colleague(edit village: Village, household: Int, outcome: Outcome) {
  report = Report { ..visited(household, morning, outcome), interviewer: InterviewerId(2) }
  _ = village.record(report, midday)
}

fn reasons(village: Village, team: [Interviewer] = crew) -> List<(Int, StopReason)> {
  village.visits_to_stop(team).map(one => (Int(one.visit.household), one.reason))
}

// Interviewer 1 is out on all four of its visits at midday.
fn after_the_mornings_news() -> (Village, List<Visit>) {
  var village = Village(
    Sample { target: 4, main: drawn([101, 102, 103, 104]), reserves: [drawn([201])] },
    Protocol {},
  )
  visits = village.assign(midday, crew).visits
  expect visits.size == 4 and village.visits_to_stop(crew) == []

  hear_from_colleague(edit village, 103, :needs_language("teo"))
  hear_from_colleague(edit village, 102, travelling_until(5))
  hear_from_colleague(edit village, 101, :appointment(on_day(3, :evening)))
  hear_from_colleague(edit village, 104, :appointment(midday))
  (village, visits)
}

test "visits that go against an appointment, a trip or a language are listed, and stay open" {
  (village, visits) = after_the_mornings_news()
  saved = village.save()
  expect village.visits_to_stop(crew) == [
    VisitToStop { visit: visits[0], reason: :before_appointment },
    VisitToStop { visit: visits[1], reason: :before_return },
    VisitToStop { visit: visits[2], reason: :no_shared_language },
  ]
  expect village.save() == saved
  for visit in visits { expect village.status(visit.household) == :assigned(visit) }
}

test "a language stops a visit only if its interviewer is in the team, and doesn't speak it" {
  (village, _) = after_the_mornings_news()
  teams: List<List<Interviewer>> = [
    [],
    [interviewer(2, ["lug"], 4)],
    [interviewer(1, ["lug", "teo"], 0)],
  ]
  expect reasons(village, each(teams)) == [(101, :before_appointment), (102, :before_return)]
}

test "a team that lists somebody twice is refused" {
  (village, _) = after_the_mornings_news()
  expect village.visits_to_stop(crew + crew) fails ListedTwice { interviewer: InterviewerId(1) }
}

test "a listed visit is handed back just as it was listed" {
  var (village, _) = after_the_mornings_news()
  some(first) = village.visits_to_stop(crew).first() else panic("no visit is listed")
  expect village.hand_back(first.visit)
  expect village.status(HouseholdNumber(101)) == :booked(on_day(3, :evening))
  expect reasons(village) == [(102, :before_return), (103, :no_shared_language)]
}

test "a household isn't deferred or replaced until the visit that's listed is handed back" {
  var village = village_of_101()
  visit = village.assign(midday, crew).visits[0]
  expect visit.purpose == :first_visit
  hear_from_colleague(edit village, 101, travelling_until(30))
  expect village.status(visit.household) == :assigned(visit)
  expect reasons(village) == [(101, :before_return)]
  expect village.progress() is Progress { open: 1, deferred: 0, .. }

  afternoon = on_day(1, :afternoon)
  expect village.assign(afternoon, crew) == empty_plan
  expect village.hand_back(visit)
  expect village.status(visit.household) == :deferred(date_of(30))
  expect village.assign(afternoon, crew).released == [HouseholdNumber(201)]
}

test "a listed visit that's made all the same ends with its report, and the appointment stands" {
  var village = village_of_101()
  visit = village.assign(midday, crew).visits[0]
  agreed = on_day(3, :evening)
  hear_from_colleague(edit village, 101, :appointment(agreed))
  expect visit.purpose == :first_visit and reasons(village) == [(101, :before_appointment)]

  _ = report_on(edit village, 101, midday, away)
  expect statuses_and_attempts(village) == [(:booked(agreed), 1)]
  expect reasons(village) == []
  expect not village.hand_back(visit)
  expect village.assign(on_day(3, :afternoon), crew) == empty_plan
  expect send_out(edit village, agreed, crew) == [(101, :appointment)]
}

test "withdrawing the trip that led to a return visit stops it for the trip before" {
  var village = village_of_101()
  correction = visited(101, midday, travelling_until(2))
  _ = village.record(visited(101, morning, travelling_until(5)), morning)
  _ = village.record(correction, midday)
  visit = village.assign(on_day(2, :morning), crew).visits[0]
  expect visit.purpose == :return_visit and village.visits_to_stop(crew) == []

  expect village.withdraw(correction) == :assigned(visit)
  expect each(village, Village.load(village.save())).visits_to_stop(crew)
    == [VisitToStop { visit, reason: :before_return }]
}

test "withdrawing a language barrier stops a callback by somebody who lacks the listed language" {
  main = [DrawnHousehold { number: HouseholdNumber(101), languages: ["teo", "xog"] }]
  var village = Village(Sample { target: 1, main }, Protocol {})
  barrier = visited(101, morning, :needs_language("lug"))
  _ = village.record(barrier, morning)
  expect village.assign(midday, crew).visits.size == 1 and reasons(village) == []
  _ = village.withdraw(barrier)
  expect reasons(village) == [(101, :no_shared_language)]
}

test "the first reason that applies is given, even if the trip governs" {
  var village = village_of_101()
  booking = visited(101, on_day(0, :evening), :appointment(on_day(3, :evening)))
  _ = village.assign(midday, crew)
  hear_from_colleague(edit village, 101, :needs_language("teo"))
  hear_from_colleague(edit village, 101, travelling_until(each(2, 3, 5)))
  expect reasons(village) == [(101, :before_return)]
  _ = village.record(booking, midday)
  expect reasons(village) == [(101, :before_appointment)]
}

test "a miss, an overdue appointment or a trip that ends that day doesn't stop a visit" {
  var village = village_of_101()
  now = on_day(2, :morning)
  expect village.assign(now, crew).visits.size == 1
  hear_from_colleague(edit village, 101, each(away, :appointment(midday), travelling_until(2)))
  expect reasons(village) == []
}
