// A report that was entered by mistake can be taken back.
import /revisit { Village }
import /rules/progress { Outstanding, Progress }
import /rules/report { HouseholdNumber, InterviewerId, Outcome, Report }
import /rules/slot { Slot }
import /rules/team { Interviewer }
import ./helpers {
  after_three_misses, all_chances, away, date_of, empty_plan, interviewer, on_day, travelling_until,
  village_of_101, visited, visits_in,
}

const home = HouseholdNumber(101)
const reserve = HouseholdNumber(201)
const morning = on_day(1, :morning)
const midday = on_day(1, :midday)
const afternoon = on_day(1, :afternoon)
const crew: List<Interviewer> = [interviewer(1, ["lug", "teo"], 9)]

// Records a report about household 101 as it's made, and returns it.
fn enter(edit village: Village, slot: Slot, outcome: Outcome) -> Report {
  report = visited(101, slot, outcome)
  _ = village.record(report, slot)
  report
}

fn with_101_unreachable() -> Village {
  var village = after_three_misses()
  _ = enter(edit village, on_day(2, :evening), away)
  village
}

fn waiting_after(attempts: Size) -> Outstanding {
  Outstanding { household: home, status: :waiting, languages: [], attempts }
}

test "one withdrawal removes an interview that was sent twice, and lasts through a save" {
  var village = village_of_101()
  expect visits_in(village.assign(morning, crew)) == [(101, :first_visit)]
  interview = enter(edit village, morning, :interviewed)
  _ = village.record(interview, morning)
  expect village.progress().verdict == :leave

  expect village.withdraw(interview) == :waiting
  expect village.progress() is Progress { verdict: :stay, open: 1, interviewed: 0, .. }
  expect village.outstanding() == [waiting_after(0)]

  village = Village.load(village.save())
  plan = village.assign(midday, crew)
  expect visits_in(plan) == [(101, :first_visit)] and plan.released == []
}

test "a batch that was released by mistake stays released" {
  var village = village_of_101()
  mistake = enter(edit village, morning, :ineligible)
  plan = village.assign(midday, crew)
  expect plan.released == [reserve] and visits_in(plan) == [(201, :first_visit)]

  expect village.withdraw(mistake) == :waiting
  expect village.progress().released_batches == 1
  expect village.status(reserve) == :assigned(plan.visits[0])

  _ = village.record(visited(201, midday, :interviewed), midday)
  expect village.progress().verdict == :stay
  expect village.outstanding() == [waiting_after(0)]
}

test "a withdrawn miss is no attempt and teaches nothing, until it's sent again" {
  var village = with_101_unreachable()
  expect village.status(home) == :unreachable
  mistake = visited(101, midday, away)
  expect village.withdraw(mistake) == :waiting
  expect village.outstanding() == [waiting_after(3)]

  var unmistaken = village_of_101()
  for slot in [morning, afternoon, on_day(2, :evening)] { _ = enter(edit unmistaken, slot, away) }
  expect all_chances(village) == all_chances(unmistaken)

  expect village.record(mistake, on_day(2, :evening)) == :unreachable
}

test "without its appointment, a household's earlier misses count again" {
  var village = with_101_unreachable()
  agreed = on_day(4, :evening)
  mistake = enter(edit village, on_day(3, :morning), :appointment(agreed))
  expect village.outstanding() == [Outstanding { ..waiting_after(0), status: :booked(agreed) }]

  expect village.withdraw(mistake) == :unreachable
  expect village.outstanding() == []
  plan = village.assign(agreed, crew)
  expect plan.released == [reserve] and visits_in(plan) == [(201, :first_visit)]
}

test "without its latest trip, a household is due back from the one before" {
  var village = village_of_101()
  _ = enter(edit village, morning, travelling_until(4))
  mistake = enter(edit village, midday, travelling_until(30))
  expect village.status(home) == :deferred(date_of(30))

  expect village.withdraw(mistake) == :travelling(date_of(4))
  expect village.assign(on_day(3, :morning), crew) == empty_plan
  expect visits_in(village.assign(on_day(4, :morning), crew)) == [(101, :return_visit)]
}

test "a visit that's out stays out, even if its reason is withdrawn" {
  var village = village_of_101()
  mistake = enter(edit village, morning, :needs_language("teo"))
  plan = village.assign(midday, crew)
  expect visits_in(plan) == [(101, :language_callback)]

  expect village.withdraw(mistake) == :assigned(plan.visits[0])
  expect village.hand_back(plan.visits[0])
  expect village.outstanding() == [waiting_after(0)]
  expect visits_in(village.assign(afternoon, crew)) == [(101, :first_visit)]
}

test "a report is withdrawn only as it was recorded, and only once" {
  var village = village_of_101()
  _ = enter(edit village, morning, :unable)
  interview = enter(edit village, midday, :interviewed)
  saved = village.save()

  expect village.withdraw(Report {
    ..interview,
    household: HouseholdNumber(999),
  }) fails :not_in_sample

  for other in [
    Report { ..interview, household: reserve },
    Report { ..interview, interviewer: InterviewerId(2) },
    Report { ..interview, slot: afternoon },
    Report { ..interview, outcome: :unable },
    Report { ..interview, outcome: :declined },
  ] {
    expect village.withdraw(other) fails :no_such_report
  }

  expect village.save() == saved
  expect village.withdraw(interview) == :unable
  expect village.withdraw(interview) fails :no_such_report
  expect village.status(home) == :unable
}

test "a household's only refusal stands, however often it was sent" {
  var village = village_of_101()
  refusal = visited(each(101, 201), morning, :declined)
  for _ in 0..each(1, 2) { _ = village.record(refusal, morning) }
  saved = village.save()
  expect village.withdraw(refusal) fails :only_refusal
  expect village.save() == saved
}

test "of two refusals, either can be withdrawn, but not both" {
  var village = village_of_101()
  household = each(101, 201)
  refusals = [morning, midday].map(slot => visited(household, slot, :declined))
  for refusal in refusals { _ = village.record(refusal, midday) }

  first = each(0, 1)
  expect village.withdraw(refusals[first]) == :declined
  expect village.withdraw(refusals[1 - first]) fails :only_refusal
}

test "a household that declined after its interview isn't reopened in two steps" {
  var village = village_of_101()
  interview = enter(edit village, morning, :interviewed)
  refusal = enter(edit village, midday, :declined)
  expect village.withdraw(refusal) fails :only_refusal
  expect village.withdraw(interview) == :declined
  expect visits_in(village.assign(afternoon, crew)) == [(201, :first_visit)]
}

test "the reports that remain keep their order, and one that's sent again comes last" {
  var village = village_of_101()
  trips = [3, 4, 5].map(day => visited(101, morning, travelling_until(day)))
  for trip in trips { _ = village.record(trip, morning) }
  expect village.withdraw(trips[0]) == :travelling(date_of(5))
  expect village.record(trips[0], morning) == :travelling(date_of(3))
}

test "an old report can be withdrawn, and is then too old to be sent again" {
  var village = village_of_101()
  miss = enter(edit village, morning, away)
  later = on_day(60, :morning)
  _ = enter(edit village, later, away)
  expect village.withdraw(miss) == :waiting
  expect village.record(miss, later) fails :visit_too_old
}

test "a withdrawn miss no longer starts the wait" {
  var village = village_of_101()
  miss = enter(edit village, morning, away)
  agreed = on_day(9, :evening)
  _ = enter(edit village, on_day(9, :morning), :appointment(agreed))
  expect village.status(home) == :deferred(date_of(9))
  expect village.withdraw(miss) == :booked(agreed)
}

// In both, household 3 made an appointment on the first morning.
const without_checksum: Str = embed "saves/without_checksum.json"
const with_checksum: Str = embed "saves/with_checksum.json"

test "a report can be withdrawn from an earlier version's save" {
  var village = Village.load(each(without_checksum, with_checksum))
  expect village.withdraw(visited(3, morning, :appointment(on_day(2, :evening)))) == :waiting
  expect Village.load(village.save()).status(HouseholdNumber(3)) == :waiting
}
