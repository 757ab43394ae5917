import /revisit { Village }
import /rules/household { Status }
import /rules/protocol { Protocol }
import /rules/report { HouseholdNumber, InterviewerId, Outcome, Report }
import /rules/sample { DrawnHousehold, Sample }
import ./helpers {
  away, date_of, drawn, interviewer, on_day, required_misses, travelling_until, village_of_101,
  visited,
}

const now = on_day(2, :evening)

test "the open and deferred households are listed in drawn order, and no others" {
  sample = Sample {
    target: 1,
    main: drawn([10, 9, 8, 7, 6, 5, 4, 3, 2, 1]),
    reserves: [drawn([11])],
  }

  var village = Village(sample, Protocol {})
  visit = village.assign(now, [interviewer(1, [], 1)]).visits[0]
  agreed = on_day(3, :midday)
  outcomes: List<Outcome> = [
    :interviewed,
    :declined,
    :ineligible,
    :unable,
    :appointment(agreed),
    travelling_until(30),
    travelling_until(4),
  ]
  for at, outcome in outcomes { _ = village.record(visited(at + 1, now, outcome), now) }
  for miss in required_misses(8) { _ = village.record(miss, now) }

  expected: List<(Int, Status)> = [
    (10, :assigned(visit)),
    (9, :waiting),
    (7, :travelling(date_of(4))),
    (6, :deferred(date_of(30))),
    (5, :booked(agreed)),
  ]
  expect village.outstanding().map(one => (Int(one.household), one.status)) == expected
}

test "a reserve is outstanding only once it's released" {
  var village = village_of_101()
  _ = village.record(visited(101, now, :declined), now)
  expect village.outstanding() == []
  _ = village.assign(now, [])
  expect village.outstanding().map(one => Int(one.household)) == [201]
}

test "a household has the sample's languages until another is heard at the door" {
  listed = DrawnHousehold { number: HouseholdNumber(1), languages: ["lug", "xog"] }
  var village = Village(Sample { target: 1, main: [listed] }, Protocol {})
  expect village.outstanding()[0].languages == ["lug", "xog"]
  _ = village.record(visited(1, now, :needs_language("teo")), now)
  expect village.outstanding()[0].languages == ["teo"]
}

test "each slot with a miss is one attempt, even beyond those that the protocol requires" {
  var village = village_of_101()
  for day in 1..=6 {
    miss = visited(101, on_day(day, :morning), away)
    _ = village.record(miss, miss.slot)
    _ = village.record(Report { ..miss, interviewer: InterviewerId(2) }, miss.slot)
    expect village.outstanding()[0].attempts == day
  }
}
