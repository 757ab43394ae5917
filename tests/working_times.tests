// A team works at some times of day, and may change which.
import /revisit { TooFewTimes, Village }
import /rules/protocol { Protocol }
import /rules/report { HouseholdNumber }
import /rules/sample { Sample }
import /rules/slot { TimeOfDay }
import /rules/team { Interviewer }
import /rules/visit { Plan }
import ./helpers {
  after_three_misses, away, drawn, interviewer, on_day, send_out, village_of_101, visited,
}

const crew: List<Interviewer> = [interviewer(1, [], 9)]
const daytime: List<TimeOfDay> = [:morning, :midday, :afternoon]

test "a team that gives up evening work can still finish the village" {
  var village = after_three_misses()
  village.set_working_times(daytime)
  for day in 2..=30 {
    for time in daytime {
      now = on_day(day, time)
      for visit in village.assign(now, crew).visits {
        _ = village.record(visited(Int(visit.household), now, away), now)
      }
    }
  }

  expect village.progress().verdict == :leave_short(1)
}

test "working times that cover too few times of day are refused, and change nothing" {
  var village = after_three_misses()
  saved = village.save()
  too_few: List<List<TimeOfDay>> = [[:morning, :midday, :midday], []]
  expect village.set_working_times(each(too_few)) fails TooFewTimes { required: 3 }
  expect village.save() == saved
}

test "the last attempt is timed by the new working times, which are saved" {
  var village = after_three_misses()
  for time in daytime { expect send_out(edit village, on_day(2, time), crew) == [] }

  village.set_working_times(daytime)
  village = Village.load(village.save())
  expect send_out(edit village, on_day(3, :morning), crew) == []
  expect send_out(edit village, on_day(3, :midday), crew) == []
  expect send_out(edit village, on_day(3, :afternoon), crew) == [(101, :revisit)]
}

test "an attempt, an appointment and an open visit stand when their time of day is dropped" {
  var village = Village(Sample { target: 1, main: drawn([1, 2, 3]) }, Protocol {})
  (now, agreed) = (on_day(1, :evening), on_day(2, :evening))
  for time in [TimeOfDay.morning, :midday, :evening] {
    _ = village.record(visited(1, on_day(1, time), away), now)
  }

  _ = village.record(visited(2, now, :appointment(agreed)), now)
  visit = village.assign(now, crew).visits[0]

  village.set_working_times(daytime)
  expect village.status(HouseholdNumber(3)) == :assigned(visit)
  expect village.record(visited(1, on_day(2, :morning), away), agreed) == :unreachable
  expect send_out(edit village, agreed, crew) == [(2, :appointment)]
}

test "an evening appointment doesn't send a daytime team anywhere else" {
  sample = Sample { target: 3, main: drawn([101, 102, 103]), reserves: [drawn([201])] }
  var village = Village(sample, Protocol { working_times: daytime })
  (february_25, morning) = (on_day(-3, :morning), on_day(1, :morning))
  _ = village.record(visited(103, february_25, :appointment(on_day(-2, :morning))), february_25)
  _ = village.record(visited(101, morning, :appointment(on_day(1, :evening))), morning)

  expect send_out(edit village, on_day(1, :evening), crew) == [(101, :appointment)]
  some(:assigned(sent)) = village.status(HouseholdNumber(101)) else panic("101 was given out")
  expect village.hand_back(sent)

  evening = on_day(2, :evening)
  expect send_out(edit village, evening, crew) == [(101, :overdue_appointment)]
  _ = village.record(visited(101, evening, :interviewed), evening)
  expect send_out(edit village, on_day(3, :morning), crew)
    == [(103, :overdue_appointment), (102, :first_visit)]
}

test "reserves are released outside the working times, and wait for them" {
  var village = village_of_101()
  village.set_working_times(daytime)
  evening = on_day(1, :evening)
  _ = village.record(visited(101, evening, :ineligible), evening)
  expect village.assign(evening, crew)
    == Plan { released: [HouseholdNumber(201)], visits: [], left_over: [] }
  expect send_out(edit village, on_day(2, :morning), crew) == [(201, :first_visit)]
}
