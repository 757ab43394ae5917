// A household isn't revisited before the time that its neighbors gave last, and isn't given up on
// until it has been tried then.
import time
import /revisit { Village }
import /rules/protocol { Protocol }
import /rules/report { HouseholdNumber, Outcome }
import /rules/slot { Slot, TimeOfDay }
import /rules/team { Interviewer }
import /rules/visit { LeftOver, Plan }
import ./helpers {
  away, empty_plan, households_due, interviewer, on_day, out_at, report_on, report_on_all, send_out,
  statuses_and_attempts, village_of_101, village_of_size, visited,
}

const home = HouseholdNumber(101)
const start = on_day(1, :morning)
const crew: List<Interviewer> = [interviewer(1, ["lug"], 4)]

test "a household isn't visited before the neighbors expect it back" {
  var village = village_of_size(1)
  _ = report_on(edit village, 1, start, out_at(:market, :afternoon))
  expect households_due(village, on_day(1, :midday)) == []
  expect households_due(village, on_day(1, :afternoon)) == [1]
}

test "back in the morning, said in the afternoon, means tomorrow" {
  var village = village_of_size(1)
  _ = report_on(edit village, 1, on_day(1, :afternoon), out_at(:unknown, :morning))
  expect households_due(village, on_day(1, :evening)) == []
  expect households_due(village, on_day(2, :morning)) == [1]
}

test "back in the morning, said in the morning, means today" {
  var village = village_of_size(1)
  _ = report_on(edit village, 1, start, out_at(:unknown, :morning))
  expect households_due(village, on_day(1, :evening)) == [1]
}

test "the time that neighbors gave last stands, even if its report came first" {
  var village = village_of_size(1, Protocol { attempts: 6 })
  told: List<(Slot, Outcome)> = [
    (start, out_at(:fields, :midday)),
    (on_day(2, :morning), out_at(:fields, :evening)),
  ]
  for (slot, outcome) in each(told, told.reversed()) {
    _ = report_on(edit village, 1, slot, outcome)
  }

  expect households_due(village, on_day(2, each(:midday, :afternoon))) == []
  expect households_due(village, on_day(2, :evening)) == [1]
}

test "neighbors can bring the time forward" {
  var village = village_of_size(1)
  _ = report_on(edit village, 1, start, out_at(:fields, :evening))
  _ = report_on(edit village, 1, on_day(1, :midday), out_at(:fields, :afternoon))
  expect households_due(village, on_day(1, :afternoon)) == [1]
}

test "a household isn't closed until it has been tried at the time that its neighbors give" {
  // The village's other farmers are home in the afternoon, and not at midday.
  var village = village_of_size(6)
  report_on_all(edit village, [2, 3, 4, 5, 6], start, out_at(:fields, :afternoon))
  report_on_all(edit village, [2, 3, 4, 5, 6], on_day(1, :afternoon), :interviewed)
  for slot in [start, on_day(1, :evening), on_day(2, :evening)] {
    _ = report_on(edit village, 1, slot, out_at(:fields, :midday))
  }

  expect TimeOfDay.all.filter(time => households_due(village, on_day(3, time)) == [1]) == [:midday]
}

test "the last attempt doesn't wait for a neighbors' time that the team doesn't work, or has tried" {
  times: List<TimeOfDay> = [:morning, :midday, :afternoon]
  var village = village_of_size(1, Protocol { attempts: 3, times_of_day: 2, working_times: times })
  _ = report_on(edit village, 1, start, out_at(:fields, each(:evening, :midday)))
  _ = report_on(edit village, 1, on_day(1, :midday), away)
  expect times.filter(time => households_due(village, on_day(30, time)) == [1]) == [:afternoon]
}

// Household 101 has had its required attempts, none of them at midday. At the last, neighbors said
// when it's back.
fn after_four_misses(back: TimeOfDay) -> Village {
  var village = village_of_101()
  for at in [TimeOfDay.morning, :afternoon, :evening] {
    _ = report_on(edit village, 101, on_day(1, at), away)
  }

  _ = report_on(edit village, 101, on_day(2, :evening), out_at(:unknown, back))
  village
}

test "a time that neighbors give at the last attempt is tried before the household is replaced" {
  var village = after_four_misses(:midday)
  expect village.status(home) == :waiting
  expect village.outstanding().map(one => (one.household, one.attempts)) == [(home, 4)]
  expect village.assign(on_day(3, :morning), crew) == empty_plan
  expect send_out(edit village, on_day(3, :midday), crew) == [(101, :revisit)]
  expect report_on(edit village, 101, on_day(3, :midday), out_at(:unknown, :morning))
    == :unreachable
  expect village.assign(on_day(3, :afternoon), crew).released == [HouseholdNumber(201)]
}

test "each untried time that neighbors go on to give earns one more revisit" {
  var village = village_of_101(Protocol { attempts: 2, times_of_day: 2, days: 1 })
  _ = report_on(edit village, 101, start, away)
  _ = report_on(edit village, 101, on_day(1, :midday), out_at(:unknown, :afternoon))
  expect statuses_and_attempts(village) == [(:waiting, 2)]

  afternoon = on_day(1, :afternoon)
  expect send_out(edit village, afternoon, crew) == [(101, :revisit)]
  _ = report_on(edit village, 101, afternoon, out_at(:unknown, :evening))
  expect statuses_and_attempts(village) == [(:waiting, 3)]

  evening = on_day(1, :evening)
  expect send_out(edit village, evening, crew) == [(101, :revisit)]
  expect report_on(edit village, 101, evening, out_at(:unknown, :morning)) == :unreachable
}

test "an extra revisit that there's no room for waits for the neighbors' time the next day" {
  var village = after_four_misses(:midday)
  expect village.assign(on_day(3, :midday), [interviewer(1, ["lug"], 0)]) == Plan {
    ..empty_plan,
    left_over: [LeftOver { household: home, purpose: :revisit, obstacle: :no_room }],
  }

  expect village.assign(on_day(3, :afternoon), crew) == empty_plan
  expect send_out(edit village, on_day(4, :midday), crew) == [(101, :revisit)]
}

test "if the miss at the neighbors' time is withdrawn, it's owed again, and the reserve stays" {
  var village = after_four_misses(:midday)
  fifth = visited(101, on_day(3, :midday), away)
  expect village.record(fifth, fifth.slot) == :unreachable
  expect village.assign(on_day(3, :afternoon), []).released == [HouseholdNumber(201)]

  expect village.withdraw(fifth) == :waiting
  expect statuses_and_attempts(village) == [(:waiting, 4), (:waiting, 0)]
  expect village.progress().released_batches == 1
  expect send_out(edit village, on_day(3, :evening), crew) == [(201, :first_visit)]
  expect send_out(edit village, on_day(4, :midday), crew) == [(101, :revisit)]
}

test "a time that has been tried doesn't keep a household open" {
  expect after_four_misses(each(:morning, :afternoon, :evening)).status(home) == :unreachable
}

// `after_four_misses(:midday)`, as it was saved by a build that took it for unreachable. Don't
// write this file again.
const closed_with_a_time_untried: Str = embed "saves/closed_with_a_time_untried.json"

test "loading an earlier save reopens a household, for as long as the team works at that time" {
  var village = Village.load(closed_with_a_time_untried)
  expect village.status(home) == :waiting
  village.set_working_times([:morning, :afternoon, :evening])
  expect village.status(home) == :unreachable
  village.set_working_times(TimeOfDay.all)
  expect village.status(home) == :waiting

  for slot in [on_day(3, :afternoon), on_day(3, :evening), on_day(9, :morning)] {
    expect village.assign(slot, crew) == empty_plan
  }

  expect send_out(edit village, on_day(9, :midday), crew) == [(101, :revisit)]
}

test "the neighbors' time isn't tried sooner than they said" {
  var village = after_four_misses(:midday)
  expect village.assign(on_day(2, :midday), crew) == empty_plan
}

test "only the time that neighbors gave last keeps a household open" {
  var village = after_four_misses(:midday)
  expect report_on(edit village, 101, on_day(2, :morning), out_at(:unknown, :evening)) == :waiting
  expect report_on(edit village, 101, on_day(2, :evening), out_at(:unknown, :morning))
    == :unreachable
}

test "a miss at the neighbors' time from before the household answered doesn't count as trying it" {
  var village = after_four_misses(:midday)
  now = on_day(2, :evening)
  expect village.record(visited(101, on_day(0, :midday), away), now) == :unreachable
  expect village.record(visited(101, on_day(0, :evening), :needs_language("lug")), now) == :waiting
}

test "the neighbors' time holds even on the last day of the calendar" {
  var village = village_of_101(Protocol { attempts: 2, times_of_day: 2, days: 1 })
  date = time.Date { year: 9999, month: 12, day: 31 }
  expect date.plus_days(1) is none
  expect report_on(edit village, 101, Slot { date, time: :midday }, out_at(:unknown, :evening))
    == :waiting
  expect report_on(edit village, 101, Slot { date, time: :evening }, out_at(:unknown, :morning))
    == :waiting
}
