// A revisit waits for a promising time of day, and the last required one waits for the best.
import /rules/protocol { Protocol }
import /rules/slot { TimeOfDay }
import ./helpers { away, households_due, on_day, out_at, report_on, village_of_size }

const start = on_day(1, :morning)

test "a revisit takes a time that's at least 60% as promising as its best" {
  var village = village_of_size(2)
  _ = report_on(edit village, 1, on_day(2, :morning), away)
  _ = report_on(edit village, 2, on_day(1, :afternoon), away)

  // The afternoon's 1/3 is 56% of the evening's 0.6.
  expect not households_due(village, on_day(2, :afternoon)).has(1)

  // The morning's 0.4 is 67% of it.
  var other = village_of_size(1)
  _ = report_on(edit other, 1, on_day(1, :midday), away)
  expect households_due(other, on_day(2, :morning)) == [1]
}

test "a revisit takes a poor time once it has waited two days for a good one" {
  var village = village_of_size(1)
  _ = report_on(edit village, 1, start, out_at(:fields, :evening))
  expect households_due(village, on_day(3, :midday)) == []
  expect households_due(village, on_day(4, :midday)) == [1]
}

test "the two days of waiting for a good time start again after each miss" {
  var village = village_of_size(1)
  _ = report_on(edit village, 1, start, away)
  _ = report_on(edit village, 1, on_day(4, :morning), out_at(:fields, :evening))
  expect households_due(village, on_day(6, :midday)) == []
  expect households_due(village, on_day(7, :midday)) == [1]
}

test "a revisit isn't spent on a time of day that can't help to close the household" {
  var village = village_of_size(1, Protocol { attempts: 4, times_of_day: 4 })
  _ = report_on(edit village, 1, start, away)
  expect TimeOfDay.all.filter(time => households_due(village, on_day(30, time)) == [1])
    == [:midday, :afternoon, :evening]
}

test "the household whose best time it is goes first" {
  var village = village_of_size(3)
  _ = report_on(edit village, 2, start, out_at(:fields))
  _ = report_on(edit village, 3, start, out_at(:market, :midday))
  expect households_due(village, on_day(1, :midday)) == [3, 2, 1]
}

test "the last attempt waits for the best time that the team works" {
  works_evenings = each(true, false)
  times = TimeOfDay.all.filter(time => works_evenings or time != :evening)
  var village = village_of_size(1, Protocol { attempts: 3, times_of_day: 2, working_times: times })
  _ = report_on(edit village, 1, start, away)
  _ = report_on(edit village, 1, on_day(1, :midday), away)
  visited_at = times.filter(time => households_due(village, on_day(30, time)) == [1])
  expect visited_at == [if works_evenings { TimeOfDay.evening } else { :afternoon }]
}

test "the last attempt doesn't settle for a time that's nearly the best" {
  times: List<TimeOfDay> = [:morning, :midday, :afternoon]
  var village = village_of_size(1, Protocol { attempts: 2, times_of_day: 2, working_times: times })
  _ = report_on(edit village, 1, start, away)
  expect times.filter(time => households_due(village, on_day(30, time)) == [1]) == [:afternoon]
}
