import /revisit { Village }
import /rules/protocol { Protocol }
import /rules/report { Outcome, Whereabouts }
import /rules/slot { Slot, TimeOfDay }
import ./helpers {
  away, chances, households_due, on_day, out_at, report_on, report_on_all, village_of_size, visited,
}

const start = on_day(1, :morning)

test "a household isn't visited before the neighbors expect it back" {
  var village = village_of_size(1)
  _ = report_on(edit village, 1, start, out_at(:market, :afternoon))
  expect households_due(village, on_day(1, :midday)) == []
  expect households_due(village, on_day(1, :afternoon)) == [1]
}

test "back in the morning, said in the afternoon, means tomorrow" {
  var village = village_of_size(1)
  _ = report_on(edit village, 1, on_day(1, :afternoon), out_at(:unknown, :morning))
  expect households_due(village, on_day(1, :evening)) == []
  expect households_due(village, on_day(2, :morning)) == [1]
}

test "the time that neighbors gave last stands, even if its report came first" {
  var village = village_of_size(1, Protocol { attempts: 6 })
  told: List<(Slot, Outcome)> = [
    (start, out_at(:fields, :midday)),
    (on_day(2, :morning), out_at(:fields, :evening)),
  ]
  for (slot, outcome) in each(told, told.reversed()) {
    _ = report_on(edit village, 1, slot, outcome)
  }

  expect households_due(village, on_day(2, each(:midday, :afternoon))) == []
  expect households_due(village, on_day(2, :evening)) == [1]
}

test "neighbors can bring the time forward" {
  var village = village_of_size(1)
  _ = report_on(edit village, 1, start, out_at(:fields, :evening))
  _ = report_on(edit village, 1, on_day(1, :midday), out_at(:fields, :afternoon))
  expect households_due(village, on_day(1, :afternoon)) == [1]
}

test "what's said about some farmers times the visits to the others, and not to traders" {
  var village = village_of_size(5)
  report_on_all(edit village, [1, 2, 3], start, out_at(:fields, :evening))
  _ = report_on(edit village, 4, start, out_at(:fields))
  _ = report_on(edit village, 5, start, out_at(:market))
  expect households_due(village, on_day(1, :midday)) == [5]
  expect households_due(village, on_day(1, :evening)).has(4)
}

test "traders who are gone until tomorrow teach that the evening is no time to find the others" {
  var village = village_of_size(4)
  report_on_all(edit village, [1, 2, 3], on_day(1, :midday), out_at(:market, :morning))
  _ = report_on(edit village, 4, on_day(1, :midday), out_at(:market))
  expect households_due(village, on_day(1, :evening)) == []
  expect households_due(village, on_day(2, :morning)).has(4)
}

test "visits alone teach that this village's farmers are home at midday, and not in the evening" {
  var village = village_of_size(5)
  report_on_all(edit village, [1, 2, 3, 4], on_day(1, :evening), out_at(:fields))
  report_on_all(edit village, [1, 2, 3, 4], on_day(2, :midday), :interviewed)
  _ = report_on(edit village, 5, on_day(3, :morning), out_at(:fields))
  expect village.chance_at_home(:fields, :midday) > 0.8
  expect village.chance_at_home(:fields, :evening) < 0.25
  expect village.chance_at_home(:market, :evening) == 0.6
  expect households_due(village, on_day(3, :midday)) == [5]
  expect households_due(village, on_day(3, :evening)) == []
}

test "a revisit takes a poor time once it has waited two days for a good one" {
  var village = village_of_size(1)
  _ = report_on(edit village, 1, start, out_at(:fields, :evening))
  expect households_due(village, on_day(3, :midday)) == []
  expect households_due(village, on_day(4, :midday)) == [1]
}

test "the last attempt waits for the best time that the team works" {
  works_evenings = each(true, false)
  times = TimeOfDay.all.filter(time => works_evenings or time != :evening)
  var village = village_of_size(1, Protocol { attempts: 3, times_of_day: 2, working_times: times })
  _ = report_on(edit village, 1, start, away)
  _ = report_on(edit village, 1, on_day(1, :midday), away)
  visited_at = times.filter(time => households_due(village, on_day(30, time)) == [1])
  expect visited_at == [if works_evenings { TimeOfDay.evening } else { :afternoon }]
}

test "the household whose best time it is goes first" {
  var village = village_of_size(3)
  _ = report_on(edit village, 2, start, out_at(:fields))
  _ = report_on(edit village, 3, start, out_at(:market, :midday))
  expect households_due(village, on_day(1, :midday)) == [3, 2, 1]
}

test "a revisit isn't spent on a time of day that can't help to close the household" {
  var village = village_of_size(1, Protocol { attempts: 4, times_of_day: 4 })
  _ = report_on(edit village, 1, start, away)
  expect TimeOfDay.all.filter(time => households_due(village, on_day(30, time)) == [1])
    == [:midday, :afternoon, :evening]
}

test "a revisit takes a time that's at least 60% as promising as its best" {
  var village = village_of_size(2)
  _ = report_on(edit village, 1, on_day(2, :morning), away)
  _ = report_on(edit village, 2, on_day(1, :afternoon), away)

  // The afternoon's 1/3 is 56% of the evening's 0.6.
  expect not households_due(village, on_day(2, :afternoon)).has(1)

  // The morning's 0.4 is 67% of it.
  var other = village_of_size(1)
  _ = report_on(edit other, 1, on_day(1, :midday), away)
  expect households_due(other, on_day(2, :morning)) == [1]
}

test "the two days of waiting for a good time start again after each miss" {
  var village = village_of_size(1)
  _ = report_on(edit village, 1, start, away)
  _ = report_on(edit village, 1, on_day(4, :morning), out_at(:fields, :evening))
  expect households_due(village, on_day(6, :midday)) == []
  expect households_due(village, on_day(7, :midday)) == [1]
}

test "the last attempt doesn't settle for a time that's nearly the best" {
  times: List<TimeOfDay> = [:morning, :midday, :afternoon]
  var village = village_of_size(1, Protocol { attempts: 2, times_of_day: 2, working_times: times })
  _ = report_on(edit village, 1, start, away)
  expect times.filter(time => households_due(village, on_day(30, time)) == [1]) == [:afternoon]
}

test "back in the morning, said in the morning, means today" {
  var village = village_of_size(1)
  _ = report_on(edit village, 1, start, out_at(:unknown, :morning))
  expect households_due(village, on_day(1, :evening)) == [1]
}

test "a household isn't closed until it has been tried at the time that its neighbors give" {
  // The village's other farmers are home in the afternoon, and not at midday.
  var village = village_of_size(6)
  report_on_all(edit village, [2, 3, 4, 5, 6], start, out_at(:fields, :afternoon))
  report_on_all(edit village, [2, 3, 4, 5, 6], on_day(1, :afternoon), :interviewed)
  for slot in [start, on_day(1, :evening), on_day(2, :evening)] {
    _ = report_on(edit village, 1, slot, out_at(:fields, :midday))
  }

  expect TimeOfDay.all.filter(time => households_due(village, on_day(3, time)) == [1]) == [:midday]
}

test "the last attempt doesn't wait for a neighbor's time that the team doesn't work, or has tried" {
  times: List<TimeOfDay> = [:morning, :midday, :afternoon]
  var village = village_of_size(1, Protocol { attempts: 3, times_of_day: 2, working_times: times })
  _ = report_on(edit village, 1, start, out_at(:fields, each(:evening, :midday)))
  _ = report_on(edit village, 1, on_day(1, :midday), away)
  expect times.filter(time => households_due(village, on_day(30, time)) == [1]) == [:afternoon]
}

// From morning to evening, to two places.
fn rounded_chances(village: Village, whereabouts: Whereabouts) -> Text {
  chances(village, whereabouts).map(chance => chance.to_fixed(2)).join(" ")
}

test "what a household taught about the fields stays when it's next found at the market" {
  var village = village_of_size(1)
  _ = report_on(edit village, 1, start, out_at(:fields, :evening))
  fields = "0.27 0.30 0.33 0.73"
  expect rounded_chances(village, :fields) == fields

  _ = report_on(edit village, 1, on_day(1, :evening), out_at(:market))
  expect rounded_chances(village, :fields) == fields
  expect rounded_chances(village, :market) == "0.40 0.45 0.50 0.40"

  _ = report_on(edit village, 1, on_day(2, :midday), :interviewed)
  expect rounded_chances(village, :fields) == fields
  expect rounded_chances(village, :market) == "0.40 0.63 0.50 0.40"
  expect rounded_chances(village, :unknown) == "0.40 0.45 0.50 0.60"
}

test "a miss that names no place teaches the one named by then, or else the first to be named" {
  var village = village_of_size(1)
  evening = on_day(1, :evening)
  _ = report_on(edit village, 1, start, away)
  _ = report_on(edit village, 1, on_day(1, :midday), out_at(:fields))
  _ = report_on(edit village, 1, evening, out_at(:market))
  _ = village.record(visited(1, on_day(1, :afternoon), away), evening)
  expect rounded_chances(village, :fields) == "0.27 0.30 0.33 0.60"
  expect rounded_chances(village, :market) == "0.40 0.45 0.50 0.40"
  expect rounded_chances(village, :unknown) == "0.40 0.45 0.50 0.60"
}
