// A village learns when its people are home from the fields and the market.
import /revisit { Village }
import /rules/report { Whereabouts }
import ./helpers {
  away, chances, households_due, on_day, out_at, report_on, report_on_all, village_of_size, visited,
}

const start = on_day(1, :morning)

test "what's said about some farmers times the visits to the others, and not to traders" {
  var village = village_of_size(5)
  report_on_all(edit village, [1, 2, 3], start, out_at(:fields, :evening))
  _ = report_on(edit village, 4, start, out_at(:fields))
  _ = report_on(edit village, 5, start, out_at(:market))
  expect households_due(village, on_day(1, :midday)) == [5]
  expect households_due(village, on_day(1, :evening)).has(4)
}

test "traders who are gone until tomorrow teach that the evening is no time to find the others" {
  var village = village_of_size(4)
  report_on_all(edit village, [1, 2, 3], on_day(1, :midday), out_at(:market, :morning))
  _ = report_on(edit village, 4, on_day(1, :midday), out_at(:market))
  expect households_due(village, on_day(1, :evening)) == []
  expect households_due(village, on_day(2, :morning)).has(4)
}

test "visits alone teach that this village's farmers are home at midday, and not in the evening" {
  var village = village_of_size(5)
  report_on_all(edit village, [1, 2, 3, 4], on_day(1, :evening), out_at(:fields))
  report_on_all(edit village, [1, 2, 3, 4], on_day(2, :midday), :interviewed)
  _ = report_on(edit village, 5, on_day(3, :morning), out_at(:fields))
  expect village.chance_at_home(:fields, :midday) > 0.8
  expect village.chance_at_home(:fields, :evening) < 0.25
  expect village.chance_at_home(:market, :evening) == 0.6
  expect households_due(village, on_day(3, :midday)) == [5]
  expect households_due(village, on_day(3, :evening)) == []
}

// From morning to evening, to two places.
fn rounded_chances(village: Village, whereabouts: Whereabouts) -> Text {
  chances(village, whereabouts).map(chance => chance.to_fixed(2)).join(" ")
}

test "what a household taught about the fields stays when it's next found at the market" {
  var village = village_of_size(1)
  _ = report_on(edit village, 1, start, out_at(:fields, :evening))
  fields = "0.27 0.30 0.33 0.73"
  expect rounded_chances(village, :fields) == fields

  _ = report_on(edit village, 1, on_day(1, :evening), out_at(:market))
  expect rounded_chances(village, :fields) == fields
  expect rounded_chances(village, :market) == "0.40 0.45 0.50 0.40"

  _ = report_on(edit village, 1, on_day(2, :midday), :interviewed)
  expect rounded_chances(village, :fields) == fields
  expect rounded_chances(village, :market) == "0.40 0.63 0.50 0.40"
  expect rounded_chances(village, :unknown) == "0.40 0.45 0.50 0.60"
}

test "a miss that names no place teaches the one named by then, or else the first to be named" {
  var village = village_of_size(1)
  evening = on_day(1, :evening)
  _ = report_on(edit village, 1, start, away)
  _ = report_on(edit village, 1, on_day(1, :midday), out_at(:fields))
  _ = report_on(edit village, 1, evening, out_at(:market))
  _ = village.record(visited(1, on_day(1, :afternoon), away), evening)
  expect rounded_chances(village, :fields) == "0.27 0.30 0.33 0.60"
  expect rounded_chances(village, :market) == "0.40 0.45 0.50 0.40"
  expect rounded_chances(village, :unknown) == "0.40 0.45 0.50 0.60"
}
