import ./report { Outcome, Report }
import /tests/helpers { on_day, out_at, visited }

fn missed_at(
  whereabouts: Whereabouts,
  day: Int,
  time: TimeOfDay,
  back: TimeOfDay? = none,
) -> Report {
  visited(1, on_day(day, time), out_at(whereabouts, back))
}

fn household_with(reports: [Report]) -> Household {
  var household = Household(0, [])
  for report in reports { household.record(report) }
  household
}

// Returns the counts of home and away that one household teaches, from morning to evening.
fn learned(whereabouts: Whereabouts, reports: [Report]) -> List<(Int, Int)> {
  var rhythm = Rhythm()
  rhythm.learn_from(household_with(reports))
  tallies = TimeOfDay.all.map(time => rhythm.tallies.get((whereabouts, time)) else Tally {})
  tallies.map(tally => (Int(tally.home), Int(tally.away)))
}

test "a household that was never found away teaches nothing" {
  at_home = visited(1, on_day(1, :morning), :interviewed)
  expect learned(each(Whereabouts.all), [at_home]) == [(0, 0), (0, 0), (0, 0), (0, 0)]
}

test "anybody who answers the door was home" {
  answer =
    each(Outcome.interviewed, :declined, :appointment(on_day(2, :morning)), :needs_language("teo"))
  reports = [missed_at(:fields, 1, :morning), visited(1, on_day(1, :evening), answer)]
  expect learned(:fields, reports) == [(0, 1), (0, 0), (0, 0), (1, 0)]
}

test "ineligible and unable say nothing about who was home" {
  ending = visited(1, on_day(1, :evening), each(Outcome.ineligible, :unable))
  expect learned(:fields, [missed_at(:fields, 1, :morning), ending])
    == [(0, 1), (0, 0), (0, 0), (0, 0)]
}

test "the neighbors' time counts once for each time of day until the household is back" {
  expect learned(:market, [missed_at(:market, 1, :morning, :evening)])
    == [(0, 1), (0, 1), (0, 1), (1, 0)]
}

test "a household is learned to be away in just the slots in which its revisit is held back" {
  told = missed_at(:market, 1, each(TimeOfDay.all), each(TimeOfDay.all))
  back = household_with([told]).slot_of_neighbors_time() else panic("the neighbors gave a time")
  slots = [1, 2].flat_map(day => TimeOfDay.all.map(time => on_day(day, time)))
  gone =
    slots.filter(slot => slot == told.slot or (told.slot.is_before(slot) and slot.is_before(back)))

  expect learned(:market, [told]) == TimeOfDay.all.map(
    time => (Int(time == back.time), Int(gone.count(slot => slot.time == time)))
  )
}

test "each miss counts toward the place that was named by then, whichever report came first" {
  told: List<Report> = [
    missed_at(:fields, 1, :morning),
    missed_at(:market, 2, :midday),
    missed_at(:unknown, 3, :evening),
  ]
  reports = each(told, told.reversed())
  expect learned(:fields, reports) == [(0, 1), (0, 0), (0, 0), (0, 0)]
  expect learned(:market, reports) == [(0, 0), (0, 1), (0, 0), (0, 1)]
  expect learned(:unknown, reports) == [(0, 0), (0, 0), (0, 0), (0, 0)]
}

test "if a slot names two places, each learns its own miss, and the last recorded learns the rest" {
  (first, last) =
    each((Whereabouts.fields, Whereabouts.market), (Whereabouts.market, Whereabouts.fields))
  reports = [
    missed_at(:unknown, 1, :morning),
    missed_at(first, 1, :midday, :afternoon),
    missed_at(:unknown, 1, :midday),
    missed_at(last, 1, :midday),
    visited(1, on_day(1, :evening), :interviewed),
  ]
  expect learned(first, reports) == [(0, 0), (0, 1), (1, 0), (0, 0)]
  expect learned(last, reports) == [(0, 1), (0, 2), (0, 0), (1, 0)]
}

test "a household's own revisits go by the place that was named last" {
  var rhythm = Rhythm()
  rhythm.learn_from(household_with([
    missed_at(:market, 1, :afternoon),
    missed_at(:market, 2, :afternoon),
  ]))
  told: List<Report> = [missed_at(:fields, 1, :morning), missed_at(:market, 2, :midday)]
  expect rhythm.promise(household_with(each(told, told.reversed())), :afternoon) == 0.25
}

test "the first guess weighs as much as two visits" {
  var rhythm = Rhythm()
  expect TimeOfDay.all.map(time => rhythm.chance(:fields, time)) == [0.4, 0.45, 0.5, 0.6]
  rhythm.learn_from(household_with([
    missed_at(:fields, 1, :afternoon),
    missed_at(:fields, 2, :afternoon),
  ]))
  expect rhythm.chance(:fields, :afternoon) == 0.25
}

test "the neighbors' time raises a time's promise, and a household's own miss lowers it" {
  household = household_with([missed_at(:fields, 1, :morning, :afternoon)])
  expect TimeOfDay.all.map(time => Rhythm().promise(household, time)) == [0.2, 0.45, 0.75, 0.6]
}

test "a miss from before a household answered still teaches, and its neighbors' time still holds" {
  answer = each(Outcome.appointment(on_day(3, :morning)), :needs_language("teo"))
  reports = [missed_at(:fields, 1, :morning, :afternoon), visited(1, on_day(2, :evening), answer)]
  expect learned(:fields, reports) == [(0, 1), (0, 1), (1, 0), (1, 0)]
  expect TimeOfDay.all.map(time => Rhythm().promise(household_with(reports), time))
    == [0.4, 0.45, 0.75, 0.6]
}
