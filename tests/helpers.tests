// What the tests share. A model keeps its own reasoning in its own file.
import random
import time
import /revisit { Village }
import /rules/household { Status }
import /rules/protocol { Protocol }
import /rules/report {
  Absence, HouseholdNumber, InterviewerId, Language, Outcome, Report, Whereabouts,
}
import /rules/sample { DrawnHousehold, Sample }
import /rules/slot { Slot, TimeOfDay }
import /rules/team { Interviewer }
import /rules/visit { Plan, Purpose }

// Day 1 is Monday, 1 March 2027.
pub fn date_of(day: Int) -> time.Date {
  time.Date { year: 2027, month: 3, day: 1 }.plus_days(day - 1) else panic("no such day")
}

pub fn on_day(day: Int, at: TimeOfDay) -> Slot { Slot { date: date_of(day), time: at } }

// Ticks count the slots from the morning of day 1, without the library's arithmetic.
pub fn slot_at(tick: Int) -> Slot { on_day(1 + tick / 4, TimeOfDay.all[tick % 4]) }

// A slot on that day or one of the next two.
pub fn any_slot(edit rng: random.Rng, first_day: Int) -> Slot {
  on_day(first_day + rng.below(3), TimeOfDay.all[rng.below(4)])
}

pub const away: Outcome = :away(Absence {})

pub fn out_at(whereabouts: Whereabouts, back: TimeOfDay? = none) -> Outcome {
  :away(Absence { whereabouts, back })
}

pub fn travelling_until(day: Int) -> Outcome { :travelling(date_of(day)) }

// A report from interviewer 1.
pub fn visited(household: Int, slot: Slot, outcome: Outcome) -> Report {
  Report { household: HouseholdNumber(household), interviewer: InterviewerId(1), slot, outcome }
}

// Records interviewer 1's report in the slot of its visit, and returns the household's new status.
pub fn report_on(edit village: Village, household: Int, slot: Slot, outcome: Outcome) -> Status {
  village.record(visited(household, slot, outcome), slot)
}

pub fn report_on_all(edit village: Village, households: [Int], slot: Slot, outcome: Outcome) {
  for household in households { _ = report_on(edit village, household, slot, outcome) }
}

// The fewest misses that satisfy the default protocol. They're on days 1 and 2.
pub fn required_misses(household: Int) -> List<Report> {
  slots = [on_day(1, :morning), on_day(1, :midday), on_day(2, :morning), on_day(2, :evening)]
  slots.map(slot => visited(household, slot, away))
}

// Households whose languages aren't known.
pub fn drawn(numbers: [Int]) -> List<DrawnHousehold> {
  numbers.map(number => DrawnHousehold { number: HouseholdNumber(number) })
}

pub fn interviewer(id: Int, languages: [Language], visits: Size) -> Interviewer {
  Interviewer { id: InterviewerId(id), languages, visits }
}

pub const empty_plan = Plan { released: [], visits: [], left_over: [] }

pub fn visits_in(plan: Plan) -> List<(Int, Purpose)> {
  plan.visits.map(visit => (Int(visit.household), visit.purpose))
}

// Gives out a slot's visits, and returns them. The team has to be able to take all that are due.
pub fn send_out(edit village: Village, slot: Slot, team: [Interviewer]) -> List<(Int, Purpose)> {
  plan = village.assign(slot, team)
  expect plan.left_over == []
  visits_in(plan)
}

// Returns the households that a team with room for all would visit, and leaves the village as it
// is.
pub fn households_due(take village: Village, slot: Slot) -> List<Int> {
  village.assign(slot, [interviewer(1, [], 99)]).visits.map(visit => Int(visit.household))
}

// Describes each outstanding household, in drawn order.
pub fn statuses_and_attempts(village: Village) -> List<(Status, Size)> {
  village.outstanding().map(one => (one.status, one.attempts))
}

// The chances of being at home, from morning to evening.
pub fn chances(village: Village, place: Whereabouts) -> List<F64> {
  TimeOfDay.all.map(time => village.chance_at_home(place, time))
}

pub fn all_chances(village: Village) -> List<F64> {
  Whereabouts.all.flat_map(place => chances(village, place))
}

// Households 1 and 2 are the main sample, and 3 is the one reserve batch.
pub fn small_village() -> Village {
  Village(Sample { target: 2, main: drawn([1, 2]), reserves: [drawn([3])] }, Protocol {})
}

// Its households are numbered from 1, and it needs no interviews.
pub fn village_of_size(size: Size, protocol: Protocol = Protocol {}) -> Village {
  Village(Sample { target: 0, main: drawn(List.filled_by(size, at => at + 1)) }, protocol)
}

// Household 101 is the main sample, and 201 is the one reserve batch.
pub fn village_of_101(protocol: Protocol = Protocol {}) -> Village {
  Village(Sample { target: 1, main: drawn([101]), reserves: [drawn([201])] }, protocol)
}

// Household 101 was away on day 1 in the morning, at midday and in the afternoon.
pub fn after_three_misses() -> Village {
  var village = village_of_101()
  for at in [TimeOfDay.morning, :midday, :afternoon] {
    _ = report_on(edit village, 101, on_day(1, at), away)
  }

  village
}
