import time
import /revisit { Village }
import /rules/protocol { Protocol }
import /rules/report { Absence, HouseholdNumber, InterviewerId, Language, Outcome, Report }
import /rules/sample { DrawnHousehold, Sample }
import /rules/slot { Slot, TimeOfDay }
import /rules/team { Interviewer }

// Day 1 is Monday, 1 March 2027.
pub fn date_of(day: Int) -> time.Date {
  time.Date { year: 2027, month: 3, day: 1 }.plus_days(day - 1) else panic("no such day")
}

pub fn on_day(day: Int, at: TimeOfDay) -> Slot { Slot { date: date_of(day), time: at } }

pub const away: Outcome = :away(Absence {})

pub fn travelling_until(day: Int) -> Outcome { :travelling(date_of(day)) }

// A report from interviewer 1.
pub fn visited(household: Int, slot: Slot, outcome: Outcome) -> Report {
  Report { household: HouseholdNumber(household), interviewer: InterviewerId(1), slot, outcome }
}

// The fewest misses that satisfy the default protocol. They're on days 1 and 2.
pub fn required_misses(household: Int) -> List<Report> {
  slots = [on_day(1, :morning), on_day(1, :midday), on_day(2, :morning), on_day(2, :evening)]
  slots.map(slot => visited(household, slot, away))
}

// Households whose languages aren't known.
pub fn drawn(numbers: [Int]) -> List<DrawnHousehold> {
  numbers.map(number => DrawnHousehold { number: HouseholdNumber(number) })
}

pub fn interviewer(id: Int, languages: [Language], visits: Size) -> Interviewer {
  Interviewer { id: InterviewerId(id), languages, visits }
}

// Household 101 is the main sample, and 201 is the one reserve batch.
pub fn village_of_101(protocol: Protocol = Protocol {}) -> Village {
  Village(Sample { target: 1, main: drawn([101]), reserves: [drawn([201])] }, protocol)
}

// Household 101 was away on day 1 in the morning, at midday and in the afternoon.
pub fn after_three_misses() -> Village {
  var village = village_of_101()
  for at in [TimeOfDay.morning, :midday, :afternoon] {
    _ = village.record(visited(101, on_day(1, at), away), on_day(1, at))
  }

  village
}
