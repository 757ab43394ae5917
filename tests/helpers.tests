import time
import /rules/slot { Slot, TimeOfDay }

// Day 1 is Monday, 1 March 2027.
pub fn on_day(day: Int, at: TimeOfDay) -> Slot {
  date = time.Date { year: 2027, month: 3, day: 1 }.plus_days(day - 1) else panic("no such day")
  Slot { date, time: at }
}
