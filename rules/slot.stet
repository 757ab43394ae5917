// Field work is planned by the date and the time of day, both as they are in the village.
import time

// The field program decides at which hour each of these begins.
pub type TimeOfDay = morning | midday | afternoon | evening

// Counts the slots, from 0 to 3, until it's that time of day, which may be tomorrow.
pub fn TimeOfDay.slots_until(self, next: TimeOfDay) -> Int { (Int(next) - Int(self)).floor_mod(4) }

// One time of day on one date. Every visit and appointment is in a slot.
pub data Slot { date: time.Date, time: TimeOfDay }

// Numbers the slots in the order that they happen.
pub fn Slot.number(self) -> Int { @date.day_number() * 4 + Int(@time) }

pub fn Slot.is_before(self, other: Slot) -> Bool { @number() < other.number() }

// Every rule that says "before" or "latest" relies on this.
pub proof fn slots_follow_the_calendar(a: Slot, b: Slot) {
  claim a.is_before(b) == (a.date < b.date or (a.date == b.date and Int(a.time) < Int(b.time)))
  claim (a.number() == b.number()) == (a == b)
}

// Counts the dates from `earlier` to this slot, whatever their times of day.
pub fn Slot.days_since(self, earlier: Slot) -> Int { time.days_between(earlier.date, @date) }
