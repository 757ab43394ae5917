test "slots are ordered by date, and then by time of day" (a: Slot, b: Slot) {
  expect a.is_before(b) == (a.date < b.date or (a.date == b.date and Int(a.time) < Int(b.time)))
}

test "the evening of one year comes just before the morning of the next" {
  evening = Slot { date: time.Date { year: 2026, month: 12, day: 31 }, time: :evening }
  morning = Slot { date: time.Date { year: 2027, month: 1, day: 1 }, time: :morning }
  expect morning.number() == evening.number() + 1
  expect morning.days_since(evening) == 1
}
