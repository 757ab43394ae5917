// The appointment that a household asked for.
part of household

// Returns the latest appointment that the household made, unless it has been visited in that slot
// or since. So an appointment that the team missed still stands.
pub fn Household.appointment(self) -> Slot? {
  claim if not @reports.any(is_booking) { result is none }
  claim every at, booking in @reports {
    if booking.outcome is :appointment(agreed) and @is_latest(at, is_booking) {
      result
        == if any report in @reports { not report.slot.is_before(agreed) } { none } else { agreed }
    }
  }

  booking = try @latest(is_booking)
  :appointment(slot) = booking.outcome else panic("only appointments were searched")
  if @reports.all(report => report.slot.is_before(slot)) { slot } else { none }
}

fn is_booking(report: Report) -> Bool { report.outcome is :appointment(_) }
