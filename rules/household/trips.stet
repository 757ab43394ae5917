// A household that's away until a return date. Its trip stands until it's cancelled or the
// household is visited on that date or later, and governs if no appointment is for that date or
// later.
part of household

// Returns when the household is due back from its latest trip, even if that's over, unless it was
// cancelled.
fn Household.return_date(self) -> Date? {
  claim if not @reports.any(report => report.outcome is :travelling(_)) { result is none }
  claim every at, trip in @reports {
    if trip.outcome is :travelling(back)
        and @is_latest(at, report => report.outcome is :travelling(_)) {
      result
        == if @has_answered_after(trip.slot) or @has_booked_in(trip.slot) { none } else { back }
    }
  }

  trip = try @latest(is_trip)
  :travelling(back) = trip.outcome else panic("only trips were searched")
  if @reports.any(report => cancels_trip(report, trip.slot)) { none } else { back }
}

// An appointment or a language barrier shows that somebody was home. But a barrier in the slot in
// which we heard of the trip may only mean that it took a translator to hear of it.
fn cancels_trip(report: Report, heard: Slot) -> Bool {
  (is_booking(report) and not report.slot.is_before(heard))
    or (is_barrier(report) and heard.is_before(report.slot))
}

fn is_trip(report: Report) -> Bool { report.outcome is :travelling(_) }

spec fn Household.has_answered_after(self, slot: Slot) -> Bool {
  any answer in @reports {
    answer.outcome is :appointment(_) | :needs_language(_) and slot.number() < answer.slot.number()
  }
}

spec fn Household.has_booked_in(self, slot: Slot) -> Bool {
  any booking in @reports { booking.outcome is :appointment(_) and booking.slot == slot }
}

// Returns the trip's return date, unless the household has been visited on that date or since, or
// has an appointment for then or later.
pub fn Household.governing_trip(self) -> Date? {
  claim result is none or result == @standing_trip()
  claim if @standing_trip() is some(back) {
    (result is none)
      == (@appointment() is some(agreed) and back.day_number() <= agreed.date.day_number())
  }

  back = try @return_date()
  if @reports.any(report => report.slot.date >= back) { return none }
  if @appointment() is some(agreed) and agreed.date >= back { none } else { back }
}

// Checks `governing_trip`, so keep them apart. It's the return date of the trip, unless that's
// cancelled, or it has been visited on that date or since.
pub spec fn Household.standing_trip(self) -> Date? {
  opaque
  back = @return_date() else return none
  if every report in @reports { report.slot.date.day_number() < back.day_number() } {
    back
  } else {
    none
  }
}

// A trip is the last that we heard: no report is from a later slot, and no appointment from its
// own. Such a trip is always waited for, whatever else was reported in its slot.
spec fn Household.was_last_said_to_be_travelling(self) -> Bool {
  any at, trip in @reports {
    trip.outcome is :travelling(back)
      and @is_latest(at, report => report.outcome is :travelling(_))
      and trip.slot.date < back
      and not @has_booked_in(trip.slot)
      and every later in @reports { not trip.slot.is_before(later.slot) }
  }
}
