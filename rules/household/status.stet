// Where a household stands, as its reports and its open visit show.
part of household

pub type Status =
  // Its reserve batch hasn't been released.
  | in_reserve
  // It's still to be visited.
  | waiting
  // It has an appointment, which may be overdue.
  | booked(Slot)
  // It's on a trip, and is due back on this date, which may have passed.
  | travelling(Date)
  // A visit has been given out, and hasn't been reported or handed back.
  | assigned(Visit)
  // Its appointment or its return is on this date, which is longer than the team will wait.
  | deferred(Date)
  | interviewed
  | declined
  | ineligible
  | unable
  | unreachable

// Says whether the team still has work to do there.
pub table Status.is_open(self) -> Bool {
  :waiting or :booked(_) or :travelling(_) or :assigned(_)            => true
  :in_reserve or :deferred(_)                                         => false
  :interviewed or :declined or :ineligible or :unable or :unreachable => false
}

// Returns the status that it has once its batch is released. That's `status_with_no_limit`, unless
// it's deferred.
pub fn Household.status(self, protocol: Protocol) -> Status {
  // The limit changes no other status.
  claim if result is :deferred(_) {
    @status_with_no_limit(protocol) is :booked(_) | :travelling(_)
  } else {
    @status_with_no_limit(protocol) == result
  }

  // It's deferred exactly when the date that governs is beyond the limit.
  claim if result is :deferred(date) {
    @awaited_date() == date and @is_beyond_limit(date, protocol)
  }

  claim if result is :booked(_) | :travelling(_) {
    @awaited_date() is some(date) and not @is_beyond_limit(date, protocol)
  }

  // Nobody is given up on for a date that wasn't reported, however hard they are to find.
  claim if result is :deferred(date) {
    any report in @reports {
      report.outcome == :travelling(date)
        or (report.outcome is :appointment(agreed) and agreed.date == date)
    }
  }

  status = @status_with_no_limit(protocol)
  limit = protocol.waiting_days else return status
  date = match status {
    :booked(agreed) => agreed.date
    :travelling(back) => back
    else => return status
  }

  is_too_late = @reports.any(report => days_between(report.slot.date, date) > limit)
  if is_too_late { :deferred(date) } else { status }
}

// The date of the trip or the appointment that governs.
spec fn Household.awaited_date(self) -> Date? { @governing_trip() else @appointment()?.date }

// The date is more days after the earliest visit than the team will wait.
spec fn Household.is_beyond_limit(self, date: Date, protocol: Protocol) -> Bool {
  protocol.waiting_days is some(limit)
    and @reports.map(report => report.slot.date.day_number()).min() is some(earliest)
    and date.day_number() > earliest + limit
}

// Visits are planned by this, so a team that's there anyway still goes to a deferred household.
// What's claimed of `:unreachable` is in unreachable.stet.
pub fn Household.status_with_no_limit(self, protocol: Protocol) -> Status {
  claim result is not :in_reserve

  // The work has ended. A refusal outranks every other report, whether that came before or after.
  claim (result is :declined) == any report in @reports { report.outcome is :declined }
  claim (result is :interviewed)
    == (result is not :declined and any report in @reports { report.outcome is :interviewed })

  claim (result is :ineligible)
    == (result is not :declined | :interviewed
      and any report in @reports { report.outcome is :ineligible })

  claim (result is :unable)
    == (result is not :declined | :interviewed | :ineligible
      and any report in @reports { report.outcome is :unable })

  // Somebody is out on a visit to it.
  claim if @open_visit is some(visit) { result == :assigned(visit) }
  claim if result is :assigned(visit) { @open_visit == visit }

  // It has a trip or an appointment.
  claim if result is :travelling(back) { @governing_trip() == back }
  claim if result is :booked(agreed) { @appointment() == agreed and @governing_trip() is none }

  // It has neither, and we still owe it a visit.
  claim if result is :waiting {
    @standing_trip() is none and not @was_last_said_to_be_travelling()
  }

  claim if result is :waiting {
    @appointment() is none
      and (@is_owed_a_speaker()
        or not @was_tried_as_required(protocol)
        or any time in protocol.working_times { @is_untried_neighbors_time(time) })
  }

  if @has_declined() { return :declined }
  if @reports.any(report => report.outcome is :interviewed) { return :interviewed }
  if @reports.any(report => report.outcome is :ineligible) { return :ineligible }
  if @reports.any(report => report.outcome is :unable) { return :unable }
  if @open_visit is some(visit) { return :assigned(visit) }
  if @governing_trip() is some(back) { return :travelling(back) }
  if @appointment() is some(slot) { return :booked(slot) }
  if @is_tried_enough(protocol) { :unreachable } else { :waiting }
}
