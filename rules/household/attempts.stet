// The misses that count toward the attempts that the protocol requires.
part of household

// Returns the slots in which the household was found away since it last made an appointment or
// needed another language, and since it was due back from its trip. Only these count as attempts.
pub fn Household.misses(self) -> List<Slot> {
  claim result == @reports.filter(report => @counts(report)).map(report => report.slot)
  claim every time: TimeOfDay { result.any(miss => miss.time == time) == @was_away_at(time) }

  answered = @latest(is_answer)?.slot
  back = @return_date()
  @reports
    .filter(
      report => is_miss(report)
        and (answered?.is_before(report.slot) else true)
        and not (back is some(date) and report.slot.date < date)
    )
    .map(report => report.slot)
}

fn is_miss(report: Report) -> Bool { report.outcome is :away(_) }

fn is_answer(report: Report) -> Bool { is_booking(report) or is_barrier(report) }

// Checks `misses`, so keep them apart. The report is a miss, in a later slot than every appointment
// was made or language was needed, and not before the return date of a trip that wasn't cancelled.
spec fn Household.counts(self, report: Report) -> Bool {
  report.outcome is :away(_)
    and (if @return_date() is some(back) { back.day_number() <= report.slot.date.day_number() })
    and every answer in @reports {
      if answer.outcome is :appointment(_) | :needs_language(_) {
        answer.slot.number() < report.slot.number()
      }
    }
}

spec fn Household.was_away_at(self, time: TimeOfDay) -> Bool {
  any report in @reports { @counts(report) and report.slot.time == time }
}

// Knocking twice in one slot is one attempt.
pub fn Household.attempts(self) -> Size {
  claim result == @slots_away()

  Set.of(@misses()).size
}

pub spec fn Household.slots_away(self) -> Int {
  opaque
  Set.of(@reports.filter(report => @counts(report)).map(report => report.slot)).size
}

pub fn Household.shortfall(self, protocol: Protocol) -> Shortfall {
  claim result.attempts == max(protocol.attempts - @slots_away(), 0)
  claim result.times_of_day == max(protocol.times_of_day - @times_away(), 0)
  claim result.days == max(protocol.days - @days_away(), 0)

  protocol.shortfall(@misses())
}

spec fn Household.times_away(self) -> Int { TimeOfDay.all.count(time => @was_away_at(time)) }

spec fn Household.days_away(self) -> Int {
  opaque
  Set.of(@reports.filter(report => @counts(report)).map(report => report.slot.date)).size
}

pub spec fn Household.was_tried_as_required(self, protocol: Protocol) -> Bool {
  @slots_away() >= protocol.attempts
    and @times_away() >= protocol.times_of_day
    and @days_away() >= protocol.days
}
