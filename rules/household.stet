// One sampled household. Its status is worked out from its reports, by the slots that they name, so
// phones may send them late, twice or out of order.
part household/appointments, household/languages, household/neighbors, household/trips

import json { Json }
import time { Date, days_between }
import ./protocol { Protocol, Shortfall }
import ./report { Absence, Language, Report, Whereabouts }
import ./slot { Slot, TimeOfDay }
import ./visit { Visit }

pub type Status =
  // Its reserve batch hasn't been released.
  | in_reserve
  // It's still to be visited.
  | waiting
  // It has an appointment, which may be overdue.
  | booked(Slot)
  // It's on a trip, and is due back on this date, which may have passed.
  | travelling(Date)
  // A visit has been given out, and hasn't been reported or handed back.
  | assigned(Visit)
  // Its appointment or its return is on this date, which is longer than the team will wait.
  | deferred(Date)
  | interviewed
  | declined
  | ineligible
  | unable
  | unreachable

// Says whether the team still has work to do there.
pub table Status.is_open(self) -> Bool {
  :waiting or :booked(_) or :travelling(_) or :assigned(_)            => true
  :in_reserve or :deferred(_)                                         => false
  :interviewed or :declined or :ineligible or :unable or :unreachable => false
}

pub type Household {
  // The main sample is batch 0, and the reserves follow from 1, in their drawn order.
  pub readonly batch: Size,
  pub readonly listed_languages: List<Language>,
  pub readonly reports: List<Report>,
  pub readonly open_visit: Visit? = none,
  // The number for its open visit, or for its next. `Visit.earlier_hand_backs` explains it.
  pub readonly hand_backs: Size = 0,
}
  claim if @open_visit is some(visit) { visit.earlier_hand_backs == @hand_backs }
  claim @open_visit is none or every report in @reports { report.outcome is not :declined }
  // A visit isn't left open once we know how it went.
  claim if @open_visit is some(visit) {
    every report in @reports { not accounts_for(report, visit) }
  }

// Older saves have no `hand_backs`, and `load` expects a save to say all that we'd write.
pub Household is Json { omits_defaults = true }

pub fn Household.new(batch: Size, languages: [Language]) -> Household {
  Household { batch, listed_languages: languages, reports: [] }
}

pub fn Household.record(edit self, report: Report) {
  claim @reports.has(report)
  claim @reports == if (old @reports).has(report) { old @reports } else { old @reports + [report] }
  claim @open_visit
    == if old @open_visit is some(visit) and not accounts_for(report, visit) { visit } else { none }

  // A phone that sends its old reports again doesn't free a household that's being visited.
  claim if (old @reports).has(report) { self == old self }

  @reports.push_unique(report)
  if @open_visit is some(visit) and settles(report, visit) { @open_visit = none }
}

// Says whether a report leaves no need to hear about the visit. One from an earlier slot or from
// another interviewer usually doesn't, since the household may have declined on this visit.
fn settles(report: Report, visit: Visit) -> Bool {
  report.outcome.ends_the_work()
    or (report.interviewer == visit.interviewer and not report.slot.is_before(visit.slot))
}

pub fn Household.withdraw(edit self, report: Report) {
  @reports.retain(kept => kept != report)
  if @open_visit is none { @hand_backs += 1 }
}

pub fn Household.assign(edit self, visit: Visit) {
  proved require @may_be_visited(visit.slot) and visit.earlier_hand_backs == @hand_backs

  @open_visit = visit
}

pub fn Household.hand_back(edit self, visit: Visit) -> Bool {
  if @open_visit != visit { return false }
  @open_visit = none
  @hand_backs += 1
  true
}

// Returns the status that it has once its batch is released.
pub fn Household.status(self, protocol: Protocol) -> Status {
  // A refusal outranks every other report, whether that came before it or after.
  claim (result is :declined) == any report in @reports { report.outcome is :declined }
  claim (result is :interviewed)
    == (result is not :declined and any report in @reports { report.outcome is :interviewed })

  claim (result is :ineligible)
    == (result is not :declined | :interviewed
      and any report in @reports { report.outcome is :ineligible })

  claim (result is :unable)
    == (result is not :declined | :interviewed | :ineligible
      and any report in @reports { report.outcome is :unable })

  claim result is not :in_reserve
  claim if @open_visit is some(visit) { result == :assigned(visit) }
  claim if result is :assigned(visit) { @open_visit == visit }
  claim if result is :booked(agreed) { @appointment() == agreed and @governing_trip() is none }
  claim if result is :travelling(back) { @governing_trip() == back }
  claim if result is :waiting | :unreachable { @standing_trip() is none }
  claim if result is :waiting {
    @appointment() is none
      and (@is_owed_a_speaker()
        or not @was_tried_as_required(protocol)
        or any time in protocol.working_times { @is_untried_neighbors_time(time) })
  }

  claim if result is :unreachable {
    @was_tried_as_required(protocol) and not @is_owed_a_speaker()
  }

  // Nobody is written off because the team always came at the same time, or stood them up.
  claim if result is :unreachable { @was_away_at_two_times() and @appointment() is none }

  // Nor is anybody who answered the door written off for one unlucky visit afterward.
  claim if result is :unreachable {
    every answer in @reports {
      if answer.outcome is :appointment(_) | :needs_language(_) {
        @was_away_at_two_times_after(answer.slot)
      }
    }
  }

  // Nor is anybody written off for the days that they were known to be on a trip.
  claim if result is :unreachable and @return_date() is some(back) {
    @was_away_at_two_times_from(back)
  }

  // If a trip is the last that we heard, it's waited for, whatever else was reported in its slot.
  claim if result is :waiting | :unreachable {
    every at, trip in @reports {
      if trip.outcome is :travelling(back)
          and @is_latest(at, report => report.outcome is :travelling(_))
          and trip.slot.date < back {
        @has_booked_in(trip.slot) or any later in @reports { trip.slot.is_before(later.slot) }
      }
    }
  }

  // Nobody is written off while we've been told when to come, and could, and haven't.
  claim if result is :unreachable {
    every time in protocol.working_times { not @is_untried_neighbors_time(time) }
  }

  // It's deferred exactly when the date that governs is beyond the limit.
  claim if result is :deferred(date) {
    @awaited_date() == date and @is_beyond_limit(date, protocol)
  }

  claim if result is :booked(_) | :travelling(_) {
    @awaited_date() is some(date) and not @is_beyond_limit(date, protocol)
  }

  // The limit changes no other status.
  claim if result is :deferred(_) {
    @status_with_no_limit(protocol) is :booked(_) | :travelling(_)
  } else {
    @status_with_no_limit(protocol) == result
  }

  // Nobody is given up on for a date that wasn't reported, however hard they are to find.
  claim if result is :deferred(date) {
    any report in @reports {
      report.outcome == :travelling(date)
        or (report.outcome is :appointment(agreed) and agreed.date == date)
    }
  }

  status = @status_with_no_limit(protocol)
  limit = protocol.waiting_days else return status
  date = match status {
    :booked(agreed) => agreed.date
    :travelling(back) => back
    else => return status
  }

  is_too_late = @reports.any(report => days_between(report.slot.date, date) > limit)
  if is_too_late { :deferred(date) } else { status }
}

// Visits are planned by this, so a team that's there anyway still goes to a deferred household.
pub fn Household.status_with_no_limit(self, protocol: Protocol) -> Status {
  if @has_declined() { return :declined }
  if @reports.any(report => report.outcome is :interviewed) { return :interviewed }
  if @reports.any(report => report.outcome is :ineligible) { return :ineligible }
  if @reports.any(report => report.outcome is :unable) { return :unable }
  if @open_visit is some(visit) { return :assigned(visit) }
  if @governing_trip() is some(back) { return :travelling(back) }
  if @appointment() is some(slot) { return :booked(slot) }
  is_tried_enough = @shortfall(protocol).is_zero() and @untried_neighbors_time(protocol) is none
  if is_tried_enough { :unreachable } else { :waiting }
}

pub fn Household.shortfall(self, protocol: Protocol) -> Shortfall {
  claim result.attempts == max(protocol.attempts - @slots_away(), 0)
  claim result.times_of_day == max(protocol.times_of_day - @times_away(), 0)
  claim result.days == max(protocol.days - @days_away(), 0)

  spec away = @reports.filter(report => @counts(report))
  prove @misses() == away.map(report => report.slot)
  protocol.shortfall(@misses())
}

// Knocking twice in one slot is one attempt.
pub fn Household.attempts(self) -> Size {
  claim result == @slots_away()

  Set.of(@misses()).size
}

pub fn Household.has_declined(self) -> Bool { @reports.any(report => report.outcome is :declined) }

pub fn Household.has_declined_apart_from(self, report: Report) -> Bool {
  @reports.any(other => other.outcome is :declined and other != report)
}

pub fn Household.last_visit(self) -> Slot? { @latest(_ => true)?.slot }

// Returns the slots in which the household was found away since it last made an appointment or
// needed another language, and since it was due back from its trip. Only these count as attempts.
pub fn Household.misses(self) -> List<Slot> {
  claim every time: TimeOfDay { result.any(miss => miss.time == time) == @was_away_at(time) }

  answered = @latest(is_answer)?.slot
  back = @return_date()
  @reports
    .filter(
      report => is_miss(report)
        and (answered?.is_before(report.slot) else true)
        and not (back is some(date) and report.slot.date < date)
    )
    .map(report => report.slot)
}

// Returns the wanted report from the latest slot. Within a slot, that's the last one recorded.
fn Household.latest(self, is_wanted: fn(Report) -> Bool) -> Report? {
  claim (result is none) == not @reports.any(is_wanted)
  claim every at, report in @reports {
    if @is_latest(at, is_wanted) { result == report }
  }

  claim if result is some(found) {
    any at, report in @reports { report == found and @is_latest(at, is_wanted) }
  }

  @reports.filter(is_wanted).reversed().max_by(report => report.slot.number())
}

fn is_miss(report: Report) -> Bool { report.outcome is :away(_) }

fn is_answer(report: Report) -> Bool { is_booking(report) or is_barrier(report) }

// No other wanted report is from a later slot, or from the same slot and recorded later.
spec fn Household.is_latest(self, at: Int, is_wanted: fn(Report) -> Bool) -> Bool {
  0 <= at < @reports.size and is_wanted(@reports[at]) and every other, report in @reports {
    if is_wanted(report) {
      not @reports[at].slot.is_before(report.slot)
        and (other <= at or report.slot.is_before(@reports[at].slot))
    }
  }
}

// The report is its interviewer's own, from the visit's slot or a later one, or it ends the work.
pub spec fn accounts_for(report: Report, visit: Visit) -> Bool {
  match report.outcome {
    :interviewed | :declined | :ineligible | :unable => true
    :away(_) | :appointment(_) | :needs_language(_) | :travelling(_) =>
      report.interviewer == visit.interviewer and report.slot.number() >= visit.slot.number()
  }
}

// The visit isn't open, and no visit equal to it can be given out.
pub spec fn Household.has_ended(self, visit: Visit) -> Bool {
  visit.earlier_hand_backs < @hand_backs
    or (visit.earlier_hand_backs == @hand_backs and match @open_visit {
      some(open) => visit.slot.number() < open.slot.number()
      none => any report in @reports {
        report.outcome is :interviewed | :declined | :ineligible | :unable
          or visit.slot.number() <= report.slot.number()
      }
    })
}

pub spec fn Household.may_be_visited(self, slot: Slot) -> Bool {
  (every report in @reports {
    report.outcome is not :declined | :interviewed | :ineligible | :unable
      and report.slot.is_before(slot)
  })
    and @open_visit is none
    and if @appointment() is some(agreed) { not slot.is_before(agreed) }
    and if @standing_trip() is some(back) { back.day_number() <= slot.date.day_number() }
}

// The date of the trip or the appointment that governs.
spec fn Household.awaited_date(self) -> Date? { @governing_trip() else @appointment()?.date }

// The date is more days after the earliest visit than the team will wait.
spec fn Household.is_beyond_limit(self, date: Date, protocol: Protocol) -> Bool {
  protocol.waiting_days is some(limit)
    and @reports.map(report => report.slot.date.day_number()).min() is some(earliest)
    and date.day_number() > earliest + limit
}

pub spec fn Household.was_tried_as_required(self, protocol: Protocol) -> Bool {
  @slots_away() >= protocol.attempts
    and @times_away() >= protocol.times_of_day
    and @days_away() >= protocol.days
}

// The report is a miss, in a later slot than every appointment was made or language was needed,
// and not before the return date of a trip that wasn't cancelled.
spec fn Household.counts(self, report: Report) -> Bool {
  report.outcome is :away(_)
    and (if @return_date() is some(back) { back.day_number() <= report.slot.date.day_number() })
    and every answer in @reports {
      if answer.outcome is :appointment(_) | :needs_language(_) {
        answer.slot.number() < report.slot.number()
      }
    }
}

pub spec fn Household.slots_away(self) -> Int {
  opaque
  Set.of(@reports.filter(report => @counts(report)).map(report => report.slot)).size
}

spec fn Household.days_away(self) -> Int {
  opaque
  Set.of(@reports.filter(report => @counts(report)).map(report => report.slot.date)).size
}

spec fn Household.times_away(self) -> Int { TimeOfDay.all.count(time => @was_away_at(time)) }

spec fn Household.was_away_at(self, time: TimeOfDay) -> Bool {
  any report in @reports { @counts(report) and report.slot.time == time }
}

spec fn Household.was_away_at_two_times(self) -> Bool {
  any first in @reports {
    any second in @reports {
      first.outcome is :away(_)
        and second.outcome is :away(_)
        and first.slot.time != second.slot.time
    }
  }
}

spec fn Household.was_away_at_two_times_after(self, slot: Slot) -> Bool {
  any first in @reports {
    any second in @reports {
      first.outcome is :away(_)
        and second.outcome is :away(_)
        and slot.is_before(first.slot)
        and slot.is_before(second.slot)
        and first.slot.time != second.slot.time
    }
  }
}

spec fn Household.was_away_at_two_times_from(self, date: Date) -> Bool {
  any first in @reports {
    any second in @reports {
      first.outcome is :away(_)
        and second.outcome is :away(_)
        and date <= first.slot.date
        and date <= second.slot.date
        and first.slot.time != second.slot.time
    }
  }
}
