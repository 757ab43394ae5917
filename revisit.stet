// Tells a survey team which sampled households to visit and when, and when it can leave a village.
// It has no clock and no files: the field program passes in the time, and keeps what's saved.
part village/irregular_saves, village/reserves

import json { Json }
import ./rules/checksum
import ./rules/dispatch
import ./rules/household { Household, Status, accounts_for }
import ./rules/progress { Outstanding, Progress, Verdict }
import ./rules/protocol { Protocol }
import ./rules/report { HouseholdNumber, Report, Whereabouts }
import ./rules/report_checks { BadReport, fault_in_dates, is_in_time, is_well_dated }
import ./rules/rhythm { Rhythm }
import ./rules/sample { DrawnTwice, Sample, is_as_drawn }
import ./rules/slot { Slot, TimeOfDay }
import ./rules/stopping
import ./rules/team { Interviewer, ListedTwice, check_ids, have_different_ids }
import ./rules/timing { has_asked_for, is_owed_this_slot }
import ./rules/visit { Plan, Visit, VisitToStop }

// A panic would cost the field program its village, so every index and sum has to be proved.
must only panic explicitly

// The field work in one village.
pub type Village {
  protocol: Protocol,
  target: Size,
  // In their drawn order.
  households: Map<HouseholdNumber, Household>,
  reserve_batches: Size,
  // The reserves from batch 1 to this one have been released. Households have no flag of their own,
  // so there's no way to release part of a batch, or a batch out of turn.
  released_batches: Size,
}
  claim @released_batches <= @reserve_batches
  claim every _, household in @households { household.batch <= @reserve_batches }
  // The standard can't be lowered partway through. Only the working times can change.
  claim every method {
    @protocol.attempts == old @protocol.attempts
      and @protocol.times_of_day == old @protocol.times_of_day
      and @protocol.days == old @protocol.days
      and @protocol.appointment_days == old @protocol.appointment_days
      and @protocol.waiting_days == old @protocol.waiting_days
      and @target == old @target
  }
  claim every method except [set_working_times] { @protocol == old @protocol }
  claim every method { @reserve_batches == old @reserve_batches }
  // A batch that has been released is never taken back, and only `assign` releases one.
  claim every method { @released_batches >= old @released_batches }
  claim every method except [assign, release_reserves] {
    @released_batches == old @released_batches
  }
  // No household is dropped, moved to another batch or listed with other languages, and no refusal
  // is forgotten.
  claim every method {
    every number, before in old @households {
      @households.get(number) is some(after)
        and after.batch == before.batch
        and after.listed_languages == before.listed_languages
        and if before.has_declined() { after.has_declined() }
    }
  }
  // Nothing but a report counts as an attempt, and nobody joins the sample.
  claim every method except [record, withdraw] {
    every number, before in old @households { @households.get(number)?.reports == before.reports }
  }
  claim every method { @households.keys() == (old @households).keys() }
  // Only a report or a hand-back ends an open visit.
  claim every method except [record, hand_back] {
    every number, before in old @households {
      before.open_visit is none or @households.get(number)?.open_visit == before.open_visit
    }
  }
  // However a visit ends, it stays ended, and no later one can be taken for it.
  claim every method {
    every number, before in old @households {
      if before.open_visit is some(visit) {
        @households.get(number) is some(after)
          and (after.open_visit == visit or after.has_ended(visit))
      }
    }
  }
  claim every method {
    every number, before in old @households {
      every visit: Visit {
        if before.has_ended(visit) {
          @households.get(number) is some(after) and after.has_ended(visit)
        }
      }
    }
  }
  // The number that tells a household's visits apart never goes down.
  claim every method {
    every number, before in old @households {
      @households.get(number) is some(after) and after.hand_backs >= before.hand_backs
    }
  }

Village is Json { is_saved = true }

export fn Village.new(sample: Sample, protocol: Protocol) -> Village fails DrawnTwice {
  claim if succeeds { is_as_drawn(result.households, sample.main, 0) }
  claim if succeeds {
    every at, batch in sample.reserves { is_as_drawn(result.households, batch, at + 1) }
  }

  claim if succeeds {
    result.released_batches == 0 and result.reserve_batches == sample.reserves.size
  }

  claim if succeeds {
    result.target == sample.target and result.protocol == protocol
  }

  Village {
    protocol,
    target: sample.target,
    households: sample.households(),
    reserve_batches: sample.reserves.size,
    released_batches: 0,
  }
}

// `required` is the protocol's `times_of_day`.
pub data TooFewTimes { required: Int }

TooFewTimes is Shown {
  fn text(self) -> Text {
    "the team has to work at {@required} different times of day or more"
  }
}

// Replaces the times of day at which the team works. A team that drops one has to call this, or a
// household's last attempt may wait for that time for good. A household that has had its attempts,
// but none at the time that its neighbors gave, is open only while the team works then.
export fn Village.set_working_times(edit self, times: [TimeOfDay]) fails TooFewTimes {
  claim succeeds == (TimeOfDay.all.count(time => times.has(time)) >= old @protocol.times_of_day)
  claim if succeeds { @protocol.working_times == times }
  claim if fails { identical(self, old self) }

  // Attempts, appointments and open visits all stand. A household is closed only if the untried
  // time that its neighbors gave is dropped, and reopened only if that time is added.
  claim identical(self, Village { ..old self, protocol: @protocol })
  claim every number: HouseholdNumber {
    match ((old self).status(number), @status(number)) {
      (some(:waiting), some(:unreachable)) => any time in old @protocol.working_times {
        @households[number].is_untried_neighbors_time(time) and not times.has(time)
      }
      (some(:unreachable), some(:waiting)) => any time in times {
        @households[number].is_untried_neighbors_time(time)
          and not (old @protocol).working_times.has(time)
      }
      (before, after) => before == after
    }
  }

  required = @protocol.times_of_day
  if TimeOfDay.all.count(time => times.has(time)) < required { fail TooFewTimes { required } }

  // allow(slow-guard): a team has only a few working times, and seldom changes them.
  @protocol = Protocol { ..@protocol, working_times: times }
}

// Records how a visit went, and returns the household's new status. Reports may come late, twice or
// out of order, and needn't be for a visit that was assigned. One that ends the work at a
// household, such as a refusal, calls off any visit to it that's open.
export fn Village.record(edit self, report: Report, now: Slot) -> Status fails BadReport {
  // A refusal is never turned away, whatever else is wrong with its report.
  claim if report.outcome is :declined and (old @households).has(report.household) {
    succeeds and result is :declined and @households[report.household].has_declined()
  }

  // Every report that makes sense is kept as it was sent, and no other is.
  claim succeeds
    == ((old @households).get(report.household) is some(household)
      and (report.outcome is :declined
        or (household.batch <= @released_batches
          and is_well_dated(report, now, @protocol)
          and (is_in_time(report, now) or household.reports.has(report)))))

  claim if succeeds {
    before = (old @households)[report.household].reports
    @households[report.household].reports
      == if before.has(report) { before } else { before + [report] }
  }

  claim if succeeds { @status(report.household) == result }
  claim if fails { identical(self, old self) }
  claim every other: HouseholdNumber {
    other == report.household or @households.get(other) == (old @households).get(other)
  }

  claim if succeeds and (old @households)[report.household].open_visit is some(visit) {
    @households[report.household].open_visit
      == if accounts_for(report, visit) { none } else { visit }
  }

  if @fault_in(report, now) is some(fault) { fail fault }
  @households[report.household].record(report)
  @status_of(@households[report.household])
}

fn Village.fault_in(self, report: Report, now: Slot) -> BadReport? {
  household = @households.get(report.household) else return :not_in_sample
  if report.outcome is :declined { return none }

  // Otherwise a team could swap a hard household for a convenient one.
  if not @is_released(household) { return :not_released }
  fault_in_dates(report, now, household, @protocol)
}

// Why a report wasn't withdrawn.
pub type BadWithdrawal = not_in_sample | no_such_report | only_refusal

BadWithdrawal is Shown {
  fn text(self) -> Text {
    match self {
      :not_in_sample => "that household isn't in this village's sample"
      :no_such_report => "that household has no such report"
      :only_refusal => "a household's only refusal can't be withdrawn"
    }
  }
}

// Takes back a report that was entered by mistake, given just as it was recorded, and returns the
// household's new status. It ends no visit and reopens none, and released batches stay released.
// If the report is sent again, it's taken for a new one.
export fn Village.withdraw(edit self, report: Report) -> Status fails BadWithdrawal {
  // Any recorded report can be withdrawn, however old, unless it's the household's only refusal.
  claim succeeds
    == ((old @households).get(report.household) is some(before)
      and before.reports.has(report)
      and (report.outcome is not :declined
        or any other in before.reports { other != report and other.outcome is :declined }))

  // That report is gone, and the others are all there, in their order.
  claim if succeeds {
    @households[report.household].reports
      == (old @households)[report.household].reports.filter(kept => kept != report)
  }

  claim if succeeds { @status(report.household) == result }
  claim if fails { identical(self, old self) }
  claim every other: HouseholdNumber {
    other == report.household or @households.get(other) == (old @households).get(other)
  }

  // No visit is ended or reopened.
  claim every number, before in old @households {
    @households.get(number) is some(after) and after.open_visit == before.open_visit
  }

  household = @households.get(report.household) else fail :not_in_sample
  if not household.reports.has(report) { fail :no_such_report }

  // We can't tell a mistaken refusal from a real one, and nobody who declined may be visited again.
  if report.outcome is :declined and not household.has_declined_apart_from(report) {
    fail :only_refusal
  }

  @households[report.household].withdraw(report)
  @status_of(@households[report.household])
}

// Returns none if the household isn't in the sample.
export fn Village.status(self, household: HouseholdNumber) -> Status? {
  claim if result is some(:unreachable) { @households[household].was_tried_as_required(@protocol) }
  claim if result is some(:unreachable) {
    every time in @protocol.working_times {
      not @households[household].is_untried_neighbors_time(time)
    }
  }

  claim (result is none) == not @households.has(household)
  claim if @households.get(household) is some(found) {
    is_held_back = found.batch > @released_batches and not found.has_declined()
    result == if is_held_back { Status.in_reserve } else { found.status(@protocol) }
  }

  @status_of(try @households.get(household))
}

fn Village.status_of(self, household: Household) -> Status {
  if @is_released(household) or household.has_declined() {
    household.status(@protocol)
  } else {
    :in_reserve
  }
}

fn Village.is_released(self, household: Household) -> Bool { household.batch <= @released_batches }

// Releases any reserves that are needed, and gives out the visits for a slot. A household that's
// given out isn't given out again until that visit is reported or handed back, so a second call for
// the slot gives further visits.
export fn Village.assign(edit self, slot: Slot, team: [Interviewer]) -> Plan fails ListedTwice {
  claim succeeds == have_different_ids(team)
  claim if fails { identical(self, old self) }
  claim if succeeds {
    every visit in result.visits {
      (old @households).get(visit.household) is some(household)
        and household.batch <= @released_batches
        and dispatch.is_proper(visit, household, slot, @protocol, team)
    }
  }

  // Nobody is sent to a household that's closed, or that somebody is already visiting.
  claim if succeeds {
    every visit in result.visits {
      (old @households)[visit.household].status_with_no_limit(@protocol) is :waiting
        | :booked(_)
        | :travelling(_)
    }
  }

  // Outside the working times, a plan names only households that asked for that time of day.
  claim if succeeds and not @protocol.working_times.has(slot.time) {
    every number, household in old @households {
      if dispatch.is_listed(number, result.visits, result.left_over) {
        has_asked_for(household, slot)
      }
    }
  }

  claim if succeeds { dispatch.are_to_different_households(result.visits) }
  claim if succeeds { dispatch.are_by_urgency(result.visits) }
  claim if succeeds {
    every visit in result.visits { @households[visit.household].open_visit == visit }
  }

  // A household that's owed a visit now either gets one, or the plan says why not.
  claim if succeeds {
    every number, household in old @households {
      if household.batch <= @released_batches and is_owed_this_slot(household, slot, @protocol) {
        dispatch.is_listed(number, result.visits, result.left_over)
      }
    }
  }

  // Nobody is left waiting for a visit that the team wasn't told about.
  claim if succeeds {
    every number, before in old @households {
      @households[number] == before or any visit in result.visits { visit.household == number }
    }
  }

  claim every batch in old @released_batches..@released_batches {
    (old self).best_yield(batch) < @target
  }

  claim if succeeds {
    @released_batches == @reserve_batches or (old self).best_yield(@released_batches) >= @target
  }

  claim if succeeds {
    every number, household in old @households {
      result.released.has(number) == (old @released_batches < household.batch <= @released_batches)
    }
  }

  check_ids(team)
  released = @release_reserves()
  (visits, left_over) =
    dispatch.choose_visits(@households, @released_batches, @protocol, slot, team)
  dispatch.give_out(edit @households, visits)
  Plan { released, visits, left_over }
}

// Lists the open visits that shouldn't be made, in drawn order. Call it after reports and
// withdrawals. A listed visit stays open until it's reported or handed back, since its interviewer
// may already be at the door.
export fn Village.visits_to_stop(self, team: [Interviewer]) -> List<VisitToStop> fails ListedTwice {
  claim succeeds == have_different_ids(team)

  // Every open visit that goes against an appointment, a trip or a language is listed, and no
  // other.
  claim if succeeds {
    result.map(one => one.visit)
      == @households.values()
        .filter_map(
          household => if household.open_visit is some(visit)
              and stopping.is_wrong(visit, household, team) {
            visit
          } else {
            none
          }
        )
  }

  claim if succeeds {
    every one in result {
      any _, household in @households {
        household.open_visit == one.visit
          and stopping.is_first_reason(one.reason, one.visit, household, team)
      }
    }
  }

  check_ids(team)
  @households.filter_map((_, household) => {
    visit = try household.open_visit
    VisitToStop { visit, reason: try stopping.reason_to_stop(visit, household, team) }
  })
}

// Takes back a visit that wasn't made, which doesn't count as an attempt. Returns false if that
// visit isn't open, so a hand-back may come late or twice.
export fn Village.hand_back(edit self, visit: Visit) -> Bool {
  // Only the very visit that's open will do, so nobody can take back another interviewer's.
  claim result == ((old @households).get(visit.household)?.open_visit == visit)
  claim every number, before in old @households {
    @households.get(number) is some(after)
      and after.reports == before.reports
      and after.open_visit
        == if result and number == visit.household { none } else { before.open_visit }
  }

  // The household's next visit gets a higher number.
  claim if result {
    visit.earlier_hand_backs < @households[visit.household].hand_backs
  }

  // Handing back a visit that has ended never frees a household that somebody has been sent to
  // since, whether it ended with a hand-back or with a report, even one that has been withdrawn.
  claim if (old @households).get(visit.household) is some(before) and before.has_ended(visit) {
    not result
  }

  edit household = @households.get(visit.household) else return false
  household.hand_back(visit)
}

// Counts the outcomes so far, and says whether the team can leave.
export fn Village.progress(self) -> Progress {
  // Reaching the target isn't enough, or the households that are hard to find would be left out.
  claim if result.verdict is not :stay {
    every _, household in @households {
      household.batch > @released_batches
        or household.status(@protocol) is not :waiting | :booked(_) | :travelling(_) | :assigned(_)
    }
  }

  claim result.interviewed == @households.values().count(
    household => household.batch <= @released_batches
      and household.status(@protocol) is :interviewed
  )
  claim result.open == @households.values().count(
    household => household.batch <= @released_batches
      and household.status(@protocol) is :waiting | :booked(_) | :travelling(_) | :assigned(_)
  )
  claim result.deferred == @households.values().count(
    household => household.batch <= @released_batches
      and household.status(@protocol) is :deferred(_)
  )
  claim (result.verdict is :leave) == (result.open == 0 and result.interviewed >= @target)
  claim if result.verdict is :leave_short(_) { @released_batches == @reserve_batches }
  claim if result.verdict is :leave_short(missing) {
    missing == @target - result.interviewed and missing > 0
  }

  // Nor is a team kept in a village where there's nothing left to do.
  claim if result.verdict is :stay { result.open > 0 or @released_batches < @reserve_batches }

  open = @count_released(status => status.is_open())
  interviewed = @count_released(status => status is :interviewed)
  Progress {
    verdict: @verdict(open, interviewed),
    released_batches: @released_batches,
    open,
    deferred: @count_released(status => status is :deferred(_)),
    interviewed,
    declined: @count_released(status => status is :declined),
    ineligible: @count_released(status => status is :ineligible),
    unable: @count_released(status => status is :unable),
    unreachable: @count_released(status => status is :unreachable),
  }
}

fn Village.verdict(self, open: Size, interviewed: Size) -> Verdict {
  if open > 0 { return :stay }
  if interviewed >= @target { return :leave }
  if @released_batches < @reserve_batches { :stay } else { :leave_short(@target - interviewed) }
}

fn Village.count_released(self, is_counted: fn(Status) -> Bool) -> Size {
  @households.count(
    (_, household) => @is_released(household) and is_counted(household.status(@protocol))
  )
}

// Lists what keeps the team here, and whom a later team should look for, in their drawn order.
export fn Village.outstanding(self) -> List<Outstanding> {
  // No released household is lost sight of, and none that's closed is listed.
  claim every number, household in @households {
    (any one in result { one.household == number })
      == (household.batch <= @released_batches
        and household.status(@protocol) is not :interviewed | :declined | :ineligible | :unable
          | :unreachable)
  }

  claim every one in result {
    @households.get(one.household) is some(household)
      and one.status == household.status(@protocol)
      and one.languages == household.languages()
      and one.attempts == household.slots_away()
  }

  @households.filter_map((number, household) => {
    status = @status_of(household)
    if not status.is_open() and status is not :deferred(_) { return none }
    Outstanding {
      household: number,
      status,
      languages: household.languages(),
      attempts: household.attempts(),
    }
  })
}

// Returns what has been learned so far: the chance, from 0 to 1, that a household which was found
// away at this place is home at this time of day.
export fn Village.chance_at_home(self, whereabouts: Whereabouts, time: TimeOfDay) -> F64 {
  Rhythm.of(@households).chance(whereabouts, time)
}

// Returns the whole village as JSON, with a checksum. Store it after each change, and before
// interviewers are shown their visits, since an older copy doesn't know who has declined since.
export fn Village.save(self) -> Text {
  claim checksum.remove(result) is some(object) and json.spells(object, self)

  checksum.add(json.encode(self))
}

pub data Unreadable { reason: Text }

Unreadable is Shown {
  fn text(self) -> Text { "the saved village can't be read: {@reason}" }
}

// Reads what `save` returned, and refuses a text that has been damaged since.
export fn Village.load(saved: Str) -> Village fails Unreadable {
  // `save` claims this condition, so what it writes always reads back as the same village.
  claim every village: Village {
    if checksum.remove(saved) is some(object) and json.spells(object, village) {
      succeeds and identical(result, village)
    }
  }

  proof maps_go_by_entries()
  if checksum.remove(saved) is some(object) {
    return json.decode_saved<Village>(object) catch error { fail Unreadable { reason: "{error}" } }
  }

  read_irregular_save(saved)
}
