// Runs whole villages, with reports that come late or twice and a team that changes its hours, and
// checks the rules in NOTES.md against a logbook that's kept without any of the library's code.
import random
import time { Date }
import /revisit { Village }
import /rules/protocol { Protocol }
import /rules/report { Absence, HouseholdNumber, Outcome, Report, Whereabouts }
import /rules/sample { DrawnHousehold, Sample }
import /rules/slot { Slot, TimeOfDay }
import /rules/team { Interviewer }
import /rules/visit { Plan, Visit }
import ./helpers { drawn, interviewer, on_day, travelling_until, visited }

const batch_size = 3
const batch_count = 4
const crew: List<Interviewer> = [interviewer(0, ["lug"], 2), interviewer(1, ["lug", "teo"], 1)]

// What the library has been told about one household.
data Page {
  // Since it last made an appointment, needed another language or went on a trip.
  misses: List<Slot> = [],
  // The time of day that neighbors gave last.
  said_back: TimeOfDay? = none,
  first_visit: Slot? = none,
  appointment: Slot? = none,
  due_back: Date? = none,
  needs_ateso: Bool = false,
  is_out: Bool = false,
  ending: Outcome? = none,
}

// Household n has page n, and the batches are runs of pages.
data Logbook { protocol: Protocol, target: Size, pages: List<Page>, released: Size = batch_size }

fn Logbook.has_had_attempts(self, page: Page) -> Bool {
  page.misses.size >= @protocol.attempts
    and Set.of(page.misses.map(miss => miss.time)).size >= @protocol.times_of_day
    and Set.of(page.misses.map(miss => miss.date)).size >= @protocol.days
}

fn Logbook.is_unreachable(self, page: Page) -> Bool {
  has_time_to_try = page.said_back is some(time)
    and @protocol.working_times.has(time)
    and page.misses.all(miss => miss.time != time)
  page.ending is none and not page.is_out and @has_had_attempts(page) and not has_time_to_try
}

fn Logbook.is_deferred(self, page: Page) -> Bool {
  page.ending is none
    and not page.is_out
    and @protocol.waiting_days is some(limit)
    and page.first_visit is some(first)
    and (page.appointment?.date else page.due_back) is some(date)
    and date.day_number() > first.date.day_number() + limit
}

fn Logbook.is_open(self, page: Page) -> Bool {
  page.ending is none and not @is_unreachable(page) and not @is_deferred(page)
}

// Returns each one's number and attempts.
fn Logbook.outstanding(self) -> List<(Int, Size)> {
  List
    .filled_by(@released, number => number)
    .filter(number => @is_open(@pages[number]) or @is_deferred(@pages[number]))
    .map(number => (number, @pages[number].misses.size))
}

fn Logbook.is_short(self) -> Bool {
  @pages[..@released].count(page => @is_open(page) or page.ending == :interviewed) < @target
}

fn Logbook.may_leave(self) -> Bool {
  not @pages[..@released].any(page => @is_open(page))
    and (not @is_short() or @released == @pages.size)
}

fn Logbook.check_plan(edit self, plan: Plan, now: Slot, is_working_time: Bool) {
  before = @released
  while @is_short() and @released < @pages.size { @released += batch_size }
  expect plan.released == List.filled_by(@released - before, at => HouseholdNumber(before + at))

  if not is_working_time {
    listed = plan.visits.map(visit => visit.household) + plan.left_over.map(left => left.household)
    for number, page in @pages {
      has_asked =
        page.appointment is some(agreed) and agreed.time == now.time and agreed.date <= now.date
      expect listed.has(HouseholdNumber(number)) == (has_asked and not page.is_out)
    }
  }

  for visit in plan.visits {
    number = Int(visit.household)
    page = @pages[number]
    expect number < @released and (@is_open(page) or @is_deferred(page)) and not page.is_out
    expect not page.needs_ateso or visit.interviewer == crew[1].id
    if page.appointment is some(agreed) {
      expect (agreed.date.day_number(), Int(agreed.time)) <= (now.date.day_number(), Int(now.time))
    }

    expect (visit.purpose == :return_visit) == (page.due_back is some(back) and back <= now.date)
    expect page.due_back is none or visit.purpose == :return_visit
    if @has_had_attempts(page) {
      expect (visit.purpose, page.said_back) == (:revisit, now.time)
    }

    @pages[number].is_out = true
  }

  for member in crew {
    expect plan.visits.count(visit => visit.interviewer == member.id) <= member.visits
  }

  // An appointment is only ever missed for other appointments.
  for number, page in @pages {
    if page.appointment == now and not page.is_out {
      expect plan.left_over.any(left => Int(left.household) == number)
      expect plan.visits.any(
        visit => visit.interviewer == crew[1].id and visit.purpose == :appointment
      )
    }
  }
}

fn Logbook.note(edit self, report: Report) {
  edit page = @pages[Int(report.household)]
  page.is_out = false
  page.first_visit = page.first_visit else report.slot
  page.appointment = if report.outcome is :appointment(agreed) { agreed } else { none }
  page.due_back = if report.outcome is :travelling(back) { back } else { none }
  if report.outcome is :appointment(_) | :needs_language(_) | :travelling(_) { page.misses.clear() }
  match report.outcome {
    :away(absence) => {
      page.misses.push(report.slot)
      page.said_back = absence.back else page.said_back
    }
    :needs_language(_) => page.needs_ateso = true
    :appointment(_) | :travelling(_) => {}
    :interviewed | :declined | :ineligible | :unable => page.ending = report.outcome
  }
}

fn knock(edit rng: random.Rng, visit: Visit, day: Int) -> Report {
  time = TimeOfDay.all[rng.below(4)]
  outcome: Outcome = match rng.below(22) {
    0 | 1 => :interviewed
    2 => :declined
    3 => if rng.below(2) == 0 { :ineligible } else { :unable }
    4 | 5 => :appointment(on_day(day + 1 + rng.below(3), time))
    6 => :needs_language("teo")
    7..=11 => :away(Absence { whereabouts: Whereabouts.all[rng.below(3)], back: time })
    20 | 21 => travelling_until(day + 1 + rng.below(10))
    else => :away(Absence { whereabouts: Whereabouts.all[rng.below(3)] })
  }

  Report { household: visit.household, interviewer: visit.interviewer, slot: visit.slot, outcome }
}

fn start_village(logbook: Logbook) -> Village {
  batches = List.filled_by(batch_count, batch => List.filled_by(batch_size, at => DrawnHousehold {
    number: HouseholdNumber(batch * batch_size + at),
  }))

  Village(
    Sample { target: logbook.target, main: batches[0], reserves: batches[1..] },
    logbook.protocol,
  )
}

fn any_protocol(edit rng: random.Rng) -> Protocol {
  times_of_day = 2 + rng.below(3)
  Protocol {
    attempts: 2 + rng.below(5),
    times_of_day,
    days: 1 + rng.below(3),
    working_times: TimeOfDay.all[..times_of_day + rng.below(5 - times_of_day)],
    waiting_days: if rng.below(3) == 0 { none } else { rng.below(10) },
  }
}

// Returns any times of day that the protocol's attempts could be made in.
fn any_working_times(edit rng: random.Rng, protocol: Protocol) -> List<TimeOfDay> {
  var times: List<TimeOfDay> = TimeOfDay.all
  for _ in 0..rng.below(5 - protocol.times_of_day) { _ = times.remove(rng.below(times.size)) }
  times
}

test "every village is finished, with all the rules kept on the way" (seed: u32) {
  var rng = random.new(seed)
  protocol = any_protocol(edit rng)
  var logbook = Logbook {
    protocol,
    target: rng.below(8),
    pages: List.filled(batch_size * batch_count, Page {}),
  }

  var village = start_village(logbook), unsent = List<Report>(), sent = List<Report>()
  var working_times = protocol.working_times
  for day in 1..=365 {
    // The team's hours settle after a week, so a visit can't just wait for the old ones to return.
    if day <= 7 and rng.below(4) == 0 {
      working_times = any_working_times(edit rng, protocol)
      village.set_working_times(working_times)
      logbook.protocol = Protocol { ..protocol, working_times }
    }

    for time in TimeOfDay.all {
      is_working_time = working_times.has(time)
      if not is_working_time and rng.below(2) == 0 { continue }

      now = on_day(day, time)
      plan = village.assign(now, crew)
      logbook.check_plan(plan, now, is_working_time)
      for visit in plan.visits {
        if rng.below(10) > 0 {
          unsent.push(knock(edit rng, visit, day))
        } else {
          expect village.hand_back(visit)
          logbook.pages[Int(visit.household)].is_out = false
        }
      }

      rng.shuffle(edit unsent)
      for report in unsent.split_off(rng.below(unsent.size + 1)) {
        _ = village.record(report, now)
        logbook.note(report)
        sent.push(report)
      }

      if rng.choice(sent) is some(repeat) { _ = village.record(repeat, now) }
      for number, page in logbook.pages {
        status = village.status(HouseholdNumber(number))
        expect (status == :unreachable) == logbook.is_unreachable(page)
        expect (status is some(:deferred(_))) == logbook.is_deferred(page)
      }

      expect village.outstanding().map(one => (Int(one.household), one.attempts))
        == logbook.outstanding()
      expect (village.progress().verdict != :stay) == logbook.may_leave()
      if logbook.may_leave() { return }
    }
  }

  panic("the team is still there after a year")
}

// Each household is home at just one time of day, which for most is the same. The team is often too
// busy to go out.
test "a household whose neighbors know when it's home is reached, however unusual it is" (
  seed: u32,
) {
  var rng = random.new(seed)
  protocol = any_protocol(edit rng)
  times = protocol.working_times
  usual = rng.below(times.size)
  home_at =
    List.filled_by(16, number => times[if number < 12 { usual } else { rng.below(times.size) }])

  sample = Sample { target: home_at.size, main: drawn(List.filled_by(home_at.size, at => at)) }
  var village = Village(sample, protocol)
  for day in 1..=365 {
    for time in times {
      now = on_day(day, time)
      for visit in village.assign(now, [interviewer(1, [], 16 * rng.below(2))]).visits {
        number = Int(visit.household)
        absence = Absence { whereabouts: :fields, back: home_at[number] }
        outcome: Outcome = if time == home_at[number] { :interviewed } else { :away(absence) }
        expect village.record(visited(number, now, outcome), now) != :unreachable
      }

      if village.progress().verdict == :leave { return }
    }
  }

  panic("the team is still there after a year")
}
