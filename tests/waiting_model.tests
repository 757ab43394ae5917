// Sends one household's reports in any order, with ties, and checks its status, its attempts and
// its visits against a plain model. The model replays the slots in order, where the library
// searches.
import random
import /revisit { Village }
import /rules/household { Status }
import /rules/protocol { Protocol }
import /rules/report { HouseholdNumber, Outcome }
import /rules/sample { Sample }
import /rules/slot { TimeOfDay }
import /rules/visit { StopReason, VisitToStop }
import ./helpers { away, date_of, drawn, interviewer, slot_at, travelling_until, visited }

// The day that `slot_at(tick)` is on.
fn day_of(tick: Int) -> Int { 1 + tick / 4 }

type News = miss | barrier | booking(tick: Int) | trip(day: Int)

data Knock { tick: Int, news: News }

fn Knock.outcome(self) -> Outcome {
  match @news {
    :miss => away
    :barrier => :needs_language("teo")
    :booking(tick) => :appointment(slot_at(tick))
    :trip(day) => travelling_until(day)
  }
}

const last_tick = 23

data Model {
  first_day: Int? = none,
  misses: List<Int> = [],
  booking: Int? = none,
  // The day that it's due back. It's kept once the trip is over.
  trip: Int? = none,
  is_on_trip: Bool = false,
}

fn Model.new(knocks: [Knock]) -> Model {
  var model = Model {}
  for tick in 0..=last_tick {
    heard = knocks.filter(knock => knock.tick == tick).map(knock => knock.news)
    if not heard.is_empty() { model.visit(tick, heard) }
  }

  if model.trip is some(back) { model.misses.retain(miss => day_of(miss) >= back) }
  model
}

fn Model.visit(edit self, tick: Int, heard: [News]) {
  @first_day = @first_day else day_of(tick)
  if @booking is some(agreed) and agreed <= tick { @booking = none }
  if @trip is some(back) and back <= day_of(tick) { @is_on_trip = false }

  // A barrier is met before anything else in its slot can be understood.
  if heard.has(:barrier) { @forget_trip() }
  for news in heard {
    match news {
      :miss => @misses.push(tick)
      :barrier => {}
      :booking(agreed) => @booking = agreed
      :trip(back) => {
        @trip = back
        @is_on_trip = true
      }
    }
  }

  if heard.any(news => news is :barrier | :booking(_)) { @misses.clear() }
  if heard.any(news => news is :booking(_)) { @forget_trip() }
}

fn Model.forget_trip(edit self) {
  @trip = none
  @is_on_trip = false
}

// Every test here asks for two attempts, at two times of day, on any dates.
fn Model.status(self, limit: Size?) -> Status {
  var status: Status = if Set.of(@misses.map(miss => miss % 4)).size >= 2 {
    :unreachable
  } else {
    :waiting
  }

  var awaited = 0
  if @booking is some(agreed) {
    status = :booked(slot_at(agreed))
    awaited = day_of(agreed)
  }

  if @is_on_trip and @trip is some(back) and back > awaited {
    status = :travelling(date_of(back))
    awaited = back
  }

  is_too_late = limit is some(days) and @first_day is some(first) and awaited - first > days
  if is_too_late { :deferred(date_of(awaited)) } else { status }
}

fn any_knock(edit rng: random.Rng) -> Knock {
  tick = rng.below(last_tick + 1)
  news: News = match rng.below(10) {
    0 => :barrier
    1 | 2 => :booking(tick + 1 + rng.below(20))
    3 | 4 | 5 => :trip(day_of(tick) + 1 + rng.below(5))
    else => :miss
  }

  Knock { tick, news }
}

fn village_after_knocks(knocks: [Knock], waiting_days: Size?) -> Village {
  protocol = Protocol { attempts: 2, times_of_day: 2, days: 1, waiting_days }
  var village = Village(Sample { target: 1, main: drawn([1]) }, protocol)
  for knock in knocks {
    _ = village.record(visited(1, slot_at(knock.tick), knock.outcome()), slot_at(last_tick))
  }

  village
}

fn check_status(knocks: [Knock], limit: Size?) {
  village = village_after_knocks(knocks, limit)
  model = Model(knocks)
  status = model.status(limit)
  expect village.status(HouseholdNumber(1)) == status
  expect village.outstanding().map(one => one.attempts)
    == if status is :unreachable { [] } else { [Set.of(model.misses).size] }
}

test "trips, appointments and the limit give the model's status and attempts" (seed: u32) {
  var rng = random.new(seed), knocks = List<Knock>()
  for _ in 0..12 {
    knocks.push_unique(any_knock(edit rng))
    check_status(knocks, none)
    check_status(knocks, rng.below(8))
  }
}

test "any three reports from two neighboring slots give the model's status and attempts" {
  kinds: List<News> = [:miss, :barrier, :booking(6), :trip(2), :trip(4)]
  choices = [0, 1].flat_map(tick => kinds.map(news => Knock { tick, news }))
  var knocks = List<Knock>()
  for _ in 0..3 { knocks.push_unique(each(choices)) }
  check_status(knocks, none)
}

test "the limit changes no plan, and nobody is sent before a return date" (seed: u32) {
  var rng = random.new(seed), knocks = List<Knock>()
  for _ in 0..=rng.below(6) { knocks.push_unique(any_knock(edit rng)) }
  model = Model(knocks)
  times = TimeOfDay.all[..2 + rng.below(3)]
  limit = rng.below(4)
  for tick in 0..60 {
    var limited = village_after_knocks(knocks, limit)
    var unlimited = village_after_knocks(knocks, none)
    limited.set_working_times(times)
    unlimited.set_working_times(times)

    now = slot_at(tick)
    team = [interviewer(1, ["teo"], rng.below(2))]
    plan = limited.assign(now, team)
    expect plan == unlimited.assign(now, team)

    purposes = plan.visits.map(visit => visit.purpose) + plan.left_over.map(left => left.purpose)
    if model.is_on_trip and model.trip is some(back) and day_of(tick) < back {
      expect purposes == []
    }

    expect purposes.has(:return_visit)
      == (model.status(none) is :travelling(back) and back <= now.date and times.has(now.time))
  }
}

test "a visit that's out is listed just when the news goes against it" (seed: u32) {
  var rng = random.new(seed)
  var village = village_after_knocks([], rng.below(8))
  var knocks = List<Knock>()
  tick = rng.below(last_tick + 12)
  team = [interviewer(2, ["lug"], 1)]
  visit = village.assign(slot_at(tick), team).visits[0]
  for _ in 0..20 {
    if rng.below(3) == 0 and not knocks.is_empty() {
      mistake = knocks.remove(rng.below(knocks.size))
      _ = village.withdraw(visited(1, slot_at(mistake.tick), mistake.outcome()))
    } else {
      knock = any_knock(edit rng)
      knocks.push_unique(knock)
      _ = village.record(visited(1, slot_at(knock.tick), knock.outcome()), slot_at(last_tick))
    }

    model = Model(knocks)
    var reasons = List<StopReason>()
    if model.booking is some(agreed) and tick < agreed { reasons.push(:before_appointment) }
    if model.is_on_trip and model.trip is some(back) and day_of(tick) < back {
      reasons.push(:before_return)
    }

    if knocks.any(knock => knock.news is :barrier) { reasons.push(:no_shared_language) }
    expect village.visits_to_stop(team)
      == reasons.first_items(1).map(reason => VisitToStop { visit, reason })
  }
}
