// Sends reports that name any mix of places, in any order and with ties, and checks what's learned
// against a plain model. The model replays each household's slots in order.
import random
import /revisit { Village }
import /rules/protocol { Protocol }
import /rules/report { Absence, Outcome, Report, Whereabouts }
import /rules/sample { Sample }
import /rules/slot { TimeOfDay }
import ./helpers { chances, drawn, on_day, slot_at, travelling_until, visited }

const households = [1, 2]
const last_tick = 5
const now = on_day(3, :morning)

data Lesson { place: Whereabouts, time: TimeOfDay, is_home: Bool }

fn place_in(report: Report) -> Whereabouts? {
  :away(absence) = report.outcome else return none
  if absence.whereabouts is :unknown { none } else { absence.whereabouts }
}

fn lessons_of(outcome: Outcome, tick: Int, place: Whereabouts) -> List<Lesson> {
  here = Lesson { place, time: slot_at(tick).time, is_home: false }
  match outcome {
    :interviewed | :declined | :appointment(_) | :needs_language(_) => [
      Lesson { ..here, is_home: true },
    ]
    :ineligible | :unable | :travelling(_) => []
    :away(absence) => {
      var lessons: List<Lesson> = [here]
      back = absence.back else return lessons
      for later in tick..tick + 4 {
        time = slot_at(later).time
        if time == back { break }
        if later > tick { lessons.push(Lesson { ..here, time }) }
      }

      lessons + [Lesson { place, time: back, is_home: true }]
    }
  }
}

// `reports` are one household's, as they were recorded.
fn lessons_from(reports: [Report]) -> List<Lesson> {
  if not reports.any(report => report.outcome is :away(_)) { return [] }
  slots =
    List.filled_by(last_tick + 1, tick => reports.filter(report => report.slot == slot_at(tick)))
  named = slots.map(heard => heard.filter_map(place_in).last())

  var lessons = List<Lesson>()
  var place = named.filter_map(one => one).first() else Whereabouts.unknown
  for tick, heard in slots {
    place = named[tick] else place
    for report in heard {
      lessons += lessons_of(report.outcome, tick, place_in(report) else place)
    }
  }

  lessons
}

fn any_absence(edit rng: random.Rng, whereabouts: Whereabouts) -> Outcome {
  :away(Absence { whereabouts, back: TimeOfDay.all.get(rng.below(8)) })
}

fn any_news(edit rng: random.Rng) -> Report {
  others: List<Outcome> = [
    :interviewed,
    :declined,
    :ineligible,
    :unable,
    :appointment(now),
    :needs_language("teo"),
    travelling_until(4),
  ]
  place = Whereabouts.all[rng.below(3)]
  outcome = if rng.below(3) == 0 {
    others[rng.below(others.size)]
  } else {
    any_absence(edit rng, place)
  }

  visited(households[rng.below(2)], slot_at(rng.below(last_tick + 1)), outcome)
}

fn village_taught_by(reports: [Report]) -> Village {
  var village = Village(Sample { target: 1, main: drawn(households) }, Protocol {})
  for report in reports { _ = village.record(report, now) }
  village
}

test "each report teaches the place that the model says" (seed: u32) {
  var rng = random.new(seed), reports = List<Report>()
  for _ in 0..16 {
    reports.push_unique(any_news(edit rng))
    village = village_taught_by(reports)
    lessons = households.flat_map(
      number => lessons_from(reports.filter(report => Int(report.household) == number))
    )
    for place in Whereabouts.all {
      expect chances(village, place) == TimeOfDay.all.map(time => {
        seen = lessons.filter(lesson => lesson.place == place and lesson.time == time)
        guess = [0.4, 0.45, 0.5, 0.6][Int(time)]
        (F64(seen.count(lesson => lesson.is_home)) + 2.0 * guess) / (F64(seen.size) + 2.0)
      })
    }
  }
}

test "news of one place never changes what has been learned about the other" (seed: u32) {
  var rng = random.new(seed), reports = List<Report>()
  for _ in 0..=rng.below(12) { reports.push(any_news(edit rng)) }
  var village = village_taught_by(reports)
  (named, other) =
    each((Whereabouts.fields, Whereabouts.market), (Whereabouts.market, Whereabouts.fields))
  before = chances(village, other)
  _ = village.record(visited(1, now, any_absence(edit rng, named)), now)
  expect chances(village, other) == before
}
