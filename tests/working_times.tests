// A team works at some times of day, and may change which.
import /rules/slot { TimeOfDay }
import /rules/team { Interviewer }
import ./helpers { after_three_misses, away, interviewer, on_day, visited }

const crew: List<Interviewer> = [interviewer(1, [], 9)]
const daytime: List<TimeOfDay> = [:morning, :midday, :afternoon]

test "a team that gives up evening work can still finish the village" {
  var village = after_three_misses()
  for day in 2..=30 {
    for time in daytime {
      now = on_day(day, time)
      for visit in village.assign(now, crew).visits {
        _ = village.record(visited(Int(visit.household), now, away), now)
      }
    }
  }

  expect village.progress().verdict == :leave_short(1)
}
