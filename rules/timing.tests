import random
import ./report { Absence, Outcome }
import ./slot { TimeOfDay }
import /tests/helpers { any_slot, away, on_day, visited }

test "misses from before a household answered make no difference to when it's revisited" (
  seed: u32,
) {
  var rng = random.new(seed), fresh = Household(0, [])
  protocol = Protocol { attempts: 2 + rng.below(4), times_of_day: 2 + rng.below(3) }
  answer = each(Outcome.needs_language("teo"), :appointment(on_day(4, :morning)))
  fresh.record(visited(1, on_day(3, :evening), answer))
  for _ in 0..rng.below(5) {
    told: Outcome = :away(Absence { back: TimeOfDay.all[rng.below(4)] })
    fresh.record(visited(1, any_slot(edit rng, 4), if rng.below(2) == 0 { told } else { away }))
  }

  var tried_before = copy fresh
  for _ in 0..=rng.below(4) { tried_before.record(visited(1, any_slot(edit rng, 1), away)) }

  for day in 4..10 {
    for time in TimeOfDay.all {
      slot = on_day(day, time)
      expect purpose_of_visit(tried_before, slot, protocol, Rhythm())
        == purpose_of_visit(fresh, slot, protocol, Rhythm())
      expect timeliness(tried_before, slot, protocol, Rhythm())
        == timeliness(fresh, slot, protocol, Rhythm())
    }
  }
}
