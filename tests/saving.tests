import /revisit { Unreadable, Village }
import /rules/protocol { Protocol }
import /rules/report { Absence, HouseholdNumber }
import /rules/sample { Sample }
import ./helpers { drawn, interviewer, on_day, visited }

// It has a refusal, an absence, an appointment, a released batch and an open visit.
fn busy_village() -> Village {
  sample = Sample { target: 3, main: drawn([3, 1, 2]), reserves: [drawn([9, 8]), drawn([7])] }
  var village = Village(sample, Protocol {})
  now = on_day(1, :morning)
  _ = village.record(visited(1, now, :declined), now)
  _ = village.record(visited(2, now, :away(Absence { whereabouts: :fields, back: :evening })), now)
  _ = village.record(visited(3, now, :appointment(on_day(2, :evening))), now)
  _ = village.assign(now, [interviewer(1, [], 1)])
  village
}

test "a loaded village carries on as the saved one would have" {
  var saved = busy_village(), loaded = Village.load(saved.save())
  expect loaded.status(HouseholdNumber(1)) == :declined
  expect loaded.status(HouseholdNumber(9)) is some(:assigned(_))

  crew = [interviewer(1, [], 9)]
  expect loaded.assign(on_day(2, :evening), crew) == saved.assign(on_day(2, :evening), crew)
  expect loaded.save() == saved.save()
}

test "a save that was cut off is refused" {
  saved = busy_village().save()
  expect Village.load(saved.first_bytes(each(0, 100, saved.size - 1))) fails Unreadable { .. }
}

test "a save that contradicts itself is refused" {
  (right, wrong) =
    each((`"released_batches":1`, `"released_batches":3`), (`"batch":2`, `"batch":3`))
  expect Village.load(busy_village().save().replace(right, wrong)) fails Unreadable { .. }
}

test "a save that has lost a household's reports isn't read as if there were none" {
  saved = busy_village().save().replace(each(`"reports"`, `"released_batches"`), `"other"`)
  expect Village.load(saved) fails Unreadable { .. }
}

test "a save with an open visit to a household that declined is refused" {
  var village = busy_village()
  _ = village.assign(on_day(1, :evening), [interviewer(1, [], 9)])
  damaged =
    village.save().replace(`{"away":{"whereabouts":"fields","back":"evening"}}`, `"declined"`)
  expect Village.load(damaged) fails Unreadable { .. }
}
