import json
import /revisit { Unreadable, Village }
import /rules/protocol { Protocol }
import /rules/report { Absence, HouseholdNumber }
import /rules/sample { Sample }
import ./helpers { drawn, interviewer, on_day, visited }

// No part of it is the default.
const strict = Protocol {
  attempts: 6,
  times_of_day: 2,
  days: 3,
  working_times: [:morning, :midday, :evening],
  appointment_days: 5,
}

// It has a refusal, an absence, an appointment, a released batch and an open visit.
fn busy_village(protocol: Protocol = Protocol {}) -> Village {
  sample = Sample { target: 3, main: drawn([3, 1, 2]), reserves: [drawn([9, 8]), drawn([7])] }
  var village = Village(sample, protocol)
  now = on_day(1, :morning)
  _ = village.record(visited(1, now, :declined), now)
  _ = village.record(visited(2, now, :away(Absence { whereabouts: :fields, back: :evening })), now)
  _ = village.record(visited(3, now, :appointment(on_day(2, :evening))), now)
  _ = village.assign(now, [interviewer(1, [], 1)])
  village
}

test "a loaded village carries on as the saved one would have" {
  var saved = busy_village(), loaded = Village.load(saved.save())
  expect loaded.status(HouseholdNumber(1)) == :declined
  expect loaded.status(HouseholdNumber(9)) is some(:assigned(_))

  crew = [interviewer(1, [], 9)]
  expect loaded.assign(on_day(2, :evening), crew) == saved.assign(on_day(2, :evening), crew)
  expect loaded.save() == saved.save()
}

test "a save that was cut off is refused" {
  saved = busy_village().save()
  expect Village.load(saved.first_bytes(each(0, 100, saved.size - 1))) fails Unreadable { .. }
}

test "a save that contradicts itself is refused" {
  (right, wrong) =
    each((`"released_batches":1`, `"released_batches":3`), (`"batch":2`, `"batch":3`))
  expect Village.load(busy_village().save().replace(right, wrong)) fails Unreadable { .. }
}

test "a save that has lost a household's reports isn't read as if there were none" {
  saved = busy_village().save().replace(each(`"reports"`, `"released_batches"`), `"other"`)
  expect Village.load(saved) fails Unreadable { .. }
}

test "a save with an open visit to a household that declined is refused" {
  var village = busy_village()
  _ = village.assign(on_day(1, :evening), [interviewer(1, [], 9)])
  damaged =
    village.save().replace(`{"away":{"whereabouts":"fields","back":"evening"}}`, `"declined"`)
  expect Village.load(damaged) fails Unreadable { .. }
}

test "a save that has lost part of its protocol isn't read with the default" {
  saved = busy_village(strict).save()
  lost = each(
    `"attempts":6,`,
    `"times_of_day":2,`,
    `"days":3,`,
    `"working_times":["morning","midday","evening"],`,
    `,"appointment_days":5`,
  )
  expect Village.load(saved.replace(lost, "")) fails Unreadable { .. }
}

test "a save whose field has a damaged name isn't read as if it had none" {
  name = each(`"attempts"`, `"open_visit"`, `"back"`, `"whereabouts"`)
  expect Village.load(busy_village(strict).save().replace(name, `"other"`)) fails Unreadable { .. }
}

test "a save may be laid out differently, as an editor or a database would" {
  saved = busy_village(strict).save()
  reordered = saved.replace(
    `"reserve_batches":2,"released_batches":1`,
    `"released_batches":1,"reserve_batches":2`,
  )
  expect reordered != saved
  expect Village.load(each(reordered, json.pretty(saved), saved + "\r\n", "\u{feff}" + saved))
      .save()
    == saved
}
