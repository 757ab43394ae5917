import json
import /revisit { Unreadable, Village }
import /rules/checksum
import /rules/protocol { Protocol }
import /rules/report { Absence, HouseholdNumber }
import /rules/sample { Sample }
import ./helpers { drawn, interviewer, on_day, visited }

// No part of it is the default.
const strict = Protocol {
  attempts: 6,
  times_of_day: 2,
  days: 3,
  working_times: [:morning, :midday, :evening],
  appointment_days: 5,
  waiting_days: none,
}

// It has a refusal, an absence, an appointment, a released batch and an open visit.
fn busy_village(protocol: Protocol = Protocol {}) -> Village {
  sample = Sample { target: 3, main: drawn([3, 1, 2]), reserves: [drawn([9, 8]), drawn([7])] }
  var village = Village(sample, protocol)
  now = on_day(1, :morning)
  _ = village.record(visited(1, now, :declined), now)
  _ = village.record(visited(2, now, :away(Absence { whereabouts: :fields, back: :evening })), now)
  _ = village.record(visited(3, now, :appointment(on_day(2, :evening))), now)
  _ = village.assign(now, [interviewer(1, [], 1)])
  village
}

// `busy_village(strict)`, as it was saved before there were checksums, and as it has been since.
// Villages in the field are in both forms, so don't write these files again.
const without_checksum: Str = embed "saves/without_checksum.json"
const with_checksum: Str = embed "saves/with_checksum.json"

// A save as it is, and in the older form, whose damage no checksum would show.
fn in_each_form(village: Village) -> Text {
  saved = village.save()
  each(saved, checksum.remove(saved) else panic("a save has a checksum"))
}

test "a loaded village carries on as the saved one would have" {
  var saved = busy_village(), loaded = Village.load(saved.save())
  expect loaded.status(HouseholdNumber(1)) == :declined
  expect loaded.status(HouseholdNumber(9)) is some(:assigned(_))

  crew = [interviewer(1, [], 9)]
  expect loaded.assign(on_day(2, :evening), crew) == saved.assign(on_day(2, :evening), crew)
  expect loaded.save() == saved.save()
}

test "a save that was cut off is refused" {
  saved = in_each_form(busy_village())
  expect Village.load(saved.first_bytes(each(0, 100, saved.size - 1))) fails Unreadable { .. }
}

test "a save that contradicts itself is refused" {
  (right, wrong) =
    each((`"released_batches":1`, `"released_batches":3`), (`"batch":2`, `"batch":3`))
  expect Village.load(in_each_form(busy_village()).replace(right, wrong)) fails Unreadable { .. }
}

test "a save that has lost a household's reports isn't read as if there were none" {
  saved = in_each_form(busy_village()).replace(each(`"reports"`, `"released_batches"`), `"other"`)
  expect Village.load(saved) fails Unreadable { .. }
}

test "a save with an open visit to a household that declined is refused" {
  var village = busy_village()
  _ = village.assign(on_day(1, :evening), [interviewer(1, [], 9)])
  damaged = in_each_form(village)
    .replace(`{"away":{"whereabouts":"fields","back":"evening"}}`, `"declined"`)
  expect Village.load(damaged) fails Unreadable { .. }
}

test "a save that has lost part of its protocol isn't read with the default" {
  saved = in_each_form(busy_village(strict))
  lost = each(
    `"attempts":6,`,
    `"times_of_day":2,`,
    `"days":3,`,
    `"working_times":["morning","midday","evening"],`,
    `,"appointment_days":5`,
  )
  expect Village.load(saved.replace(lost, "")) fails Unreadable { .. }
}

test "a save whose field has a damaged name isn't read as if it had none" {
  name = each(`"attempts"`, `"open_visit"`, `"back"`, `"whereabouts"`)
  expect Village.load(
    in_each_form(busy_village(strict)).replace(name, `"other"`)
  ) fails Unreadable { .. }
}

test "a save may be laid out differently, as an editor or a database would" {
  saved = in_each_form(busy_village(strict))
  reordered = saved.replace(
    `"reserve_batches":2,"released_batches":1`,
    `"released_batches":1,"reserve_batches":2`,
  )
  expect reordered != saved
  text = each(reordered, json.pretty(saved), saved + "\r\n", "\u{feff}" + saved)
  expect Village.load(text).save() == busy_village(strict).save()
}

test "the saves of earlier versions are still read" {
  saved = each(without_checksum, with_checksum)
  expect Village.load(each(saved, saved.trim())).save() == busy_village(strict).save()
}

test "an earlier version's save has no limit on waiting, however it's laid out" {
  saved = each(without_checksum, with_checksum)
  loaded = Village.load(each(saved, json.pretty(saved), "\u{feff}" + saved))
  expect loaded.save() == with_checksum.trim()
}

test "a save keeps its limit on waiting, and is refused if it has lost it" {
  days = each(0, 7, 30)
  village = busy_village(Protocol { waiting_days: days })
  expect Village.load(each(village.save(), json.pretty(village.save()))) == village

  damaged = village.save().replace(",\"waiting_days\":{days}", "")
  expect Village.load(each(damaged, json.pretty(damaged))) fails Unreadable { .. }
}

test "a save remembers which visits have been handed back" {
  var village = Village(Sample { target: 1, main: drawn([1]) }, Protocol {})
  now = on_day(1, :morning)
  first = village.assign(now, [interviewer(1, [], 1)]).visits[0]
  expect village.hand_back(first)
  second = village.assign(now, [interviewer(1, [], 1)]).visits[0]

  var loaded = Village.load(each(village.save(), json.pretty(village.save())))
  expect not loaded.hand_back(first)
  expect loaded.hand_back(second)
}

test "a save that has lost an open visit, a refusal or a household is refused" {
  lost = each(
    `,"open_visit":{"household":9,"interviewer":1,"slot":{"date":"2027-03-01","time":"morning"},"purpose":"first_visit"}`,
    `{"household":1,"interviewer":1,"slot":{"date":"2027-03-01","time":"morning"},"outcome":"declined"}`,
    `[8,{"batch":1,"listed_languages":[],"reports":[]}],`,
  )
  damaged = busy_village().save().replace(lost, "")
  expect Village.load(each(damaged, json.pretty(damaged))) fails Unreadable { .. }
}

test "a save with any one character changed is refused" {
  saved = busy_village(strict).save()
  for at, byte in saved.bytes {
    other = if byte == '2' { "3" } else { "2" }
    expect Village.load("{saved[..at]}{other}{saved[at + 1..]}") fails Unreadable { .. }
  }
}

test "no run of members or items can drop out of a save and change the village" {
  saved = busy_village(strict).save()
  edges = List
    .filled_by(saved.size, at => at)
    .filter(at => ",[]\{}".has(saved[at]) or ",[\{".has(saved[max(at - 1, 0)]))
  for i, from in edges {
    for to in edges[i + 1..] {
      loaded = Village.load(saved[..from] + saved[to..]) catch _ { continue }
      expect loaded.save() == saved
    }
  }
}

test "a newer version's save is refused if reading it would drop a field" {
  newer = checksum.add(without_checksum.replace(`"target":3`, `"target":3,"quota":2`))
  expect Village.load(newer) fails Unreadable { .. }
}
