import /revisit { Village }
import /rules/protocol { Protocol }
import /rules/report { HouseholdNumber, Language }
import /rules/sample { DrawnHousehold, Sample }
import /rules/slot { Slot }
import ./helpers { away, interviewer, on_day, visited }

const now = on_day(9, :evening)

fn village_listing(languages: [Language]) -> Village {
  main = [DrawnHousehold { number: HouseholdNumber(1), languages }]
  Village(Sample { target: 1, main }, Protocol {})
}

fn hear_language(edit village: Village, slot: Slot, language: Language) {
  _ = village.record(visited(1, slot, :needs_language(language)), now)
}

// Returns the languages whose speakers would be sent, if that were all that they spoke.
fn languages_sent(village: Village) -> List<Language> {
  spoken: List<Language> = ["lug", "teo", "xog"]
  spoken.filter(language => would_send(village, language))
}

fn would_send(take village: Village, language: Language) -> Bool {
  not village.assign(now, [interviewer(1, [language], 1)]).visits.is_empty()
}

test "a first visit is made in one of the languages that the sample lists" {
  expect languages_sent(village_listing(["teo"])) == ["teo"]
  expect languages_sent(village_listing(["xog", "lug"])) == ["lug", "xog"]
  expect languages_sent(village_listing([])) == ["lug", "teo", "xog"]
}

test "a reserve keeps the languages that the sample lists" {
  reserve = DrawnHousehold { number: HouseholdNumber(1), languages: ["teo"] }
  village = Village(Sample { target: 1, main: [], reserves: [[reserve]] }, Protocol {})
  expect languages_sent(village) == ["teo"]
}

test "language codes are compared exactly" {
  expect languages_sent(village_listing(["Lug", "teo ", "xo"])) == []
}

test "the language heard at the door replaces the listed ones, for revisits too" {
  var village = village_listing(["lug", "xog"])
  hear_language(edit village, on_day(1, :morning), "teo")
  expect languages_sent(village) == ["teo"]

  _ = village.record(visited(1, on_day(2, :morning), away), now)
  expect languages_sent(village) == ["teo"]
}

test "the language heard last stands, even if its report came first" {
  var village = village_listing(["lug"])
  heard: List<(Slot, Language)> = [(on_day(1, :evening), "teo"), (on_day(2, :morning), "xog")]
  for (slot, language) in each(heard, heard.reversed()) {
    hear_language(edit village, slot, language)
  }

  expect languages_sent(village) == ["xog"]
}

test "of two languages heard in one slot, the one recorded last stands" {
  var village = village_listing([])
  hear_language(edit village, on_day(1, :morning), "teo")
  hear_language(edit village, on_day(1, :morning), "xog")
  expect languages_sent(village) == ["xog"]
}
