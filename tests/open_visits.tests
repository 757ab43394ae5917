import /revisit { Village }
import /rules/protocol { Protocol }
import /rules/report { HouseholdNumber, InterviewerId, Outcome, Report }
import /rules/sample { Sample }
import /rules/visit { Visit }
import ./helpers { away, date_of, drawn, interviewer, on_day, travelling_until, visited }

const home = HouseholdNumber(1)
const sent = on_day(2, :midday)
const now = on_day(3, :evening)

// Interviewer 1 is out on the visit.
fn village_with_visit() -> (Village, Visit) {
  var village = Village(Sample { target: 1, main: drawn([1]) }, Protocol {})
  visit = village.assign(sent, [interviewer(1, [], 1)]).visits[0]
  (village, visit)
}

test "one interviewer's old visit doesn't take back another's in the same slot" {
  var (village, first) = village_with_visit()
  expect village.hand_back(first)
  second = village.assign(sent, [interviewer(2, [], 1)]).visits[0]

  expect not village.hand_back(first)
  expect village.status(home) == :assigned(second)
  expect village.assign(sent, [interviewer(3, [], 1)]).visits == []
}

test "a hand-back that's sent twice doesn't take back the same interviewer's next visit" {
  var (village, first) = village_with_visit()
  expect village.hand_back(first)
  second = village.assign(sent, [interviewer(1, [], 1)]).visits[0]

  expect not village.hand_back(first)
  expect village.assign(sent, [interviewer(2, [], 1)]).visits == []
  expect village.hand_back(second)
}

test "a visit that differs from the open one in any way isn't taken back" {
  var (village, visit) = village_with_visit()
  other = each(
    Visit { ..visit, household: HouseholdNumber(2) },
    Visit { ..visit, slot: now },
    Visit { ..visit, purpose: :revisit },
    Visit { ..visit, earlier_hand_backs: 1 },
  )
  expect not village.hand_back(other)
  expect village.status(home) == :assigned(visit)
}

test "a visit that was made late ends with its report" {
  var (village, visit) = village_with_visit()
  made = each(on_day(2, :afternoon), on_day(3, :morning))
  expect village.record(visited(1, made, each(away, :needs_language("teo"))), now) == :waiting
  expect not village.hand_back(visit)
}

test "a trip ends an open visit as a miss does" {
  var (village, visit) = village_with_visit()
  trip = travelling_until(5)
  expect village.record(visited(1, on_day(2, :morning), trip), now) == :assigned(visit)
  expect village.record(visited(1, each(sent, now), trip), now) == :travelling(date_of(5))
  expect not village.hand_back(visit)
}

test "a visit that was made early has to be handed back as well as reported" {
  var (village, visit) = village_with_visit()
  made = each(on_day(2, :morning), on_day(1, :evening))
  expect village.record(visited(1, made, away), now) == :assigned(visit)
  expect village.progress().verdict == :stay
  expect village.hand_back(visit)
  expect village.status(home) == :waiting
}

test "a visit whose report is too old stays open until it's handed back" {
  var (village, visit) = village_with_visit()
  expect village.record(visited(1, sent, away), on_day(24, :morning)) fails :visit_too_old
  expect village.hand_back(visit)
}

test "somebody else's report ends a visit only if it ends the work there" {
  var (village, visit) = village_with_visit()
  other = Report {
    ..visited(1, each(on_day(1, :morning), sent, now), away),
    interviewer: InterviewerId(2),
  }

  for outcome in [
    away,
    :needs_language("teo"),
    :appointment(on_day(4, :morning)),
    travelling_until(5),
  ] {
    expect village.record(Report { ..other, outcome }, now) == :assigned(visit)
  }

  ending = each(Outcome.interviewed, :declined, :ineligible, :unable)
  _ = village.record(Report { ..other, outcome: ending }, now)
  expect not village.hand_back(visit)
  expect village.progress().open == 0
}

test "a hand-back of a visit whose report was withdrawn doesn't end the next one" {
  var (village, first) = village_with_visit()
  mistake = visited(1, sent, each(away, :interviewed))
  _ = village.record(mistake, now)
  expect village.withdraw(mistake) == :waiting
  expect not village.hand_back(first)

  village = Village.load(village.save())
  second = village.assign(sent, [interviewer(1, [], 1)]).visits[0]
  expect not village.hand_back(first)
  expect village.assign(sent, [interviewer(2, [], 1)]).visits == []
  expect village.hand_back(second)
}
