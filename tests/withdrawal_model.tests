// Records, repeats and withdraws reports at random, and checks the village against one that only
// ever had the reports that remain.
import random
import /revisit { Village }
import /rules/protocol { Protocol }
import /rules/report { Absence, HouseholdNumber, InterviewerId, Outcome, Report, Whereabouts }
import /rules/sample { Sample }
import /rules/slot { Slot, TimeOfDay }
import /rules/visit { Plan, Visit }
import ./helpers { all_chances, any_slot, drawn, interviewer, on_day, travelling_until }

const households = [0, 1, 2]
const now = on_day(3, :evening)

fn any_report(edit rng: random.Rng) -> Report {
  outcome: Outcome = match rng.below(24) {
    0 => :declined
    1 | 2 => [Outcome.interviewed, :ineligible, :unable][rng.below(3)]
    3..=5 => :appointment(any_slot(edit rng, 4))
    6..=8 => :needs_language(if rng.below(2) == 0 { "lug" } else { "teo" })
    9..=11 => travelling_until(4 + rng.below(4))
    12..=16 => :away(Absence { whereabouts: :market, back: TimeOfDay.all[rng.below(4)] })
    else => :away(Absence { whereabouts: Whereabouts.all[rng.below(3)] })
  }

  Report {
    household: HouseholdNumber(households[rng.below(households.size)]),
    interviewer: InterviewerId(rng.below(2)),
    slot: any_slot(edit rng, 1),
    outcome,
  }
}

fn village_after(reports: [Report]) -> Village {
  protocol = Protocol { attempts: 2, times_of_day: 2, days: 1, waiting_days: 3 }
  var village = Village(Sample { target: 2, main: drawn(households) }, protocol)
  for report in reports { _ = village.record(report, now) }
  village
}

// Leaves out the count that tells one giving-out from another, which a withdrawal does change.
fn plan_for(take village: Village, slot: Slot) -> Plan {
  plan = village.assign(slot, [interviewer(1, ["lug"], 2)])
  Plan { ..plan, visits: plan.visits.map(visit => Visit { ..visit, earlier_hand_backs: 0 }) }
}

fn check_alike(village: Village, model: Village, slot: Slot) {
  for number in households {
    expect village.status(HouseholdNumber(number)) == model.status(HouseholdNumber(number))
  }

  expect village.progress() == model.progress()
  expect village.outstanding() == model.outstanding()
  expect plan_for(village, slot) == plan_for(model, slot)
  expect all_chances(village) == all_chances(model)
}

test "a village is just as if its withdrawn reports had never been sent" (seed: u32) {
  var rng = random.new(seed), village = village_after([])
  var sent = List<Report>(), remaining = List<Report>()
  for _ in 0..40 {
    if sent.is_empty() or rng.below(2) == 0 { sent.push(any_report(edit rng)) }
    report = sent[rng.below(sent.size)]
    refusals =
      remaining.filter(kept => kept.household == report.household and kept.outcome is :declined)

    if rng.below(3) > 0 {
      _ = village.record(report, now)
      remaining.push_unique(report)
    } else if not remaining.has(report) {
      expect village.withdraw(report) fails :no_such_report
    } else if refusals == [report] {
      expect village.withdraw(report) fails :only_refusal
    } else {
      remaining = remaining.filter(kept => kept != report)
      expect village.withdraw(report) == village_after(remaining).status(report.household)
      village = Village.load(village.save())
    }

    check_alike(village, village_after(remaining), any_slot(edit rng, 3))
  }
}
