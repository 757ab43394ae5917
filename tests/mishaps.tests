// Phones act out of step with each other: they report visits that nobody gave them, send old
// reports again, withdraw them and hand back visits that are long gone, while the laptop restarts.
// Whatever they've done, no household is put to harm, and the village can still be finished.
import random
import /revisit { Village }
import /rules/protocol { Protocol }
import /rules/report { Absence, HouseholdNumber, InterviewerId, Language, Outcome, Report }
import /rules/sample { DrawnHousehold, Sample }
import /rules/slot { TimeOfDay }
import /rules/team { Interviewer }
import /rules/visit { Visit }
import ./helpers { away, interviewer, slot_at, travelling_until }

const codes: List<Language> = ["lug", "teo", "xog"]

// Interviewer n speaks language n alone, and so, by the sample, does household n.
const crew: List<Interviewer> = [
  interviewer(0, ["lug"], 1),
  interviewer(1, ["teo"], 1),
  interviewer(2, ["xog"], 1),
]

// One giving-out of a visit. Its position in `Field.given` tells it from any that looks the same.
data Errand { visit: Visit, tick: Int, position: Int }

// What the library has accepted about one household.
data Page {
  language: Int,
  heard_at: Int = -1,
  has_declined: Bool = false,
  // What somebody is out on.
  out: Errand? = none,
}

fn Page.hear(edit self, tick: Int, outcome: Outcome) {
  if outcome is :needs_language(code) and tick >= @heard_at {
    @language = codes.find(code) else panic("no such language")
    @heard_at = tick
  }
}

data Field {
  village: Village,
  pages: List<Page>,
  tick: Int = 0,
  given: List<Errand> = [],
  accepted: List<Report> = [],
}

fn Field.new(protocol: Protocol) -> Field {
  drawn =
    List.filled_by(3, at => DrawnHousehold { number: HouseholdNumber(at), languages: [codes[at]] })
  Field {
    village: Village(Sample { target: 2, main: drawn[..2], reserves: [drawn[2..]] }, protocol),
    pages: List.filled_by(3, language => Page { language }),
  }
}

fn Field.assign(edit self) {
  for visit in @village.assign(slot_at(@tick), crew).visits {
    edit page = @pages[Int(visit.household)]
    expect not page.has_declined and page.out is none
    expect Int(visit.interviewer) == page.language
    errand = Errand { visit, tick: @tick, position: @given.size }
    page.out = errand
    @given.push(errand)
  }
}

fn Field.report(edit self, household: Int, from: Int, tick: Int, outcome: Outcome) {
  report = Report {
    household: HouseholdNumber(household),
    interviewer: InterviewerId(from),
    slot: slot_at(tick),
    outcome,
  }

  _ = @village.record(report, slot_at(@tick)) catch :not_released { return }
  if @accepted.has(report) { return }
  @accepted.push(report)

  edit page = @pages[household]
  if outcome is :declined { page.has_declined = true }
  page.hear(tick, outcome)

  is_own = page.out is some(out) and Int(out.visit.interviewer) == from and tick >= out.tick
  if is_own or outcome is :interviewed | :declined | :ineligible | :unable { page.out = none }
}

// It leaves alone who is out, and who has ever declined.
fn Field.withdraw(edit self, report: Report) {
  _ = @village.withdraw(report) catch :only_refusal {
    expect report.outcome is :declined
    return
  }

  @accepted.retain(kept => kept != report)
  edit page = @pages[Int(report.household)]
  page.language = Int(report.household)
  page.heard_at = -1
  for tick in 0..=@tick {
    for kept in @accepted {
      if kept.household == report.household and kept.slot == slot_at(tick) {
        page.hear(tick, kept.outcome)
      }
    }
  }
}

fn Field.hand_back(edit self, errand: Errand) {
  edit page = @pages[Int(errand.visit.household)]
  is_open = page.out == errand
  expect @village.hand_back(errand.visit) == is_open
  if is_open { page.out = none }
}

fn any_outcome(edit rng: random.Rng, tick: Int) -> Outcome {
  match rng.below(35) {
    0 => :declined
    1 => [Outcome.interviewed, :ineligible, :unable][rng.below(3)]
    2..=7 => :appointment(slot_at(tick + 1 + rng.below(8)))
    8..=15 => :needs_language(codes[rng.below(3)])
    16..=21 => :away(Absence { whereabouts: :fields, back: TimeOfDay.all[rng.below(4)] })
    30..=34 => travelling_until(2 + tick / 4 + rng.below(10))
    else => away
  }
}

fn Field.take_any_step(edit self, edit rng: random.Rng) {
  match rng.below(11) {
    0 | 1 => @tick += 1 + rng.below(4)
    2 | 3 | 4 => @assign()
    5 | 6 => {
      tick = max(@tick - rng.below(4), 0)
      @report(rng.below(3), rng.below(3), tick, any_outcome(edit rng, tick))
    }
    7 => if rng.choice(@given) is some(errand) { @hand_back(errand) }
    8 => if rng.choice(@accepted) is some(repeat) { _ = @village.record(repeat, slot_at(@tick)) }
    9 => if rng.choice(@accepted) is some(mistake) { @withdraw(mistake) }
    else => @village = Village.load(@village.save())
  }
}

test "no mix of stray reports, stale hand-backs and restarts breaks a rule" (seed: u32) {
  var rng = random.new(seed)
  var field = Field(Protocol {
    attempts: 2 + rng.below(4),
    times_of_day: 2 + rng.below(3),
    days: 1 + rng.below(3),
  })

  for _ in 0..90 {
    field.take_any_step(edit rng)
    for number, page in field.pages {
      status = field.village.status(HouseholdNumber(number))
      expect (status == :declined) == page.has_declined
      expect (status is some(:assigned(_))) == (page.out is not none)
    }
  }

  // From here on, nobody is ever home, and each visit is reported as it's made.
  for _ in 0..400 {
    field.assign()
    for number, page in copy field.pages {
      if page.out is some(out) {
        field.report(number, Int(out.visit.interviewer), field.tick, away)
      }
    }

    if field.village.progress().verdict != :stay { return }
    field.tick += 1
  }

  panic("the team is still there after 100 days")
}
