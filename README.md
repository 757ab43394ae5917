# Survey Revisit Director
A library, called from Rust, that tells a survey team which sampled households to visit and at what time of day, releases reserves when they're needed, and says when the team can leave a village. It knows households only by made-up numbers, and has no clock, files or network.

## Try it
Build the crate, and watch a team survey a made-up village of farmers and traders:

    stet build --lib rust revisit.stet -o dist/rust
    cargo run --offline --manifest-path hosts/rust/Cargo.toml

For the field, build with `stet release` in place of `stet build`. Add `stet_revisit = { path = "dist/rust" }` to your dependencies, with the path as it is from your program.

```rust
use stet_revisit::*;

fn main() -> Result<(), Box<dyn std::error::Error>> {
    let drawn = |number| DrawnHousehold { number: HouseholdNumber(number), languages: vec!["lug".into()] };
    let sample = Sample { target: 1, main: vec![drawn(101)], reserves: vec![vec![drawn(201), drawn(202)]] };
    let mut village = Village::new(&sample, &Protocol::default())?;
    let team = [Interviewer { id: InterviewerId(1), languages: vec!["lug".into()], visits: 4 }];

    let date = TimeDate { year: 2027, month: 3, day: 1 };
    let at_fields = Absence { whereabouts: Whereabouts::Fields, back: Some(TimeOfDay::Evening) };
    for (time, outcome) in [
        (TimeOfDay::Morning, Outcome::Away(at_fields)),
        (TimeOfDay::Evening, Outcome::Interviewed),
    ] {
        let now = Slot { date, time };
        let visit = village.assign(&now, &team)?.visits.remove(0);
        let report = Report { household: visit.household, interviewer: visit.interviewer, slot: now, outcome };
        village.record(&report, &now)?;
    }

    assert_eq!(village.progress()?.verdict, Verdict::Leave);
    Ok(())
}
```

## The calls
A *slot* is a local date and one of four times of day: morning, midday, afternoon or evening.

| Call on `Village` | What it does |
|-|-|
| `new(sample, protocol)` | Starts a village from its target, main sample and reserve batches. The protocol sets the required attempts, and the times of day that the team works. |
| `assign(slot, team)` | Releases any reserves that are needed, and gives out visits. It also lists households that were due but had no speaker or no room. |
| `record(report, now)` | Takes a visit's outcome. Reports may come late, twice or out of order. |
| `hand_back(visit)` | Takes back a visit that wasn't made. |
| `status(household)` | Says where one household stands, with its appointment or open visit. |
| `progress()` | Counts the outcomes, and says `Stay`, `Leave` or `LeaveShort`. |
| `chance_at_home(whereabouts, time)` | Shows what has been learned about the fields and the market. |
| `save()`, `load(text)` | Turn the village into JSON and back. |

The field program has four duties:
- **Call `assign` at each of the protocol's working times,** and for any appointment outside them. A household's last attempt waits for its best time of day.
- **Report or hand back every visit.** Until then the household isn't given out again, and the team can't leave.
- **Drop a visit from an interviewer's list once its household is no longer `Assigned`,** as when a refusal comes in from somebody else.
- **Keep one copy of each village, and store `save()` after each change.** An older copy doesn't know who has declined since.

## What's proved
These hold for every input, in calls that return. They rely on the standard library working as it says.
- A refusal from a sampled household is always accepted and never forgotten, and that household is never given out again.
- A household is unreachable only after it was found away in as many slots, at as many times of day and on as many dates as the protocol requires, and never while it has a standing appointment.
- Every household stays in the batch that it was drawn in. Batches are released whole and in order, each only if the target is out of reach without it. Nobody is sent to an unreleased household.
- A team is told to leave only when no released household is open, and either the target is met or every batch has been released.
- A household is never given to two interviewers in one plan, or given out while it has an open visit, or before its standing appointment. If its languages are known, its interviewer speaks one of them.
- What `save` writes reads back as an equal village.

## What's only tested
- The order of slots, which appointment stands, which languages a household is taken to speak, and which report ends an open visit. The proofs above take these as given.
- That due households do get visits and a village gets finished, that appointments come first, and that nobody gets more visits than they have room for.
- That a household which needed another language is tried again before it's closed.
- The learning and the timing of revisits. Their weights are judgment, and have been tried only on made-up villages.
- Turning away bad reports and damaged saves, and the crossing to Rust.

Five assumptions inside the library are checked as it runs, and a call would be aborted if one failed. The largest test is a town of 10,000 households and 200 interviewers, whose whole survey takes under a second.

## Where things are
| Path | What it has |
|-|-|
| revisit.stet | The village, and every call |
| rules/ | Household status, the protocol, learning, timing and pairing by language |
| tests/ | Tests through the calls. fieldwork.tests runs random villages against a separate logbook |
| hosts/rust/ | The Rust caller and its tests, which test/hosts.sh runs |
| NOTES.md | Open questions, and the rules that the spec left to us |
