# Survey Revisit Director
A library, called from Rust, that tells a survey team which sampled households to visit and at what time of day, releases reserves when they're needed, and says when the team can leave a village. It knows households only by made-up numbers, and has no clock, files or network.

## Try it
Build the crate, and watch a team survey a made-up village of farmers and traders:

    stet build --lib rust revisit.stet -o dist/rust
    cargo run --offline --manifest-path hosts/rust/Cargo.toml

For the field, build with `stet release` in place of `stet build`. Add `stet_revisit = { path = "dist/rust" }` to your dependencies, with the path as it is from your program.

```rust
use stet_revisit::*;

fn main() -> Result<(), Box<dyn std::error::Error>> {
    let drawn = |number| DrawnHousehold { number: HouseholdNumber(number), languages: vec!["lug".into()] };
    let sample = Sample { target: 1, main: vec![drawn(101)], reserves: vec![vec![drawn(201), drawn(202)]] };
    let mut village = Village::new(&sample, &Protocol::default())?;
    let team = [Interviewer { id: InterviewerId(1), languages: vec!["lug".into()], visits: 4 }];

    let date = TimeDate { year: 2027, month: 3, day: 1 };
    let at_fields = Absence { whereabouts: Whereabouts::Fields, back: Some(TimeOfDay::Evening) };
    for (time, outcome) in [
        (TimeOfDay::Morning, Outcome::Away(at_fields)),
        (TimeOfDay::Evening, Outcome::Interviewed),
    ] {
        let now = Slot { date, time };
        let visit = village.assign(&now, &team)?.visits.remove(0);
        let report = Report { household: visit.household, interviewer: visit.interviewer, slot: now, outcome };
        village.record(&report, &now)?;
    }

    assert_eq!(village.progress()?.verdict, Verdict::Leave);
    Ok(())
}
```

## The calls
A *slot* is a local date and one of four times of day: morning, midday, afternoon or evening.

| Call on `Village` | What it does |
|-|-|
| `new(sample, protocol)` | Starts a village from its target, main sample and reserve batches. The protocol sets the required attempts, the times of day that the team works, and how many days it will wait for a household. |
| `set_working_times(times)` | Replaces the times of day that the team works, by which revisits are timed. That can close or reopen a household that's waiting only for the time that its neighbors gave. It's refused if they cover fewer different times of day than the protocol requires. |
| `assign(slot, team)` | Releases any reserves that are needed, and gives out visits. It also lists households that were due but had no speaker or no room. |
| `record(report, now)` | Takes a visit's outcome. Reports may come late, twice or out of order. A new miss, trip, appointment or language barrier is turned away if it's dated more than 21 days before `now`. |
| `withdraw(report)` | Takes back one report, however old, given just as it was recorded, and returns the household's new status. A household's only refusal can't be withdrawn. |
| `visits_to_stop(team)` | Lists the open visits that shouldn't be made, in drawn order, each just as it was given out and with its reason. It changes nothing. |
| `hand_back(visit)` | Takes back a visit that wasn't made, given just as `assign` returned it. It may come late or twice. |
| `status(household)` | Says where one household stands, with its appointment, date or open visit. |
| `progress()` | Counts the outcomes, with deferred households apart, and says `Stay`, `Leave` or `LeaveShort`. |
| `outstanding()` | Lists the released households that are open or deferred, in drawn order, each with its status, its languages and how many of its attempts count. |
| `chance_at_home(whereabouts, time)` | Shows what has been learned about the fields and the market. A miss that names a place teaches that place and no other. |
| `save()`, `load(text)` | Turn the village into JSON with a checksum, and back. |

The field program has seven duties:
- **Call `assign` at each of the protocol's working times,** and for any appointment outside them. A household's last attempt waits for its best working time. Outside the working times, a plan has only households that asked for that time of day.
- **Call `set_working_times` if the team drops a time of day.** Otherwise a last attempt, or a revisit at the time that neighbors gave, can wait for that time for good, and the team is never told to leave.
- **Report or hand back every visit.** Until then the household isn't given out again, and the team can't leave. If a report is turned away as too old, and its date is right, hand the visit back.
- **Drop a visit from an interviewer's list once its household is no longer `Assigned` that visit,** as when a refusal comes in from somebody else.
- **Check `visits_to_stop` after reports and withdrawals, and hand back the visits that were stopped.** Check after loading a save from an earlier version too.
- **Stop its phones from resending a report that has been withdrawn.** The library doesn't remember it, so if it's sent again it's treated as a new report.
- **Keep one copy of each village, and store `save()` after each change.** An older copy doesn't know who has declined since.

## When a household is unreachable
A household is `Unreachable` once it has been missed as often as the protocol requires: by default four times, at three times of day, on two days. But it stays `Waiting` while the time of day that neighbors gave last is a working time at which it has no miss that counts. After its required attempts it's revisited only at that time of day, and no sooner than they said. So loading a save from an earlier version may reopen a household, though a batch that was released for it stays released.

**The default protocol can leave a time of day untried,** so a household that's home only then, and whose neighbors don't say so, may be closed as unreachable. Requiring all four, with `times_of_day: 4`, prevents that. The team then has to work at all four.

## Trips, and how long the team waits
Report `Outcome::Travelling(date)` for a household that's away until a later date. It's then `Travelling`, its misses before that date don't count, and from that date on it's due a return visit. An appointment in the same slot or a later one cancels the trip, and so does a language barrier in a later slot. With a barrier in the same slot, as when it took a translator to hear of the trip, both the trip and the language hold, in earlier saves too.

**A mistyped return date can't be noticed,** as long as it's later than the visit, since a trip may be of any length. **A later report replaces it:** report the trip again with the right date, from the same slot or a later one, or withdraw the mistyped report. If the right report was already recorded before the mistyped one, sending it again does nothing, so withdraw. A miss doesn't correct it, and nobody is sent there before the mistyped date, so look over the dates in `outstanding()`.

The protocol's `waiting_days` is `Some(7)` by default, and `None` for no limit. It can't be changed, and a village that was saved before there were limits has none. A household is `Deferred` if its appointment or return is more than that many days after its earliest recorded visit. It then doesn't keep the team or hold back reserves, but a team that's still there, or comes back, is sent to it as usual. `Deferred` gives only the date, so the field program has to remember the time of an appointment that's outside the working times.

**The wait runs from the earliest recorded visit, even a miss.** So a household that's first found after the limit is deferred by any appointment, even one for that day.

## Visits that have become wrong
A colleague's report or a withdrawal can make a visit wrong while it's out. `visits_to_stop(team)` lists each such visit, with the first `StopReason` that applies:
1. `BeforeAppointment`: its slot is before the household's standing appointment.
2. `BeforeReturn`: its date is before the return date of the household's standing trip.
3. `NoSharedLanguage`: its interviewer is in that team, the household has a known language, and they share none. So pass everybody who is out, even if they have no room left.

A team that lists somebody twice is refused, as it is by `assign`. A listed visit stays open, and its household `Assigned`, since the interviewer may already be at the door. Hand it back once you've stopped them, or report it if they've made it.

## Taking back a mistake
Give `withdraw` the report's household, interviewer, slot and outcome, just as they were recorded. A report that was sent several times takes one withdrawal. Statuses, languages, attempts, progress, later plans and what the village has learned then come from the reports that remain, in the order that they were recorded. So a closed household may be open again, or an open one closed, and a team that was told to leave may have to stay.

Released batches stay released. A visit that's out stays out, and one that the report ended stays ended.

A withdrawal is turned away, and changes nothing, as `BadWithdrawal::NotInSample`, `NoSuchReport` or `OnlyRefusal`. **A household's only refusal can't be withdrawn, even if it was a mistake,** since the library can't tell it from a real one, and a household that declines is never visited again. So have interviewers check the number before they report a refusal.

## What's proved
These hold for every input, in calls that return. They rely on the standard library working as it says. A report that has been withdrawn is no longer one of a household's reports.

A released household is *open* while it's waiting, booked, travelling or assigned, and *closed* once it's interviewed, declined, ineligible, unable or unreachable. A deferred one is neither. A report *ends the work* if it's `interviewed`, `declined`, `ineligible` or `unable`. A *miss* is a report of `away`.
- **Refusals.** A refusal from a sampled household is always accepted. From then on the household is declined, whatever is withdrawn, and is never given out again.
- **Reports.** Any other report is accepted exactly when its household is released, it isn't dated in the future, it's at most 21 days old (unless it ends the work or repeats a recorded one), any appointment is after the visit and at most `appointment_days` ahead, and any return date is later than the visit's date. It's kept as it was sent, and changes no other household. An exact repeat isn't recorded again, so it doesn't replace a report that came in between. If reports disagree, `declined` wins, then `interviewed`, `ineligible` and `unable`.
- **Withdrawals.** A report can be withdrawn exactly when it's recorded and isn't its household's only refusal. It's then gone, and the household's other reports are all kept, in their order. Other households, open visits and released batches stay as they were, and a withdrawal that's turned away changes nothing.
- **Unreachable.** A household is unreachable only once its misses cover as many slots, times of day and dates as the protocol requires. A miss counts only if it's later than every visit at which the household made an appointment or needed another language, and isn't before the return date of its trip, unless that was cancelled. A household with a standing appointment, a standing trip or an open visit is never unreachable. Nor is one while the time that neighbors gave last is a working time at which it has no miss that counts.
- **Working times.** New ones are accepted exactly when they cover the required number of times of day. They close a waiting household only by dropping the untried time that its neighbors gave last, and reopen an unreachable one only by adding that time. They change no other status, and no report, appointment or open visit, and no call changes the rest of the protocol. Outside the working times, a household is given out or listed as left over only if its standing appointment, due or overdue, is for that time of day, and no trip overrides it.
- **Reserves.** Every household stays in the batch that it was drawn in. Batches are released whole and in order. `assign` releases the next one exactly when the target would be missed even if every open household were interviewed. Nobody is sent to an unreleased household.
- **Leaving.** A team is told to leave exactly when no household is open, and either the target is met or every batch has been released. So it may leave deferred households behind.
- **Languages.** A household's languages are those that the sample listed, until the latest one heard at the door replaces them. If any is known, it's given only to an interviewer who speaks one of them.
- **Appointments.** The appointment made last stands until the household is visited in that slot or later, and the household isn't given out before it. Slots are ordered by the calendar.
- **Trips.** A household's trip is the one from the latest slot, and within a slot the last recorded. An appointment in that slot or a later one cancels it, and so does a language barrier in a later slot. Otherwise it stands until the household is visited on the return date or later, and the household isn't given out before that date. If an appointment stands too, the later date governs, and on a tie the appointment.
- **Deferring.** Unless its work has ended or a visit is open, a household is deferred exactly when the appointment or trip that governs is more than `waiting_days` after its earliest recorded visit. The date is one that was reported for it. The limit changes no other status.
- **Outstanding.** A household is listed exactly when it's open or deferred. Each has its status, its languages and the number of slots with a miss that counts.
- **Open visits.** A household is never given to two interviewers in one plan, or given out while it's closed or has an open visit. A visit ends exactly when that very visit is handed back, its interviewer reports for its slot or a later one, or anybody's report ends the work there. An ended visit stays ended, even if its report is withdrawn, and handing it back never ends a later visit, even one by the same interviewer in the same slot.
- **Visits to stop.** An open visit is listed exactly when it's before the standing appointment, or before the return date of the standing trip, or its interviewer is in the team and speaks none of the household's known languages. The list is in drawn order, and has each visit as it was given out, with the first of those reasons that applies. The call is refused exactly when the team lists somebody twice.
- **Order.** A plan lists its visits as appointments, overdue appointments, language callbacks, return visits, revisits and then first visits.
- **Nobody is passed over.** A released household whose governing appointment is for that time of day, and is due or overdue, either gets a visit or is listed as left over. In the working times, so does one that's due its first visit, a language callback or a return visit. That holds for deferred households too, and for one that's waiting only for the time that neighbors gave, in each slot at that time of day after its last visit. That a household is left over only for want of a speaker or of room is only tested.
- **Neighbors.** No revisit is given out before the time that neighbors gave last. Once a household has had its required attempts, it's revisited only at that time of day.
- **Saves.** `load` reads what `save` wrote as the same village, in the same drawn order.

**A visit that becomes wrong is listed, and not called off.** Its household is still `Assigned` that visit, and only the field program can stop it.

The proofs stop at the library's calls. They take the reports, the time and the team as the field program gives them, and can't see whether it does its seven duties. The 21-day limit catches a miss with the wrong year, but only if `now` is right. Smaller slips can't be noticed: a miss that's misdated within the limit counts as an attempt on that date, and may start the wait early. A call with a date that doesn't exist is rejected before it begins, even if it reports a refusal, and has to be made again.

## What's only tested
- That `new` accepts every sample without repeats, and holds just its households, in their drawn order.
- That a household is left over only if there's no speaker or no room for it, who gets a visit when there isn't room for all, that nobody gets more visits than they have room for, and the reason given for a household that's left over.
- That the required revisits do come due, as do overdue appointments at other times of day, and that a village gets finished, even if its working times change.
- That a deferred household is planned in every other way as it would be with no limit, and that return visits and `outstanding` are in drawn order, with nobody listed twice.
- That the village learns nothing from a trip, and which place each other report teaches.
- That after a withdrawal, plans and what has been learned are in every way as if the report had never been sent. The exception is a visit's `earlier_hand_backs`, which also counts withdrawals between visits, to tell a new visit from one that has ended.
- The learning and the timing of revisits, including that the last required one is kept for the time that neighbors gave. Their weights are judgment, and have been tried only on made-up villages.
- The reason given for a bad report or withdrawal, the counts in `progress` other than `open`, `deferred` and `interviewed`, and the crossing to Rust.
- Refusing damaged saves, and reading those that are older or laid out differently, including that an older one has no limit on waiting.

## What's checked as it runs
- `load` checks a save's checksum, which catches accidents and not forgery. A save without one, as earlier versions wrote, is checked for missing fields and for some contradictions, but a lost open visit, report or household can't be noticed in it.
- Six assumptions inside the library are checked, as are four counters against overflow, and a call would be aborted if one failed.

The largest tests survey a town of 10,000 households with 200 interviewers, which takes under a second, and plan one slot for 20,000 in each mix of languages, for 20,000 that were all travelling, and for 20,000 whose interviews were all withdrawn. Another lists 20,000 visits to stop. Each batch that's released costs a pass over the sample, so releasing 1,000 batches at once can take 0.3 s, and 10,000 over 20 s.

## Where things are
| Path | What it has |
|-|-|
| revisit.stet | The village, and every call |
| rules/ | Household status, the protocol, learning, timing, pairing by language and the checksum |
| tests/ | Tests through the calls. fieldwork.tests and mishaps.tests run random villages against separate logbooks, waiting_model.tests checks trips, deferral and visits to stop against a plain model, learning_model.tests does the same for what's learned, withdrawal_model.tests compares a village with one that never had its withdrawn reports, and saves/ has a save in each form that must still load |
| hosts/rust/ | The Rust caller and its tests, which test/hosts.sh runs |
| NOTES.md | The rules that must always hold, and those that the spec left to us |
