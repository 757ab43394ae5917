# Survey Revisit Director
A survey is skewed if it reaches only the people who are easy to find at home. This library tells a survey team which sampled households to visit and at what time of day, releases reserves when they're needed, and says when the team can leave a village. Your Rust *field program* calls it, and keeps the questionnaires. The library knows households only by made-up numbers, and has no clock, files or network.

## Try it
These commands build the crate, and show a team surveying a made-up village:

```sh
stet build --lib rust revisit.stet -o dist/rust
cargo run --offline --manifest-path hosts/rust/Cargo.toml
```

For the field, use `stet release` in place of `stet build`. Add `stet_revisit = { path = "dist/rust" }` to your dependencies, with the path as it is from your program.

The main job is to ask for visits, make them and report them, until the team may leave. In this program, household 101 is at the fields in the morning, and is interviewed in the evening.

```rust
use stet_revisit::*;

fn main() -> Result<(), Box<dyn std::error::Error>> {
    let drawn = |number| DrawnHousehold { number: HouseholdNumber(number), languages: vec!["lug".into()] };
    let sample = Sample { target: 1, main: vec![drawn(101)], reserves: vec![vec![drawn(201), drawn(202)]] };
    let mut village = Village::new(&sample, &Protocol::default())?;
    let team = [Interviewer { id: InterviewerId(1), languages: vec!["lug".into()], visits: 4 }];

    let date = TimeDate { year: 2027, month: 3, day: 1 };
    let at_fields = Absence { whereabouts: Whereabouts::Fields, back: Some(TimeOfDay::Evening) };
    for (time, outcome) in [
        (TimeOfDay::Morning, Outcome::Away(at_fields)),
        (TimeOfDay::Evening, Outcome::Interviewed),
    ] {
        let now = Slot { date, time };
        let visit = village.assign(&now, &team)?.visits.remove(0);
        let report = Report { household: visit.household, interviewer: visit.interviewer, slot: now, outcome };
        village.record(&report, &now)?;
    }

    assert_eq!(village.progress()?.verdict, Verdict::Leave);
    Ok(())
}
```

## Terms
- A *slot* is a local date and a time of day: morning, midday, afternoon or evening. Reports are ordered by their slots, and within a slot as they were recorded.
- The *sample* has a target number of interviews, the main households, and *batches* of reserves, all in their *drawn order*. The main households start out *released*.
- The *protocol* sets the *working times*, which are the team's times of day, and the *required attempts*. By default those are four, at three times of day, on two days.
- A report *ends the work* if it's `Interviewed`, `Declined` (a *refusal*), `Ineligible` or `Unable`. Otherwise it's a *miss* (`Away`), an appointment, a *language barrier* (`NeedsLanguage`) or a *trip* (`Travelling`, until a return date).
- A household's latest appointment *stands* until it's visited in that slot or later.
- Its latest trip is *cancelled* by an appointment made in the same slot or later, or by a language barrier in a later slot. Otherwise it *stands* until a visit on the return date or later. If an appointment and a trip both stand, the one with the later date *governs*, and on a tie the appointment.
- A miss *counts* as an attempt if it's in a later slot than every visit at which the household made an appointment or needed another language, and isn't before the return date of the latest trip, unless that was cancelled. A slot counts once.
- The *neighbors' time* is the time of day at which a household was last said to be expected home. It's *untried* until a miss that counts is at that time of day.
- A visit is *open* from when it's given out until it's reported or handed back.
- A released household is *open* while it's `Waiting`, `Booked`, `Travelling` or `Assigned`, and *closed* once its work has ended or it's `Unreachable`. It's neither while it's `Deferred`, which means that the team won't wait for its date.

## The calls
| Call on `Village` | What it does |
|-|-|
| `new(sample, protocol)` | Starts a village. |
| `assign(slot, team)` | Releases any reserves that are needed, and returns a *plan* of visits. A household that's due but has no speaker or no room is listed as *left over*. |
| `record(report, now)` | Takes a visit's outcome. Reports may come late, twice or out of order. |
| `withdraw(report)` | Takes back a mistaken report of any age, given just as it was recorded. |
| `visits_to_stop(team)` | Lists the open visits that later news has made wrong. They stay open. |
| `hand_back(visit)` | Takes back a visit that wasn't made, given just as `assign` returned it. |
| `set_working_times(times)` | Replaces the working times. |
| `status(household)` | Says where one household stands. |
| `progress()` | Counts the released households' outcomes, and says `Stay`, `Leave` or `LeaveShort`. |
| `outstanding()` | Lists the open and deferred households. |
| `chance_at_home(whereabouts, time)` | Shows what has been learned about when people are back from the fields or the market. |
| `save()`, `load(text)` | Turn the village into JSON with a checksum, and back. |

## The field program's duties
- **Call `assign` at each working time,** and for any appointment outside them. `Deferred` gives only a date, so remember the time of such an appointment.
- **Call `set_working_times` if the team drops a time of day.** Otherwise a revisit can wait for that time for good, and the team is never told to leave.
- **Report or hand back every visit.** Until then the household isn't given out again, and the team can't leave. Hand it back too if it was made early, or if its rightly dated report is turned away as too old.
- **Drop a visit from an interviewer's list once its household is no longer `Assigned` that visit,** as when somebody else reports a refusal.
- **Check `visits_to_stop` after reports, withdrawals and loading a save.** Pass everybody who is out, even if they have no room left. Hand back the visits that you stop, and report any that were made all the same.
- **Stop phones from resending a withdrawn report,** which would be taken for a new one.
- **Keep one copy of each village, and store `save()` after each change.** An older copy doesn't know who has declined since.

## Warnings
- **The default protocol can leave a time of day untried.** A household that's home only then, and whose neighbors don't say so, may be closed as unreachable. To prevent that, set `times_of_day: 4`, and work at all four.
- **A household's only refusal can't be withdrawn, even if it was a mistake** or the household is still in reserve. Have interviewers check the number first.
- **Most wrong dates can't be noticed, and one can release a batch for good.** Take `now` from a clock that you trust, and not from the reporting phone. Look over the dates in `outstanding()`, since nobody is sent before a mistyped return date. Correct one by withdrawing its report, or by reporting the trip again from the same slot or later. An exact repeat of a recorded report corrects nothing.
- **A date that doesn't exist is rejected before the call begins,** even with a refusal, so send that report again.
- **A withdrawal can reopen a household,** so a team that was told to leave may have to stay.
- **The wait for a household runs from its earliest recorded visit, even a miss.** One that's first found after `waiting_days` is deferred by any appointment, even for that day.
- **An appointment that's too far ahead is turned away.** Agree on an earlier date or report `Unable`, since a visit that's handed back is given out again at once.
- **A household whose language nobody speaks keeps the team** until it's reported as `Unable`.
- **An interview that was turned away as `NotReleased` counts** if it's sent again after the release.
- **Saves from earlier versions still load, and are judged by today's rules,** which may reopen a household. One from before `waiting_days` has no limit on waiting. In one without a checksum, a lost refusal, other report, open visit or household can't be noticed.
- **Very large towns can be slow.** Surveying 10,000 households took under a second. But one plan for 20,000 in two languages took about a minute, when 400 interviewers had room for 50 each and only half spoke both. Releasing 1,000 batches at once took 0.3 s, and 10,000 nearly 30 s.

## What's proved
These hold for every input, in calls that return, if the standard library works as it says. The proofs take the reports, the time and the team as they're given, and can't see whether the field program does its duties.
- **The terms.** Slots follow the calendar, and appointments, trips and misses stand, govern and count as the terms above say.
- **Refusals.** A sampled household's refusal is always accepted, and it's never given out again, whatever is withdrawn.
- **Reports.** Any other report is accepted exactly when its household is released and its dates make sense. It can't be in the future, or over 21 days old unless it ends the work or is a repeat. An appointment has to be after the visit and within `appointment_days` (7 by default), and a return date on a later day. A report is kept once, as it was sent, and changes no other household. If reports disagree, `Declined` wins, then `Interviewed`, `Ineligible` and `Unable`.
- **Withdrawals.** Any recorded report but a household's only refusal can be withdrawn, and is then gone. Other reports, open visits and released batches stay as they were. A report or a withdrawal that's turned away changes nothing.
- **Unreachable.** A household is unreachable only once the misses that count cover the required attempts, and the neighbors' time if that's a working time. It never is while it has a standing appointment, a standing trip or an open visit.
- **Reserves.** Batches are released whole and in drawn order. `assign` releases the next exactly when the target would be missed even if every open household were interviewed. Nobody is sent to an unreleased household.
- **Leaving.** A team is told to leave exactly when no household is open, and either the target is met or every batch is released. `LeaveShort` says how many interviews are missing.
- **Deferring.** Unless its work has ended or a visit is open, a household is deferred exactly when the date that governs is more than `waiting_days` (7 by default, or `None` for no limit) after its earliest recorded visit.
- **Who is sent.** No household is given out while it's closed or has an open visit, twice in a plan, or before its standing appointment or the return date of its standing trip. Its interviewer speaks one of its languages, if any is known. Those are the sample's, until the latest one heard at the door replaces them.
- **Revisits.** None is given out before the neighbors' time. After the required attempts, a household is revisited only at that time of day.
- **Nobody is passed over.** Take an open or deferred household with no open visit, and a slot after its last visit. It gets a visit or is listed as left over if its governing appointment is due or overdue, and is for that time of day. In the working times, so does one that's due a first visit, a callback after a language barrier, a return visit after a trip, or the revisit after its required attempts.
- **Order.** A plan lists appointments, overdue appointments, language callbacks, return visits, revisits and then first visits.
- **Working times.** Outside them, a plan names only households whose governing appointment is due or overdue, and is for that time of day. New ones are accepted exactly when they cover the required number of times of day. They change a status only by dropping or adding an untried neighbors' time, which can close or reopen that household. No call changes the rest of the protocol.
- **Open visits.** A visit ends exactly when it's handed back, its interviewer reports for its slot or a later one, or anybody's report ends the work. It stays ended, and handing it back again never ends a later visit.
- **Visits to stop.** An open visit is listed exactly when it's before the standing appointment (`BeforeAppointment`) or the standing trip's return date (`BeforeReturn`), or its interviewer is in the team and speaks none of the household's known languages (`NoSharedLanguage`). The list is in drawn order, and gives the first reason that applies. Like `assign`, the call is refused exactly when the team lists somebody twice.
- **Outstanding.** Exactly the open and deferred households are listed, each with its status, its languages and the attempts that count.
- **Saves.** `load` reads what `save` wrote as the same village.

## What's only tested
- The required revisits come due, as do overdue appointments at other times of day, and a village gets finished even if its working times change.
- The village learns, and times its revisits, as NOTES.md says. The weights are judgment, and have been tried only on made-up villages.
- The most urgent households get the room that there is, nobody gets more visits than they have room for, and a household is left over only for the reason given.
- A deferred household is planned in every other way as it would be with no limit.
- After a withdrawal, plans and learning are as if the report had never been sent, apart from the number that tells visits apart, `earlier_hand_backs`.
- `new` accepts every sample without repeats, and holds just its households. They stay in drawn order there, among return visits and in `outstanding`, with nobody listed twice.
- The right reason is given for a bad report or withdrawal, and `progress` is right in its counts other than `open`, `deferred` and `interviewed`.
- Damaged saves are refused, and those that are older or laid out differently are read. The checksum catches accidents, and not forgery.
- Values cross to Rust and back unchanged.

Six assumptions inside the library, and four counters that could overflow, are checked as it runs. A call would be aborted if one failed.

## Where things are
| Path | What it has |
|-|-|
| revisit.stet | The village and every call, with their claims |
| village/ | The release of reserves, and the reading of irregular saves |
| rules/ | The types, and a module for each decision, such as who is due (timing) and who goes (dispatch) |
| rules/household/ | What one household's reports mean, with a file for each subject |
| tests/ | Tests through the calls, by subject, and the helpers that they share. fieldwork.tests, mishaps.tests and each `_model` file check random villages against plain models. saves/ has saves that must still load |
| hosts/rust/ | The Rust caller and its tests, which test/hosts.sh runs along with the example above |
| NOTES.md | The rules that must always hold, and the finer ones that this page leaves out |

To check a change, run `stet prove --thorough`, and then `stet test --thorough --scripts`.
