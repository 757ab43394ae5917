//! Runs the made-up village, and checks the results against what its residents are really like.
use field_demo::{residents::*, survey, team};
use std::{collections::BTreeSet, time::Instant};
use stet_revisit::*;

/// Checks that everyone in the released sample who could be found was, however hard that was.
fn assert_nobody_is_missed(village: &Village, residents: &Residents, released: usize) {
    for (n, resident) in residents.0.iter().enumerate() {
        let expected = if n >= released {
            assert!(resident.knocks.is_empty());
            Status::InReserve
        } else if resident.habit == Habit::Traveler {
            let times: BTreeSet<_> = resident.knocks.iter().map(|slot| slot.time).collect();
            assert!(resident.knocks.len() >= 4 && times.len() >= 3);
            Status::Unreachable
        } else if resident.declines {
            Status::Declined
        } else {
            Status::Interviewed
        };
        assert_eq!(
            village.status(HouseholdNumber(n as i64)).unwrap(),
            Some(expected),
            "household {n}"
        );
    }
}

#[test]
fn farmers_and_traders_are_reached_as_surely_as_people_who_stay_home() {
    let mut residents = Residents::new(55);
    let village =
        survey(&residents.sample(36, 40, 5), &mut residents, &team(3), |_, _| {}).unwrap();
    let progress = village.progress().unwrap();
    assert_eq!((progress.verdict, progress.released_batches), (Verdict::Leave, 1));
    assert_nobody_is_missed(&village, &residents, 45);
}

#[test]
fn a_household_that_declines_at_its_first_visit_gets_no_other() {
    let mut residents = Residents::new(20);
    for resident in &mut residents.0 {
        (resident.habit, resident.language, resident.declines) = (Habit::Home, "lug", true);
    }
    let village = survey(&residents.sample(5, 10, 5), &mut residents, &team(1), |_, _| {}).unwrap();
    assert_eq!(village.progress().unwrap().verdict, Verdict::LeaveShort(5));
    assert!(residents.0.iter().all(|resident| resident.knocks.len() == 1));
}

#[test]
fn a_town_of_ten_thousand_households_is_surveyed_whole() {
    let mut residents = Residents::new(10_000);
    let village =
        survey(&residents.sample(7_000, 7_000, 50), &mut residents, &team(200), |_, _| {}).unwrap();
    let progress = village.progress().unwrap();
    assert_eq!(progress.verdict, Verdict::Leave);
    assert_nobody_is_missed(&village, &residents, 7_000 + 50 * progress.released_batches);
}

#[test]
fn a_town_that_is_all_travelling_is_listed_and_planned_whole() {
    let sample = Residents::new(20_000).sample(1, 20_000, 1);
    let mut village = Village::new(&sample, &Protocol::default()).unwrap();
    let date = |day| TimeDate { year: 2027, month: 3, day };
    let morning = |day| Slot { date: date(day), time: TimeOfDay::Morning };
    let (slot, interviewer) = (morning(1), InterviewerId(0));
    for n in 0..20_000 {
        // Half are due back by the 8th, and half after it.
        let (household, outcome) = (HouseholdNumber(n), Outcome::Travelling(date(2 + n % 14)));
        village.record(&Report { household, interviewer, slot, outcome }, &slot).unwrap();
    }

    let mut village = Village::load(&village.save().unwrap()).unwrap();
    let progress = village.progress().unwrap();
    assert_eq!((progress.open, progress.deferred), (10_003, 9_997));
    assert!(village.outstanding().unwrap().iter().map(|one| one.household.0).eq(0..20_000));

    let plan = village.assign(&morning(15), &team(400)).unwrap();
    assert_eq!((plan.visits.len(), plan.left_over.len()), (1_600, 18_400));
}

#[test]
fn a_town_whose_interviews_are_all_withdrawn_is_open_again() {
    let sample = Residents::new(20_000).sample(20_000, 20_000, 1);
    let mut village = Village::new(&sample, &Protocol::default()).unwrap();
    let slot = Slot { date: TimeDate { year: 2027, month: 3, day: 1 }, time: TimeOfDay::Morning };
    let interview = |n| Report {
        household: HouseholdNumber(n),
        interviewer: InterviewerId(0),
        slot,
        outcome: Outcome::Interviewed,
    };
    for n in 0..20_000 {
        village.record(&interview(n), &slot).unwrap();
    }
    assert_eq!(village.progress().unwrap().verdict, Verdict::Leave);

    for n in 0..20_000 {
        assert_eq!(village.withdraw(&interview(n)).unwrap(), Status::Waiting);
    }
    let mut village = Village::load(&village.save().unwrap()).unwrap();
    let progress = village.progress().unwrap();
    assert_eq!((progress.verdict, progress.open, progress.interviewed), (Verdict::Stay, 20_000, 0));

    let plan = village.assign(&slot, &team(400)).unwrap();
    assert_eq!((plan.visits.len(), plan.left_over.len()), (1_600, 18_400));
}

#[test]
fn a_town_whose_visits_all_become_wrong_is_listed_whole() {
    let sample = Residents::new(20_000).sample(1, 20_000, 1);
    let mut village = Village::new(&sample, &Protocol::default()).unwrap();
    let slot = |time| Slot { date: TimeDate { year: 2027, month: 3, day: 1 }, time };
    let now = slot(TimeOfDay::Midday);
    let team: Vec<_> = team(400).into_iter().map(|one| Interviewer { visits: 50, ..one }).collect();
    let visits = village.assign(&now, &team).unwrap().visits;
    assert_eq!((visits.len(), village.visits_to_stop(&team).unwrap().len()), (20_000, 0));

    for visit in &visits {
        let report = Report {
            household: visit.household,
            interviewer: InterviewerId(0),
            slot: slot(TimeOfDay::Morning),
            outcome: Outcome::NeedsLanguage("xog".into()),
        };
        village.record(&report, &now).unwrap();
    }
    assert!(village.visits_to_stop(&team).unwrap().iter().map(|one| one.visit).eq(visits));
}

/// Plans one slot for 20,000 households and 400 interviewers, which should take well under 0.1 s.
fn plan_in_time(languages: impl Fn(i64) -> Vec<String>) -> Plan {
    let drawn = |n| DrawnHousehold { number: HouseholdNumber(n), languages: languages(n) };
    let sample = Sample { target: 1, main: (0..20_000).map(drawn).collect(), reserves: vec![] };
    let mut village = Village::new(&sample, &Protocol::default()).unwrap();
    let slot = Slot { date: TimeDate { year: 2027, month: 3, day: 1 }, time: TimeOfDay::Morning };

    let started = Instant::now();
    let plan = village.assign(&slot, &team(400)).unwrap();
    assert!(started.elapsed().as_secs() < 4, "it took {:?}", started.elapsed());
    plan
}

#[test]
fn a_town_that_is_short_of_speakers_is_planned_quickly() {
    // Only the 134 who speak Ateso can go, and each has room for four.
    assert_eq!(plan_in_time(|_| vec!["teo".into()]).visits.len(), 134 * 4);
}

#[test]
fn a_town_is_planned_quickly_whichever_languages_it_has() {
    // Each bit of a mix is one of the lists that its households take in turn. Nobody speaks xog.
    let lists: [&[&str]; 5] = [&["teo"], &["xog", "teo"], &["xog"], &["lug"], &[]];
    for mix in 1..1 << lists.len() {
        let used: Vec<_> = (0..lists.len()).filter(|bit| mix >> bit & 1 == 1).collect();
        plan_in_time(|n| {
            lists[used[n as usize % used.len()]].iter().map(|&code| code.into()).collect()
        });
    }
}
