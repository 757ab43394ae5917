//! Runs the made-up village, and checks the results against what its residents are really like.
use field_demo::{residents::*, survey, team};
use std::collections::BTreeSet;
use stet_revisit::*;

/// Checks that everyone in the released sample who could be found was, however hard that was.
fn assert_nobody_is_missed(village: &Village, residents: &Residents, released: usize) {
    for (n, resident) in residents.0.iter().enumerate() {
        let expected = if n >= released {
            assert!(resident.knocks.is_empty());
            Status::InReserve
        } else if resident.habit == Habit::Traveler {
            let times: BTreeSet<_> = resident.knocks.iter().map(|slot| slot.time).collect();
            assert!(resident.knocks.len() >= 4 && times.len() >= 3);
            Status::Unreachable
        } else if resident.declines {
            Status::Declined
        } else {
            Status::Interviewed
        };
        assert_eq!(
            village.status(HouseholdNumber(n as i64)).unwrap(),
            Some(expected),
            "household {n}"
        );
    }
}

#[test]
fn farmers_and_traders_are_reached_as_surely_as_people_who_stay_home() {
    let mut residents = Residents::new(55);
    let village =
        survey(&residents.sample(36, 40, 5), &mut residents, &team(3), |_, _| {}).unwrap();
    let progress = village.progress().unwrap();
    assert_eq!((progress.verdict, progress.released_batches), (Verdict::Leave, 1));
    assert_nobody_is_missed(&village, &residents, 45);
}

#[test]
fn a_household_that_declines_at_its_first_visit_gets_no_other() {
    let mut residents = Residents::new(20);
    for resident in &mut residents.0 {
        (resident.habit, resident.language, resident.declines) = (Habit::Home, "lug", true);
    }
    let village = survey(&residents.sample(5, 10, 5), &mut residents, &team(1), |_, _| {}).unwrap();
    assert_eq!(village.progress().unwrap().verdict, Verdict::LeaveShort(5));
    assert!(residents.0.iter().all(|resident| resident.knocks.len() == 1));
}

#[test]
fn a_town_of_ten_thousand_households_is_surveyed_whole() {
    let mut residents = Residents::new(10_000);
    let village =
        survey(&residents.sample(7_000, 7_000, 50), &mut residents, &team(200), |_, _| {}).unwrap();
    let progress = village.progress().unwrap();
    assert_eq!(progress.verdict, Verdict::Leave);
    assert_nobody_is_missed(&village, &residents, 7_000 + 50 * progress.released_batches);
}
