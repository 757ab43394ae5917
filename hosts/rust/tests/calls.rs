//! Checks that values, failures and rejections cross between Rust and the library.
use field_demo::team;
use stet_revisit::*;

fn march(day: i64, time: TimeOfDay) -> Slot {
    Slot { date: TimeDate { year: 2027, month: 3, day }, time }
}

fn drawn(numbers: std::ops::Range<i64>) -> Vec<DrawnHousehold> {
    numbers.map(|number| DrawnHousehold::with_defaults(HouseholdNumber(number))).collect()
}

/// Households 1 and 2 are the main sample, and 3 and 4 are its one reserve batch.
fn small_sample() -> Sample {
    Sample { target: 2, main: drawn(1..3), reserves: vec![drawn(3..5)] }
}

fn small_village() -> Village {
    Village::new(&small_sample(), &Protocol::default()).unwrap()
}

fn report(household: i64, slot: Slot, outcome: Outcome) -> Report {
    Report { household: HouseholdNumber(household), interviewer: InterviewerId(1), slot, outcome }
}

#[test]
fn an_appointment_comes_back_as_the_status() {
    let (now, agreed) = (march(1, TimeOfDay::Morning), march(2, TimeOfDay::Evening));
    let status = small_village().record(&report(1, now, Outcome::Appointment(agreed)), &now);
    assert_eq!(status.unwrap(), Status::Booked(agreed));
}

#[test]
fn a_trip_is_waited_for_or_deferred_and_listed_as_outstanding() {
    let (mut village, now) = (small_village(), march(1, TimeOfDay::Morning));
    let date = |day| TimeDate { day, ..now.date };
    let mut travel = |household, day| {
        village.record(&report(household, now, Outcome::Travelling(date(day))), &now)
    };
    assert!(matches!(travel(1, 1), Err(stet::Error::Failed(BadReport::ReturnNotAfterVisit))));
    assert!(matches!(travel(1, 32), Err(stet::Error::Call(_))));
    assert_eq!(travel(1, 8).unwrap(), Status::Travelling(date(8)));
    assert_eq!(travel(2, 9).unwrap(), Status::Deferred(date(9)));
    assert_eq!(village.progress().unwrap().deferred, 1);

    let listed = |number, status| Outstanding {
        household: HouseholdNumber(number),
        status,
        languages: vec![],
        attempts: 0,
    };
    assert_eq!(
        village.outstanding().unwrap(),
        [listed(1, Status::Travelling(date(8))), listed(2, Status::Deferred(date(9)))]
    );

    let plan = village.assign(&march(9, TimeOfDay::Morning), &team(1)).unwrap();
    assert_eq!(plan.visits[0].purpose, Purpose::ReturnVisit);
}

#[test]
fn the_limit_on_waiting_is_a_week_unless_the_protocol_has_none() {
    assert_eq!(Protocol::default().waiting_days, Some(7));
    let protocol = Protocol { waiting_days: None, ..Protocol::default() };
    let saved = Village::new(&small_sample(), &protocol).unwrap().save().unwrap();

    let now = march(1, TimeOfDay::Morning);
    let back = TimeDate { year: 2028, ..now.date };
    let status =
        Village::load(&saved).unwrap().record(&report(1, now, Outcome::Travelling(back)), &now);
    assert_eq!(status.unwrap(), Status::Travelling(back));
}

#[test]
fn a_visit_is_handed_back_only_once() {
    let (mut village, now, team) = (small_village(), march(1, TimeOfDay::Morning), team(1));
    let first = village.assign(&now, &team).unwrap().visits[0];
    assert!(village.hand_back(&first).unwrap());
    let second = village.assign(&now, &team).unwrap().visits[0];
    assert!(!village.hand_back(&first).unwrap());
    assert!(village.hand_back(&second).unwrap());
}

#[test]
fn a_visit_that_has_become_wrong_is_listed_with_its_reason_and_handed_back() {
    let (morning, now) = (march(1, TimeOfDay::Morning), march(1, TimeOfDay::Midday));
    let later = march(3, TimeOfDay::Evening);
    for (outcome, reason) in [
        (Outcome::Appointment(later), StopReason::BeforeAppointment),
        (Outcome::Travelling(later.date), StopReason::BeforeReturn),
        (Outcome::NeedsLanguage("xog".into()), StopReason::NoSharedLanguage),
    ] {
        let (mut village, team) = (small_village(), team(1));
        let visit = village.assign(&now, &team).unwrap().visits[0];
        village.record(&report(1, morning, outcome), &now).unwrap();
        assert_eq!(village.visits_to_stop(&team).unwrap(), [VisitToStop { visit, reason }]);
        assert!(village.hand_back(&visit).unwrap());
        assert_eq!(village.visits_to_stop(&team).unwrap(), []);
    }

    let result = small_village().visits_to_stop(&[team(1), team(1)].concat());
    assert!(matches!(result, Err(stet::Error::Failed(ListedTwice { .. }))));
}

#[test]
fn a_refused_report_arrives_as_its_own_type() {
    let now = march(1, TimeOfDay::Morning);
    let result = small_village().record(&report(3, now, Outcome::Interviewed), &now);
    assert!(matches!(result, Err(stet::Error::Failed(BadReport::NotReleased))));
}

#[test]
fn a_mistaken_report_is_withdrawn_or_turned_away_with_a_reason() {
    let (mut village, now) = (small_village(), march(1, TimeOfDay::Morning));
    let (interview, refusal) =
        (report(1, now, Outcome::Interviewed), report(2, now, Outcome::Declined));
    village.record(&interview, &now).unwrap();
    village.record(&refusal, &now).unwrap();
    assert_eq!(village.withdraw(&interview).unwrap(), Status::Waiting);

    for (report, reason) in [
        (report(9, now, Outcome::Interviewed), BadWithdrawal::NotInSample),
        (interview, BadWithdrawal::NoSuchReport),
        (refusal, BadWithdrawal::OnlyRefusal),
    ] {
        assert!(matches!(village.withdraw(&report), Err(stet::Error::Failed(e)) if e == reason));
    }
}

#[test]
fn an_impossible_date_is_rejected_and_the_village_is_kept() {
    let mut village = small_village();
    let never = march(32, TimeOfDay::Morning);
    let result = village.record(&report(1, never, Outcome::Interviewed), &never);
    assert!(matches!(result, Err(stet::Error::Call(_))));
    assert_eq!(village.status(HouseholdNumber(1)).unwrap(), Some(Status::Waiting));
}

#[test]
fn a_protocol_needs_different_times_of_day_that_the_team_works() {
    let one_time = Protocol { times_of_day: 1, ..Protocol::default() };
    let mornings = Protocol { working_times: vec![TimeOfDay::Morning; 4], ..Protocol::default() };
    for protocol in [one_time, mornings] {
        assert!(matches!(Village::new(&small_sample(), &protocol), Err(stet::Error::Call(_))));
    }
}

#[test]
fn new_working_times_have_to_cover_the_required_times_of_day() {
    use TimeOfDay::*;
    let mut village = small_village();
    let result = village.set_working_times(&[Morning, Midday, Midday]);
    assert!(matches!(result, Err(stet::Error::Failed(TooFewTimes { required: 3 }))));
    village.set_working_times(&[Morning, Midday, Afternoon]).unwrap();
}

#[test]
fn a_damaged_save_is_unreadable() {
    let protocol = Protocol { attempts: 6, ..Protocol::default() };
    let saved = Village::new(&small_sample(), &protocol).unwrap().save().unwrap();
    assert!(Village::load(&saved).is_ok());
    for damage in ["", r#""attempts":2,"#] {
        let result = Village::load(&saved.replace(r#""attempts":6,"#, damage));
        assert!(matches!(result, Err(stet::Error::Failed(Unreadable { .. }))));
    }
}
