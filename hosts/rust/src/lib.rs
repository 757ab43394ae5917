//! Stands in for the field program, and sends a team around a made-up village.
pub mod residents;

use residents::Residents;
use std::error::Error;
use stet_revisit::*;

/// Has `cargo test` run the example in README.md.
#[cfg(doctest)]
#[doc = include_str!("../../../README.md")]
struct Readme;

pub const TIMES: [TimeOfDay; 4] =
    [TimeOfDay::Morning, TimeOfDay::Midday, TimeOfDay::Afternoon, TimeOfDay::Evening];

/// Everyone speaks Luganda, and every third interviewer speaks Ateso too.
pub fn team(size: i64) -> Vec<Interviewer> {
    let interviewer = |id| {
        let languages =
            if id % 3 == 0 { vec!["lug".into(), "teo".into()] } else { vec!["lug".into()] };
        Interviewer { id: InterviewerId(id), languages, visits: 4 }
    };
    (0..size).map(interviewer).collect()
}

/// Works one slot: asks for its visits, makes them, and reports how each one went.
pub fn work_slot(
    village: &mut Village,
    residents: &mut Residents,
    team: &[Interviewer],
    slot: Slot,
) -> Result<Plan, Box<dyn Error>> {
    let plan = village.assign(&slot, team)?;
    for visit in &plan.visits {
        let interviewer =
            team.iter().find(|one| one.id == visit.interviewer).ok_or("not on the team")?;
        let outcome = residents.knock(visit, interviewer);
        let report =
            Report { household: visit.household, interviewer: interviewer.id, slot, outcome };
        village.record(&report, &slot)?;
    }
    Ok(plan)
}

/// Works from 1 March until the team may leave, and shows each slot's plan to `watch`.
pub fn survey(
    sample: &Sample,
    residents: &mut Residents,
    team: &[Interviewer],
    mut watch: impl FnMut(Slot, &Plan),
) -> Result<Village, Box<dyn Error>> {
    let mut village = Village::new(sample, &Protocol::default())?;
    for day in 1..=31 {
        for time in TIMES {
            let slot = Slot { date: TimeDate { year: 2027, month: 3, day }, time };
            watch(slot, &work_slot(&mut village, residents, team, slot)?);
            if village.progress()?.verdict != Verdict::Stay {
                return Ok(village);
            }
        }

        // The laptop is switched off overnight. A real program would save after every change.
        village = Village::load(&village.save()?)?;
    }
    Err("the team was still there at the end of March".into())
}
