//! Prints the diary of a team that needs 36 interviews from a made-up village.
use field_demo::{residents::Residents, survey, team, TIMES};
use stet_revisit::{Plan, Slot, Whereabouts};

fn print_plan(slot: Slot, plan: &Plan) {
    let when = format!("March {} {:<9}", slot.date.day, format!("{:?}", slot.time));
    if !plan.released.is_empty() {
        let numbers: Vec<_> = plan.released.iter().map(|number| number.0).collect();
        println!("{when}  released reserves {numbers:?}");
    }

    let counts: Vec<_> = plan
        .visits
        .chunk_by(|a, b| a.purpose == b.purpose)
        .map(|visits| format!("{} {:?}", visits.len(), visits[0].purpose))
        .collect();
    println!(
        "{when}  {}",
        if counts.is_empty() { "nothing is due".into() } else { counts.join(", ") }
    );
}

fn main() -> Result<(), Box<dyn std::error::Error>> {
    let mut residents = Residents::new(55);
    let village = survey(&residents.sample(36, 40, 5), &mut residents, &team(3), print_plan)?;

    println!("\n{:#?}\n\nChance at home, from morning to evening:", village.progress()?);
    for whereabouts in [Whereabouts::Fields, Whereabouts::Market] {
        print!("{whereabouts:?}");
        for time in TIMES {
            print!(" {:3.0}%", 100.0 * village.chance_at_home(whereabouts, time)?);
        }
        println!();
    }
    Ok(())
}
