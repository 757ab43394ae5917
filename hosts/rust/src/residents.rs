//! The people of a made-up village, whose habits the library has to find out.
use stet_revisit::{TimeOfDay::*, *};

#[derive(Clone, Copy, Debug, PartialEq)]
pub enum Habit {
    /// Home all day.
    Home,
    /// In the fields until the evening.
    Farmer,
    /// At the market in the morning and the evening, and home in between.
    Trader,
    /// Away for the whole survey.
    Traveler,
}

pub struct Resident {
    pub habit: Habit,
    pub language: &'static str,
    pub declines: bool,
    pub asks_for_appointment: bool,
    /// Every visit that they've had.
    pub knocks: Vec<Slot>,
}

/// Household n is at position n.
pub struct Residents(pub Vec<Resident>);

impl Residents {
    pub fn new(count: usize) -> Self {
        let resident = |n: usize| Resident {
            habit: match n % 10 {
                0 | 3 | 6 => Habit::Home,
                1 | 4 | 7 | 8 => Habit::Farmer,
                2 | 5 => Habit::Trader,
                _ => Habit::Traveler,
            },
            language: if n % 7 == 3 { "teo" } else { "lug" },
            declines: n % 11 == 4,
            asks_for_appointment: n % 13 == 1,
            knocks: Vec::new(),
        };
        Residents((0..count).map(resident).collect())
    }

    /// The first `main` households are the main sample, and the rest are reserves.
    pub fn sample(&self, target: usize, main: usize, batch_size: usize) -> Sample {
        let drawn: Vec<_> = (0..self.0.len())
            .map(|n| DrawnHousehold::with_defaults(HouseholdNumber(n as i64)))
            .collect();
        let reserves = drawn[main..].chunks(batch_size).map(Vec::from).collect();
        Sample { target, main: drawn[..main].to_vec(), reserves }
    }

    pub fn knock(&mut self, visit: &Visit, interviewer: &Interviewer) -> Outcome {
        let resident = &mut self.0[visit.household.0 as usize];
        resident.knocks.push(visit.slot);

        // Only some neighbors know when people will be back.
        let back = |time| (visit.household.0 % 3 == 1).then_some(time);
        let away = |whereabouts, back| Outcome::Away(Absence { whereabouts, back });
        match (resident.habit, visit.slot.time) {
            (Habit::Traveler, _) => away(Whereabouts::Unknown, None),
            (Habit::Farmer, Morning | Midday | Afternoon) => {
                away(Whereabouts::Fields, back(Evening))
            }
            (Habit::Trader, Morning | Evening) => away(Whereabouts::Market, back(Midday)),
            _ => resident.answer(visit.slot, interviewer),
        }
    }
}

impl Resident {
    fn answer(&mut self, slot: Slot, interviewer: &Interviewer) -> Outcome {
        if !interviewer.languages.iter().any(|language| language == self.language) {
            Outcome::NeedsLanguage(self.language.into())
        } else if self.declines {
            Outcome::Declined
        } else if std::mem::take(&mut self.asks_for_appointment) {
            Outcome::Appointment(Slot {
                date: TimeDate { day: slot.date.day + 1, ..slot.date },
                ..slot
            })
        } else {
            Outcome::Interviewed
        }
    }
}
