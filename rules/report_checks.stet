// Why a report may be turned away, and the checks on its dates.
import ./household { Household }
import ./protocol { Protocol }
import ./report { Report }
import ./slot { Slot }

// A report that leaves the work open is taken for misdated once it's more days old than this.
const max_report_age_days = 21

// Why a report wasn't recorded.
pub type BadReport =
  | not_in_sample
  | not_released
  | visit_in_future
  | visit_too_old
  | appointment_not_after_visit
  // It holds the protocol's `appointment_days`.
  | appointment_too_far_ahead(Size)
  | return_not_after_visit

pub BadReport is Shown {
  fn text(self) -> Text {
    match self {
      :not_in_sample => "that household isn't in this village's sample"
      :not_released => "that household's reserve batch hasn't been released"
      :visit_in_future => "the visit is dated in the future"
      :visit_too_old => "the visit is dated more than {max_report_age_days} days ago"
      :appointment_not_after_visit => "an appointment has to be in a later slot than the visit"
      :appointment_too_far_ahead(days) =>
        "an appointment can be at most {days.with_noun("day", "days")} ahead"
      :return_not_after_visit => "a trip's return date has to be later than the visit's date"
    }
  }
}

// A mistyped date would count as an attempt, or keep the team waiting for it.
pub fn fault_in_dates(
  report: Report,
  now: Slot,
  household: Household,
  protocol: Protocol,
) -> BadReport? {
  claim (result is none)
    == (is_well_dated(report, now, protocol)
      and (is_in_time(report, now) or household.reports.has(report)))

  if now.is_before(report.slot) { return :visit_in_future }
  is_old = now.days_since(report.slot) > max_report_age_days
  if is_old and not report.outcome.ends_the_work() and not household.reports.has(report) {
    return :visit_too_old
  }

  if report.outcome is :travelling(back) and back <= report.slot.date {
    return :return_not_after_visit
  }

  :appointment(agreed) = report.outcome else return none
  if not report.slot.is_before(agreed) { return :appointment_not_after_visit }

  limit = protocol.appointment_days
  if agreed.days_since(report.slot) > limit { :appointment_too_far_ahead(limit) } else { none }
}

pub spec fn is_well_dated(report: Report, now: Slot, protocol: Protocol) -> Bool {
  report.slot.number() <= now.number()
    and if report.outcome is :appointment(agreed) {
      report.slot.number() < agreed.number()
        and agreed.date.day_number() <= report.slot.date.day_number() + protocol.appointment_days
    }
    and if report.outcome is :travelling(back) { report.slot.date.day_number() < back.day_number() }
}

// A report that ends the work may be of any age, and any other at most three weeks old. The 21 is
// written out because this checks `max_report_age_days`, and would otherwise share a slip in it.
pub spec fn is_in_time(report: Report, now: Slot) -> Bool {
  report.outcome is :interviewed | :declined | :ineligible | :unable
    or now.date.day_number() <= report.slot.date.day_number() + 21
}
