// A visit is open from when it's given out until it's reported or handed back.
part of household

pub fn Household.assign(edit self, visit: Visit) {
  proved require @may_be_visited(visit.slot) and visit.earlier_hand_backs == @hand_backs

  @open_visit = visit
}

pub spec fn Household.may_be_visited(self, slot: Slot) -> Bool {
  (every report in @reports {
    report.outcome is not :declined | :interviewed | :ineligible | :unable
      and report.slot.is_before(slot)
  })
    and @open_visit is none
    and if @appointment() is some(agreed) { not slot.is_before(agreed) }
    and if @standing_trip() is some(back) { back.day_number() <= slot.date.day_number() }
}

// Says whether a report leaves no need to hear about the visit. One from an earlier slot or from
// another interviewer usually doesn't, since the household may have declined on this visit.
fn settles(report: Report, visit: Visit) -> Bool {
  claim result == accounts_for(report, visit)

  report.outcome.ends_the_work()
    or (report.interviewer == visit.interviewer and not report.slot.is_before(visit.slot))
}

// Checks `settles`, so keep them apart. The report is its interviewer's own, from the visit's slot
// or a later one, or it ends the work.
pub spec fn accounts_for(report: Report, visit: Visit) -> Bool {
  match report.outcome {
    :interviewed | :declined | :ineligible | :unable => true
    :away(_) | :appointment(_) | :needs_language(_) | :travelling(_) =>
      report.interviewer == visit.interviewer and report.slot.number() >= visit.slot.number()
  }
}

pub fn Household.hand_back(edit self, visit: Visit) -> Bool {
  if @open_visit != visit { return false }
  @open_visit = none
  @hand_backs += 1
  true
}

// The visit isn't open, and no visit equal to it can be given out.
pub spec fn Household.has_ended(self, visit: Visit) -> Bool {
  visit.earlier_hand_backs < @hand_backs
    or (visit.earlier_hand_backs == @hand_backs and match @open_visit {
      some(open) => visit.slot.number() < open.slot.number()
      none => any report in @reports {
        report.outcome is :interviewed | :declined | :ineligible | :unable
          or visit.slot.number() <= report.slot.number()
      }
    })
}
