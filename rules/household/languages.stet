// The languages in which a household can be interviewed.
part of household

// What an interviewer heard at the door replaces what the sample listed.
pub fn Household.languages(self) -> List<Language> {
  claim if not @reports.any(is_barrier) { result == @listed_languages }
  claim if @reports.any(is_barrier) {
    result is [language] and any report in @reports { report.outcome == :needs_language(language) }
  }

  claim every at, report in @reports {
    if report.outcome is :needs_language(language) and @is_latest(at, is_barrier) {
      result == [language]
    }
  }

  barrier = @latest(is_barrier) else return @listed_languages
  :needs_language(language) = barrier.outcome else panic("only language barriers were searched")
  [language]
}

// Says whether somebody was home who needed another language, and nobody has been back since.
pub fn Household.awaits_speaker(self) -> Bool {
  claim result == @is_owed_a_speaker()

  @reports.any(
    barrier => barrier.outcome is :needs_language(_)
      and not @reports.any(
        later => later.outcome is :away(_) and barrier.slot.is_before(later.slot)
      )
  )
}

// Checks `awaits_speaker`, so keep them apart. The household hasn't been found away since some
// visit at which it needed another language.
pub spec fn Household.is_owed_a_speaker(self) -> Bool {
  any barrier in @reports {
    barrier.outcome is :needs_language(_) and every report in @reports {
      report.outcome is not :away(_) or report.slot.number() <= barrier.slot.number()
    }
  }
}

fn is_barrier(report: Report) -> Bool { report.outcome is :needs_language(_) }
