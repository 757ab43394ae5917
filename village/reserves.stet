// Decides when reserves are needed, and releases them.
part of revisit

// Releases as few batches as it takes to put the target within reach, and returns their households.
fn Village.release_reserves(edit self) -> List<HouseholdNumber> {
  claim identical(self, Village { ..old self, released_batches: @released_batches })
  claim every batch in old @released_batches..@released_batches { @best_yield(batch) < @target }
  claim @released_batches == @reserve_batches or @best_yield(@released_batches) >= @target

  before = @released_batches
  var released = before
  while released < @reserve_batches and @best_yield(released) < @target { released += 1 }
  @released_batches = released
  @households.filter_map((number, household) => if before < household.batch <= released {
    number
  } else {
    none
  })
}

// Returns how many interviews the batches up to `last_batch` would give if every open household
// answered.
fn Village.best_yield(self, last_batch: Int) -> Size {
  claim result == @households.values().count(
    household => household.batch <= last_batch
      and household.status(@protocol) is not :declined
        | :ineligible
        | :unable
        | :unreachable
        | :deferred(_)
  )

  @households.count(
    (_, household) => household.batch <= last_batch and may_yield(household.status(@protocol))
  )
}

fn may_yield(status: Status) -> Bool { status.is_open() or status is :interviewed }
