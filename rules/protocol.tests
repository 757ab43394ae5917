import /tests/helpers { on_day }

fn is_enough(misses: [Slot]) -> Bool { Protocol {}.shortfall(misses).is_zero() }

test "with no attempts, all of the protocol is left" {
  expect Protocol {}.shortfall([]) == Shortfall { attempts: 4, times_of_day: 3, days: 2 }
}

test "four attempts at three times of day on two days are enough, in any order" {
  expect is_enough([
    on_day(2, :evening),
    on_day(1, :morning),
    on_day(2, :morning),
    on_day(1, :midday),
  ])
}

test "attempts at too few times of day are never enough" {
  expect not is_enough(List.filled_by(30, day => on_day(day / 2, TimeOfDay.all[day % 2])))
}

test "attempts that are all on one day aren't enough" {
  expect not is_enough(TimeOfDay.all.map(time => on_day(1, time)))
}

test "knocking twice in one slot is one attempt" {
  misses = [on_day(1, :morning), on_day(1, :midday), on_day(2, :evening), on_day(2, :evening)]
  expect Protocol {}.shortfall(misses) == Shortfall { attempts: 1, times_of_day: 0, days: 0 }
}

test "a time of day isn't repeated once the remaining attempts are needed for others" {
  misses = [on_day(1, :morning), on_day(2, :morning)]
  expect Protocol {}.is_worth_an_attempt(misses[..1], on_day(3, :morning))
  expect not Protocol {}.is_worth_an_attempt(misses, on_day(3, :morning))
  expect Protocol {}.is_worth_an_attempt(misses, on_day(2, :midday))
}

test "the last attempt is kept for a second day" {
  misses = [on_day(1, :morning), on_day(1, :midday), on_day(1, :afternoon)]
  expect not Protocol {}.is_worth_an_attempt(misses, on_day(1, :evening))
  expect Protocol {}.is_worth_an_attempt(misses, on_day(2, :morning))
}

test "the last two attempts are kept for the two days that are still needed" {
  protocol = Protocol { attempts: 4, times_of_day: 2, days: 3 }
  misses = [on_day(1, :morning), on_day(1, :midday)]
  expect protocol.is_worth_an_attempt(misses[..1], on_day(1, :evening))
  expect not protocol.is_worth_an_attempt(misses, on_day(1, :evening))
}

test "once the attempts are made, only the time of day or the date that's lacking has to be new" {
  one_day = TimeOfDay.all.map(time => on_day(1, time))
  expect Protocol {}.is_worth_an_attempt(one_day, on_day(2, :morning))

  two_times = [on_day(1, :morning), on_day(1, :midday), on_day(2, :morning), on_day(2, :midday)]
  expect Protocol {}.is_worth_an_attempt(two_times, on_day(2, :evening))
}
