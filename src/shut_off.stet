// A dated "water no" under "every paddock" shuts off the whole farm's water. A paddock's own water
// lines replace the farm's, so an older "water yes" of its own would override the shut-off unseen.
// Here `own` is a paddock's water schedule, and `farm_wide` is that of "every paddock".
part proofs/shut_off

import time
import ./schedule { Schedule, are_consecutive }

// Returns the date of the farm's earliest shut-off that an older "water yes" of the paddock's own
// would override, on any of these days.
pub fn overridden_shut_off(
  own: Schedule<Bool>,
  farm_wide: Schedule<Bool>,
  has_water: [Bool],
  dates: [time.Date],
) -> time.Date? {
  proved require are_consecutive(dates), own.or_else(farm_wide).gives(has_water, dates)
  claim if result is some(began) {
    any date in dates { overrides(own, farm_wide, began, date) }
  }

  claim every date in dates {
    every began, _ in farm_wide.changes {
      if overrides(own, farm_wide, began, date) { result is some(earliest) and earliest <= began }
    }
  }

  if own.is_empty() or farm_wide.changes.is_empty() { return none }

  prove every first in 0..dates.size {
    every last in first..dates.size { dates[first] <= dates[last] }
  } by {
    dates_rise(dates, first, last)
  }

  latest = farm_wide.changes.keys().filter(date => date <= dates[0]).max()
  prove every began, _ in farm_wide.changes {
    farm_wide.is_latest(began, dates[0]) == (latest == began)
  }

  if latest is some(began) {
    proof overrides_if_wet(own, farm_wide, began, dates[0], has_water[0])
    if has_water[0]
        and farm_wide.changes.get(began) == false
        and not own.changes.any((date, _) => began <= date <= dates[0]) {
      prove overrides(own, farm_wide, began, dates[0])
      return began
    }
  }

  prove every began, _ in farm_wide.changes { not overrides(own, farm_wide, began, dates[0]) }

  // After the first day, an override can only begin on the day of its shut-off.
  for day, date in dates {
    invariant every done in 0..day {
      every began, _ in farm_wide.changes { not overrides(own, farm_wide, began, dates[done]) }
    }

    proof overrides_if_wet(own, farm_wide, date, date, has_water[day])
    if has_water[day] and farm_wide.changes.get(date) == false and not own.changes.has(date) {
      prove overrides(own, farm_wide, date, date)
      return date
    }

    prove every began, _ in farm_wide.changes { not overrides(own, farm_wide, began, date) } by {
      overrides_from_the_start(own, farm_wide, began, dates[max(day - 1, 0)], date)
    }
  }

  none
}

// Whether on this day the farm's line in force is "water no from" `began`, and the paddock's own is
// a "water yes" with no date or an earlier one.
pub spec fn overrides(
  own: Schedule<Bool>,
  farm_wide: Schedule<Bool>,
  began: time.Date,
  date: time.Date,
) -> Bool {
  farm_wide.is_latest(began, date)
    and farm_wide.changes.get(began) == false
    and own.is_in_force(true, date)
    and every said, _ in own.changes { not (began <= said <= date) }
}

// While the farm's water is shut off, a paddock has water only if it has said so since.
pub spec fn heeds_shut_offs(
  own: Schedule<Bool>,
  farm_wide: Schedule<Bool>,
  has_water: [Bool],
  dates: [time.Date],
) -> Bool {
  has_water.size == dates.size and every day, date in dates {
    every began, _ in farm_wide.changes {
      if has_water[day] and is_off_since(farm_wide, began, date) {
        any said, is_on in own.changes { is_on and began <= said and own.is_latest(said, date) }
      }
    }
  }
}

// Whether the water was shut off on the first date, and hasn't been turned on again by the second.
spec fn is_off_since(water: Schedule<Bool>, began: time.Date, date: time.Date) -> Bool {
  water.changes.has(began) and began <= date and every changed, is_on in water.changes {
    if began <= changed <= date { not is_on }
  }
}
