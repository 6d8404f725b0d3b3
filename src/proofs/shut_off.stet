// Why no override of a shut-off is missed.
part of shut_off

proof fn dates_rise(dates: [time.Date], first: Int, last: Int) {
  require are_consecutive(dates), 0 <= first <= last < dates.size
  claim dates[first] <= dates[last]

  if first < last { dates_rise(dates, first, last - 1) }
}

// The first day of an override shows it as well as any later one.
proof fn overrides_from_the_start(
  own: Schedule<Bool>,
  farm_wide: Schedule<Bool>,
  began: time.Date,
  earlier: time.Date,
  date: time.Date,
) {
  claim if overrides(own, farm_wide, began, date) and began <= earlier <= date {
    overrides(own, farm_wide, began, earlier)
  }
}

proof fn overrides_if_wet(
  own: Schedule<Bool>,
  farm_wide: Schedule<Bool>,
  began: time.Date,
  date: time.Date,
  has_water: Bool,
) {
  require own.or_else(farm_wide).is_in_force(has_water, date)
  claim overrides(own, farm_wide, began, date)
    == (has_water
      and farm_wide.is_latest(began, date)
      and farm_wide.changes.get(began) == false
      and every said, _ in own.changes { not (began <= said <= date) })
}

// A shut-off may have been repeated since it began, and then the latest one is in force.
proof fn latest_shut_off(farm_wide: Schedule<Bool>, began: time.Date, date: time.Date) {
  claim if is_off_since(farm_wide, began, date) {
    any latest, is_on in farm_wide.changes {
      not is_on and began <= latest and farm_wide.is_latest(latest, date)
    }
  }

  if is_off_since(farm_wide, began, date) {
    latest = farm_wide.changes.keys().filter(changed => changed <= date).max()
    prove latest is some(found) and began <= found and farm_wide.is_latest(found, date)
  }
}

pub proof fn heeded_if_not_overridden(
  own: Schedule<Bool>,
  farm_wide: Schedule<Bool>,
  has_water: [Bool],
  dates: [time.Date],
) {
  require own.or_else(farm_wide).gives(has_water, dates)
  require every date in dates {
    every began, _ in farm_wide.changes { not overrides(own, farm_wide, began, date) }
  }

  claim heeds_shut_offs(own, farm_wide, has_water, dates)

  prove every day, date in dates {
    every began, _ in farm_wide.changes {
      if has_water[day] and is_off_since(farm_wide, began, date) {
        any said, is_on in own.changes { is_on and began <= said and own.is_latest(said, date) }
      }
    }
  } by {
    latest_shut_off(farm_wide, began, date)
  }
}
