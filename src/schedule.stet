// Growth or water, as it changes by date.
import time

// Each change holds until the next, whatever order they're written in.
pub data Schedule<T> { initial: T? = none, changes: Map<time.Date, T> = Map() }

pub fn Schedule.is_empty<T>(self) -> Bool { @initial is none and @changes.is_empty() }

// Returns the value on each of these consecutive dates, or none if the first date has no value.
pub fn Schedule.daily<T: Copy + Equal>(self, dates: [time.Date]) -> List<T>? {
  proved require are_consecutive(dates)
  claim (result is none)
    == (@initial is none and every changed, _ in @changes { dates[0] < changed })
  claim if result is some(values) { @gives(values, dates) }

  latest_earlier = @changes.keys().filter(date => date < dates[0]).max()
  var current: T? = if latest_earlier is some(date) { @changes.get(date) } else { @initial }
  spec first = current
  prove if latest_earlier is some(date) {
    @changes.has(date)
      and date < dates[0]
      and every other, _ in @changes { not (date < other < dates[0]) }
  } else {
    every other, _ in @changes { dates[0] <= other }
  }

  prove if first is some(value) and not @changes.has(dates[0]) { @is_in_force(value, dates[0]) }
  var values = List<T>()
  for day, date in dates {
    invariant values.size == day
      and every done, value in values { @is_in_force(value, dates[done]) }
    invariant current == if day == 0 { first } else { some(values[day - 1]) }

    if @changes.get(date) is some(value) { current = value }
    prove if current is some(value) { @is_in_force(value, date) }
    values.push(try current)
  }

  values
}

pub spec fn Schedule.gives<T: Copy + Equal>(self, values: [T], dates: [time.Date]) -> Bool {
  values.size == dates.size and every day, date in dates { @is_in_force(values[day], date) }
}

// Whether the value comes from the latest line that isn't dated after this day.
pub spec fn Schedule.is_in_force<T: Copy + Equal>(self, value: T, date: time.Date) -> Bool {
  (@initial == value and every changed, _ in @changes { date < changed })
    or any latest, given in @changes {
      latest <= date
        and given == value
        and every other, _ in @changes { not (latest < other <= date) }
    }
}

pub spec fn Schedule.or_else<T: Copy + Equal>(self, other: Schedule<T>) -> Schedule<T> {
  if @initial is not none or @changes.size > 0 { self } else { other }
}

// Whether a line has this date, and is the one in force on that day.
pub spec fn Schedule.is_latest<T: Copy + Equal>(self, since: time.Date, date: time.Date) -> Bool {
  @changes.has(since)
    and since <= date
    and every other, _ in @changes { not (since < other <= date) }
}

pub spec fn are_consecutive(dates: [time.Date]) -> Bool {
  dates.size > 0 and every day in 1..dates.size {
    every date: time.Date { (date < dates[day]) == (date <= dates[day - 1]) }
  }
}
