// The grass that's set aside for bookings. That's known from the start, so unlike a toll it needn't
// be learned a sweep at a time. It only ranks the routes in a sweep, and never rules one out.
import ./pasture { Feeds, Pasture }

// To keep this booking and its paddock's later ones, the herd can have taken at most `limit` feeds
// there before this day.
data Reserve { day: Size, limit: Feeds }

pub type Reserves { by_paddock: List<List<Reserve>> }  // earliest first

// Sets grass aside for the bookings in this many days, as far as any plan could get.
pub fn Reserves.new(pasture: Pasture, days: Size) -> Reserves {
  proved require pasture.is_valid()

  until = pasture.first_unfed_booking(days) else days
  var by_paddock = List.filled(pasture.paddocks, List<Reserve>())
  for day, at in pasture.booked {
    if day >= until { break }

    by_paddock[at].push(Reserve { day, limit: pasture.allowance[day][at] - 1 })
  }

  for edit reserves in by_paddock {
    for later in reverse 1..reserves.size {
      reserves[later - 1].limit = min(reserves[later - 1].limit, reserves[later].limit - 1)
    }
  }

  Reserves { by_paddock }
}

// Returns the most feeds that the herd can have taken from this paddock by the end of this day, and
// still leave enough for its later bookings.
pub fn Reserves.limit(self, day: Size, paddock: Size) -> Feeds {
  reserves = @by_paddock[paddock]
  next = reserves.partition_point(reserve => reserve.day <= day)
  reserves.get(next)?.limit else Feeds.max_value()
}
