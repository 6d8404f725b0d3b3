// What a plan can still do for the booking that it stops at. It can't water or open the paddock,
// but it can leave a feed there, and end within a walk of it.
import ./farm { Farm }
import ./pasture { Feeds, Pasture }
import ./plan { Prospect, Stay, one_feed, weigh }
import ./routes { feeds_from, herd_after, leaves_a_feed, leaves_a_way, spare_grass }

// Both come first, since a plan that does both leaves nothing to try.
pub table Aim  | saves_a_feed: Bool | ends_near: Bool {
  feed_and_way | true               | true
  feed         | true               | false
  way          | false              | true
}

// Returns the least that the booked paddock would offer after a route that met this aim.
pub fn Aim.prospect(self, now: Prospect) -> Prospect {
  Prospect { ..now, has_grass: @saves_a_feed, has_way: @ends_near }
}

pub spec fn Aim.is_met(self, farm: Farm, route: [Size], booked: Size) -> Bool {
  (not @saves_a_feed or leaves_a_feed(farm, route, booked))
    and (not @ends_near or leaves_a_way(farm, route, booked))
}

// Rules out just the routes that wouldn't meet this aim for the paddock that's booked on this day.
// Returns false if there's no feed to save.
pub fn Aim.impose(self, edit pasture: Pasture, farm: Farm, day: Size, booked: Size) -> Bool {
  require 1 <= day < farm.dates.size, booked < farm.paddocks.size
  proved require pasture.is_valid(), pasture.has_the_moves_of(farm)
  claim pasture.tightens(old pasture, day)
  claim every route: List<Size> {
    if route.size == day and (old pasture).allows(route) {
      (result and pasture.allows(route)) == @is_met(farm, route, booked)
    }
  }

  if @saves_a_feed {
    feeds = feeds_if_rested(farm, day, booked)
    if feeds == 0 { return false }

    ration(edit pasture, day, booked, feeds - 1)
  }

  if @ends_near {
    close_all_but(edit pasture, day - 1, Set.of(pasture.reach[day].near[booked]))
  }

  true
}

// Rules out the routes that take more feeds than this from a paddock, in this many days.
fn ration(edit pasture: Pasture, days: Size, at: Size, feeds: Feeds) {
  proved require pasture.is_valid()
  claim pasture.tightens(old pasture, days)
  claim every route: List<Size> {
    if route.size == days {
      pasture.allows(route) == ((old pasture).allows(route) and feeds_from(route, at) <= feeds)
    }
  }

  for day in 0..days {
    invariant every route: List<Size> {
      if route.size == days {
        pasture.allows(route)
          == ((old pasture).allows(route) and feeds_from(route[..day], at) <= feeds)
      }
    }

    pasture.allowance[day][at] = min(pasture.allowance[day][at], feeds)
  }
}

// Rules out the routes that don't begin with these stays.
pub fn keep_to(edit pasture: Pasture, stays: [Stay]) {
  proved require pasture.is_valid()
  claim pasture.tightens(old pasture, stays.size)
  claim if stays.is_empty() { pasture == old pasture }

  for day, stay in stays { close_all_but(edit pasture, day, Set.of([stay.paddock])) }
}

fn close_all_but(edit pasture: Pasture, day: Size, open: Set<Size>) {
  proved require pasture.is_valid()
  claim pasture.tightens(old pasture, day + 1)
  claim every route: List<Size> {
    if day < route.size {
      pasture.allows(route) == ((old pasture).allows(route) and open.has(route[day]))
    }
  }

  for at in 0..pasture.paddocks {
    invariant every done in 0..at { open.has(Size(done)) or pasture.allowed(day, done) == 0 }

    if not open.has(at) { pasture.allowance[day][at] = 0 }
  }
}

// Returns how many feeds a paddock could spare on this day, if it had never been grazed. Unlike its
// allowance, that's the same if it's dry or closed.
fn feeds_if_rested(farm: Farm, day: Size, at: Size) -> Feeds {
  claim every route: List<Size> {
    if route.size == day {
      leaves_a_feed(farm, route, at) == (feeds_from(route, at) < result)
    }
  }

  paddock = farm.paddocks[at]
  var spare = weigh(paddock.cover, paddock) - weigh(paddock.residual, paddock)
  for growth in paddock.growth[..day + 1] { spare += weigh(growth, paddock) }

  // The herd can't use more feeds than there are days.
  if spare > 0 { Feeds(min(spare / one_feed(farm), farm.dates.size)) } else { 0 }
}
