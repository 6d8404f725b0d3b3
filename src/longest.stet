// Looks for the longest route that a pasture allows, by one sweep after another. The problem is
// NP-hard, since with no growth it can ask for a path that visits every paddock once, so the search
// has a limit on its work.
import ./lookahead
import ./pasture { Pasture, stops_in_the_wider }
import ./ranking
import ./reserves { Reserves }
import ./sweep
import ./tolls { Tolls }

// Many narrow sweeps that learn from each other find more than one wide one. The beam still widens,
// since only a sweep that keeps every candidate can settle some farms.
const first_width = 4
const sweeps_per_width = 16
const sweeps_per_short_view = 4

pub data Finding {
  route: List<Size>,  // the longest that was found
  gave_up: Bool,      // whether the work ran out while the search still had more to try
}

// Whether no search gave up that was allowed the whole of `max_work`. One that's allowed less
// doesn't count, as it can't be why a better plan was missed: either it follows a whole one that
// gave up, or it's only trying to save moves. Counting it would weaken the claims that assume this.
pub spec fn never_gave_up(max_work: Int) -> Bool {
  every longest_route(_, _, work) returned found {
    if work == max_work { not found.gave_up }
  }
}

// Searches until it has a route of at least `goal` days. The first sweep always runs to its end,
// whatever `max_work` is.
pub fn longest_route(take pasture: Pasture, goal: Size, max_work: Int) -> Finding {
  proved require pasture.is_valid()
  claim (old pasture).allows(result.route) and (old pasture).stops(result.route)
  claim if not result.gave_up and result.route.size < goal {
    (old pasture).lasts_at_most(result.route.size)
  }

  claim every sweep.run(_, _, _, _) returned found { found.route.size <= result.route.size }

  var best = List<Size>(), width = first_width, work = 0, sweeps = 0
  var tolls = Tolls(pasture)
  for_all_bookings = Frozen.of(Reserves(pasture, goal))
  loop {
    // All that has been ruled out is of no use to a route that would beat the best.
    invariant pasture.narrows(old pasture, best.size + 1) and (old pasture).allows(best)
    invariant (best.is_empty() and pasture == old pasture) or (old pasture).stops(best)

    // If no plan gets as far as a booking, saving for it can cost days. So now and then a sweep
    // saves only for those that it has to keep to beat the best.
    saved = if (sweeps + 1) % sweeps_per_short_view != 0 {
      for_all_bookings
    } else {
      Frozen.of(Reserves(pasture, best.size + 1))
    }

    found = sweep.run(pasture, saved, edit tolls, width)
    if found.route.size >= best.size {
      proof stops_in_the_wider(pasture, old pasture, found.route, best.size + 1)
    }

    if found.route.size > best.size { best = found.route }
    if found.is_exhaustive or best.size >= goal { break }
    if not lookahead.aim_for(edit pasture, best.size + 1) { break }

    work += found.work
    if work >= max_work { return Finding { route: best, gave_up: true } }

    ranking.learn(edit tolls, pasture, found.setback, found.route.size)
    sweeps += 1
    if sweeps % sweeps_per_width == 0 { width *= 2 }
  }

  Finding { route: best, gave_up: false }
}
