// Looks for the longest safe plan. The problem is NP-hard, since with no growth it can ask for a
// path that visits every paddock once, so the search has a limit on its work.
import ./farm { Farm }
import ./lookahead
import ./pasture { Pasture, stops_in_the_wider }
import ./plan { Plan, follows_a_safe_route }
import ./reserves { Reserves }
import ./routes { is_safe_route }
import ./shortage { Shortage }
import ./sweep
import ./tolls { Tolls }

// Many narrow sweeps that learn from each other find more than one wide one. The beam still widens,
// since only a sweep that keeps every way can settle some farms.
const first_width = 4
const sweeps_per_width = 16
const sweeps_per_short_view = 4

// `is_longest` is false if the search gave up before it could rule out a longer plan.
pub type Ending = complete | short(shortage: Shortage, is_longest: Bool)

pub data Outcome { plan: Plan, ending: Ending }

// The first sweep always runs to its end, whatever `max_work` is.
pub fn find_plan(farm: Farm, max_work: Int) -> Outcome {
  claim result.plan.farm == farm
  claim (result.ending is :complete) == (result.plan.stays.size == farm.dates.size)
  claim if result.ending is :short(reason, _) { shortage.find(result.plan) == reason }

  // "No safe plan is longer" is true, whether it's said of routes or of any plan that can be built.
  claim if result.ending is :short(_, true) {
    every route: List<Size> {
      if is_safe_route(farm, route) { route.size <= result.plan.stays.size }
    }
  }

  claim if result.ending is :short(_, true) {
    every other: Plan {
      if other.farm == farm { other.stays.size <= result.plan.stays.size }
    }
  }

  // Neither of the panics below is ever reached.
  claim every Plan.graze(_, _) returned is_accepted { is_accepted }
  claim every shortage.find(_) returned reason { reason is not none }

  // The plan is as long as any route that the search came across.
  claim every sweep.run(_, _, _, _) returned found { found.route.size <= result.plan.stays.size }

  (route, is_longest) = longest_route(Pasture(farm), max_work)
  var plan = Plan(farm)
  for day, at in route {
    invariant plan.farm == farm and plan.route() == route[..day]

    if not plan.graze(at) { panic("the search proposes only safe days") }
  }

  if plan.is_complete() { return Outcome { plan, ending: :complete } }

  prove every other: Plan {
    if is_longest and other.farm == farm { other.stays.size <= plan.stays.size }
  } by {
    follows_a_safe_route(other)
  }

  reason = shortage.find(plan) else panic("a sweep goes on for as long as it can")
  Outcome { plan, ending: :short(reason, is_longest) }
}

// Returns the route, and whether it's certain that none is longer.
fn longest_route(take pasture: Pasture, max_work: Int) -> (List<Size>, Bool) {
  proved require pasture.is_valid()
  claim (old pasture).allows(result.0) and (old pasture).stops(result.0)
  claim if result.1 { (old pasture).lasts_at_most(result.0.size) }
  claim every sweep.run(_, _, _, _) returned found { found.route.size <= result.0.size }

  var best = List<Size>(), width = first_width, work = 0, sweeps = 0
  var tolls = Tolls(pasture)
  for_all_bookings = Frozen.of(Reserves(pasture, pasture.days()))
  loop {
    // All that has been closed is of no use to a route that would beat the best.
    invariant pasture.narrows(old pasture, best.size + 1) and (old pasture).allows(best)
    invariant (best.is_empty() and pasture == old pasture) or (old pasture).stops(best)

    // If no plan gets as far as a booking, saving for it can cost days. So now and then a sweep
    // saves only for those that it has to keep to beat the best.
    saved = if (sweeps + 1) % sweeps_per_short_view != 0 {
      for_all_bookings
    } else {
      Frozen.of(Reserves(pasture, best.size + 1))
    }

    found = sweep.run(pasture, saved, edit tolls, width)
    if found.route.size >= best.size {
      proof stops_in_the_wider(pasture, old pasture, found.route, best.size + 1)
    }

    if found.route.size > best.size { best = found.route }
    if found.is_exhaustive or best.size == pasture.days() { return (best, true) }
    if not lookahead.aim_for(edit pasture, best.size + 1) { return (best, true) }

    work += found.work
    if work >= max_work { return (best, false) }
    if found.setback is some(setback) { tolls.raise(setback.eaten_out, setback.day) }
    if pasture.has_long_walks { tolls.save_a_refuge(pasture, found.route.size) }
    sweeps += 1
    if sweeps % sweeps_per_width == 0 { width *= 2 }
  }
}
