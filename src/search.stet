// Finds the plan to print: the longest that the search can find, made ready for any booking that
// stops it.
import ./farm { Farm }
import ./longest { longest_route, never_gave_up }
import ./lookahead
import ./pasture { Pasture }
import ./plan { Plan, follow, follows_a_safe_route }
import ./readiness { get_ready }
import ./routes { is_booked, is_safe_route, keeps_bookings, shortfalls }
import ./shortage { Shortage }
import ./sweep

// `is_longest` is false if the search gave up before it could rule out a longer plan.
pub type Ending = complete | short(shortage: Shortage, is_longest: Bool)

pub data Outcome { plan: Plan, ending: Ending }

// The first sweep always runs to its end, whatever `max_work` is.
pub fn find_plan(farm: Farm, max_work: Int) -> Outcome {
  claim result.plan.farm == farm
  claim (result.ending is :complete) == (result.plan.stays.size == farm.dates.size)
  claim if result.ending is :short(reason, _) { shortage.find(result.plan) == reason }

  // "No safe plan is longer" is true, whether it's said of routes or of any plan that can be built.
  claim if result.ending is :short(_, true) {
    every route: List<Size> {
      if is_safe_route(farm, route) { route.size <= result.plan.stays.size }
    }
  }

  claim if result.ending is :short(_, true) {
    every other: Plan {
      if other.farm == farm { other.stays.size <= result.plan.stays.size }
    }
  }

  // If the plan stops at a booking, and the search never gave up, then no plan of that length
  // leaves the paddock lacking less.
  claim if never_gave_up(max_work) {
    day = result.plan.stays.size
    every at in 0..farm.paddocks.size {
      if is_booked(farm, day, at) and keeps_bookings(farm, day, at) {
        every other: List<Size> {
          if other.size == day and is_safe_route(farm, other) {
            shortfalls(farm, result.plan.route(), at) <= shortfalls(farm, other, at)
          }
        }
      }
    }
  }

  // Neither of the panics below is ever reached.
  claim every Plan.graze(_, _) returned is_accepted { is_accepted }
  claim every shortage.find(_) returned reason { reason is not none }

  // The plan is as long as any route that the search came across.
  claim every sweep.run(_, _, _, _) returned found { found.route.size <= result.plan.stays.size }

  var pasture = Pasture(farm)
  finding = longest_route(pasture, pasture.days(), max_work)
  plan = get_ready(follow(farm, finding.route), pasture, max_work)
  if plan.is_complete() { return Outcome { plan, ending: :complete } }

  prove every at: Size {
    if is_booked(farm, plan.stays.size, at) and keeps_bookings(farm, plan.stays.size, at) {
      pasture.booked.get(plan.stays.size) == at
    }
  }

  // Getting ready may have led on to a day that plainly can't be filled.
  is_longest = not finding.gave_up or not lookahead.aim_for(edit pasture, plan.stays.size + 1)
  prove every other: Plan {
    if is_longest and other.farm == farm { other.stays.size <= plan.stays.size }
  } by {
    follows_a_safe_route(other)
  }

  reason = shortage.find(plan) else panic("a sweep goes on for as long as it can")
  Outcome { plan, ending: :short(reason, is_longest) }
}
