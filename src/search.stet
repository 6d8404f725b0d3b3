// Finds the plan to print: the longest that the search can find, made ready for any booking that
// stops it.
import ./farm { Farm }
import ./longest { longest_route, never_gave_up }
import ./lookahead
import ./pasture { Pasture, narrower_stands_in, tighter_stands_in }
import ./plan { Plan, follow, follows_a_safe_route, offers_what_its_route_leaves }
import ./readiness { Aim }
import ./routes { is_booked, is_safe_route, keeps_bookings, shortfalls }
import ./shortage { Shortage }
import ./sweep

// `is_longest` is false if the search gave up before it could rule out a longer plan.
pub type Ending = complete | short(shortage: Shortage, is_longest: Bool)

pub data Outcome { plan: Plan, ending: Ending }

// The first sweep always runs to its end, whatever `max_work` is.
pub fn find_plan(farm: Farm, max_work: Int) -> Outcome {
  claim result.plan.farm == farm
  claim (result.ending is :complete) == (result.plan.stays.size == farm.dates.size)
  claim if result.ending is :short(reason, _) { shortage.find(result.plan) == reason }

  // "No safe plan is longer" is true, whether it's said of routes or of any plan that can be built.
  claim if result.ending is :short(_, true) {
    every route: List<Size> {
      if is_safe_route(farm, route) { route.size <= result.plan.stays.size }
    }
  }

  claim if result.ending is :short(_, true) {
    every other: Plan {
      if other.farm == farm { other.stays.size <= result.plan.stays.size }
    }
  }

  // If the plan stops at a booking, and the search never gave up, then no plan of that length
  // leaves the paddock lacking less.
  claim if never_gave_up(max_work) {
    day = result.plan.stays.size
    every at in 0..farm.paddocks.size {
      if is_booked(farm, day, at) and keeps_bookings(farm, day, at) {
        every other: List<Size> {
          if other.size == day and is_safe_route(farm, other) {
            shortfalls(farm, result.plan.route(), at) <= shortfalls(farm, other, at)
          }
        }
      }
    }
  }

  // Neither of the panics below is ever reached.
  claim every Plan.graze(_, _) returned is_accepted { is_accepted }
  claim every shortage.find(_) returned reason { reason is not none }

  // The plan is as long as any route that the search came across.
  claim every sweep.run(_, _, _, _) returned found { found.route.size <= result.plan.stays.size }

  var pasture = Pasture(farm)
  finding = longest_route(pasture, pasture.days(), max_work)
  plan = get_ready(follow(farm, finding.route), pasture, max_work)
  if plan.is_complete() { return Outcome { plan, ending: :complete } }

  // Getting ready may have led on to a day that plainly can't be filled.
  is_longest = not finding.gave_up or not lookahead.aim_for(edit pasture, plan.stays.size + 1)
  prove every other: Plan {
    if is_longest and other.farm == farm { other.stays.size <= plan.stays.size }
  } by {
    follows_a_safe_route(other)
  }

  reason = shortage.find(plan) else panic("a sweep goes on for as long as it can")
  Outcome { plan, ending: :short(reason, is_longest) }
}

// If the plan stops at a booking, looks for one as long that leaves that paddock lacking less. This
// comes after the search for length, so it never costs a day, and other plans are left as they are.
fn get_ready(take plan: Plan, pasture: Pasture, max_work: Int) -> Plan {
  proved require pasture.is_of(plan.farm), pasture.stops(plan.route())
  claim result.farm == (old plan).farm and result.stays.size >= (old plan).stays.size
  claim pasture.stops(result.route())
  claim every Plan.graze(_, _) returned is_accepted { is_accepted }
  claim every sweep.run(_, _, _, _) returned found { found.route.size <= result.stays.size }
  claim if never_gave_up(max_work)
      and pasture.lasts_at_most((old plan).stays.size)
      and pasture.booked.get(result.stays.size) is some(at) {
    every other: List<Size> {
      if other.size == result.stays.size and pasture.allows(other) {
        shortfalls(result.farm, result.route(), at) <= shortfalls(result.farm, other, at)
      }
    }
  }

  day = plan.stays.size
  booked = pasture.booked.get(day) else return plan
  if day == 0 { return plan }

  for tried, aim in Aim.all {
    invariant plan.farm == (old plan).farm
      and plan.stays.size == day
      and pasture.stops(plan.route())

    // No route that meets an earlier aim does better.
    invariant if never_gave_up(max_work) and pasture.lasts_at_most(day) {
      every other: List<Size> {
        if other.size == day
            and pasture.allows(other)
            and (any earlier in Aim.all[..tried] { earlier.is_met(plan.farm, other, booked) }) {
          shortfalls(plan.farm, plan.route(), booked) <= shortfalls(plan.farm, other, booked)
        }
      }
    }

    now = plan.prospect(booked)
    proof offers_what_its_route_leaves(plan, booked)
    hoped = aim.prospect(now)

    prove every other: List<Size> {
      if hoped.is_safe()
          and other.size == day
          and pasture.allows(other)
          and aim.is_met(plan.farm, other, booked) {
        not pasture.lasts_at_most(day)
      }
    } by {
      prove pasture.allows_next(other, booked)
      prove pasture.allows(other + [booked])
    }

    // Keeping the booking is what the search has already failed to do.
    if hoped.is_safe() or hoped == now or hoped.lacks() > now.lacks() { continue }

    // If only moves can be saved, the first sweep will do, since it's the tidiest.
    work = if hoped.lacks() < now.lacks() { max_work } else { 0 }
    route = route_for(aim, booked, plan, pasture, work) else continue
    rival = follow(plan.farm, route)

    // A search that gave up may have missed this way on. The work halves, so that its total is
    // bounded.
    if route.size > day { return get_ready(rival, pasture, max_work / 2) }

    proof offers_what_its_route_leaves(rival, booked)
    if (rival.prospect(booked).lacks(), walking(rival)) < (now.lacks(), walking(plan)) {
      plan = rival
    }
  }

  plan
}

// Looks for a route that's at least as long as the plan, and meets the aim for this paddock.
fn route_for(aim: Aim, booked: Size, plan: Plan, pasture: Pasture, max_work: Int) -> List<Size>? {
  proved require pasture.is_of(plan.farm)
  claim if result is some(route) {
    route.size >= plan.stays.size and pasture.allows(route) and pasture.stops(route)
  }

  claim if result is some(route) and route.size == plan.stays.size {
    aim.is_met(plan.farm, route, booked)
  }

  claim if result is none and never_gave_up(max_work) {
    every route: List<Size> {
      if route.size == plan.stays.size and pasture.allows(route) {
        not aim.is_met(plan.farm, route, booked)
      }
    }
  }

  claim every sweep.run(_, _, _, _) returned found {
    found.route.size <= (result?.size else plan.stays.size)
  }

  day = plan.stays.size
  var narrow = copy pasture
  if not aim.impose(edit narrow, plan.farm, day, booked) { return none }
  proof tighter_stands_in(narrow, pasture, day)
  spec imposed = narrow

  // On a hard farm, a fresh search may not get as far as the plan did. So each time that one gives
  // up, the next keeps more of the plan's early days.
  var share = 1
  while share <= day {
    invariant share >= 1 and narrow.stands_in_for(imposed, day)
    invariant if never_gave_up(max_work) { share == 1 and narrow == imposed }

    spec untried = narrow
    readiness.keep_to(edit narrow, plan.stays[..day - day / share])
    spec kept = narrow
    proof tighter_stands_in(kept, untried, day)
    if not lookahead.aim_for(edit narrow, day) { break }
    proof narrower_stands_in(narrow, kept, day)

    finding = longest_route(copy narrow, day, max_work / share)
    if finding.route.size >= day { return finding.route }
    if not finding.gave_up { break }

    share *= 4
  }

  none
}

// Returns how many moves the herd makes, and how many gates it goes through.
fn walking(plan: Plan) -> (Int, Int) {
  var moves = 0, gates = 0, herd = plan.farm.start
  for stay in plan.stays {
    if stay.paddock == herd { continue }

    moves += 1
    gates += stay.via.size + 1
    herd = stay.paddock
  }

  (moves, gates)
}
