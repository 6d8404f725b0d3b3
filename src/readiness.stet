// Gets a plan ready for the booking that it stops at. It can't water or open the paddock, but it
// can leave a feed there, and end within a walk of it.
part proofs/readiness

import ./farm { Farm }
import ./longest { longest_route, never_gave_up }
import ./lookahead
import ./pasture { Feeds, Pasture, feeds_if_rested, narrower_stands_in, tighter_stands_in }
import ./plan { Plan, Prospect, Stay, follow, offers_what_its_route_leaves }
import ./routes { leaves_a_feed, leaves_a_way, feeds_from, shortfalls }
import ./sweep

// A retry plans a quarter as many days afresh, with a quarter of the work. Any divisor from 2 up
// would do, but every retry makes at least one whole sweep, so they should be few. With 4, a plan
// of three years gets at most five, and their limits add up to less than a third of the first
// search's.
const retry_divisor = 4

// Both come first, since a plan that does both leaves nothing to try.
table Aim      | saves_a_feed: Bool | ends_near: Bool {
  feed_and_way | true               | true
  feed         | true               | false
  way          | false              | true
}

// Returns the least that the booked paddock would offer after a route that met this aim.
fn Aim.prospect(self, now: Prospect) -> Prospect {
  Prospect { ..now, has_grass: @saves_a_feed, has_way: @ends_near }
}

// Returns how much work this aim is worth, when the booked paddock has this to offer now. It's none
// if the aim isn't worth a search.
fn Aim.work_worth(self, now: Prospect, max_work: Int) -> Int? {
  hoped = @prospect(now)

  // Keeping the booking is what the search has already failed to do.
  if hoped.is_safe() or hoped == now or hoped.lacks() > now.lacks() { return none }

  // If only moves can be saved, the first sweep will do, since it's the tidiest.
  if hoped.lacks() < now.lacks() { max_work } else { 0 }
}

spec fn Aim.is_met(self, farm: Farm, route: [Size], booked: Size) -> Bool {
  (not @saves_a_feed or leaves_a_feed(farm, route, booked))
    and (not @ends_near or leaves_a_way(farm, route, booked))
}

// If the plan stops at a booking, looks for one as long that leaves that paddock lacking less. This
// comes after the search for length, so it never costs a day, and other plans are left as they are.
pub fn get_ready(take plan: Plan, pasture: Pasture, max_work: Int) -> Plan {
  proved require pasture.is_of(plan.farm), pasture.stops(plan.route())
  claim result.farm == (old plan).farm and result.stays.size >= (old plan).stays.size
  claim pasture.stops(result.route())
  claim every Plan.graze(_, _) returned is_accepted { is_accepted }
  claim every sweep.run(_, _, _, _) returned found { found.route.size <= result.stays.size }
  claim if never_gave_up(max_work) and pasture.lasts_at_most((old plan).stays.size) {
    lacks_the_least(result, pasture)
  }

  var work = max_work
  loop {
    invariant plan.farm == (old plan).farm
      and plan.stays.size >= (old plan).stays.size
      and pasture.stops(plan.route())
    invariant if pasture.lasts_at_most((old plan).stays.size) { work == max_work }

    days = plan.stays.size
    plan = try_each_aim(plan, pasture, work)
    if plan.stays.size == days { return plan }

    // A search that gave up had missed a longer plan, which may stop at a later booking. The work
    // halves, so that its total is bounded.
    work /= 2
  }
}

// If the plan stops at a booking, whether no route as long leaves that paddock lacking less.
pub spec fn lacks_the_least(plan: Plan, pasture: Pasture) -> Bool {
  if pasture.booked.get(plan.stays.size) is some(at) {
    every other: List<Size> {
      if other.size == plan.stays.size and pasture.allows(other) {
        shortfalls(plan.farm, plan.route(), at) <= shortfalls(plan.farm, other, at)
      }
    }
  }
}

// Returns the readiest of this plan and its rivals, or else the first rival that lasts longer.
fn try_each_aim(take plan: Plan, pasture: Pasture, max_work: Int) -> Plan {
  proved require pasture.is_of(plan.farm), pasture.stops(plan.route())
  claim result.farm == (old plan).farm and result.stays.size >= (old plan).stays.size
  claim pasture.stops(result.route())
  claim result.stays.size == (old plan).stays.size
    or not pasture.lasts_at_most((old plan).stays.size)
  claim every Plan.graze(_, _) returned is_accepted { is_accepted }
  claim every sweep.run(_, _, _, _) returned found { found.route.size <= result.stays.size }
  claim if never_gave_up(max_work) and pasture.lasts_at_most((old plan).stays.size) {
    lacks_the_least(result, pasture)
  }

  day = plan.stays.size
  booked = pasture.booked.get(day) else return plan
  if day == 0 { return plan }

  for tried, aim in Aim.all {
    invariant plan.farm == (old plan).farm
      and plan.stays.size == day
      and pasture.stops(plan.route())

    // No route that meets an earlier aim does better.
    invariant if never_gave_up(max_work) and pasture.lasts_at_most(day) {
      every other: List<Size> {
        if other.size == day
            and pasture.allows(other)
            and (any earlier in Aim.all[..tried] { earlier.is_met(plan.farm, other, booked) }) {
          shortfalls(plan.farm, plan.route(), booked) <= shortfalls(plan.farm, other, booked)
        }
      }
    }

    now = plan.prospect(booked)
    proof offers_what_its_route_leaves(plan, booked)
    proof would_keep_the_booking(aim, booked, plan, pasture)
    work = aim.work_worth(now, max_work) else continue
    route = route_for(aim, booked, plan, pasture, work) else continue
    rival = follow(plan.farm, route)
    if route.size > day { return rival }

    proof offers_what_its_route_leaves(rival, booked)
    if Drawbacks(rival, rival.prospect(booked)) < Drawbacks(plan, now) { plan = rival }
  }

  plan
}

// What counts against a plan that stops at a booking, weightiest first.
data Drawbacks { lacks: Int, moves: Int, gates: Int }

Drawbacks is Ordered

fn Drawbacks.new(plan: Plan, booked: Prospect) -> Drawbacks {
  claim result.lacks == booked.lacks()

  var moves = 0, gates = 0, herd = plan.farm.start
  for stay in plan.stays {
    if stay.paddock == herd { continue }

    moves += 1
    gates += stay.via.size + 1
    herd = stay.paddock
  }

  Drawbacks { lacks: booked.lacks(), moves, gates }
}

// Looks for a route that's at least as long as the plan, and meets the aim for this paddock.
fn route_for(aim: Aim, booked: Size, plan: Plan, pasture: Pasture, max_work: Int) -> List<Size>? {
  proved require pasture.is_of(plan.farm)
  claim if result is some(route) {
    route.size >= plan.stays.size and pasture.allows(route) and pasture.stops(route)
  }

  claim if result is some(route) and route.size == plan.stays.size {
    aim.is_met(plan.farm, route, booked)
  }

  claim if result is none and never_gave_up(max_work) {
    every route: List<Size> {
      if route.size == plan.stays.size and pasture.allows(route) {
        not aim.is_met(plan.farm, route, booked)
      }
    }
  }

  claim every sweep.run(_, _, _, _) returned found {
    found.route.size <= (result?.size else plan.stays.size)
  }

  day = plan.stays.size
  var narrow = copy pasture
  if not aim.impose(edit narrow, plan.farm, day, booked) { return none }
  proof tighter_stands_in(narrow, pasture, day)
  spec imposed = narrow

  // On a hard farm, a fresh search may not get as far as the plan did. So each time that one gives
  // up, the next keeps more of the plan's early days, and has less work for the fewer that are
  // left.
  var days_to_replan = day, work = max_work
  while days_to_replan > 0 {
    invariant days_to_replan <= day and narrow.stands_in_for(imposed, day)
    invariant if never_gave_up(max_work) {
      days_to_replan == day and work == max_work and narrow == imposed
    }

    spec untried = narrow
    keep_to(edit narrow, plan.stays[..day - days_to_replan])
    spec kept = narrow
    proof tighter_stands_in(kept, untried, day)
    if not lookahead.aim_for(edit narrow, day) { break }
    proof narrower_stands_in(narrow, kept, day)

    finding = longest_route(copy narrow, day, work)
    if finding.route.size >= day { return finding.route }
    if not finding.gave_up { break }

    days_to_replan /= retry_divisor
    work /= retry_divisor
  }

  none
}

// Rules out just the routes that wouldn't meet this aim for the paddock that's booked on this day.
// Returns false if there's no feed to save.
fn Aim.impose(self, edit pasture: Pasture, farm: Farm, day: Size, booked: Size) -> Bool {
  require 1 <= day < farm.dates.size, booked < farm.paddocks.size
  proved require pasture.is_valid(), pasture.has_the_moves_of(farm)
  claim pasture.tightens(old pasture, day)
  claim every route: List<Size> {
    if route.size == day and (old pasture).allows(route) {
      (result and pasture.allows(route)) == @is_met(farm, route, booked)
    }
  }

  if @saves_a_feed {
    feeds = feeds_if_rested(farm, day, booked)
    if feeds == 0 { return false }

    ration(edit pasture, day, booked, feeds - 1)
  }

  if @ends_near {
    pasture.rule_out_all_but(day - 1, pasture.reach[day].near[booked])
  }

  true
}

// Rules out the routes that take more feeds than this from a paddock, in this many days.
fn ration(edit pasture: Pasture, days: Size, at: Size, feeds: Feeds) {
  proved require pasture.is_valid()
  claim pasture.tightens(old pasture, days)
  claim every route: List<Size> {
    if route.size == days {
      pasture.allows(route) == ((old pasture).allows(route) and feeds_from(route, at) <= feeds)
    }
  }

  for day in 0..days {
    invariant every route: List<Size> {
      if route.size == days {
        pasture.allows(route)
          == ((old pasture).allows(route) and feeds_from(route[..day], at) <= feeds)
      }
    }

    pasture.allowance[day][at] = min(pasture.allowance[day][at], feeds)
  }
}

// Rules out the routes that don't begin with these stays.
fn keep_to(edit pasture: Pasture, stays: [Stay]) {
  proved require pasture.is_valid()
  claim pasture.tightens(old pasture, stays.size)
  claim if stays.is_empty() { pasture == old pasture }

  for day, stay in stays { pasture.rule_out_all_but(day, [stay.paddock]) }
}
