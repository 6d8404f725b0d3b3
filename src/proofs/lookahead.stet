// Why looking ahead never rules out a route that would reach the goal.
part of lookahead

spec fn are_ruled_out(pasture: Pasture, paddocks: [Size], day: Int) -> Bool {
  every at in paddocks { pasture.allowed(day, at) == 0 }
}

proof fn no_route_arrives(pasture: Pasture, day: Size, at: Size) {
  require pasture.is_valid(), day < pasture.reach.size, at < pasture.paddocks
  require if day == 0 {
    not pasture.reach[0].near[at].has(pasture.start)
  } else {
    are_ruled_out(pasture, pasture.reach[day].near[at], day - 1)
  }

  claim every route: List<Size> { not (pasture.allows(route) and grazes(route, day, at)) }
}

proof fn no_route_leaves(pasture: Pasture, day: Size, at: Size, goal: Size) {
  require pasture.is_valid(), day + 1 < goal <= pasture.reach.size, at < pasture.paddocks
  require are_ruled_out(pasture, pasture.reach[day + 1].near[at], day + 1)
  claim every route: List<Size> {
    if pasture.allows(route) and grazes(route, day, at) { route.size < goal }
  }
}

// This and the next two are about the days in `from..goal`.
spec fn largest_allowance(pasture: Pasture, at: Int, from: Int, goal: Int) -> Int {
  decreases goal - from
  claim result >= 0

  if from >= goal { return 0 }
  max(pasture.allowed(from, at), largest_allowance(pasture, at, from + 1, goal))
}

spec fn days_allowed(pasture: Pasture, at: Int, from: Int, goal: Int) -> Int {
  decreases goal - from
  claim result >= 0

  if from >= goal { return 0 }
  Int(pasture.allowed(from, at) > 0) + days_allowed(pasture, at, from + 1, goal)
}

// The most that this many paddocks could give between them.
spec fn feeds_on_offer(pasture: Pasture, paddocks: Int, from: Int, goal: Int) -> Int {
  if paddocks <= 0 { return 0 }
  at = paddocks - 1
  feeds_on_offer(pasture, at, from, goal)
    + min(largest_allowance(pasture, at, from, goal), days_allowed(pasture, at, from, goal))
}

proof fn falls_short(pasture: Pasture, from: Int, goal: Int) {
  require 0 <= from <= goal, feeds_on_offer(pasture, pasture.paddocks, from, goal) < goal - from
  claim pasture.lasts_at_most(goal - 1)

  prove every route: List<Size> {
    if pasture.allows(route) { route.size < goal }
  } by {
    if route.size >= goal {
      all_give_at_most(pasture, route, pasture.paddocks, from, goal)
    }
  }
}

proof fn all_give_at_most(pasture: Pasture, route: [Size], paddocks: Int, from: Int, goal: Int) {
  require pasture.allows(route), 0 <= from <= goal <= route.size, paddocks >= 0
  claim route[from..goal].count(at => at < paddocks)
    <= feeds_on_offer(pasture, paddocks, from, goal)

  if paddocks > 0 {
    all_give_at_most(pasture, route, paddocks - 1, from, goal)
    one_gives_at_most(pasture, route, paddocks - 1, from, goal)
    prove route[from..goal].count(at => at < paddocks)
      == route[from..goal].count(at => at < paddocks - 1)
        + feeds_from(route[from..goal], paddocks - 1)
  }
}

proof fn one_gives_at_most(pasture: Pasture, route: [Size], at: Int, from: Int, goal: Int) {
  require pasture.allows(route), 0 <= from <= goal <= route.size
  decreases goal - from
  claim feeds_from(route[from..goal], at) <= days_allowed(pasture, at, from, goal)

  // The last feed in those days is allowed only after counting all the earlier ones.
  claim feeds_from(route[from..goal], at) == 0
    or feeds_from(route[..from], at) + feeds_from(route[from..goal], at)
      <= largest_allowance(pasture, at, from, goal)

  if from < goal { one_gives_at_most(pasture, route, at, from + 1, goal) }
}

// The work of looking at each paddock, and at each move from it.
spec fn steps_in_a_day(near: [List<Size>]) -> Int { 1 + near.sum(others => 1 + others.size) }

spec fn steps_in_days(days: [Frozen<Reach>]) -> Int {
  days.sum(reach => steps_in_a_day(reach.near))
}

proof fn each_day_has_every_paddock(pasture: Pasture, days: Int) {
  require pasture.is_valid(), 0 <= days <= pasture.reach.size
  claim steps_in_days(pasture.reach[..days]) >= days * (1 + pasture.paddocks)

  if days > 0 { each_day_has_every_paddock(pasture, days - 1) }
}
