// The grazing rules. A Plan can only be built here, a day at a time, and can never break them.
import ./farm { Farm, Figure, Paddock }
import ./routes {
  is_best_way, is_booked, is_closed, is_one_move, is_open_way, is_safe_next, is_safe_route,
  keeps_bookings, leaves_a_feed, leaves_a_way,
}
import ./walks { Walks, lists_the_gates, reach_every_move, take_the_best_way }

// A weight of grass, in the units of a cover times the units of an area. Keeping weights and not
// covers means that a feed is never divided by an area, so nothing is rounded.
pub type Weight = i128

const units_in_one = 10_000  // of a Figure

// `via` has the places that the herd passed through on its way there that morning.
pub data Stay { paddock: Size, via: List<Size>, grass_left: Weight }

pub type Plan {
  pub readonly farm: Farm,
  pub readonly stays: List<Stay>,    // one for each day that's planned
  pub readonly grass: List<Weight>,  // in each paddock, after the last of those days
  neighbors: List<List<Size>>,       // of each place, in the order that breaks ties between walks
  walks: Walks,                      // from the herd's paddock, on the first day that isn't planned
}
  claim @stays.size <= @farm.dates.size and @grass.size == @farm.paddocks.size

  // The herd never stays in a lane.
  claim every stay in @stays { stay.paddock < @farm.paddocks.size }

  // The weights add up.
  claim every at, weight in @grass { weight == standing(@farm, @stays, at, @stays.size) }
  claim every day, stay in @stays {
    stay.grass_left == standing(@farm, @stays, stay.paddock, day + 1)
  }

  // No paddock is grazed below its residual.
  claim every stay in @stays {
    stay.grass_left
      >= @farm.paddocks[stay.paddock].residual.units * @farm.paddocks[stay.paddock].area.units
  }

  // Nor does any end up short in some other way, unless it began so and is no worse off.
  claim every at, paddock in @farm.paddocks {
    @grass[at] >= paddock.residual.units * paddock.area.units
      or @grass[at] >= paddock.cover.units * paddock.area.units
  }

  // The herd has water every day.
  claim every day, stay in @stays { @farm.paddocks[stay.paddock].has_water[day] }

  // The herd never stays in a closed paddock.
  claim every day, stay in @stays { not is_closed(@farm, day, stay.paddock) }

  // On a day that a `booked` line covers, the herd is in that paddock and no other.
  claim every day, stay in @stays {
    every booking in @farm.bookings {
      if booking.span.first <= @farm.dates[day] <= booking.span.last {
        stay.paddock == booking.paddock
      }
    }
  }

  // Each walk leads gate by gate from where the herd was, through open places and within the limit.
  claim every day, stay in @stays {
    from = if day == 0 { @farm.start } else { @stays[day - 1].paddock }
    if from == stay.paddock {
      stay.via.size == 0
    } else {
      is_open_way(@farm, day, from, stay.via, stay.paddock)
    }
  }

  // Whatever else is closed or open, the herd sets foot in no place that a `closed` line covers.
  claim every day, stay in @stays {
    every closure in @farm.closures {
      if stay.paddock == closure.place or stay.via.has(closure.place) {
        closure.span is some(span)
          and (@farm.dates[day] < span.first or span.last < @farm.dates[day])
      }
    }
  }

  // No open way would have trampled fewer paddocks, or as few with fewer gates.
  claim every day, stay in @stays {
    from = if day == 0 { @farm.start } else { @stays[day - 1].paddock }
    is_best_way(@farm, day, from, stay.via, stay.paddock)
  }

  // The walks that are kept at hand are never stale.
  claim lists_the_gates(@neighbors, @farm)
  claim if @stays.size < @farm.dates.size {
    herd = if @stays.size == 0 { @farm.start } else { @stays[@stays.size - 1].paddock }
    @walks.are_from(@farm, @stays.size, herd)
  }

// The weight of grass in a paddock after this many days: what it began with, plus what has grown,
// less what the herd has eaten there.
spec fn standing(farm: Farm, stays: [Stay], at: Int, days: Int) -> Int {
  paddock = farm.paddocks[at]
  cover = paddock.cover.units + paddock.growth[..days].sum(growth => growth.units)
  feeds = stays[..days].count(stay => stay.paddock == at)
  cover * paddock.area.units - feeds * farm.appetite.units * 10_000
}

pub spec fn Plan.route(self) -> [Size] { @stays.map(stay => stay.paddock) }

// So whatever holds of every safe route holds of every plan.
pub proof fn follows_a_safe_route(plan: Plan) { claim is_safe_route(plan.farm, plan.route()) }

// And every safe route can be planned, since no safe day is refused.
pub proof fn offers_every_safe_day(plan: Plan, at: Size) {
  require plan.stays.size < plan.farm.dates.size, at < plan.farm.paddocks.size
  claim plan.prospect(at).is_safe() == is_safe_next(plan.farm, plan.route(), at)
}

// A paddock's grass, and the way there, depend only on the route.
pub proof fn offers_what_its_route_leaves(plan: Plan, at: Size) {
  require plan.stays.size < plan.farm.dates.size, at < plan.farm.paddocks.size
  claim plan.prospect(at).has_grass == leaves_a_feed(plan.farm, plan.route(), at)
  claim plan.prospect(at).has_way == leaves_a_way(plan.farm, plan.route(), at)
}

// Returns the weight of grass that this cover comes to, over the whole paddock.
pub fn weigh(cover: Figure, paddock: Paddock) -> Weight { Weight(cover.units) * paddock.area.units }

// Returns the weight that the herd eats in a day.
pub fn one_feed(farm: Farm) -> Weight { Weight(farm.appetite.units) * units_in_one }

pub fn Plan.new(take farm: Farm) -> Plan {
  claim result.farm == old farm and result.stays.is_empty()

  grass = farm.paddocks.map(paddock => weigh(paddock.cover, paddock))
  neighbors = walks.neighbors(farm).map(near => near.sorted_by(place => farm.file_order[place]))
  first_walks = Walks(farm, neighbors, 0, farm.start)
  Plan { farm, stays: [], grass, neighbors, walks: first_walks }
}

pub fn Plan.is_complete(self) -> Bool {
  claim result == (@stays.size >= @farm.dates.size)

  @stays.size == @farm.dates.size
}

// Returns the paddock that the herd is in when the plan ends.
pub fn Plan.herd(self) -> Size {
  claim result == if @stays.size == 0 { @farm.start } else { @stays[@stays.size - 1].paddock }

  @stays.last()?.paddock else @farm.start
}

// What a paddock offers the herd on the first day that isn't planned.
pub data Prospect {
  has_grass: Bool,
  has_water: Bool,
  is_open: Bool,
  has_way: Bool,  // whether the herd is there, or could walk there if it were open
  keeps_bookings: Bool,
}

pub fn Prospect.is_safe(self) -> Bool {
  claim (not result)
    == (not @has_grass or not @has_water or not @is_open or not @has_way or not @keeps_bookings)

  @has_grass and @has_water and @is_open and @has_way and @keeps_bookings
}

// Counts the things that the paddock lacks.
pub fn Prospect.lacks(self) -> Int {
  Int(not @has_grass) + Int(not @has_water) + Int(not @is_open) + Int(not @has_way)
}

pub fn Plan.prospect(self, at: Size) -> Prospect {
  require not @is_complete(), at < @farm.paddocks.size
  claim result.has_grass
    == (standing(@farm, @stays, at, @stays.size)
        + @farm.paddocks[at].growth[@stays.size].units * @farm.paddocks[at].area.units
        - @farm.appetite.units * 10_000
      >= @farm.paddocks[at].residual.units * @farm.paddocks[at].area.units)
  claim result.has_water == @farm.paddocks[at].has_water[@stays.size]
  claim result.is_open == not is_closed(@farm, @stays.size, at)
  claim result.has_way == is_one_move(@farm, @stays.size, @herd(), at)
  claim result.keeps_bookings == keeps_bookings(@farm, @stays.size, at)

  paddock = @farm.paddocks[at]
  day = @stays.size
  proof reach_every_move(@walks, @farm, day, @herd(), at)
  grown = @grass[at] + weigh(paddock.growth[day], paddock)
  Prospect {
    has_grass: grown - one_feed(@farm) >= weigh(paddock.residual, paddock),
    has_water: paddock.has_water[day],
    is_open: not @farm.closed_on(day).has(at),
    has_way: @walks.reaches(at),
    keeps_bookings: @farm.booked_on(day).all(booked => booked == at),
  }
}

// Plans one more day, in this paddock. Returns false, and changes nothing, if that isn't safe.
pub fn Plan.graze(edit self, at: Size) -> Bool {
  require not @is_complete(), at < @farm.paddocks.size
  claim result == (old self).prospect(at).is_safe()
  claim result == is_safe_next(@farm, (old self).route(), at)
  claim if result { @route() == (old self).route() + [at] }
  claim @farm == old @farm
  claim if result {
    @stays.size == (old @stays).size + 1 and @herd() == at
  } else {
    self == old self
  }

  proof offers_every_safe_day(self, at)
  if not @prospect(at).is_safe() { return false }

  day = @stays.size
  prove every booking in @farm.bookings {
    if booking.span.first <= @farm.dates[day] <= booking.span.last {
      is_booked(@farm, day, booking.paddock) and booking.paddock == at
    }
  }

  proof take_the_best_way(@walks, @farm, day, @herd(), at)
  var grass = List.filled_by(@grass.size, each => {
    @grass[each] + weigh(@farm.paddocks[each].growth[day], @farm.paddocks[each])
  })

  grass[at] -= one_feed(@farm)
  @stays.push(Stay { paddock: at, via: @walks.via(at), grass_left: grass[at] })
  @grass = grass
  if day + 1 < @farm.dates.size { @walks = Walks(@farm, @neighbors, day + 1, at) }

  true
}

// Returns the plan for a route that the search found. Each day is checked afresh against the rules.
pub fn follow(farm: Farm, route: [Size]) -> Plan {
  proved require is_safe_route(farm, route)
  claim result.farm == farm and result.route() == route
  claim every Plan.graze(_, _) returned is_accepted { is_accepted }

  var plan = Plan(farm)
  for day, at in route {
    invariant plan.farm == farm and plan.route() == route[..day]

    if not plan.graze(at) { panic("the search proposes only safe days") }
  }

  plan
}
