// The farm in the form that the search needs. The herd eats the same every day, so all that matters
// about a paddock's past is how many feeds have been taken from it, and not when.
part proofs/pasture

import cost
import ./farm { Farm, Paddock }
import ./plan { Weight, one_feed, weigh }
import ./routes {
  feeds_from, grazes, has_gate, herd_after, is_booked, is_closed, is_one_move, is_open_way,
  is_safe_next, is_safe_route, keeps_bookings, leaves_a_feed, spare_grass,
}
import ./walks { Walks, lists_the_gates, reach_every_move }

pub type Feeds = u32

// The moves that can be made on one morning. `near` has, for each paddock, itself and then those
// that the herd could walk to, nearest first. Their order breaks ties in the search. `gates`
// has the length of each of those walks.
pub data Reach { near: List<List<Size>>, gates: List<List<u16>> }

pub data Pasture {
  start: Size,
  paddocks: Size,
  has_long_walks: Bool,        // whether a move may go through more than one gate
  reach: List<Frozen<Reach>>,  // for each day

  // The herd may graze a paddock on a day if it has so far taken fewer feeds from it than
  // `allowance[day][paddock]`. That's 0 on a day when the paddock is dry or closed, or another is
  // booked. To make it 0 is to rule the paddock out, which the search does too where that's no
  // loss.
  allowance: List<List<Feeds>>,

  // The paddock for each day that's booked, earliest first.
  booked: Map<Size, Size> = Map(),
}

// Every list has an item for each day or each paddock, and a booked day allows no other paddock.
pub spec fn Pasture.is_valid(self) -> Bool {
  @start < @paddocks
    and @reach.size == @allowance.size
    and (every row in @allowance { row.size == @paddocks })
    and every reach in @reach { works_both_ways(reach.near, @paddocks) }
    and every day, booked in @booked {
      every at in 0..@paddocks { at == booked or @allowed(day, at) == 0 }
    }
}

pub spec fn works_both_ways(near: [List<Size>], paddocks: Size) -> Bool {
  near.size == paddocks and every at in 0..paddocks {
    every other in near[at] { other < paddocks and near[other].has(Size(at)) }
  }
}

pub spec fn Pasture.links(self, day: Int, from: Size, to: Int) -> Bool {
  0 <= day < @reach.size and 0 <= to < @reach[day].near.size and @reach[day].near[to].has(from)
}

pub spec fn Pasture.allows(self, route: [Size]) -> Bool {
  every day in 0..route.size { @allows_next(route[..day], route[day]) }
}

// Whether the herd may graze this paddock on the day after the route.
pub spec fn Pasture.allows_next(self, route: [Size], to: Size) -> Bool {
  to < @paddocks
    and @links(route.size, herd_after(@start, route), to)
    and feeds_from(route, to) < @allowed(route.size, to)
}

// Whether this is `wider` with some paddocks ruled out on some days, at no loss to a route of at
// least `goal` days.
pub spec fn Pasture.narrows(self, wider: Pasture, goal: Int) -> Bool {
  @is_valid() and @allowance.size == wider.allowance.size and every route: List<Size> {
    if @allows(route) { wider.allows(route) } else { route.size < goal or not wider.allows(route) }
  }
}

// Whether this is `wider` with less allowed on the days before this one.
pub spec fn Pasture.tightens(self, wider: Pasture, day: Int) -> Bool {
  @is_valid()
    and @start == wider.start
    and @paddocks == wider.paddocks
    and @reach == wider.reach
    and every each_day in 0..@allowance.size {
      every at in 0..@paddocks {
        @allowed(each_day, at) <= wider.allowed(each_day, at)
          and (each_day < day or @allowed(each_day, at) == wider.allowed(each_day, at))
      }
    }
}

// Whether this is `wider` with just those paddocks ruled out, on just those days.
pub spec fn Pasture.rules_out_just(self, wider: Pasture, is_out: fn(Size, Size) -> Bool) -> Bool {
  @is_valid()
    and @start == wider.start
    and @paddocks == wider.paddocks
    and @reach == wider.reach
    and every day in 0..@allowance.size {
      every at in 0..@paddocks {
        @allowed(day, at) == if is_out(Size(day), Size(at)) { 0 } else { wider.allowed(day, at) }
      }
    }
}

// Whether `wider` allows every route that this does, and no more days for one that lasts until
// `day`.
pub spec fn Pasture.stands_in_for(self, wider: Pasture, day: Int) -> Bool {
  @is_valid() and @allowance.size == wider.allowance.size and every route: List<Size> {
    if @allows(route) {
      wider.allows(route) and if route.size >= day and @stops(route) { wider.stops(route) }
    }
  }
}

// Whether it allows every safe route, and no other.
pub spec fn Pasture.is_of(self, farm: Farm) -> Bool {
  @is_valid()
    and @allowance.size == farm.dates.size
    and @has_the_moves_of(farm)
    and (every route: List<Size> { @allows(route) == is_safe_route(farm, route) })
    and every route: List<Size> {
      every to: Size { @allows_next(route, to) == is_safe_next(farm, route, to) }
    }
}

pub spec fn Pasture.has_the_moves_of(self, farm: Farm) -> Bool {
  @start == farm.start
    and @paddocks == farm.paddocks.size
    and every day, reach in @reach { lists_the_moves(farm, day, reach.near) }
}

// Whether the herd has nowhere to go after this route.
pub spec fn Pasture.stops(self, route: [Size]) -> Bool {
  every to: Size { not @allows_next(route, to) }
}

// Whether no route that it allows is longer than this.
pub spec fn Pasture.lasts_at_most(self, days: Int) -> Bool {
  every route: List<Size> {
    if @allows(route) { route.size <= days }
  }
}

// The allowance, which is 0 outside the period.
pub spec fn Pasture.allowed(self, day: Int, at: Int) -> Int {
  if 0 <= day < @allowance.size and 0 <= at < @allowance[day].size {
    @allowance[day][at]
  } else {
    0
  }
}

pub fn Pasture.new(farm: Farm) -> Pasture {
  claim result.is_of(farm) and lists_the_bookings(farm, result.booked)

  allowance = allowances(farm)
  reach = daily_reach(farm)
  prove every day, moves in reach { works_both_ways(moves.near, farm.paddocks.size) } by {
    moves_work_both_ways(farm, day, moves.near)
  }

  var pasture = Pasture {
    start: farm.start,
    paddocks: farm.paddocks.size,
    has_long_walks: farm.max_gates() > 1,
    reach,
    allowance,
  }

  pasture.heed_closures(farm)
  pasture.heed_bookings(farm)
  prove counts_the_open_feeds(farm, pasture.allowance)
  prove every route: List<Size> {
    every to: Size {
      pasture.allows_next(route, to) == is_safe_next(farm, route, to)
    }
  }

  pasture
}

// Days share a Reach until a place is closed or opened.
fn daily_reach(farm: Farm) -> List<Frozen<Reach>> {
  claim result.size == farm.dates.size
  claim every day, reach in result { lists_the_moves(farm, day, reach.near) }

  neighbors = walks.neighbors(farm)
  var days = List<Frozen<Reach>>()
  for day in 0..farm.dates.size {
    invariant days.size == day

    // A shared Reach is as right for its day as a new one.
    invariant every done, reach in days { lists_the_moves(farm, done, reach.near) }

    is_unchanged = day > 0 and farm.closed_on(day) == farm.closed_on(day - 1)
    if is_unchanged {
      proof lists_the_same_moves(farm, day - 1, day, days[day - 1].near)
    }

    days.push(if is_unchanged { days[day - 1] } else { Frozen.of(Reach(farm, neighbors, day)) })
  }

  days
}

fn Reach.new(farm: Farm, neighbors: [List<Size>], day: Size) -> Reach {
  proved require lists_the_gates(neighbors, farm)
  claim lists_the_moves(farm, day, result.near)

  var reach = Reach { near: [], gates: [] }
  for at in 0..farm.paddocks.size {
    invariant reach.near.size == at
    invariant every done, near in reach.near { lists_the_moves_to(farm, day, Size(done), near) }

    from_here = Walks(farm, neighbors, day, at)
    near = from_here.ends().filter(end => farm.is_paddock(end))
    prove every other: Size {
      from_here.reaches(other) == is_one_move(farm, day, other, at)
    } by {
      reach_every_move(from_here, farm, day, at, other)
      can_be_undone(farm, day, at, other)
      can_be_undone(farm, day, other, at)
    }

    reach.gates.push(near.map(end => u16(from_here.gates_to(end))))
    reach.near.push(near)
  }

  reach
}

fn allowances(farm: Farm) -> List<List<Feeds>> {
  claim counts_the_feeds(farm, result)

  days = farm.dates.size
  var allowance = List.filled(days, List.filled(farm.paddocks.size, Feeds(0)))
  for at, paddock in farm.paddocks {
    var rested = Rested(paddock)
    for day in 0..days {
      invariant rested.spare == spare_grass(farm, at, day)
      invariant every each_day in 0..days {
        every each in 0..farm.paddocks.size {
          allowance[each_day][each]
            == if each < at or (each == at and each_day < day) {
              spare_feeds(farm, each_day, each)
            } else {
              0
            }
        }
      }

      rested.grow(paddock, day)
      prove rested.spare == spare_grass(farm, at, day + 1)
      if paddock.has_water[day] { allowance[day][at] = rested.feeds(farm) }
    }
  }

  allowance
}

// Returns how many feeds a paddock could spare on this day, if it had never been grazed. Unlike its
// allowance, that's the same if it's dry or closed.
pub fn feeds_if_rested(farm: Farm, day: Size, at: Size) -> Feeds {
  claim every route: List<Size> {
    if route.size == day {
      leaves_a_feed(farm, route, at) == (feeds_from(route, at) < result)
    }
  }

  paddock = farm.paddocks[at]
  var rested = Rested(paddock)
  for each_day in 0..day + 1 { rested.grow(paddock, each_day) }
  rested.feeds(farm)
}

// A paddock that has never been grazed. `spare` is its grass above the residual, and may be
// negative.
data Rested { spare: Weight }

fn Rested.new(paddock: Paddock) -> Rested {
  Rested { spare: weigh(paddock.cover, paddock) - weigh(paddock.residual, paddock) }
}

fn Rested.grow(edit self, paddock: Paddock, day: Size) {
  @spare += weigh(paddock.growth[day], paddock)
}

// The herd can't use more feeds than there are days.
fn Rested.feeds(self, farm: Farm) -> Feeds {
  if @spare > 0 { Feeds(min(@spare / one_feed(farm), farm.dates.size)) } else { 0 }
}

fn Pasture.heed_closures(edit self, farm: Farm) {
  proved require @is_valid(), @paddocks == farm.paddocks.size, @days() == farm.dates.size
  claim @rules_out_just(old self, (day, at) => is_closed(farm, day, at))
  claim identical(@booked, old @booked)

  if farm.closures.is_empty() { return }

  for today in 0..@days() {
    invariant @rules_out_just(old self, (day, at) => day < today and is_closed(farm, day, at))

    closed = farm.closed_on(today).keys()
    for done, place in closed {
      invariant identical(@booked, old @booked) and @rules_out_just(old self, (day, at) => {
        (day < today and is_closed(farm, day, at)) or (day == today and closed[..done].has(at))
      })

      if farm.is_paddock(place) { @rule_out(today, place) }
    }
  }
}

fn Pasture.heed_bookings(edit self, farm: Farm) {
  proved require @is_valid(), @days() == farm.dates.size, @booked.is_empty()
  claim @rules_out_just(old self, (day, at) => not keeps_bookings(farm, day, at))
  claim lists_the_bookings(farm, @booked)

  if farm.bookings.is_empty() { return }

  for today in 0..@days() {
    invariant @rules_out_just(
      old self,
      (day, at) => day < today and not keeps_bookings(farm, day, at),
    )
    invariant every day, at in @booked { is_booked(farm, day, at) }
    invariant every day in 0..today {
      every at: Size {
        if is_booked(farm, day, at) { @booked.has(Size(day)) }
      }
    }

    booked = farm.booked_on(today).keys()
    for done, paddock in booked {
      invariant @rules_out_just(old self, (day, at) => {
        (day < today and not keeps_bookings(farm, day, at))
          or (day == today and any other in booked[..done] { other != at })
      })

      @rule_out_all_but(today, [paddock])
      @booked[today] = paddock
    }
  }
}

// Rules out the routes that graze this paddock on this day.
pub fn Pasture.rule_out(edit self, day: Size, at: Size) {
  proved require @is_valid()
  claim @rules_out_just(old self, (each_day, each) => each_day == day and each == at)
  claim identical(@booked, old @booked)
  claim every route: List<Size> {
    @allows(route) == ((old self).allows(route) and not grazes(route, day, at))
  }

  @allowance[day][at] = 0
}

// Rules out the routes that graze any paddock but these on this day.
pub fn Pasture.rule_out_all_but(edit self, day: Size, kept: [Size]) {
  proved require @is_valid()
  claim @rules_out_just(old self, (each_day, each) => each_day == day and not kept.has(each))
  claim @tightens(old self, day + 1) and identical(@booked, old @booked)
  claim every route: List<Size> {
    if day < route.size {
      @allows(route) == ((old self).allows(route) and kept.has(route[day]))
    }
  }

  for at in 0..@paddocks {
    invariant identical(@booked, old @booked) and @rules_out_just(old self, (each_day, each) => {
      each_day == day and each < at and not kept.has(each)
    })

    if not kept.has(at) { @rule_out(day, at) }
  }
}

pub fn Pasture.days(self) -> Size { @allowance.size }

// Returns the first of this many days that's booked for a paddock which couldn't feed the herd
// then, even if it were grazed only on its booked days. No route gets past that day.
pub fn Pasture.first_unfed_booking(self, days: Size) -> Size? {
  proved require @is_valid()
  claim if result is some(day) { day < days and @lasts_at_most(day) }
  claim cost.steps() <= days + @paddocks

  var eaten = List.filled(@paddocks, 0)
  for day in 0..days {
    invariant every route: List<Size> {
      if @allows(route) and day <= route.size {
        every at, feeds in eaten { feeds <= feeds_from(route[..day], at) }
      }
    }

    booked = @booked.get(day) else continue
    if eaten[booked] >= @allowance[day][booked] { return day }

    eaten[booked] += 1
  }

  none
}

// A route that's one short of the goal isn't stopped by anything that was ruled out.
pub proof fn stops_in_the_wider(narrow: Pasture, wider: Pasture, route: List<Size>, goal: Int) {
  require narrow.narrows(wider, goal),
    narrow.allows(route),
    narrow.stops(route),
    route.size + 1 >= goal
  claim wider.stops(route)

  prove every to: Size { not wider.allows_next(route, to) } by {
    if wider.allows_next(route, to) { prove wider.allows(route + [to]) }
  }
}

pub proof fn tighter_stands_in(tight: Pasture, wider: Pasture, day: Int) {
  require wider.is_valid(), tight.tightens(wider, day)
  claim tight.stands_in_for(wider, day)
}

pub proof fn narrower_stands_in(narrow: Pasture, wider: Pasture, day: Int) {
  require narrow.narrows(wider, day)
  claim narrow.stands_in_for(wider, day)

  prove every route: List<Size> {
    if narrow.allows(route) and route.size >= day and narrow.stops(route) { wider.stops(route) }
  } by {
    stops_in_the_wider(narrow, wider, route, day)
  }
}
