// One pass of the search, which is a beam search. It goes through the days in order, and keeps the
// few cheapest ways of having the herd in each paddock. Keeping some for every paddock means that a
// tempting dead end can't crowd out the way around it.
import ./pasture { Feeds, Pasture }
import ./tolls { Tolls }

const move_cost = 100

pub data Sweep {
  route: List<Size>,      // the cheapest of the longest routes that were found
  is_exhaustive: Bool,    // whether the beam was wide enough to keep every different way
  eaten_out: List<Size>,  // the paddocks that it could have gone on into, if they still had grass
  work: Int,              // roughly in proportion to the time taken
}

// One way of getting through the days so far. `step` is its place in the trail.
data Way { eaten: List<Feeds>, cost: Int, step: Size? }

// Each step names the one before it, so that ways can share their past.
data Step { paddock: Size, previous: Size? }

// A way that could go on into a paddock: it's `ways[from][rank]`, and would then cost this much.
data Arrival { from: Size, rank: Size, cost: Int }

data Beam {
  width: Size,
  ways: List<List<Way>>,  // by the paddock that the herd is in
  trail: List<Step> = [],
  is_exhaustive: Bool = true,
  work: Int = 0,
}

pub fn run(pasture: Pasture, edit tolls: Tolls, width: Size) -> Sweep {
  require width >= 1

  var beam = Beam { width, ways: List.filled(pasture.paddocks(), List<Way>()) }
  unmoved = Way { eaten: List.filled(pasture.paddocks(), Feeds(0)), cost: 0, step: none }
  beam.ways[pasture.start].push(unmoved)
  for day in 0..pasture.days() {
    var next = List<List<Way>>()
    for to in 0..pasture.paddocks() {
      next.push(beam.keep_cheapest(beam.arrivals(pasture, edit tolls, day, to), to))
    }

    if next.all(ways => ways.is_empty()) { break }
    beam.ways = next
  }

  route = beam.cheapest_route()
  eaten_out = if route.size < pasture.days() { beam.open_nearby(pasture, route.size) } else { [] }
  Sweep { route, eaten_out, is_exhaustive: beam.is_exhaustive, work: beam.work }
}

fn Beam.arrivals(self, pasture: Pasture, edit tolls: Tolls, day: Size, to: Size) -> List<Arrival> {
  allowance = pasture.allowance[day][to]
  var arrivals = List<Arrival>()
  for from in pasture.in_reach[to] {
    for rank, way in @ways[from] {
      if way.eaten[to] >= allowance { continue }

      // Staying is free. A move costs less if there's more to eat, since the next is further off.
      cost = if from == to { 0 } else { move_cost + move_cost / Int(allowance - way.eaten[to]) }
      arrivals.push(Arrival { from, rank, cost: way.cost + cost + tolls.charge(day, to) })
    }
  }

  arrivals
}

// Two ways that have eaten the same have the same future, so only the cheaper one is kept.
fn Beam.keep_cheapest(edit self, take arrivals: List<Arrival>, to: Size) -> List<Way> {
  arrivals.sort_by(arrival => arrival.cost)
  @work += 1 + 10 * arrivals.size
  var kept = List<Way>(), seen = Set<List<Feeds>>()
  for arrival in arrivals {
    way = @ways[arrival.from][arrival.rank]
    @work += 50 + way.eaten.size
    if seen.has(way.eaten) { continue }
    if kept.size == @width {
      @is_exhaustive = false
      break
    }

    seen.add(way.eaten)
    var eaten = way.eaten
    eaten[to] += 1
    kept.push(Way { eaten, cost: arrival.cost, step: @trail.size })
    @trail.push(Step { paddock: to, previous: way.step })
  }

  kept
}

// Returns the paddocks that are open on this day, and in reach of any way in the beam.
fn Beam.open_nearby(self, pasture: Pasture, day: Size) -> List<Size> {
  var found = List<Size>()
  for at, near in pasture.in_reach {
    if pasture.allowance[day][at] > 0 and near.any(from => not @ways[from].is_empty()) {
      found.push(at)
    }
  }

  found
}

fn Beam.cheapest_route(self) -> List<Size> {
  leaders = @ways.filter_map(ways => ways.first())
  cheapest = leaders.min_by(way => way.cost) else panic("the beam is never left empty")
  var route = List<Size>(), step = cheapest.step
  while step is some(at) {
    route.push(@trail[at].paddock)
    step = @trail[at].previous
  }

  route.reverse()
  route
}
