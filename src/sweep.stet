// One pass of the search, which is a beam search. It goes through the days in order, and keeps the
// few cheapest candidates that have the herd in each paddock. Keeping some for every paddock means
// that a tempting dead end can't crowd out the route around it. src/ranking.stet says what
// makes one cheaper than another.
part proofs/sweep

import ./pasture { Feeds, Pasture }
import ./ranking { Cost, Price, Setback }
import ./reserves { Reserves }
import ./routes { feeds_from, herd_after }
import ./tolls { Tolls }

pub data Sweep {
  route: List<Size>,    // the cheapest of the longest routes that were found
  is_exhaustive: Bool,  // whether the beam was wide enough to keep every different candidate
  setback: Setback?,    // none if the route fills the period
  work: Int,            // roughly in proportion to the time taken
}

// A route through the days so far. `step` is its place in the trail.
data Candidate { eaten: List<Feeds>, cost: Cost, step: Size?, route: ProofOnly<List<Size>> }

// Each step names the one before it, so that candidates can share their past.
data Step { paddock: Size, previous: Size?, route: ProofOnly<List<Size>> }

// A candidate that could go on into a paddock: it's `candidates[from][rank]`, and would then cost
// this much.
data Arrival { from: Size, rank: Size, cost: Cost }

data Beam {
  width: Size,
  candidates: List<List<Candidate>>,  // by the paddock that the herd is in
  trail: List<Step> = [],
  is_exhaustive: Bool = true,
  work: Int = 0,
}

pub fn run(pasture: Pasture, reserves: Reserves, edit tolls: Tolls, width: Size) -> Sweep {
  require width >= 1
  proved require pasture.is_valid()

  // The route is safe, and goes on for as long as it can.
  claim pasture.allows(result.route) and pasture.stops(result.route)
  claim if result.is_exhaustive { pasture.lasts_at_most(result.route.size) }

  var beam = Beam { width, candidates: List.filled(pasture.paddocks, List<Candidate>()) }
  unmoved = Candidate {
    eaten: List.filled(pasture.paddocks, Feeds(0)),
    cost: Cost.zero(),
    step: none,
    route: proof_only([]),
  }

  beam.candidates[pasture.start].push(unmoved)
  var setback: Setback? = none
  spec var days_filled = 0
  for day in 0..pasture.days() {
    // Every candidate is safe. Until one is dropped, every safe route has a candidate that has
    // eaten the same.
    invariant days_filled == day and are_safe(beam.candidates, pasture, day)
    invariant if beam.is_exhaustive { stand_for_all(beam.candidates, pasture, day) }

    next = beam.next_candidates(pasture, reserves, edit tolls, day)
    if setback is none and not next.any(has_hope) {
      setback = Setback { day, eaten_out: beam.allowed_nearby(pasture, day) }
    }

    if next.all(candidates => candidates.is_empty()) { break }

    if beam.is_exhaustive {
      proof still_stand_for_all(beam.candidates, next, pasture, day)
    }

    beam.candidates = next
    spec days_filled += 1
  }

  if beam.is_exhaustive {
    proof none_is_longer(beam.candidates, pasture, days_filled)
  }

  route = beam.cheapest_route()
  Sweep { route, setback, is_exhaustive: beam.is_exhaustive, work: beam.work }
}

// Returns the candidates that go on for one more day, by the paddock that the herd is then in.
fn Beam.next_candidates(
  edit self,
  pasture: Pasture,
  reserves: Reserves,
  edit tolls: Tolls,
  day: Size,
) -> List<List<Candidate>> {
  proved require pasture.is_valid(), @width >= 1
  proved require are_safe(@candidates, pasture, day), are_traced(@candidates, @trail)
  claim @candidates == old @candidates
    and @width == old @width
    and (old @is_exhaustive or not @is_exhaustive)
  claim are_safe(result, pasture, day + 1)
    and are_traced(result, @trail)
    and are_traced(@candidates, @trail)
  claim every to, kept in result { go_on(@candidates, kept, pasture, day, to, @is_exhaustive) }

  var next = List<List<Candidate>>()
  for to in 0..pasture.paddocks {
    invariant next.size == to and are_traced(next, @trail) and are_traced(@candidates, @trail)

    arrivals = @arrivals(pasture, reserves, edit tolls, day, to)
    spec offered = arrivals
    kept = @keep_cheapest(arrivals, to)
    proof keeps_safe_candidates(@candidates, offered, kept, pasture, day, to)
    next.push(kept)
  }

  next
}

fn Beam.arrivals(
  self,
  pasture: Pasture,
  reserves: Reserves,
  edit tolls: Tolls,
  day: Size,
  to: Size,
) -> List<Arrival> {
  proved require pasture.is_valid()
  claim every arrival in result {
    can_enter(@candidates, arrival.from, arrival.rank, pasture, day, to)
  }

  claim every from in pasture.reach[day].near[to] {
    all_arrive(@candidates, from, result, pasture, day, to)
  }

  allowance = pasture.allowance[day][to]
  price = Price(pasture, reserves, tolls, day, to)
  var arrivals = List<Arrival>()
  arrivals.reserve(pasture.reach[day].near[to].sum(from => @candidates[from].size))
  for index, from in pasture.reach[day].near[to] {
    gates = pasture.reach[day].gates[to][index]
    for rank, candidate in @candidates[from] {
      if candidate.eaten[to] >= allowance { continue }

      cost = price.added_to(candidate.cost, candidate.eaten[to], gates, edit tolls)
      arrivals.push(Arrival { from, rank, cost })
    }
  }

  arrivals
}

// Two candidates that have eaten the same have the same future, so only the cheaper one is kept.
fn Beam.keep_cheapest(edit self, take arrivals: List<Arrival>, to: Size) -> List<Candidate> {
  proved require are_traced(@candidates, @trail), @width >= 1
  claim @candidates == old @candidates
    and @width == old @width
    and (old @is_exhaustive or not @is_exhaustive)
  claim (old @trail).is_prefix_of(@trail) and is_linked(@trail)
  claim every candidate in result { leads_along(@trail, candidate.step, candidate.route) }
  claim every candidate in result {
    any arrival in old arrivals { comes_by(candidate, @candidates, arrival, to) }
  }

  claim (old arrivals).is_empty() or not result.is_empty()
  claim if @is_exhaustive {
    every arrival in old arrivals {
      any candidate in result { eats_like(candidate, @candidates, arrival, to) }
    }
  }

  arrivals.sort_by(arrival => arrival.cost)
  @work += 1 + 10 * arrivals.size
  var kept = List<Candidate>(), seen = Set<List<Feeds>>()
  for done, arrival in arrivals {
    invariant every eaten: List<Feeds> {
      if seen.has(eaten) {
        any candidate in kept { is_one_more(candidate.eaten, eaten, to) }
      }
    }

    invariant every each in arrivals[..done] {
      any candidate in kept { eats_like(candidate, @candidates, each, to) }
    }

    candidate = @candidates[arrival.from][arrival.rank]
    @work += 50 + candidate.eaten.size
    if seen.has(candidate.eaten) { continue }
    if kept.size == @width {
      @is_exhaustive = false
      break
    }

    seen.add(candidate.eaten)
    var eaten = candidate.eaten
    eaten[to] += 1
    route: ProofOnly<List<Size>> = proof_only(candidate.route + [to])
    kept.push(Candidate { eaten, cost: arrival.cost, step: @trail.size, route })
    @trail.push(Step { paddock: to, previous: candidate.step, route })
  }

  kept
}

// Whether any of these candidates has left the grass that's set aside for bookings.
fn has_hope(candidates: List<Candidate>) -> Bool {
  candidates.any(candidate => not candidate.cost.starves_a_booking())
}

// Returns the paddocks that are allowed on this day, and in reach of any such candidate in the
// beam.
fn Beam.allowed_nearby(self, pasture: Pasture, day: Size) -> List<Size> {
  var found = List<Size>()
  for at, near in pasture.reach[day].near {
    if pasture.allowance[day][at] > 0 and near.any(from => has_hope(@candidates[from])) {
      found.push(at)
    }
  }

  found
}

fn Beam.cheapest_route(self) -> List<Size> {
  proved require are_traced(@candidates, @trail)
  claim any candidates in @candidates {
    any candidate in candidates { candidate.route == result }
  }

  leaders = @candidates.filter_map(candidates => candidates.first())
  cheapest = leaders.min_by(candidate => candidate.cost) else panic("the beam is never left empty")
  var route = List<Size>(), step = cheapest.step

  spec var rest = cheapest.route
  while step is some(at) {
    invariant leads_along(@trail, step, rest) and cheapest.route == rest + route.reversed()

    spec rest = rest[..rest.size - 1]
    route.push(@trail[at].paddock)
    step = @trail[at].previous
  }

  route.reverse()
  route
}
