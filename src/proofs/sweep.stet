// Why a sweep's route is safe, and why none is longer if the beam never dropped a way.
part of sweep

// The trail spells out each way's route.
spec fn are_traced(beam: [List<Way>], trail: [Step]) -> Bool {
  is_linked(trail) and every ways in beam {
    every way in ways { leads_along(trail, way.step, way.route) }
  }
}

spec fn is_linked(trail: [Step]) -> Bool {
  every step in trail {
    step.route.size > 0
      and step.route[step.route.size - 1] == step.paddock
      and leads_along(trail, step.previous, step.route[..step.route.size - 1])
  }
}

spec fn leads_along(trail: [Step], step: Size?, route: [Size]) -> Bool {
  if step is some(at) { at < trail.size and trail[at].route == route } else { route.size == 0 }
}

spec fn are_safe(beam: [List<Way>], pasture: Pasture, days: Int) -> Bool {
  beam.size == pasture.paddocks and every at, ways in beam {
    every way in ways { is_safe(way, pasture, days, at) }
  }
}

// Whether this is a safe way of being in that paddock after that many days.
spec fn is_safe(way: Way, pasture: Pasture, days: Int, at: Int) -> Bool {
  way.route.size == days
    and herd_after(pasture.start, way.route) == at
    and pasture.allows(way.route)
    and way.eaten.size == pasture.paddocks
    and tallies(way.eaten, way.route)
}

spec fn tallies(eaten: [Feeds], route: [Size]) -> Bool {
  every at, feeds in eaten { feeds == feeds_from(route, at) }
}

// Whether `beam[from][rank]` is a way that could graze `to` on this day.
spec fn can_enter(
  beam: [List<Way>],
  from: Size,
  rank: Int,
  pasture: Pasture,
  day: Int,
  to: Int,
) -> Bool {
  from < beam.size
    and 0 <= rank < beam[from].size
    and 0 <= to < pasture.paddocks
    and pasture.links(day, from, to)
    and to < beam[from][rank].eaten.size
    and beam[from][rank].eaten[to] < pasture.allowed(day, to)
}

spec fn lists(arrivals: [Arrival], from: Int, rank: Int) -> Bool {
  any arrival in arrivals { arrival.from == from and arrival.rank == rank }
}

// Whether each way in `from` that could graze `to` is among the arrivals.
spec fn all_arrive(
  beam: [List<Way>],
  from: Size,
  arrivals: [Arrival],
  pasture: Pasture,
  day: Int,
  to: Int,
) -> Bool {
  from < beam.size and every rank in 0..beam[from].size {
    if can_enter(beam, from, rank, pasture, day, to) { lists(arrivals, from, rank) }
  }
}

spec fn is_one_more(after: [Feeds], before: [Feeds], to: Int) -> Bool {
  after.size == before.size
    and every at in 0..after.size { after[at] == before[at] + Int(at == to) }
}

// Whether the way has eaten just what the arrival would have.
spec fn eats_like(way: Way, beam: [List<Way>], arrival: Arrival, to: Int) -> Bool {
  arrival.from < beam.size
    and arrival.rank < beam[arrival.from].size
    and is_one_more(way.eaten, beam[arrival.from][arrival.rank].eaten, to)
}

// Whether this is the way that the arrival leads to.
spec fn comes_by(way: Way, beam: [List<Way>], arrival: Arrival, to: Size) -> Bool {
  eats_like(way, beam, arrival, to) and way.route == beam[arrival.from][arrival.rank].route + [to]
}

proof fn keeps_safe_ways(
  beam: [List<Way>],
  arrivals: [Arrival],
  kept: [Way],
  pasture: Pasture,
  day: Size,
  to: Size,
) {
  require are_safe(beam, pasture, day)
  require every arrival in arrivals {
    can_enter(beam, arrival.from, arrival.rank, pasture, day, to)
  }

  require every way in kept {
    any arrival in arrivals { comes_by(way, beam, arrival, to) }
  }

  claim every way in kept { is_safe(way, pasture, day + 1, to) }
}

// If any way could enter this paddock, one is kept there. If the beam is exhaustive, each way that
// could has one there that has eaten the same.
spec fn go_on(
  beam: [List<Way>],
  kept: [Way],
  pasture: Pasture,
  day: Int,
  to: Int,
  is_exhaustive: Bool,
) -> Bool {
  every from in 0..beam.size {
    every rank in 0..beam[from].size {
      if can_enter(beam, Size(from), rank, pasture, day, to) {
        kept.size > 0
          and (not is_exhaustive
            or any way in kept { is_one_more(way.eaten, beam[from][rank].eaten, to) })
      }
    }
  }
}

// Every safe route of this many days has a way in the beam with the same future.
spec fn stand_for_all(beam: [List<Way>], pasture: Pasture, days: Int) -> Bool {
  every route: List<Size> {
    if route.size == days and pasture.allows(route) { has_twin(beam, pasture, route) }
  }
}

spec fn has_twin(beam: [List<Way>], pasture: Pasture, route: [Size]) -> Bool {
  herd = herd_after(pasture.start, route)
  herd < beam.size and any way in beam[herd] { tallies(way.eaten, route) }
}

// Some way in the beam can take the route's step on this day.
proof fn twin_can_follow(beam: [List<Way>], pasture: Pasture, route: List<Size>, day: Int) {
  require 0 <= day < route.size, pasture.allows(route)
  require are_safe(beam, pasture, day), stand_for_all(beam, pasture, day)
  claim herd_after(pasture.start, route[..day]) < beam.size
  claim any rank, way in beam[herd_after(pasture.start, route[..day])] {
    tallies(way.eaten, route[..day])
      and can_enter(beam, herd_after(pasture.start, route[..day]), rank, pasture, day, route[day])
  }
}

proof fn still_stand_for_all(beam: [List<Way>], next: [List<Way>], pasture: Pasture, day: Size) {
  require are_safe(beam, pasture, day), stand_for_all(beam, pasture, day), next.size == beam.size
  require every to, kept in next { go_on(beam, kept, pasture, day, to, true) }
  claim stand_for_all(next, pasture, day + 1)

  prove every route: List<Size> {
    if route.size == day + 1 and pasture.allows(route) { has_twin(next, pasture, route) }
  } by {
    from = herd_after(pasture.start, route[..day])
    to = route[day]
    prove go_on(beam, next[to], pasture, day, to, true)
    prove every rank, twin in beam[from] {
      if tallies(twin.eaten, route[..day]) and can_enter(beam, from, rank, pasture, day, to) {
        has_twin(next, pasture, route)
      }
    }
  }
}

spec fn are_stuck(beam: [List<Way>], pasture: Pasture, day: Int) -> Bool {
  every to in 0..pasture.paddocks { go_on(beam, [], pasture, day, to, false) }
}

proof fn none_is_longer(beam: [List<Way>], pasture: Pasture, day: Int) {
  require day >= 0,
    are_safe(beam, pasture, day),
    are_stuck(beam, pasture, day),
    stand_for_all(beam, pasture, day)
  claim pasture.lasts_at_most(day)

  prove every route: List<Size> {
    if pasture.allows(route) { route.size <= day }
  } by {
    if route.size > day { twin_can_follow(beam, pasture, route, day) }
  }
}
