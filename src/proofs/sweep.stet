// Why a sweep's route is safe, and why none is longer if the beam never dropped a candidate.
part of sweep

// The trail spells out each candidate's route.
spec fn are_traced(beam: [List<Candidate>], trail: [Step]) -> Bool {
  is_linked(trail) and every candidates in beam {
    every candidate in candidates { leads_along(trail, candidate.step, candidate.route) }
  }
}

spec fn is_linked(trail: [Step]) -> Bool {
  every step in trail {
    step.route.size > 0
      and step.route[step.route.size - 1] == step.paddock
      and leads_along(trail, step.previous, step.route[..step.route.size - 1])
  }
}

spec fn leads_along(trail: [Step], step: Size?, route: [Size]) -> Bool {
  if step is some(at) { at < trail.size and trail[at].route == route } else { route.size == 0 }
}

spec fn are_safe(beam: [List<Candidate>], pasture: Pasture, days: Int) -> Bool {
  beam.size == pasture.paddocks and every at, candidates in beam {
    every candidate in candidates { is_safe(candidate, pasture, days, at) }
  }
}

// Whether this is a safe candidate that has the herd in that paddock after that many days.
spec fn is_safe(candidate: Candidate, pasture: Pasture, days: Int, at: Int) -> Bool {
  candidate.route.size == days
    and herd_after(pasture.start, candidate.route) == at
    and pasture.allows(candidate.route)
    and candidate.eaten.size == pasture.paddocks
    and tallies(candidate.eaten, candidate.route)
}

spec fn tallies(eaten: [Feeds], route: [Size]) -> Bool {
  every at, feeds in eaten { feeds == feeds_from(route, at) }
}

// Whether `beam[from][rank]` is a candidate that could graze `to` on this day.
spec fn can_enter(
  beam: [List<Candidate>],
  from: Size,
  rank: Int,
  pasture: Pasture,
  day: Int,
  to: Int,
) -> Bool {
  from < beam.size
    and 0 <= rank < beam[from].size
    and 0 <= to < pasture.paddocks
    and pasture.links(day, from, to)
    and to < beam[from][rank].eaten.size
    and beam[from][rank].eaten[to] < pasture.allowed(day, to)
}

spec fn lists(arrivals: [Arrival], from: Int, rank: Int) -> Bool {
  any arrival in arrivals { arrival.from == from and arrival.rank == rank }
}

// Whether each candidate in `from` that could graze `to` is among the arrivals.
spec fn all_arrive(
  beam: [List<Candidate>],
  from: Size,
  arrivals: [Arrival],
  pasture: Pasture,
  day: Int,
  to: Int,
) -> Bool {
  from < beam.size and every rank in 0..beam[from].size {
    if can_enter(beam, from, rank, pasture, day, to) { lists(arrivals, from, rank) }
  }
}

spec fn is_one_more(after: [Feeds], before: [Feeds], to: Int) -> Bool {
  after.size == before.size
    and every at in 0..after.size { after[at] == before[at] + Int(at == to) }
}

// Whether the candidate has eaten just what the arrival would have.
spec fn eats_like(
  candidate: Candidate,
  beam: [List<Candidate>],
  arrival: Arrival,
  to: Int,
) -> Bool {
  arrival.from < beam.size
    and arrival.rank < beam[arrival.from].size
    and is_one_more(candidate.eaten, beam[arrival.from][arrival.rank].eaten, to)
}

// Whether this is the candidate that the arrival leads to.
spec fn comes_by(
  candidate: Candidate,
  beam: [List<Candidate>],
  arrival: Arrival,
  to: Size,
) -> Bool {
  eats_like(candidate, beam, arrival, to)
    and candidate.route == beam[arrival.from][arrival.rank].route + [to]
}

proof fn keeps_safe_candidates(
  beam: [List<Candidate>],
  arrivals: [Arrival],
  kept: [Candidate],
  pasture: Pasture,
  day: Size,
  to: Size,
) {
  require are_safe(beam, pasture, day)
  require every arrival in arrivals {
    can_enter(beam, arrival.from, arrival.rank, pasture, day, to)
  }

  require every candidate in kept {
    any arrival in arrivals { comes_by(candidate, beam, arrival, to) }
  }

  claim every candidate in kept { is_safe(candidate, pasture, day + 1, to) }
}

// If any candidate could enter this paddock, one is kept there. If the beam is exhaustive, each
// candidate that could has one there that has eaten the same.
spec fn go_on(
  beam: [List<Candidate>],
  kept: [Candidate],
  pasture: Pasture,
  day: Int,
  to: Int,
  is_exhaustive: Bool,
) -> Bool {
  every from in 0..beam.size {
    every rank in 0..beam[from].size {
      if can_enter(beam, Size(from), rank, pasture, day, to) {
        kept.size > 0
          and (not is_exhaustive
            or any candidate in kept { is_one_more(candidate.eaten, beam[from][rank].eaten, to) })
      }
    }
  }
}

// Every safe route of this many days has a candidate in the beam with the same future.
spec fn stand_for_all(beam: [List<Candidate>], pasture: Pasture, days: Int) -> Bool {
  every route: List<Size> {
    if route.size == days and pasture.allows(route) { has_twin(beam, pasture, route) }
  }
}

spec fn has_twin(beam: [List<Candidate>], pasture: Pasture, route: [Size]) -> Bool {
  herd = herd_after(pasture.start, route)
  herd < beam.size and any candidate in beam[herd] { tallies(candidate.eaten, route) }
}

// Some candidate in the beam can take the route's step on this day.
proof fn twin_can_follow(beam: [List<Candidate>], pasture: Pasture, route: List<Size>, day: Int) {
  require 0 <= day < route.size, pasture.allows(route)
  require are_safe(beam, pasture, day), stand_for_all(beam, pasture, day)
  claim herd_after(pasture.start, route[..day]) < beam.size
  claim any rank, candidate in beam[herd_after(pasture.start, route[..day])] {
    tallies(candidate.eaten, route[..day])
      and can_enter(beam, herd_after(pasture.start, route[..day]), rank, pasture, day, route[day])
  }
}

proof fn still_stand_for_all(
  beam: [List<Candidate>],
  next: [List<Candidate>],
  pasture: Pasture,
  day: Size,
) {
  require are_safe(beam, pasture, day), stand_for_all(beam, pasture, day), next.size == beam.size
  require every to, kept in next { go_on(beam, kept, pasture, day, to, true) }
  claim stand_for_all(next, pasture, day + 1)

  prove every route: List<Size> {
    if route.size == day + 1 and pasture.allows(route) { has_twin(next, pasture, route) }
  } by {
    from = herd_after(pasture.start, route[..day])
    to = route[day]
    prove go_on(beam, next[to], pasture, day, to, true)
    prove every rank, twin in beam[from] {
      if tallies(twin.eaten, route[..day]) and can_enter(beam, from, rank, pasture, day, to) {
        has_twin(next, pasture, route)
      }
    }
  }
}

spec fn are_stuck(beam: [List<Candidate>], pasture: Pasture, day: Int) -> Bool {
  every to in 0..pasture.paddocks { go_on(beam, [], pasture, day, to, false) }
}

proof fn none_is_longer(beam: [List<Candidate>], pasture: Pasture, day: Int) {
  require day >= 0,
    are_safe(beam, pasture, day),
    are_stuck(beam, pasture, day),
    stand_for_all(beam, pasture, day)
  claim pasture.lasts_at_most(day)

  prove every route: List<Size> {
    if pasture.allows(route) { route.size <= day }
  } by {
    if route.size > day { twin_can_follow(beam, pasture, route, day) }
  }
}
