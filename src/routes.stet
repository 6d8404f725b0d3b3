// The grazing rules, said of a route: the paddock that the herd grazes on each day, from the first.
// Only claims use this module. It lets them speak of the routes that the search never tried.
import ./farm { Farm }

pub spec fn is_safe_route(farm: Farm, route: [Size]) -> Bool {
  every day in 0..route.size { is_safe_next(farm, route[..day], route[day]) }
}

// Whether the herd may graze this paddock on the day after the route.
pub spec fn is_safe_next(farm: Farm, route: [Size], to: Size) -> Bool {
  route.size < farm.dates.size
    and herd_after(farm.start, route) < farm.paddocks.size
    and to < farm.paddocks.size
    and is_one_move(farm, route.size, herd_after(farm.start, route), to)
    and not is_closed(farm, route.size, to)
    and keeps_bookings(farm, route.size, to)
    and farm.paddocks[to].has_water[route.size]
    and (feeds_from(route, to) + 1) * farm.appetite.units * 10_000
      <= spare_grass(farm, to, route.size + 1)
}

// Whether the herd could stay, or walk there on that morning, if `to` itself is open.
pub spec fn is_one_move(farm: Farm, day: Int, from: Size, to: Size) -> Bool {
  opaque
  from == to or any via: List<Size> { is_open_way(farm, day, from, via, to) }
}

// Whether gates lead from one place to the other through just these, which are open, within the
// limit.
pub spec fn is_open_way(farm: Farm, day: Int, from: Size, via: [Size], to: Size) -> Bool {
  via.size + 1 <= (farm.walk else 1)
    and has_gate(farm, herd_after(from, via), to)
    and every at, place in via {
      has_gate(farm, if at == 0 { from } else { via[at - 1] }, place)
        and not is_closed(farm, day, place)
    }
}

// Whether no open way passes through fewer paddocks, or through as few with fewer gates.
pub spec fn is_best_way(farm: Farm, day: Int, from: Size, via: [Size], to: Size) -> Bool {
  opaque
  if from == to { return via.size == 0 }
  is_open_way(farm, day, from, via, to) and every other: List<Size> {
    if is_open_way(farm, day, from, other, to) { is_no_worse(farm, via, other) }
  }
}

pub spec fn is_no_worse(farm: Farm, via: [Size], other: [Size]) -> Bool {
  paddocks_among(farm, via) < paddocks_among(farm, other)
    or (paddocks_among(farm, via) == paddocks_among(farm, other) and via.size <= other.size)
}

pub spec fn paddocks_among(farm: Farm, places: [Size]) -> Int {
  places.count(place => place < farm.paddocks.size)
}

pub spec fn has_gate(farm: Farm, from: Int, to: Int) -> Bool {
  any gate in farm.gates {
    (gate.one == from and gate.other == to) or (gate.one == to and gate.other == from)
  }
}

pub spec fn is_closed(farm: Farm, day: Int, place: Int) -> Bool {
  0 <= day < farm.dates.size and any closure in farm.closures {
    closure.place == place
      and if closure.span is some(span) { span.first <= farm.dates[day] <= span.last }
  }
}

pub spec fn is_booked(farm: Farm, day: Int, at: Int) -> Bool {
  0 <= day < farm.dates.size and any booking in farm.bookings {
    booking.paddock == at and booking.span.first <= farm.dates[day] <= booking.span.last
  }
}

// Whether no paddock but this one is booked for the day.
pub spec fn keeps_bookings(farm: Farm, day: Int, at: Int) -> Bool {
  every other: Size { other == at or not is_booked(farm, day, other) }
}

// Whether this paddock could spare a feed on the day after the route.
pub spec fn leaves_a_feed(farm: Farm, route: [Size], at: Size) -> Bool {
  route.size < farm.dates.size
    and at < farm.paddocks.size
    and (feeds_from(route, at) + 1) * farm.appetite.units * 10_000
      <= spare_grass(farm, at, route.size + 1)
}

pub spec fn leaves_a_way(farm: Farm, route: [Size], to: Size) -> Bool {
  is_one_move(farm, route.size, herd_after(farm.start, route), to)
}

// How many of those two the route fails to leave. What else the paddock lacks isn't up to the
// route.
pub spec fn shortfalls(farm: Farm, route: [Size], at: Size) -> Int {
  Int(not leaves_a_feed(farm, route, at)) + Int(not leaves_a_way(farm, route, at))
}

pub spec fn herd_after(start: Size, route: [Size]) -> Size {
  if route.size == 0 { start } else { route[route.size - 1] }
}

pub spec fn grazes(route: [Size], day: Int, at: Int) -> Bool {
  0 <= day < route.size and route[day] == at
}

pub spec fn feeds_from(route: [Size], at: Int) -> Int { route.count(grazed => grazed == at) }

// The weight of grass above its residual that a paddock would have after this many days of rest.
pub spec fn spare_grass(farm: Farm, at: Int, days: Int) -> Int {
  paddock = farm.paddocks[at]
  cover = paddock.cover.units + paddock.growth[..days].sum(growth => growth.units)
  cover * paddock.area.units - paddock.residual.units * paddock.area.units
}
