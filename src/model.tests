// Small farms, and a slow and obvious planner for them that's written from the spec's words. It
// shares no code with the real one.
import random

pub data Field { area: Int, cover: Int, residual: Int, growth: List<Int>, water: List<Bool> }

pub data SmallFarm {
  days: Size,
  appetite: Int,
  start: Size,
  fields: List<Field>,
  gates: List<(Size, Size)>,

  // Places after the fields are lanes.
  walk: Int? = none,
  file_order: List<Size>,  // every place, in the order that they're written
  closures: List<Closure> = [],
  bookings: List<Booking> = [],
}

// A closure with no days is for every day.
pub data Closure { place: Size, days: (Int, Int)? }

pub data Booking { field: Size, first: Int, last: Int }

// The figures are chosen so that grass, water and gates are each often what limits the plan.
pub fn small_farm(seed: Int) -> SmallFarm {
  var rng = random.new(seed)
  days = rng.between(1, 12)
  count = rng.between(1, 6)
  wet = 0.6 + 0.1 * F64(rng.below(5))
  fields = List.filled_by(count, _ => Field {
    area: rng.between(1, 3),
    cover: rng.between(2, 12),
    residual: rng.between(2, 5),
    growth: List.filled_by(days, _ => rng.below(4) / 3),
    water: List.filled_by(days, _ => rng.chance(wet)),
  })

  var gates = List<(Size, Size)>()
  for a in 0..count {
    for b in 0..a {
      if rng.chance(0.5) { gates.push((a, b)) }
    }
  }

  file_order: List<Size> = List.filled_by(count, at => at)
  SmallFarm {
    days,
    appetite: rng.between(4, 9),
    start: rng.below(count),
    fields,
    gates,
    file_order,
  }
}

// The same fields, with lanes among them, new gates, a limit on the walk and some closures.
pub fn walking_farm(seed: Int) -> SmallFarm {
  var rng = random.new(-1 - seed), farm = small_farm(seed)
  places = farm.fields.size + rng.below(5)
  if places > farm.fields.size or rng.chance(0.7) { farm.walk = rng.between(1, 5) }
  for lane in farm.fields.size..places { farm.file_order.insert(rng.below(lane + 1), lane) }
  farm.gates.clear()
  for place in 0..places {
    for other in 0..place {
      if rng.chance(if place < farm.fields.size { 0.25 } else { 0.45 }) {
        farm.gates.push((place, other))
      }
    }

    while rng.chance(0.3) {
      first = rng.between(-3, farm.days)
      days = if rng.chance(0.1) { none } else { some((first, first + rng.below(4))) }
      farm.closures.push(Closure { place, days })
    }
  }

  rng.shuffle(edit farm.gates)
  farm
}

// Either of those, with more grass and some bookings, which never clash within the period.
fn booked_farm(seed: Int) -> SmallFarm {
  var rng = random.new(1_000_000 + seed)
  var farm = if rng.chance(0.5) { walking_farm(seed) } else { small_farm(seed) }
  for edit field in farm.fields { field.cover += rng.below(12) }
  for _ in 0..rng.between(1, 4) {
    first = rng.between(-2, farm.days)
    booking = Booking { field: rng.below(farm.fields.size), first, last: first + rng.below(3) }
    has_clash = farm.bookings.any(other => {
      other.field != booking.field
        and max(0, max(first, other.first)) <= min(farm.days - 1, min(booking.last, other.last))
    })

    if not has_clash { farm.bookings.push(booking) }
  }

  farm
}

// One of those with a booking on its last day, when the field is often dry, closed or nearly bare.
fn troubled_farm(seed: Int) -> SmallFarm {
  var rng = random.new(2_000_000 + seed), farm = booked_farm(seed)
  farm.days = min(farm.days, rng.between(3, 7))
  last = farm.days - 1
  at = farm.booked(last) else rng.below(farm.fields.size)
  farm.bookings.push(Booking { field: at, first: last, last })
  farm.fields[at].water[last] = rng.chance(0.5)
  farm.fields[at].cover = farm.fields[at].residual + rng.below(10)
  if rng.chance(0.4) {
    farm.closures.push(Closure { place: at, days: (last, last) })
  }

  farm
}

pub type Kind = with_gates | with_walks | with_bookings | with_a_troubled_booking

pub fn draw_farm(seed: Int, kind: Kind) -> SmallFarm {
  match kind {
    :with_gates => small_farm(seed)
    :with_walks => walking_farm(seed)
    :with_bookings => booked_farm(seed)
    :with_a_troubled_booking => troubled_farm(seed)
  }
}

pub fn SmallFarm.name(self, place: Size) -> Text {
  if place < @fields.size { "P{place}" } else { "L{place}" }
}

pub fn SmallFarm.file(self) -> Text {
  var text = "period 2027-03-01 to 2027-03-{@days.zero_pad(2)}\n"
  text.add("appetite {@appetite}\nstart P{@start}\n")
  if @walk is some(limit) { text.add("walk {limit}\n") }
  for (a, b) in @gates { text.add("gate {@name(a)}, {@name(b)}\n") }
  for at in @file_order {
    text.add("{if at < @fields.size { "paddock" } else { "lane" }} {@name(at)}\n")
    for closure in @closures.filter(closure => closure.place == at) {
      dates = closure.days.map(((first, last)) => " {date_of(first)} to {date_of(last)}")
      text.add("closed{dates else ""}\n")
    }

    for booking in @bookings.filter(booking => booking.field == at) {
      until = if booking.last == booking.first { "" } else { " to {date_of(booking.last)}" }
      text.add("booked {date_of(booking.first)}{until}\n")
    }

    field = @fields.get(at) else continue
    text.add("area {field.area}\ncover {field.cover}\nresidual {field.residual}\n")
    for day in 0..@days {
      date = date_of(day)
      text.add("growth {field.growth[day]} from {date}\n")
      text.add("water {if field.water[day] { "yes" } else { "no" }} from {date}\n")
    }
  }

  text
}

// Returns a field's cover after the route, in sixths, which every area divides.
pub fn SmallFarm.sixths(self, route: [Size], at: Size) -> Int {
  field = @fields[at]
  var cover = 6 * field.cover
  for day, grazed in route {
    cover += 6 * field.growth[day]
    if grazed == at { cover -= 6 * @appetite / field.area }
  }

  cover
}

pub fn SmallFarm.has_grass(self, route: [Size], to: Size) -> Bool {
  @sixths(route + [to], to) >= 6 * @fields[to].residual
}

fn SmallFarm.is_closed(self, place: Size, day: Int) -> Bool {
  @closures.any(closure => {
    (first, last) = closure.days else (day, day)
    closure.place == place and first <= day <= last
  })
}

pub fn SmallFarm.booked(self, day: Int) -> Size? {
  @bookings.first_where(booking => booking.first <= day <= booking.last)?.field
}

// Returns every open way within the limit that begins with these places and ends in `to`. One that
// came to a place twice would only be longer.
fn SmallFarm.ways(self, begun: [Size], to: Size, day: Int) -> List<List<Size>> {
  here = begun[begun.size - 1]
  if here == to { return [copy begun] }
  if begun.size > (@walk else 1) { return [] }

  @file_order.flat_map(next => {
    has_gate = @gates.has((here, next)) or @gates.has((next, here))
    if not has_gate or begun.has(next) or @is_closed(next, day) { return List<List<Size>>() }
    @ways(begun + [next], to, day)
  })
}

// Returns the way to print, with both its ends.
pub fn SmallFarm.best_way(self, from: Size, to: Size, day: Int) -> List<Size>? {
  if @is_closed(to, day) { return none }

  @ways([from], to, day).min_by(way => {
    positions = way.map(place => @file_order.find(place) else panic("every place is written"))
    (way.count(place => place < @fields.size), way.size, positions)
  })
}

// Whether the herd could be in this field on the day after the route, if it alone were opened.
fn SmallFarm.has_way(self, route: [Size], to: Size) -> Bool {
  opened = SmallFarm { ..self, closures: @closures.filter(closure => closure.place != to) }
  opened.best_way(route.last() else @start, to, route.size) is not none
}

pub fn SmallFarm.allows(self, route: [Size], to: Size) -> Bool {
  from = route.last() else @start
  (@booked(route.size) else to) == to
    and @fields[to].water[route.size]
    and @has_grass(route, to)
    and @best_way(from, to, route.size) is not none
}

// Tries every way of going on from the route, and returns the most days that any of them fills.
pub fn SmallFarm.longest(self, route: [Size]) -> Int {
  var most = route.size
  for to in 0..@fields.size {
    if most < @days and @allows(route, to) { most = max(most, @longest(route + [to])) }
  }

  most
}

// Counts the things that a field lacks on the day after the route.
pub fn SmallFarm.lacks(self, route: [Size], at: Size) -> Int {
  day = route.size
  [
    @has_grass(route, at),
    @fields[at].water[day],
    not @is_closed(at, day),
    @has_way(route, at),
  ].count(is_met => not is_met)
}

// Tries every way of going on from the route until this day, and returns the fewest things that the
// field then lacks, if any of them gets so far.
pub fn SmallFarm.fewest_lacks(self, route: [Size], day: Size, at: Size) -> Int? {
  if route.size == day { return @lacks(route, at) }

  @file_order
    .filter(to => to < @fields.size and @allows(route, to))
    .filter_map(to => @fewest_lacks(route + [to], day, at))
    .min()
}

// Returns the words in the table's row for the last day of the route.
pub fn SmallFarm.row(self, route: [Size]) -> Text {
  day = route.size - 1
  at = route[day]
  from = route[..day].last() else @start
  move = match @best_way(from, at, day) else panic("the route is safe") {
    [_] => "stay"
    [_, _] => "from P{from}"
    way => "from P{from} via {way[1..way.size - 1].map(place => @name(place)).join(", ")}"
  }

  before = @sixths(route[..day], at) / 6 + @fields[at].growth[day]
  "{date_of(day)} P{at} {move} {before} {@sixths(route, at) / 6} {@fields[at].residual}"
}

// Returns the two lines that say what has run out on the day after a route that can't go on.
pub fn SmallFarm.shortage(self, route: [Size]) -> Text {
  var dry = List<Text>(), cut_off = List<Text>()
  for at, field in @fields {
    if not @has_grass(route, at) { continue }
    mark = if @is_closed(at, route.size) { " (closed)" } else { "" }
    if field.water[route.size] { cut_off.push("P{at}{mark}") } else { dry.push("P{at}") }
  }

  way = match @walk {
    none if @closures.is_empty() => "gate"
    none | some(1) => "open way of at most 1 gate"
    some(limit) => "open way of at most {limit} gates"
  }

  ran_out = "ran out on {date_of(route.size)}."
  if @booked(route.size) is some(at) {
    from = route.last() else @start
    faults = [
      (not @has_grass(route, at), "Grass", "it can't feed the herd and keep its residual"),
      (not @fields[at].water[route.size], "Water", "it's dry"),
      (@is_closed(at, route.size), "Access", "it's closed"),
      (not @has_way(route, at), "Access", "no {way} leads there from P{from}"),
    ].filter(fault => fault.0)
    "{faults[0].1} {ran_out}\nP{at} is booked that day, but {faults.map(fault => fault.2).join(", and ")}."
  } else if not cut_off.is_empty() {
    "Access {ran_out}\nNo {way} leads from P{route.last() else @start} to a paddock that has both "
      + "grass and water that day: {cut_off.join(", ")}."
  } else if not dry.is_empty() {
    "Water {ran_out}\nThe only paddocks with enough grass are dry that day: {dry.join(", ")}."
  } else {
    "Grass {ran_out}\nNo paddock can feed the herd that day and keep its residual."
  }
}

fn date_of(day: Int) -> Text {
  if day < 0 { "2027-02-{29 + day}" } else { "2027-03-{(day + 1).zero_pad(2)}" }
}
