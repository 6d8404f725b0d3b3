// Small farms, and a slow and obvious planner for them that's written from the spec's words. It
// shares no code with the real one.
import random

pub data Field { area: Int, cover: Int, residual: Int, growth: List<Int>, water: List<Bool> }

pub data SmallFarm {
  days: Size,
  appetite: Int,
  start: Size,
  fields: List<Field>,
  gates: List<(Size, Size)>,
}

// The figures are chosen so that grass, water and gates are each often what limits the plan.
pub fn small_farm(seed: Int) -> SmallFarm {
  var rng = random.new(seed)
  days = rng.between(1, 12)
  count = rng.between(1, 6)
  wet = 0.6 + 0.1 * F64(rng.below(5))
  fields = List.filled_by(count, _ => Field {
    area: rng.between(1, 3),
    cover: rng.between(2, 12),
    residual: rng.between(2, 5),
    growth: List.filled_by(days, _ => rng.below(4) / 3),
    water: List.filled_by(days, _ => rng.chance(wet)),
  })

  var gates = List<(Size, Size)>()
  for a in 0..count {
    for b in 0..a {
      if rng.chance(0.5) { gates.push((a, b)) }
    }
  }

  SmallFarm { days, appetite: rng.between(4, 9), start: rng.below(count), fields, gates }
}

pub fn SmallFarm.file(self) -> Text {
  var text = "period 2027-03-01 to 2027-03-{@days.zero_pad(2)}\n"
  text.add("appetite {@appetite}\nstart P{@start}\n")
  for (a, b) in @gates { text.add("gate P{a}, P{b}\n") }
  for at, field in @fields {
    text.add("paddock P{at}\narea {field.area}\ncover {field.cover}\nresidual {field.residual}\n")
    for day in 0..@days {
      date = date_of(day)
      text.add("growth {field.growth[day]} from {date}\n")
      text.add("water {if field.water[day] { "yes" } else { "no" }} from {date}\n")
    }
  }

  text
}

// Returns a field's cover after the route, in sixths, which every area divides.
pub fn SmallFarm.sixths(self, route: [Size], at: Size) -> Int {
  field = @fields[at]
  var cover = 6 * field.cover
  for day, grazed in route {
    cover += 6 * field.growth[day]
    if grazed == at { cover -= 6 * @appetite / field.area }
  }

  cover
}

pub fn SmallFarm.has_grass(self, route: [Size], to: Size) -> Bool {
  @sixths(route + [to], to) >= 6 * @fields[to].residual
}

pub fn SmallFarm.allows(self, route: [Size], to: Size) -> Bool {
  from = route.last() else @start
  (from == to or @gates.has((from, to)) or @gates.has((to, from)))
    and @fields[to].water[route.size]
    and @has_grass(route, to)
}

// Tries every way of going on from the route, and returns the most days that any of them fills.
pub fn SmallFarm.longest(self, route: [Size]) -> Int {
  var most = route.size
  for to in 0..@fields.size {
    if most < @days and @allows(route, to) { most = max(most, @longest(route + [to])) }
  }

  most
}

// Returns the words in the table's row for the last day of the route.
pub fn SmallFarm.row(self, route: [Size]) -> Text {
  day = route.size - 1
  at = route[day]
  from = route[..day].last() else @start
  move = if from == at { "stay" } else { "from P{from}" }
  before = @sixths(route[..day], at) / 6 + @fields[at].growth[day]
  "{date_of(day)} P{at} {move} {before} {@sixths(route, at) / 6} {@fields[at].residual}"
}

// Returns the two lines that say what has run out on the day after a route that can't go on.
pub fn SmallFarm.shortage(self, route: [Size]) -> Text {
  var dry = List<Text>(), cut_off = List<Text>()
  for at, field in @fields {
    if not @has_grass(route, at) { continue }
    if field.water[route.size] { cut_off.push("P{at}") } else { dry.push("P{at}") }
  }

  ran_out = "ran out on {date_of(route.size)}."
  if not cut_off.is_empty() {
    "Access {ran_out}\nNo gate leads from P{route.last() else @start} to a paddock that has both "
      + "grass and water that day: {cut_off.join(", ")}."
  } else if not dry.is_empty() {
    "Water {ran_out}\nThe only paddocks with enough grass are dry that day: {dry.join(", ")}."
  } else {
    "Grass {ran_out}\nNo paddock can feed the herd that day and keep its residual."
  }
}

fn date_of(day: Int) -> Text { "2027-03-{(day + 1).zero_pad(2)}" }
