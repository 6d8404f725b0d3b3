import random
import ./farm_file
import ./model { Closure, Field, SmallFarm }

// A day's feed takes 100 off A's cover, and a third of that off B's.
const sample = """
  period 2027-03-01 to 2027-03-05
  appetite 100
  start A
  gate B, A
  gate B, C
  every paddock
    area 1
    cover 1190
    residual 1000
    growth 0
    water yes
  paddock A
    growth 5
  paddock B
    area 3
    cover 1100
  paddock C
    water yes
    water no from 2027-03-02
    water yes from 2027-03-03
  """

// Returns how many days of the route are accepted.
fn safe_days(text: Str, route: [Size]) -> Int {
  var plan = Plan(farm_file.parse(text))
  for at in route {
    if not plan.graze(at) { break }
  }

  plan.stays.size
}

test "a paddock may be grazed exactly to its residual, counting that day's growth" {
  expect safe_days(sample, [0, 0, 0]) == 2
  expect safe_days(sample.replace("1190", "1189.9999"), [0, 0, 0]) == 1
}

test "a feed that doesn't divide by the area isn't rounded" {
  expect safe_days(sample, [1, 1, 1, 1]) == 3
  expect safe_days(sample.replace("1100", "1099.9999"), [1, 1, 1, 1]) == 2
}

test "a paddock that starts below its residual rests until it can spare a feed" {
  bare = sample.replace("growth 5", "cover 950\ngrowth 50")
  expect safe_days(bare, [1, 0]) == 1
  expect safe_days(bare, [1, 1, 0]) == 3
}

test "the herd goes through one gate a day, either way" {
  expect safe_days(sample, [2]) == 0
  expect safe_days(sample, [1, 0, 1, 2, 1]) == 5
  expect safe_days(sample, [1, 1, 2, 0]) == 3
}

test "the herd never stays in a paddock on a day when it's dry" {
  expect safe_days(sample, [1, 2]) == 1
  expect safe_days(sample.replace("start A", "start C"), [2]) == 1
}

test "the largest figures don't overflow" {
  var huge = sample.replace("appetite 100", "appetite 1000000000")
  for line in ["area 1", "cover 1190", "growth 5"] {
    huge = huge.replace(line, "{line.cut(' ').0} 1000000000")
  }

  expect safe_days(huge, [0, 0, 0, 0, 0]) == 5
}

test "the herd may leave a closed paddock, which keeps growing, but can't enter it or stay" {
  closed = sample.replace("growth 5", "growth 5\nclosed 2027-03-01 to 2027-03-02")
  expect safe_days(closed, [0]) == 0
  expect safe_days(closed, [1, 0]) == 1
  expect safe_days(closed, [1, 1, 0, 0]) == 4
}

test "a longer walk may pass through a dry and bare paddock, but not a closed one" {
  walking = "walk 2\n{sample}"
  expect safe_days(walking.replace("cover 1100", "cover 0\nwater no"), [2, 0]) == 2
  closed = walking.replace("area 3", "area 3\nclosed 2027-03-02 to 2027-03-02")
  expect safe_days(closed, [2, 0]) == 1
  expect safe_days(closed, [0, 0, 2]) == 3
}

// Paddocks and lanes on a grid, where many ways tie, and the shortest often tramples the most.
fn grid(seed: Int) -> SmallFarm {
  var rng = random.new(seed), cells: List<Size> = List.filled_by(16, at => at)
  rng.shuffle(edit cells)
  var gates = List<(Size, Size)>()
  for at, place in cells {
    if at % 4 > 0 and rng.chance(0.9) { gates.push((place, cells[at - 1])) }
    if at >= 4 and rng.chance(0.9) { gates.push((place, cells[at - 4])) }
  }

  rng.shuffle(edit gates)
  paddocks = rng.between(4, 12)
  var file_order: List<Size> = List.filled_by(paddocks, at => at)
  for lane in paddocks..16 { file_order.insert(rng.below(lane + 1), lane) }
  SmallFarm {
    days: 1,
    appetite: 1,
    start: rng.below(paddocks),
    fields: List.filled(paddocks, Field {
      area: 1,
      cover: 9,
      residual: 1,
      growth: [0],
      water: [true],
    }),
    gates,
    walk: rng.between(2, 9),
    file_order,
    closures: List.filled_by(rng.below(3), _ => Closure { place: rng.below(16), days: none }),
  }
}

test "the herd takes the best of all the open ways, if there is one" {
  model = grid(each(0..500))
  farm = farm_file.parse(model.file())
  for to in 0..model.fields.size {
    var plan = Plan(farm)
    best = model.best_way(model.start, to, 0)
    expect plan.graze(to) == (best is not none)
    if best is some(way) {
      passed = way.filter(place => place != model.start and place != to)
      expect plan.stays[0].via.map(place => copy farm.name(place))
        == passed.map(place => model.name(place))
    }
  }
}

test "on a booked day no other paddock is grazed, though the herd may pass through one" {
  booked = sample.replace("growth 5", "growth 5\nbooked 2027-03-03")
  expect safe_days(booked, [1, 1, 1]) == 2
  expect safe_days(booked, [0, 1, 0, 1]) == 4
  expect safe_days("walk 2\n{booked.replace("water no", "water yes")}", [1, 2, 0]) == 3
}
