import random
import ./farm { Booking, Span }
import ./farm_file
import ./model { Kind, draw_farm }
import ./reserves { Reserves }
import ./tolls { Tolls }

const plenty = 1_000_000_000

fn Outcome.route(self) -> List<Size> { @plan.stays.map(stay => stay.paddock) }

fn Outcome.names(self) -> Text { @route().map(at => @plan.farm.paddocks[at].name).join("") }

// A paddock's cover is the number of feeds that it holds.
fn farm_of(days: Int, lines: [Text]) -> Farm {
  farm_file.parse("""
    period 2027-03-01 to 2027-03-{days.zero_pad(2)}
    appetite 1
    start A
    every paddock
      area 1
      residual 0
      growth 0
      water yes
    {lines.join("\n").replace(";", "\n")}
    """)
}

// A has the first facts, and the paddocks 0, 1, 2 and so on each have the second. There's a gate
// between every two paddocks.
fn all_joined(a: Str, others: Int, each_other: Str) -> Farm {
  var lines: List<Text> = ["paddock A; {a}"]
  for at in 0..others {
    lines.push("paddock {at}; {each_other}; gate A, {at}")
    for other in 0..at { lines.push("gate {at}, {other}") }
  }

  farm_of(30, lines)
}

test "the plan is as long as the longest that trying every route can find" {
  model = draw_farm(each(0..400), each(Kind.all))
  outcome = find_plan(farm_file.parse(model.file()), plenty)
  route = outcome.route()
  for day, at in route { expect model.allows(route[..day], at) }
  expect route.size == model.longest([])
  expect outcome.ending is :complete | :short(_, true)
}

test "the herd stays as long as it can, and moves as seldom as it can" {
  farm = farm_of(7, [
    "paddock A; cover 3",
    "paddock B; cover 2",
    "paddock C; cover 4",
    "gate A, B; gate B, C; gate A, C",
  ])
  expect find_plan(farm, plenty).names() == "AAACCCC"
}

test "a feed is left in a paddock that's the only way back" {
  farm = farm_of(9, [
    "paddock A; cover 2",
    "paddock B; cover 3; water no; water yes from 2027-03-02",
    "paddock C; cover 4; water no; water yes from 2027-03-06",
    "gate A, B; gate A, C",
  ])
  expect find_plan(farm, plenty).names() == "ABBBACCCC"
}

test "the herd isn't led into rich grass whose water is about to fail" {
  farm = farm_of(6, [
    "paddock A; cover 1",
    "paddock B; cover 99; water yes; water no from 2027-03-05",
    "paddock C; cover 5",
    "gate A, B; gate A, C",
  ])
  expect find_plan(farm, plenty).ending == :complete
}

test "a plan may have no days at all" {
  outcome = find_plan(farm_of(3, ["paddock A; cover 0.9"]), plenty)
  expect outcome.names() == "" and outcome.ending == :short(:grass, true)
}

test "a large farm that's simply eaten out is known to have no longer plan, in one sweep" {
  outcome = find_plan(all_joined("cover 2", others: 12, each_other: "cover 2"), 0)
  expect outcome.plan.stays.size == 26 and outcome.ending == :short(:grass, true)
}

// Eating A first saves a move, and only goes wrong 20 days later, when the rest dry up.
fn farm_with_drought() -> Farm {
  all_joined("cover 8", others: 10, each_other: "cover 3; water yes; water no from 2027-03-23")
}

test "grass is saved where there will be water in a drought" {
  expect find_plan(farm_with_drought(), 5_000_000).names()[22..] == "AAAAAAAA"
}

test "a search that's cut short doesn't say that its plan is the longest" {
  expect find_plan(farm_with_drought(), 0).ending == :short(:water, false)
}

// A square of 16 paddocks with uneven grass, where the herd can easily wall itself in.
fn maze(seed: Int) -> Farm {
  var rng = random.new(seed), lines: List<Text> = ["paddock A; cover 0; gate A, 5"]
  for at in 0..16 {
    lines.push("paddock {at}; cover {rng.below(4)}")
    if at % 4 > 0 { lines.push("gate {at}, {at - 1}") }
    if at >= 4 { lines.push("gate {at}, {at - 4}") }
  }

  farm_of(31, lines)
}

test "more work never gives a shorter plan, though a later sweep may do worse" {
  farm = maze(each(0..10))
  var longest = 0
  for max_work in 0..400_000 by 50_000 {
    days = find_plan(farm, max_work).plan.stays.size
    expect days >= longest
    longest = days
  }
}

test "a plan that's called the longest after one sweep isn't beaten by more" {
  farm = maze(each(0..60))
  hasty = find_plan(farm, 0)
  if hasty.ending is :short(_, true) {
    var tolls = Tolls(Pasture(farm))
    expect sweep.run(Pasture(farm), Reserves(Pasture(farm), 0), edit tolls, 64).route.size
      <= hasty.plan.stays.size
  }
}

// B is nearest to A, then C, and then D.
const along_a_lane = "walk 9; lane 1; lane 2; lane 3; gate 3, D; gate 2, C; gate 1, B; gate 1, A; "
  + "gate 1, 2; gate 2, 3; paddock A; cover 0; paddock D; cover 9; paddock C; cover 3; paddock B; cover 2"

test "the herd makes few moves, and then short walks, even if there's more grass further off" {
  expect find_plan(farm_of(2, [along_a_lane]), plenty).names() == "BB"
  expect find_plan(farm_of(3, [along_a_lane]), plenty).names() == "CCC"
  expect find_plan(farm_of(4, [along_a_lane]), plenty).names() == "DDDD"
}

test "a walk is as long as the way that's printed, and not a short cut through a paddock" {
  farm = farm_of(3, [along_a_lane, "paddock E; cover 0; gate A, E; gate E, D"])
  expect find_plan(farm, plenty).names() == "CCC"
}

// These are what the build from before there were walks printed.
test "a farm with only gates keeps its plan, down to how ties are broken" {
  paddocks = "paddock A; cover 0; paddock B; cover 1; paddock C; cover 1; paddock D; cover 2"
  for (gates, plan) in [("gate D, B; gate D, C", "BDD"), ("gate D, C; gate D, B", "CDD")] {
    expect find_plan(farm_of(3, [paddocks, "gate A, B; gate A, C", gates]), plenty).names() == plan
  }

  expect find_plan(farm_with_drought(), plenty).names() == "5554440006669997722211AAAAAAAA"
}

// A holds just 8 feeds, and the other paddocks hold 1 each.
fn yard_and_others(others: Int, yard: Str) -> Farm {
  all_joined("cover 8; {yard}", others, each_other: "cover 1")
}

test "the first sweep already saves grass for every booking, and lets the rest be eaten" {
  farm =
    yard_and_others(22, "booked 2027-03-10; booked 2027-03-20; booked 2027-03-27 to 2027-03-30")
  expect find_plan(farm, 0).ending == :complete
}

test "a booking that its paddock could never feed doesn't cost the earlier ones" {
  farm = yard_and_others(30, "booked 2027-03-15; booked 2027-03-20 to 2027-03-30")
  expect find_plan(farm, 0).plan.stays.size == 26
}

test "grass isn't kept for a booking that no plan lasts until" {
  dry_spell = "water yes; water no from 2027-03-09; water yes from 2027-03-23"
  farm = yard_and_others(12, "{dry_spell}; booked 2027-03-23 to 2027-03-30")
  outcome = find_plan(farm, 5_000_000)
  expect outcome.plan.stays.size == 20 and outcome.ending == :short(:grass, true)
}

test "no plan is longer if a paddock has one feed for two bookings" {
  var lines: List<Text> = [
    "walk 2; lane Race",
    "paddock Yard; cover 1; booked 2027-03-10; booked 2027-03-30; gate Yard, Race",
  ]
  for name in ["A", "B", "C", "D", "E"] {
    lines.push("paddock {name}; cover 15; growth 0.1; gate {name}, Race")
  }

  outcome = find_plan(farm_of(31, lines), each(0, plenty))
  expect outcome.plan.stays.size == 29 and outcome.ending == :short(:grass, true)
}

test "one sweep is sure of any plan that stops at a booking which its paddock could never feed" {
  var rng = random.new(each(0..300)), lines: List<Text> = ["walk 2; lane Race"]
  booked = List.filled_by(31, _ => rng.below(12))
  var first_unfed = 31
  for yard in 0..2 {
    // These are in tenths of a feed.
    cover = rng.below(40)
    growth = rng.below(2)
    lines.push("paddock Y{yard}; gate Y{yard}, Race; cover {cover / 10}.{cover % 10}")
    lines.push("growth 0.{growth}")
    for day in 0..31 {
      if booked[day] != yard { continue }

      lines.push("booked 2027-03-{(day + 1).zero_pad(2)}")
      eaten = 10 * booked[..day + 1].count(other => other == yard)
      if eaten > cover + growth * (day + 1) { first_unfed = min(first_unfed, day) }
    }
  }

  // These have too many orders of grazing for a sweep to try them all.
  for name in ["A", "B", "C", "D", "E"] {
    lines.push("paddock {name}; cover 15; gate {name}, Race")
  }

  outcome = find_plan(farm_of(31, lines), 0)
  expect outcome.plan.stays.size == first_unfed
  expect outcome.ending == if first_unfed == 31 { :complete } else { :short(:grass, true) }
}

test "of the longest plans that stop at a booking, none leaves that paddock lacking less" {
  model = draw_farm(each(0..1500), each(Kind.with_bookings, :with_a_troubled_booking))
  route = find_plan(farm_file.parse(model.file()), plenty).route()
  expect route.size == model.longest([])
  if route.size < model.days and model.booked(route.size) is some(booked) {
    expect model.lacks(route, booked) == model.fewest_lacks([], route.size, booked)
  }
}

test "if a booking can have its feed or the herd nearby, but not both, fewer moves decide" {
  b = "paddock B; cover 1; water yes; water no from 2027-03-02; gate A, B"
  at_home = farm_of(4, [
    "paddock A; cover 1; booked 2027-03-04",
    b,
    "paddock C; cover 2; gate B, C",
    "paddock D; cover 2; water no; water yes from 2027-03-02; gate A, D",
  ])
  expect find_plan(at_home, plenty).names() == "ADD"
  expect find_plan(at_home, plenty).ending == :short(:grass, true)

  away = farm_of(4, ["paddock A; cover 3", b, "paddock C; cover 2; booked 2027-03-04; gate B, C"])
  expect find_plan(away, plenty).names() == "AAA"
  expect find_plan(away, plenty).ending == :short(:access, true)
}

test "getting ready for a booking never costs a day, and keeps it if a hasty search missed the way" {
  var longer = 0
  for seed in 0..500 {
    var farm = maze(seed), rng = random.new(-seed)
    date = farm.dates[rng.between(10, 24)]
    farm.bookings = [
      Booking { paddock: rng.between(1, 16), span: Span { first: date, last: date } },
    ]
    first_found = longest_route(Pasture(farm), farm.dates.size, 0).route
    days = find_plan(farm, 0).plan.stays.size
    expect days >= first_found.size
    if days > first_found.size { longer += 1 }
  }

  expect longer > 0
}
