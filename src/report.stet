// Writes a plan out for the farmer.
import unicode
import ./farm { Farm, Figure, Paddock }
import ./plan { Plan, Prospect, Stay, Weight, one_feed }
import ./search { Outcome }
import ./shortage { Shortage }

pub fn text(outcome: Outcome) -> Text {
  // The last line is sure just when the search was.
  claim if outcome.ending is :short(_, true) { result.ends_with("No safe plan is longer.\n") }
  claim if outcome.ending is :short(_, false) {
    result.ends_with("a longer plan may exist. A higher --effort looks harder.\n")
  }

  plan = outcome.plan
  days = plan.farm.dates.size.with_noun("day", "days")
  verdict = match outcome.ending {
    :complete => "Planned the whole period of {days}.\n"
    :short(shortage, is_longest) =>
      "Planned only {plan.stays.size} of {days}. {explanation(plan, shortage, is_longest)}"
  }

  if plan.stays.is_empty() { verdict } else { "{daily_table(plan)}\n{verdict}" }
}

fn daily_table(plan: Plan) -> Text {
  farm = plan.farm
  places = decimal_places(farm)
  var rows: List<List<Text>> = [
    ["Date", "Paddock", "Move", "Cover before", "Cover after", "Residual"],
  ]
  var herd = farm.start
  for day, stay in plan.stays {
    paddock = farm.paddocks[stay.paddock]
    rows.push([
      "{farm.dates[day]}",
      paddock.name,
      move_text(farm, herd, stay),
      cover_text(stay.grass_left + one_feed(farm), paddock, places),
      cover_text(stay.grass_left, paddock, places),
      figure_text(paddock.residual.units, places),
    ])
    herd = stay.paddock
  }

  unicode.format_table(rows, [:left, :left, :left, :right, :right, :right])
}

fn move_text(farm: Farm, from: Size, stay: Stay) -> Text {
  if stay.paddock == from { return "stay" }

  via = stay.via.map(place => farm.name(place)).join(", ")
  "from {farm.name(from)}{if stay.via.is_empty() { "" } else { " via {via}" }}"
}

fn explanation(plan: Plan, shortage: Shortage, is_longest: Bool) -> Text {
  day = plan.stays.size
  what = match shortage {
    :grass => "Grass"
    :water => "Water"
    :access => "Access"
  }

  reason = match shortage {
    _ if plan.farm.booked_on(day).keys() is [booked] => unkept_booking(plan, booked)
    :grass => "No paddock can feed the herd that day and keep its residual."
    :water => "The only paddocks with enough grass are dry that day: "
      + "{names_where(plan, prospect => prospect.has_grass)}."
    :access => lack_of_access(plan)
  }

  certainty = if is_longest {
    "No safe plan is longer."
  } else {
    "The search stopped at its limit, so a longer plan may exist. A higher --effort looks harder."
  }

  "{what} ran out on {plan.farm.dates[day]}.\n{reason}\n{certainty}\n"
}

// Gives all that the paddock lacks, since mending just one of them wouldn't keep the booking.
fn unkept_booking(plan: Plan, booked: Size) -> Text {
  farm = plan.farm
  prospect = plan.prospect(booked)
  var faults = List<Text>()
  if not prospect.has_grass { faults.push("it can't feed the herd and keep its residual") }
  if not prospect.has_water { faults.push("it's dry") }
  if not prospect.is_open { faults.push("it's closed") }
  if not prospect.has_way {
    faults.push("no {allowed_way(farm)} leads there from {farm.name(plan.herd())}")
  }

  "{farm.name(booked)} is booked that day, but {faults.join(", and ")}."
}

fn lack_of_access(plan: Plan) -> Text {
  farm = plan.farm
  closed = farm.closed_on(plan.stays.size)
  names = names_where(plan, prospect => prospect.has_grass and prospect.has_water, closed)
  "No {allowed_way(farm)} leads from {farm.name(plan.herd())} to a paddock that has both grass and "
    + "water that day: {names}."
}

fn allowed_way(farm: Farm) -> Text {
  limit = if farm.max_gates() == 1 { "1 gate" } else { "{farm.max_gates()} gates" }

  // A file with a lane always has a walk line too.
  has_only_gates = farm.walk is none and farm.closures.is_empty()
  if has_only_gates { "gate" } else { "open way of at most {limit}" }
}

fn names_where(
  plan: Plan,
  is_wanted: fn(Prospect) -> Bool,
  marked_closed: Set<Size> = Set(),
) -> Text {
  var names = List<Text>()
  for at, paddock in plan.farm.paddocks {
    if not is_wanted(plan.prospect(at)) { continue }
    names.push(if marked_closed.has(at) { "{paddock.name} (closed)" } else { paddock.name })
  }

  names.join(", ")
}

// Covers are shown as finely as the farmer gave them. Every residual can then be shown exactly, so
// a cover that's rounded down never seems to be below one.
fn decimal_places(farm: Farm) -> Int {
  var places = 0
  for paddock in farm.paddocks {
    for figure in paddock.growth + [paddock.cover, paddock.residual] {
      while figure.round(places, :down) != figure { places += 1 }
    }
  }

  places
}

fn cover_text(grass: Weight, paddock: Paddock, places: Int) -> Text {
  figure_text(grass / paddock.area.units, places)
}

// Rounds down. This takes a Figure's units, since a cover can grow past what a Figure holds.
fn figure_text(units: i128, places: Int) -> Text {
  digits = "{units}".pad_start(Figure.places + 1, '0')
  point = digits.size - Figure.places
  if places == 0 { digits[..point] } else { "{digits[..point]}.{digits[point..point + places]}" }
}
