import ./farm_file
import ./model { SmallFarm, draw_farm }

const no_water = """
  period 2027-03-01 to 2027-03-01
  appetite 1
  start Home
  paddock Home
    area 1
    cover 9
    residual 1
    growth 0
    water no
  """

test "a plan with no days has no table, and doubt about its length is admitted" {
  outcome = Outcome { plan: Plan(farm_file.parse(no_water)), ending: :short(:water, false) }
  expect text(outcome).lines() == [
    "Planned only 0 of 1 day. Water ran out on 2027-03-01.",
    "The only paddocks with enough grass are dry that day: Home.",
    "The search stopped at its limit, so a longer plan may exist. A higher --effort looks harder.",
  ]
}

test "figures are rounded down, however small or large" {
  expect figure_text(0, 0) == "0" and figure_text(599, 2) == "0.05"
  expect figure_text(19_999, 0) == "1" and figure_text(19_999, 4) == "1.9999"
  expect figure_text(i128(Int.max_value()) * 10_000, 1) == "9223372036854775807.0"
}

table Fault | words: Str {
  bare      | "can't feed the herd"
  dry       | "it's dry"
  closed    | "it's closed"
  cut_off   | "leads there from"
}

// Does what a farmer would about this fault, for the day after the route.
fn mend(edit farm: SmallFarm, fault: Fault, route: [Size], at: Size) {
  match fault {
    :bare => farm.fields[at].cover += 1000
    :dry => farm.fields[at].water[route.size] = true
    :closed => farm.closures.retain(closure => closure.place != at)
    :cut_off => farm.gates.push((route.last() else farm.start, at))
  }
}

test "a booking's fault is named just if mending all the others wouldn't be enough" {
  drawn = draw_farm(each(0..1000), :with_a_troubled_booking)
  outcome = search.find_plan(farm_file.parse(drawn.file()), 0)
  route = outcome.plan.stays.map(stay => stay.paddock)
  if route.size == drawn.days { return }

  booked = drawn.booked(route.size) else return
  for fault in Fault.all {
    var mended = copy drawn
    for other in Fault.all {
      if other != fault { mend(edit mended, other, route, booked) }
    }

    expect text(outcome).contains(fault.words) == not mended.allows(route, booked)
  }
}
