import ./farm_file

const no_water = """
  period 2027-03-01 to 2027-03-01
  appetite 1
  start Home
  paddock Home
    area 1
    cover 9
    residual 1
    growth 0
    water no
  """

test "a plan with no days has no table, and doubt about its length is admitted" {
  outcome = Outcome { plan: Plan(farm_file.parse(no_water)), ending: :short(:water, false) }
  expect text(outcome).lines() == [
    "Planned only 0 of 1 day. Water ran out on 2027-03-01.",
    "The only paddocks with enough grass are dry that day: Home.",
    "The search stopped at its limit, so a longer plan may exist. A higher --effort looks harder.",
  ]
}

test "figures are rounded down, however small or large" {
  expect figure_text(0, 0) == "0" and figure_text(599, 2) == "0.05"
  expect figure_text(19_999, 0) == "1" and figure_text(19_999, 4) == "1.9999"
  expect figure_text(i128(Int.max_value()) * 10_000, 1) == "9223372036854775807.0"
}
