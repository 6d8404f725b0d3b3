import ./farm_file
import ./model { Kind, SmallFarm, draw_farm }

// Three paddocks in a row, with the herd in the middle one.
fn in_a_row(allowance: List<List<u32>>) -> Pasture {
  reach = List.filled(allowance.size, through_one_gate([[0, 1], [1, 0, 2], [2, 1]]))
  Pasture { start: 1, paddocks: 3, has_long_walks: false, reach, allowance }
}

fn through_one_gate(near: List<List<Size>>) -> Frozen<Reach> {
  gates = near.map(others => others.map(other => u16(Int(other != others[0]))))
  Frozen.of(Reach { near, gates })
}

test "a paddock is ruled out before the herd could get there, and once it has no way out" {
  var pasture = in_a_row([[9, 9, 0], [9, 9, 9], [9, 0, 9], [0, 0, 9]])
  expect aim_for(edit pasture, 4)
  expect pasture == in_a_row([[9, 9, 0], [0, 9, 9], [0, 0, 9], [0, 0, 9]])

  var cut_off = in_a_row([[9, 0, 0], [9, 0, 9], [0, 0, 9]])
  expect aim_for(edit cut_off, 2) and not aim_for(edit cut_off, 3)
}

test "a paddock is ruled out once the herd couldn't leave it on the next morning" {
  var pasture = in_a_row([[9, 9, 9], [9, 9, 9], [0, 9, 0]])
  pasture.reach[2] = through_one_gate([[0, 1], [1, 0], [2]])
  expect aim_for(edit pasture, 3)
  expect pasture.allowance == [[9, 9, 9], [9, 9, 0], [0, 9, 0]]
}

test "a drought that outlasts the grass that has water is seen" {
  var pasture = in_a_row([[9, 2, 9], [0, 2, 0], [0, 2, 0], [0, 2, 0]])
  expect aim_for(edit pasture, 3) and not aim_for(edit pasture, 4)
}

// Checks every safe route of `goal` days that begins with this one.
fn expect_still_allowed(model: SmallFarm, pasture: Pasture, route: [Size], goal: Size) {
  if route.size == goal {
    for day, at in route { expect pasture.allowance[day][at] > 0 }
    return
  }

  for to in 0..model.fields.size {
    if model.allows(route, to) { expect_still_allowed(model, pasture, route + [to], goal) }
  }
}

test "no route that reaches the goal is ever ruled out" {
  model = draw_farm(each(0..200), each(Kind.all))
  var pasture = Pasture(farm_file.parse(model.file()))
  for goal in 1..=min(model.longest([]), 8) {
    expect aim_for(edit pasture, goal)
    expect_still_allowed(model, pasture, [], goal)
  }
}
