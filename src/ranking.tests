test "a route that starves a booking comes after any that doesn't, and points decide the rest" {
  most_points = (overriding_move_cost + 1000) * 366 * 10_000
  dearest = Cost.zero().plus(most_points, starves_a_booking: false)
  starving = Cost.zero().plus(0, starves_a_booking: true)
  expect Cost.zero() < dearest < starving < starving.plus(1, starves_a_booking: false)
  expect starving.starves_a_booking() and not dearest.starves_a_booking()
}

test "starving a booking counts once, and is never undone" {
  starving = Cost.zero().plus(5, starves_a_booking: true)
  expect starving.plus(1, starves_a_booking: each(true, false))
    == Cost.zero().plus(6, starves_a_booking: true)
}
