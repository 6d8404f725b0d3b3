// How a sweep ranks routes of the same length, and why. The ranking decides which routes a narrow
// beam keeps, and which of two equally long plans is printed. It never decides what's safe.
//
// A route that has eaten grass which a booking needs (src/reserves.stet) comes after all that
// haven't. Otherwise the one with fewer points comes first. The first sweep aims at a tidy plan, so
// it gives points only for moves. If that falls short, later sweeps aim at a long one, and add
// tolls for eating the grass that an earlier sweep came to need (src/tolls.stet).
//
// Three more rules each meet a trouble that comes with long walks or with bookings:
// `puts_moves_first`, `spares_last_feeds` and `saves_a_refuge`. Other farms are spared them, since
// any change to the points changes which plan a farmer gets.
import ./pasture { Feeds, Pasture }
import ./reserves { Reserves }
import ./tolls { Tolls }

// The unit that the other costs and the tolls are weighed in. It's large enough that a part of a
// move is still a whole number of points.
const move_cost = 100

// For each gate after a walk's first. It's small, since few moves matter more than short walks.
const gate_cost = 3

// This is less than a move, so that a walk's length never counts for as much as moving again.
const max_walk_cost = 60

// This is as much as a move through one gate to a paddock with two feeds, and more than one to a
// paddock with three. So the herd tends to move on before it has eaten a paddock out.
const last_feed_cost = 150

// More than all the gates that a plan could go through, at 1000 a day for 10,000 years.
const overriding_move_cost = 1 << 32

// A route's points, and whether it starves a booking. The lower Cost comes first. Sorting by it is
// much of the search's time, and a separate Bool made some farms take a quarter longer. So the two
// share one number, which only these methods look inside.
pub type Cost { packed: Int }

pub Cost is Ordered

const starving_bit = 1 << 60  // above all the points that a plan could have

pub fn Cost.zero() -> Cost { Cost { packed: 0 } }

pub fn Cost.starves_a_booking(self) -> Bool { (@packed & starving_bit) != 0 }

// Once a route has starved a booking, starving another makes it no worse.
fn Cost.plus(self, points: Int, starves_a_booking: Bool) -> Cost {
  Cost { packed: (@packed + points) | if starves_a_booking { starving_bit } else { 0 } }
}

// The first day when no route could go on without starving a booking, or go on at all. `eaten_out`
// has the paddocks that one could have gone on into, if they still had grass to spare.
pub data Setback { day: Size, eaten_out: List<Size> }

// Until there are tolls to weigh them against, few moves come strictly before short walks. With one
// gate a day, all walks are equally short, so there's nothing for moves to come before.
fn puts_moves_first(pasture: Pasture, tolls: Tolls) -> Bool {
  pasture.has_long_walks and not tolls.is_raised
}

// A booking leaves only the routes that reach one paddock, and they may all have walled themselves
// in. So once the tidiest sweep has failed, the herd tries to leave a feed to come back through.
// With no booking, the beam keeps routes in every paddock, and those elsewhere can go on.
fn spares_last_feeds(pasture: Pasture, tolls: Tolls) -> Bool {
  tolls.is_raised and not pasture.booked.is_empty()
}

// A herd that walks along lanes may be cut off from most of the farm when they close, and needs
// grass saved where it can sit that out. With one gate a day, the herd can't cross a lane at all.
fn saves_a_refuge(pasture: Pasture) -> Bool { pasture.has_long_walks }

// What it costs to graze one paddock on one day. This is worked out once for all the routes that
// arrive there.
pub type Price {
  day: Size,
  paddock: Size,
  allowance: Feeds,
  unreserved: Feeds,  // how many feeds can be taken in all without starving a booking
  puts_moves_first: Bool,
  spares_last_feeds: Bool,
}

pub fn Price.new(
  pasture: Pasture,
  reserves: Reserves,
  tolls: Tolls,
  day: Size,
  paddock: Size,
) -> Price {
  Price {
    day,
    paddock,
    allowance: pasture.allowance[day][paddock],
    unreserved: reserves.limit(day, paddock),
    puts_moves_first: puts_moves_first(pasture, tolls),
    spares_last_feeds: spares_last_feeds(pasture, tolls),
  }
}

// Returns a route's cost with this day added. The route has `eaten` feeds from the paddock already,
// and goes through this many gates to get there, which is 0 if the herd stays.
pub fn Price.added_to(self, so_far: Cost, eaten: Feeds, gates: Int, edit tolls: Tolls) -> Cost {
  feeds_left = @allowance - eaten
  var points = @of_move(gates, feeds_left) + tolls.charge(@day, @paddock)
  if @spares_last_feeds and feeds_left == 1 { points += last_feed_cost }
  so_far.plus(points, starves_a_booking: eaten >= @unreserved)
}

fn Price.of_move(self, gates: Int, feeds_left: Int) -> Int {
  if gates == 0 { return 0 }
  if @puts_moves_first { return overriding_move_cost + gates }

  // A move costs less if there's more to eat, since the next is further off.
  move_cost + move_cost / feeds_left + min(gate_cost * (gates - 1), max_walk_cost)
}

// Raises the tolls for later sweeps, after one that filled only this many days.
pub fn learn(edit tolls: Tolls, pasture: Pasture, setback: Setback?, days_filled: Size) {
  if setback is some(met) { tolls.raise(met.eaten_out, met.day) }
  if saves_a_refuge(pasture) { tolls.save_a_refuge(pasture, days_filled) }
}
