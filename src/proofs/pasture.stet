// Why a pasture allows just the farm's safe routes.
part of pasture

spec fn lists_the_moves(farm: Farm, day: Int, near: [List<Size>]) -> Bool {
  near.size == farm.paddocks.size
    and every to in 0..near.size { lists_the_moves_to(farm, day, Size(to), near[to]) }
}

spec fn lists_the_moves_to(farm: Farm, day: Int, to: Size, near: [Size]) -> Bool {
  every from: Size {
    near.has(from) == (from < farm.paddocks.size and is_one_move(farm, day, from, to))
  }
}

proof fn can_be_undone(farm: Farm, day: Int, from: Size, to: Size) {
  claim if is_one_move(farm, day, from, to) { is_one_move(farm, day, to, from) }

  prove every via: List<Size> {
    if is_open_way(farm, day, from, via, to) { is_one_move(farm, day, to, from) }
  } by {
    prove is_open_way(farm, day, to, via.reversed(), from)
  }
}

proof fn moves_work_both_ways(farm: Farm, day: Int, near: [List<Size>]) {
  require lists_the_moves(farm, day, near)
  claim works_both_ways(near, farm.paddocks.size)

  prove every at in 0..near.size {
    every other in near[at] { other < near.size and near[other].has(Size(at)) }
  } by {
    can_be_undone(farm, day, other, Size(at))
  }
}

proof fn lists_the_same_moves(farm: Farm, day: Int, other_day: Int, near: [List<Size>]) {
  require every place: Size {
    is_closed(farm, day, place) == is_closed(farm, other_day, place)
  }

  require lists_the_moves(farm, day, near)
  claim lists_the_moves(farm, other_day, near)
}

spec fn counts_the_feeds(farm: Farm, allowance: [List<Feeds>]) -> Bool {
  allowance.size == farm.dates.size
    and (every row in allowance { row.size == farm.paddocks.size })
    and every day in 0..allowance.size {
      every at in 0..farm.paddocks.size { allowance[day][at] == spare_feeds(farm, day, at) }
    }
}

spec fn counts_the_open_feeds(farm: Farm, allowance: [List<Feeds>]) -> Bool {
  allowance.size == farm.dates.size
    and (every row in allowance { row.size == farm.paddocks.size })
    and every day in 0..allowance.size {
      every at in 0..farm.paddocks.size {
        allowance[day][at]
          == if is_closed(farm, day, at) or not keeps_bookings(farm, day, at) {
            0
          } else {
            spare_feeds(farm, day, at)
          }
      }
    }
}

spec fn spare_feeds(farm: Farm, day: Int, at: Int) -> Int {
  opaque
  spare = spare_grass(farm, at, day + 1)
  if not farm.paddocks[at].has_water[day] or spare <= 0 { return 0 }
  min(spare / (farm.appetite.units * 10_000), farm.dates.size)
}

spec fn lists_the_bookings(farm: Farm, booked: Map<Size, Size>) -> Bool {
  (every day, at in booked { is_booked(farm, day, at) }) and every day: Size {
    every at: Size {
      if is_booked(farm, day, at) { booked.has(day) }
    }
  }
}
