// Why a pasture allows just the farm's safe routes.
part of pasture

spec fn lists_the_moves(farm: Farm, day: Int, near: [List<Size>]) -> Bool {
  near.size == farm.paddocks.size and every at in 0..near.size {
    every other: Size {
      near[at].has(other) == (other < near.size and is_one_move(farm, day, other, Size(at)))
    }
  }
}

spec fn counts_the_feeds(farm: Farm, allowance: [List<Feeds>]) -> Bool {
  allowance.size == farm.dates.size
    and (every row in allowance { row.size == farm.paddocks.size })
    and every day in 0..allowance.size {
      every at in 0..farm.paddocks.size { allowance[day][at] == spare_feeds(farm, day, at) }
    }
}

spec fn spare_feeds(farm: Farm, day: Int, at: Int) -> Int {
  opaque
  spare = spare_grass(farm, at, day + 1)
  if not farm.paddocks[at].has_water[day] or spare <= 0 { return 0 }
  min(spare / (farm.appetite.units * 10_000), farm.dates.size)
}
