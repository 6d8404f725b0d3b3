// What the search has learned about which grass to save. When a sweep is stopped by paddocks that
// it has already eaten out, later sweeps pay more to graze those paddocks before that day.
import random
import ./pasture { Pasture }

// These are on the scale of `move_cost` in src/ranking.stet, and were chosen by trying farms with
// droughts, few gates and almost no grass to spare.
const rise = 40
const max_jitter = 50
const toll_that_halves = 400  // a paddock's worth as a refuge

pub type Tolls { by_day: List<List<Int>>, pub readonly is_raised: Bool = false, rng: random.Rng }

// The seed is fixed, so that a farm always gets the same plan.
pub fn Tolls.new(pasture: Pasture) -> Tolls {
  by_day = List.filled(pasture.days(), List.filled(pasture.paddocks, 0))
  Tolls { by_day, rng: random.new(1) }
}

// The first sweep pays nothing, which gives the tidiest plan. After that, a little jitter keeps the
// beam from filling up with near copies of one route, which would all meet the same dead end.
pub fn Tolls.charge(edit self, day: Size, paddock: Size) -> Int {
  if @is_raised { @by_day[day][paddock] + @rng.below(max_jitter) } else { 0 }
}

pub fn Tolls.raise(edit self, paddocks: [Size], needed_on: Size) {
  @is_raised = true
  for edit tolls in @by_day[..needed_on] {
    for paddock in paddocks { tolls[paddock] += rise }
  }
}

// When lanes are closed, the herd may have to last for weeks on the few paddocks that it can still
// walk between. The best refuge is often so rich that a sweep eats it out early, and then lasts
// longest somewhere else. So this saves the paddocks within a walk of one spot that would hold the
// most feeds if they were never grazed. Those that have been saved before, in vain, count for less.
pub fn Tolls.save_a_refuge(edit self, pasture: Pasture, needed_on: Size) {
  require 0 < needed_on < pasture.days()

  feeds = pasture.allowance[needed_on]
  tolls = @by_day[needed_on - 1]
  refuge = pasture.reach[needed_on].near.max_by(near => {
    near.sum(at => F64(feeds[at]) / F64(toll_that_halves + tolls[at]))
  }) else panic("a farm has a paddock")

  @raise(refuge.filter(at => feeds[at] > 0), needed_on)
}
