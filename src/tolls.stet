// What the search has learned about which grass to save. When a sweep is stopped by paddocks that
// it has already eaten out, later sweeps pay more to graze those paddocks before that day.
import random
import ./pasture { Pasture }

// These are on the scale of the sweep's cost for a move, and were chosen by trying farms with
// droughts, few gates and almost no grass to spare.
const rise = 40
const max_jitter = 50

pub type Tolls { by_day: List<List<Int>>, pub readonly is_raised: Bool = false, rng: random.Rng }

// The seed is fixed, so that a farm always gets the same plan.
pub fn Tolls.new(pasture: Pasture) -> Tolls {
  by_day = List.filled(pasture.days(), List.filled(pasture.paddocks, 0))
  Tolls { by_day, rng: random.new(1) }
}

// The first sweep pays nothing, which gives the tidiest plan. After that, a little jitter keeps the
// beam from filling up with near copies of one way, which would all meet the same dead end.
pub fn Tolls.charge(edit self, day: Size, paddock: Size) -> Int {
  if @is_raised { @by_day[day][paddock] + @rng.below(max_jitter) } else { 0 }
}

pub fn Tolls.raise(edit self, paddocks: [Size], needed_on: Size) {
  @is_raised = true
  for edit tolls in @by_day[..needed_on] {
    for paddock in paddocks { tolls[paddock] += rise }
  }
}
