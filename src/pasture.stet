// The farm in the form that the search needs. The herd eats the same every day, so all that matters
// about a paddock's past is how many feeds have been taken from it, and not when.
import ./farm { Farm }
import ./plan { one_feed, weigh }

pub type Feeds = u32

pub data Pasture {
  start: Size,

  // For each paddock, itself and then those that its gates lead to.
  in_reach: List<List<Size>>,

  // The herd may graze a paddock on a day if it has so far taken fewer feeds from it than
  // `allowance[day][paddock]`. That's 0 on a day when the paddock is dry.
  allowance: List<List<Feeds>>,
}

pub fn Pasture.new(farm: Farm) -> Pasture {
  var in_reach: List<List<Size>> = List.filled_by(farm.paddocks.size, at => [at])
  for gate in farm.gates {
    in_reach[gate.one].push_unique(gate.other)
    in_reach[gate.other].push_unique(gate.one)
  }

  days = farm.dates.size
  var allowance = List.filled(days, List.filled(farm.paddocks.size, Feeds(0)))
  for at, paddock in farm.paddocks {
    var spare = weigh(paddock.cover, paddock) - weigh(paddock.residual, paddock)
    for day in 0..days {
      spare += weigh(paddock.growth[day], paddock)
      if paddock.has_water[day] and spare > 0 {
        // The herd can't use more feeds than there are days.
        allowance[day][at] = Feeds(min(spare / one_feed(farm), days))
      }
    }
  }

  Pasture { start: farm.start, in_reach, allowance }
}

pub fn Pasture.days(self) -> Size { @allowance.size }

pub fn Pasture.paddocks(self) -> Size { @in_reach.size }
