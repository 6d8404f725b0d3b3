// Finds the walks that the herd could take from one paddock on one morning. A walk passes through
// open places only, but may begin or end in a closed one, so that every walk works both ways.
part proofs/walks

import ./farm { Farm }
import ./routes {
  has_gate, is_best_way, is_closed, is_no_worse, is_one_move, is_open_way, paddocks_among,
}

// A walk, known by where it ends. `previous` is the same walk without its last gate.
data Walk { place: Size, gates: Size, paddocks_left: Size, previous: Size? }

// `best` has, for each place that's in reach, the position of its best walk in `found`.
pub type Walks { found: List<Walk>, best: Map<Size, Size> }

// For each place, those that its gates lead to, in the order of the gate lines.
pub fn neighbors(farm: Farm) -> List<List<Size>> {
  claim lists_the_gates(result, farm)

  var near = List.filled(farm.places(), List<Size>())
  for gate in farm.gates {
    near[gate.one].push(gate.other)
    near[gate.other].push(gate.one)
  }

  near
}

// The best walk leaves the fewest paddocks behind it, and then has the fewest gates. The order of
// `neighbors` breaks a tie, at the first place where two walks differ.
//
// The search is breadth-first, so walks are found in the order of those two tie-breaks. A later one
// is kept only if it tramples fewer paddocks. The earlier one stays too, as it has gates to spare.
pub fn Walks.new(farm: Farm, neighbors: [List<Size>], day: Size, from: Size) -> Walks {
  require day < farm.dates.size, from < farm.paddocks.size
  proved require lists_the_gates(neighbors, farm)
  claim result.are_from(farm, day, from)

  closed = farm.closed_on(day)
  standing = Walk { place: from, gates: 0, paddocks_left: 0, previous: none }
  var walks = Walks { found: [standing], best: Map() }, next: Size = 0
  walks.best[from] = 0
  while next < walks.found.size {
    invariant next <= walks.found.size and walks.is_indexed()
    invariant are_linked(walks.found, farm, day, from) and are_queued(walks.found, next)
    invariant every done in 0..next { is_followed_up(walks.found, done, farm, day) }

    walk = walks.found[next]
    if walk.gates < farm.max_gates() and (next == 0 or not closed.has(walk.place)) {
      spec before = walks.found
      paddocks_left = walk.paddocks_left + Int(farm.is_paddock(walk.place))
      walks.offer(neighbors[walk.place], walk.gates + 1, paddocks_left, next)
      proof goes_on_from(
        before,
        walks.found,
        next,
        neighbors[walk.place],
        walk.gates + 1,
        paddocks_left,
        farm,
        day,
        from,
      )
    }

    next += 1
  }

  walks
}

// Offers a walk to each of these places.
fn Walks.offer(edit self, places: [Size], gates: Size, paddocks_left: Size, previous: Size) {
  proved require @is_indexed(), previous < @found.size, every walk in @found { walk.gates <= gates }
  claim @is_indexed() and adds_walks(old @found, @found, places, gates, paddocks_left, previous)

  for place in places {
    if @best.get(place) is some(rival) and @found[rival].paddocks_left <= paddocks_left { continue }
    @best[place] = @found.size
    @found.push(Walk { place, gates, paddocks_left, previous })
  }
}

pub fn Walks.reaches(self, place: Size) -> Bool { @best.has(place) }

// Returns the places that are in reach, nearest first.
pub fn Walks.ends(self) -> List<Size> {
  claim every place: Size { result.has(place) == @reaches(place) }

  @best.keys()
}

// Returns how many gates the best walk to this place goes through.
pub fn Walks.gates_to(self, place: Size) -> Size { @found[@best_to(place)].gates }

// Returns the places that the best walk passes through, in order.
pub fn Walks.via(self, to: Size) -> List<Size> {
  proved require @is_indexed()
  claim result == @best_via(to)

  var via = List<Size>(), at = @best_to(to)
  while @found[at].previous is some(previous) and previous > 0 {
    invariant at < @found.size and @best_via(to) == passed(@found, at) + via.reversed()

    via.push(@found[previous].place)
    at = previous
  }

  via.reverse()
  via
}

fn Walks.best_to(self, place: Size) -> Size { @best.get(place) else panic("the place is in reach") }
