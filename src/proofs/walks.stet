// Why a place is reached just if an open way leads there, and by the best such way.
part of walks

pub spec fn lists_the_gates(neighbors: [List<Size>], farm: Farm) -> Bool {
  neighbors.size == farm.file_order.size and every at in 0..neighbors.size {
    every other: Size { neighbors[at].has(other) == has_gate(farm, at, other) }
  }
}

// Whether these are the outcome of a finished search from that place, on that day.
pub spec fn Walks.are_from(self, farm: Farm, day: Int, from: Size) -> Bool {
  opaque
  @is_indexed()
    and are_linked(@found, farm, day, from)
    and every at in 0..@found.size { is_followed_up(@found, at, farm, day) }
}

pub spec fn Walks.best_via(self, to: Size) -> [Size] { passed(@found, @best.get(to) else 0) }

// The places that a walk passes through.
spec fn passed(found: [Walk], at: Int) -> [Size] {
  decreases at

  if 0 <= at < found.size and found[at].previous is some(previous) and 0 < previous < at {
    passed(found, previous) + [found[previous].place]
  } else {
    []
  }
}

// Each place's best walk ends there, and tramples less than any other that was found to it.
pub spec fn Walks.is_indexed(self) -> Bool {
  (every place, at in @best { at < @found.size and @found[at].place == place })
    and every at, walk in @found {
      (if walk.previous is some(previous) { previous < at })
        and @best.get(walk.place) is some(best)
        and best < @found.size
        and (best == at or @found[best].paddocks_left < walk.paddocks_left)
    }
}

// The first walk stands still, and each other is an earlier one with one more gate.
spec fn are_linked(found: [Walk], farm: Farm, day: Int, from: Size) -> Bool {
  found.size > 0
    and from < farm.paddocks.size
    and found[0] == Walk { place: from, gates: 0, paddocks_left: 0, previous: none }
    and every at in 1..found.size { is_linked(found, at, farm, day) }
}

spec fn is_linked(found: [Walk], at: Int, farm: Farm, day: Int) -> Bool {
  0 <= at < found.size
    and found[at].previous is some(previous)
    and previous < at
    and can_go_on(found, previous, farm, day)
    and has_gate(farm, found[previous].place, found[at].place)
    and found[at].gates == found[previous].gates + 1
    and found[at].paddocks_left == paddocks_after(found[previous], farm)
}

spec fn can_go_on(found: [Walk], at: Int, farm: Farm, day: Int) -> Bool {
  0 <= at < found.size
    and found[at].gates < (farm.walk else 1)
    and (at == 0 or not is_closed(farm, day, found[at].place))
}

spec fn paddocks_after(walk: Walk, farm: Farm) -> Int {
  walk.paddocks_left + Int(walk.place < farm.paddocks.size)
}

// No walk has more than one gate more than any that's still waiting.
spec fn are_queued(found: [Walk], next: Int) -> Bool {
  next >= 0 and every waiting in next..found.size {
    every at, walk in found { walk.gates <= found[waiting].gates + Int(at > waiting) }
  }
}

spec fn has_as_good(found: [Walk], place: Size, gates: Int, paddocks_left: Int) -> Bool {
  any walk in found {
    walk.place == place and walk.gates <= gates and walk.paddocks_left <= paddocks_left
  }
}

// Whether each way of going on from this walk has been found, or else one that's as good.
spec fn is_followed_up(found: [Walk], at: Int, farm: Farm, day: Int) -> Bool {
  if can_go_on(found, at, farm, day) {
    every place: Size {
      if has_gate(farm, found[at].place, place) {
        has_as_good(found, place, found[at].gates + 1, paddocks_after(found[at], farm))
      }
    }
  }
}

spec fn adds_walks(
  before: [Walk],
  after: [Walk],
  places: [Size],
  gates: Size,
  paddocks_left: Size,
  previous: Size,
) -> Bool {
  before.is_prefix_of(after)
    and (every place in places { has_as_good(after, place, gates, paddocks_left) })
    and every at in before.size..after.size {
      places.has(after[at].place)
        and after[at] == Walk { place: after[at].place, gates, paddocks_left, previous }
    }
}

proof fn goes_on_from(
  before: [Walk],
  after: [Walk],
  next: Size,
  places: [Size],
  gates: Size,
  paddocks_left: Size,
  farm: Farm,
  day: Int,
  from: Size,
) {
  require can_go_on(before, next, farm, day)
  require gates == before[next].gates + 1, paddocks_left == paddocks_after(before[next], farm)
  require every place: Size {
    places.has(place) == has_gate(farm, before[next].place, place)
  }

  require adds_walks(before, after, places, gates, paddocks_left, next)
  require are_linked(before, farm, day, from), are_queued(before, next)
  require every done in 0..next { is_followed_up(before, done, farm, day) }
  claim are_linked(after, farm, day, from)
  claim are_queued(after, next + 1)
  claim every done in 0..next + 1 { is_followed_up(after, done, farm, day) }
}

proof fn can_be_followed(found: [Walk], at: Int, farm: Farm, day: Int, from: Size) {
  require are_linked(found, farm, day, from), 0 < at < found.size
  decreases at
  claim is_open_way(farm, day, from, passed(found, at), found[at].place)
  claim found[at].gates == passed(found, at).size + 1
  claim found[at].paddocks_left == paddocks_among(farm, passed(found, at)) + 1

  if found[at].previous is some(previous) and previous > 0 {
    can_be_followed(found, previous, farm, day, from)
  }
}

proof fn none_is_missed(found: [Walk], farm: Farm, day: Int, from: Size, via: [Size], to: Size) {
  require are_linked(found, farm, day, from), is_open_way(farm, day, from, via, to)
  require every at in 0..found.size { is_followed_up(found, at, farm, day) }
  decreases via.size
  claim has_as_good(found, to, via.size + 1, paddocks_among(farm, via) + 1)

  if via.size > 0 {
    none_is_missed(found, farm, day, from, via[..via.size - 1], via[via.size - 1])
  }
}

pub proof fn reach_every_move(walks: Walks, farm: Farm, day: Int, from: Size, to: Size) {
  require walks.are_from(farm, day, from)
  claim walks.reaches(to) == is_one_move(farm, day, from, to)

  if walks.best.get(to) is some(at) and at > 0 { can_be_followed(walks.found, at, farm, day, from) }
  prove every via: List<Size> {
    if is_open_way(farm, day, from, via, to) { walks.reaches(to) }
  } by {
    none_is_missed(walks.found, farm, day, from, via, to)
  }
}

pub proof fn take_the_best_way(walks: Walks, farm: Farm, day: Int, from: Size, to: Size) {
  require walks.are_from(farm, day, from), walks.reaches(to)
  claim walks.is_indexed() and is_best_way(farm, day, from, walks.best_via(to), to)

  if walks.best.get(to) is some(at) and at > 0 {
    can_be_followed(walks.found, at, farm, day, from)
    prove every other: List<Size> {
      if is_open_way(farm, day, from, other, to) { is_no_worse(farm, walks.best_via(to), other) }
    } by {
      none_is_missed(walks.found, farm, day, from, other, to)
    }
  }
}
