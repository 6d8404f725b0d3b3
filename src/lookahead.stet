// Looks ahead for dead ends, in ways that are quick and never rule out a route that would work.
import ./pasture { Pasture }

// Closes each paddock on the days when no route of at least `goal` days could use it. Returns false
// if it's plain that there is no such route.
pub fn aim_for(edit pasture: Pasture, goal: Size) -> Bool {
  require 1 <= goal <= pasture.days()

  close_unreachable(edit pasture)
  close_dead_ends(edit pasture, goal)
  has_enough_feeds(pasture, goal)
}

fn close_unreachable(edit pasture: Pasture) {
  for day in 0..pasture.days() {
    for at in 0..pasture.paddocks() {
      is_reached = if day == 0 {
        pasture.in_reach[at].has(pasture.start)
      } else {
        is_any_open_near(pasture, at, day - 1)
      }

      if not is_reached { pasture.allowance[day][at] = 0 }
    }
  }
}

fn close_dead_ends(edit pasture: Pasture, goal: Size) {
  for day in reverse 0..goal - 1 {
    for at in 0..pasture.paddocks() {
      if not is_any_open_near(pasture, at, day + 1) { pasture.allowance[day][at] = 0 }
    }
  }
}

fn is_any_open_near(pasture: Pasture, at: Size, day: Size) -> Bool {
  pasture.in_reach[at].any(near => pasture.allowance[day][near] > 0)
}

// Every run of days that ends at the goal needs a feed for each of them. A paddock can give no more
// than its largest allowance in that run, and no more than one on each day that it's open.
fn has_enough_feeds(pasture: Pasture, goal: Size) -> Bool {
  var largest = List.filled(pasture.paddocks(), 0), open_days = List.filled(pasture.paddocks(), 0)
  for day in reverse 0..goal {
    var feeds = 0
    for at, allowance in pasture.allowance[day] {
      largest[at] = max(largest[at], Int(allowance))
      if allowance > 0 { open_days[at] += 1 }
      feeds += min(largest[at], open_days[at])
    }

    if feeds < goal - day { return false }
  }

  true
}
