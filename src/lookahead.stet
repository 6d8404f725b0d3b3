// Looks ahead for dead ends, in ways that are quick and never rule out a route that would work.
part proofs/lookahead

import cost
import ./pasture { Pasture, Reach }
import ./routes { feeds_from, grazes, herd_after }

// Rules out each paddock on the days up to `goal` when no route that long could use it. Returns
// false if it's plain that there is no such route.
pub fn aim_for(edit pasture: Pasture, goal: Size) -> Bool {
  require 1 <= goal <= pasture.days()
  proved require pasture.is_valid()
  claim pasture.narrows(old pasture, goal)
  claim result or pasture.lasts_at_most(goal - 1)

  // The search's limit doesn't count this work, so it mustn't grow with the days after the goal.
  claim cost.steps() <= 5 * steps_in_days((old pasture).reach[..goal])

  proof each_day_has_every_paddock(pasture, goal)
  rule_out_unreachable(edit pasture, goal)
  rule_out_dead_ends(edit pasture, goal)
  has_enough_feeds(pasture, goal) and pasture.first_unfed_booking(goal) is none
}

fn rule_out_unreachable(edit pasture: Pasture, goal: Size) {
  proved require pasture.is_valid(), goal <= pasture.days()
  claim pasture.narrows(old pasture, 0) and pasture.reach == old pasture.reach
  claim cost.steps() <= steps_in_days(pasture.reach[..goal])

  for day in 0..goal {
    invariant pasture.narrows(old pasture, 0)

    for at in 0..pasture.paddocks {
      invariant cost.steps()
        <= steps_in_days(pasture.reach[..day]) + steps_in_a_day(pasture.reach[day].near[..at])

      is_reached = if day == 0 {
        pasture.reach[0].near[at].has(pasture.start)
      } else {
        is_any_allowed(pasture, pasture.reach[day].near[at], day - 1)
      }

      if not is_reached {
        proof no_route_arrives(pasture, day, at)
        pasture.rule_out(day, at)
      }
    }
  }
}

fn rule_out_dead_ends(edit pasture: Pasture, goal: Size) {
  proved require pasture.is_valid(), 1 <= goal <= pasture.days()
  claim pasture.narrows(old pasture, goal) and pasture.reach == old pasture.reach
  claim cost.steps() <= steps_in_days(pasture.reach[..goal])

  for day in reverse 0..goal - 1 {
    invariant pasture.narrows(old pasture, goal)

    for at in 0..pasture.paddocks {
      invariant cost.steps()
        <= steps_in_days(pasture.reach[day + 2..goal])
          + steps_in_a_day(pasture.reach[day + 1].near[..at])

      if not is_any_allowed(pasture, pasture.reach[day + 1].near[at], day + 1) {
        proof no_route_leaves(pasture, day, at, goal)
        pasture.rule_out(day, at)
      }
    }
  }
}

fn is_any_allowed(pasture: Pasture, paddocks: [Size], day: Size) -> Bool {
  proved require pasture.is_valid()
  claim result or are_ruled_out(pasture, paddocks, day)
  claim cost.steps() <= paddocks.size

  paddocks.any(at => pasture.allowance[day][at] > 0)
}

// Every run of days that ends at the goal needs a feed for each of them. A paddock can give no more
// than its largest allowance in that run, and no more than one on each day that it's allowed.
fn has_enough_feeds(pasture: Pasture, goal: Size) -> Bool {
  proved require pasture.is_valid()
  claim result or pasture.lasts_at_most(goal - 1)
  claim cost.steps() <= (goal + 1) * (1 + pasture.paddocks)

  var largest = List.filled(pasture.paddocks, 0), allowed_days = List.filled(pasture.paddocks, 0)
  for day in reverse 0..goal {
    invariant every at in 0..pasture.paddocks {
      largest[at] == largest_allowance(pasture, at, day, goal)
        and allowed_days[at] == days_allowed(pasture, at, day, goal)
    }

    invariant cost.steps() <= (goal - day + 1) * (1 + pasture.paddocks)

    var feeds = 0
    for at, allowance in pasture.allowance[day] {
      invariant feeds == feeds_on_offer(pasture, at, day, goal)

      largest[at] = max(largest[at], Int(allowance))
      if allowance > 0 { allowed_days[at] += 1 }
      feeds += min(largest[at], allowed_days[at])
    }

    if feeds < goal - day {
      prove pasture.lasts_at_most(goal - 1) by { falls_short(pasture, day, goal) }
      return false
    }
  }

  true
}
