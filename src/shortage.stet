// Says why a plan stops early.
import ./plan { Plan, Prospect, offers_every_safe_day }
import ./routes { is_safe_next }

pub type Shortage = grass | water | access

// Returns what has run out on the first day that isn't planned, or none if the herd could go on.
// If that day is booked, only the booked paddock counts.
pub fn find(plan: Plan) -> Shortage? {
  require not plan.is_complete()
  claim (result is none) == any at in 0..plan.farm.paddocks.size { plan.prospect(at).is_safe() }
  claim if result is none {
    any at in 0..plan.farm.paddocks.size { is_safe_next(plan.farm, plan.route(), at) }
  }

  claim (result is some(:grass)) == every at in 0..plan.farm.paddocks.size {
    not (plan.prospect(at).keeps_bookings and plan.prospect(at).has_grass)
  }

  claim (result is some(:grass | :water)) == every at in 0..plan.farm.paddocks.size {
    not (plan.prospect(at).keeps_bookings
      and plan.prospect(at).has_grass
      and plan.prospect(at).has_water)
  }

  var shortage = Shortage.grass
  for at in 0..plan.farm.paddocks.size {
    prospect = plan.prospect(at)
    proof offers_every_safe_day(plan, at)
    if prospect.is_safe() { return none }
    if not prospect.keeps_bookings { continue }
    if prospect.has_grass and prospect.has_water { shortage = :access }
    if prospect.has_grass and shortage is :grass { shortage = :water }
  }

  shortage
}
