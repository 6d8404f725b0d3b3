// Why an aim needn't be tried if it would leave the booked paddock lacking nothing.
part of readiness

// A route that met such an aim could go on into the paddock, so the plan wouldn't be the longest.
proof fn would_keep_the_booking(aim: Aim, booked: Size, plan: Plan, pasture: Pasture) {
  require pasture.is_of(plan.farm)
  require plan.stays.size < plan.farm.dates.size, booked < plan.farm.paddocks.size
  claim every other: List<Size> {
    if aim.prospect(plan.prospect(booked)).is_safe()
        and other.size == plan.stays.size
        and pasture.allows(other)
        and aim.is_met(plan.farm, other, booked) {
      not pasture.lasts_at_most(plan.stays.size)
    }
  } by {
    prove pasture.allows_next(other, booked)
    prove pasture.allows(other + [booked])
  }
}
