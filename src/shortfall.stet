// How far a review falls short of the budget, or of what managers have asked for.
import ./money { Money }
import ./plan { Plan }
import ./review { Review }

// How far short of the budget a forecast can be without a warning.
const tolerated_percent = 5

// How far the forecast is below the budget. It's none unless that calls for a warning.
pub fn of_forecast(review: Review) -> Money? {
  client = review.client
  short = max(client.budget - review.forecast(), 0)
  is_large = short * 100 > Money(client.budget) * tolerated_percent
  if is_large and review.now < client.end() { short } else { none }
}

// How much more the locks need than is left.
pub fn of_locks(review: Review) -> Money {
  review.plans.sum(plan => plan.held)
    - review.plans.sum(plan => if plan.status.lock is none { Money(0) } else { plan.limits.sum() })
}

// How many more cents the floors need than the locks leave. It can be too large for Money.
pub fn of_floors(review: Review) -> i128 {
  review.plans.sum(plan => i128(max(plan.floor_total - plan.limits.sum(), 0).units))
}

// How far short of its lock a campaign's ceiling leaves it.
pub fn under_ceiling(plan: Plan) -> Money {
  total = plan.status.lock else return 0
  if plan.status.days.any(day => day.weight > 0) {
    max(total - plan.status.used(), 0) - plan.held
  } else {
    0
  }
}
