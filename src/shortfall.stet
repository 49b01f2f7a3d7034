// How far a review falls short of the budget, or of what managers have asked for.
import ./money { Money }
import ./review { Line, Review }

// How far short of the budget a forecast can be without a warning.
const tolerated_percent = 5

// How far the forecast is below the budget. It's none unless that calls for a warning.
pub fn of_forecast(review: Review) -> Money? {
  client = review.client
  short = max(client.budget - review.forecast(), 0)
  is_large = short * 100 > Money(client.budget) * tolerated_percent
  if is_large and review.now < client.end() { short } else { none }
}

// How much more the locks need than is left.
pub fn of_locks(review: Review) -> Money {
  review.lines.sum(line => line.held)
    - review.lines.sum(line => if line.lock is none { Money(0) } else { line.limits.sum() })
}

// How many more cents the floors need than the locks leave. It can be too large for Money.
pub fn of_floors(review: Review) -> i128 {
  review.lines.sum(line => i128(max(line.floor_total - line.limits.sum(), 0).units))
}

// How far short of its lock a campaign's ceiling leaves it.
pub fn under_ceiling(line: Line) -> Money {
  total = line.lock else return 0
  if line.days.any(day => day.weight > 0) { max(total - line.used(), 0) - line.held } else { 0 }
}
