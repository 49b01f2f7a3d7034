// What's wrong with a client's saved limits, for both its own screen and the list of clients.
import ./excess
import ./money { Money }
import ./review { Review }
import ./saved_limits { Row }

pub type Fault =
  | past_budget(Money)  // They'd take the client this far past its budget.
  | above_ceiling       // A limit for a day after today is above its campaign's ceiling.
  | incomplete          // Some campaign has no limit for one of the days left.

// The costliest fault comes first.
pub data Summary { saved_at: Moment, faults: List<Fault> }

// It's none if the client has no limits saved, other than for days gone or before this budget.
pub fn Summary.of(rows: [Row], review: Review) -> Summary? {
  client = review.client
  from = max(client.day_of(review.now), client.first_day)
  current = rows.filter(row => row.client == client.name and row.date >= from)
  first = try current.min_by(row => row.counts_from)

  var faults = List<Fault>()
  over = excess.of(current, first, review)
  if over > 0 { faults.push(:past_budget(over)) }
  if passes_a_ceiling(current, review) { faults.push(:above_ceiling) }
  if not covers(current, review) { faults.push(:incomplete) }
  Summary { saved_at: first.saved_at, faults }
}

fn passes_a_ceiling(rows: [Row], review: Review) -> Bool {
  today = review.client.day_of(review.now)
  bounded = Map.of(review.plans, plan => (plan.status.campaign.name, plan.status.bounds))
  rows.any(row => {
    ceiling = bounded.get(row.campaign)?.ceiling else return false
    today < row.date <= review.client.last_day and row.limit > ceiling
  })
}

fn covers(rows: [Row], review: Review) -> Bool {
  saved = Set.of(rows.map(row => (row.campaign, row.date)))
  review.plans.all(plan => review.days_left.all(day => saved.has((plan.status.campaign.name, day))))
}
