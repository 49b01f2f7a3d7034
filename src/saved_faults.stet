// What's wrong with a client's saved limits, for both its own screen and the list of clients.
import ./money { Money }
import ./review { Line, Review }
import ./saved_limits { Row }

pub type Fault =
  | past_budget(Money)  // They'd take the client this far past its budget.
  | above_ceiling       // A limit for a day after today is above its campaign's ceiling.
  | incomplete          // Some campaign has no limit for one of the days left.

// The costliest fault comes first.
pub data Summary { saved_at: Moment, faults: List<Fault> }

// It's none if the client has no limits saved, other than for days gone or before this budget.
pub fn Summary.of(rows: [Row], review: Review) -> Summary? {
  client = review.client
  from = max(client.day_of(review.now), client.first_day)
  current = rows.filter(row => row.client == client.name and row.date >= from)
  first = try current.min_by(row => row.counts_from)

  var faults = List<Fault>()
  over = excess_of(current, first, review)
  if over > 0 { faults.push(:past_budget(over)) }
  if passes_a_ceiling(current, review) { faults.push(:above_ceiling) }
  if not covers(current, review) { faults.push(:incomplete) }
  Summary { saved_at: first.saved_at, faults }
}

fn excess_of(rows: [Row], first: Row, review: Review) -> Money {
  // Limits of nothing can't be lowered, even if the budget has been passed.
  if rows.all(row => row.limit == 0) { return 0 }

  today = review.client.day_of(review.now)
  var total = rows.filter(row => row.date > today).sum(row => Money(row.limit))
  for line in review.lines {
    todays = rows.filter(row => row.date == today and row.campaign == line.campaign.name)
    total += total_by_tonight(review, line, first, todays.sum(row => Money(row.limit)))
  }

  max(total - review.client.budget, 0)
}

// What a campaign will have spent if it uses all of today's limit. `first` is the client's earliest
// row that still counts.
fn total_by_tonight(review: Review, line: Line, first: Row, todays_limit: Money) -> Money {
  (client, from) = (review.client, min(first.counts_from, review.now))
  trusted = line.without_strays else line.spending
  var before = trusted.counted_by(client, line.campaign, from, first.saved_at)

  // Skipping a stray can give a higher estimate than a save makes. The save's own stands for that
  // day, or saving again wouldn't clear the warning.
  if trusted.reported_until(client) <= from <= first.saved_at {
    before = min(before, line.reported + line.spending.unreported(client, line.campaign, from))
  }

  max(before + todays_limit, trusted.reported())
}

fn passes_a_ceiling(rows: [Row], review: Review) -> Bool {
  today = review.client.day_of(review.now)
  bounded = Map.of(review.lines, line => (line.campaign.name, line.bounds))
  rows.any(row => {
    ceiling = bounded.get(row.campaign)?.ceiling else return false
    today < row.date <= review.client.last_day and row.limit > ceiling
  })
}

fn covers(rows: [Row], review: Review) -> Bool {
  saved = Set.of(rows.map(row => (row.campaign, row.date)))
  review.lines.all(line => review.days_left.all(day => saved.has((line.campaign.name, day))))
}
