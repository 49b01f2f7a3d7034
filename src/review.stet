// Where one client stands at one moment, and the limits that are proposed for it.
import time { Date }
import ./clients { Campaign, Client }
import ./feed { Feed }
import ./limits { Ask }
import ./money { Amount, Money, divide }
import ./pace { Pace }
import ./spending { Spending }

// A campaign's part of a review.
pub data Line {
  campaign: Campaign,
  spending: Spending,
  reported: Amount,
  // What it has probably spent since its last report.
  estimated: Money,
  lock: Amount?,
  // The total that it's aiming for: its lock, or else its share of what the locks leave.
  goal: Amount,
  // It's none until there's a report.
  pace: Pace?,
  // What its lock asks for in the days left.
  held: Money = 0,
  // One for each of the days left. Today's is for the rest of today.
  limits: List<Money> = [],
}

pub type Review {
  pub readonly client: Client,
  pub readonly now: Moment,
  pub readonly days_left: List<Date>,
  pub readonly lines: List<Line>,
}
  // **Never over.** Whatever is shown or saved comes from a Review, whose limits fit in the budget
  // along with all that's been spent. If that's already over the budget, they're all zero.
  claim @lines.sum(line => line.limits.sum())
    <= max(@client.budget - @lines.sum(line => line.reported + line.estimated), 0)
  claim every line in @lines { line.estimated >= 0 and line.limits.all(limit => limit >= 0) }

// `locks` has the total for each campaign that's locked, by its name.
pub fn Review.of(client: Client, reports: Feed, locks: Map<Text, Amount>, now: Moment) -> Review {
  days_left = days_from(client, now)
  assessed = assess(client, reports, locks, now)
  asks = assessed.map(line => line.ask(client, days_left, now))
  left = max(client.budget - assessed.sum(line => line.reported + line.estimated), 0)
  proposed = limits.propose(left, asks)
  lines = List.filled_by(assessed.size, i => Line {
    ..assessed[i],
    held: asks[i].held(),
    limits: proposed[i],
  })

  Review { client, now, days_left, lines }
}

pub fn Review.reported(self) -> Money { @lines.sum(line => Money(line.reported)) }

pub fn Review.estimated(self) -> Money { @lines.sum(line => line.estimated) }

// It's negative if the client is over its budget.
pub fn Review.left(self) -> Money { @client.budget - @reported() - @estimated() }

pub fn Review.proposed(self) -> Money { @lines.sum(line => line.limits.sum()) }

// How much more the locks need than is left.
pub fn Review.lock_shortfall(self) -> Money {
  @lines.sum(line => line.held)
    - @lines.sum(line => if line.lock is none { Money(0) } else { line.limits.sum() })
}

pub fn Line.used(self) -> Money { @reported + @estimated }

// What it will have spent in the period if it uses all of its limits.
pub fn Line.planned_total(self) -> Money { @used() + @limits.sum() }

fn days_from(client: Client, now: Moment) -> List<Date> {
  max(client.first_day, client.day_of(now)).through(client.last_day)
}

// Everything about each campaign but its limits.
fn assess(client: Client, reports: Feed, locks: Map<Text, Amount>, now: Moment) -> List<Line> {
  claim every line in result { line.estimated >= 0 }

  // The estimates don't depend on the locks, or a lock could free money that's already spent.
  planned = goals(client, Map())
  aims = goals(client, locks)
  List.filled_by(client.campaigns.size, i => {
    campaign = client.campaigns[i]
    history = reports.history(client.name, campaign.name)
    spent = Spending.of(client, campaign, history, planned[i], now)
    Line {
      campaign,
      reported: spent.reported(),
      estimated: spent.unreported(client, campaign, now),
      lock: locks.get(campaign.name),
      goal: aims[i],
      pace: pace_of(client, campaign, spent, aims[i]),
      spending: spent,
    }
  })
}

// A campaign that's never scheduled in the period has no share of the budget.
fn goals(client: Client, locks: Map<Text, Amount>) -> List<Money> {
  locked = client.campaigns.sum(campaign => Money(locks.get(campaign.name) else 0))
  shares = client.campaigns.map(campaign => {
    is_scheduled = client.runs_between(campaign, client.start(), client.end())
    if is_scheduled and not locks.has(campaign.name) { campaign.share.units } else { 0 }
  })

  var amounts = divide(max(client.budget - locked, 0), shares)
  for i, campaign in client.campaigns {
    if locks.get(campaign.name) is some(total) { amounts[i] = total }
  }

  amounts
}

fn pace_of(client: Client, campaign: Campaign, spent: Spending, goal: Amount) -> Pace? {
  known = try spent.standing
  elapsed = client.spans(campaign, client.start(), known.as_of)
  period = client.spans(campaign, client.start(), client.end())
  pace.judge(known.total, goal, spent.rhythm, elapsed, period)
}

fn Line.ask(self, client: Client, days_left: [Date], now: Moment) -> Ask {
  day_weights: List<Size> = days_left.map(day => {
    from = max(client.clocks.start_of_day(day), now)
    Size(@spending.rhythm.weigh(client.spans(@campaign, from, client.end_of(day))))
  })

  Ask { used: @used(), lock: @lock, share: @campaign.share.units, day_weights }
}
