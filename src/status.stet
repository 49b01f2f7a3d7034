// What's known of each campaign before any money is shared out.
import time { Date }
import ./allowances { Allowance }
import ./bounds { Bounds }
import ./clients { Campaign, Client }
import ./days { is_part_for_day, part_for_day, runs_on }
import ./feed { Feed }
import ./ledger { Report }
import ./limits { Ask }
import ./money { Amount, Money, Part }
import ./pace { Goal, Pace }
import ./spending { Spending }

pub data Status {
  // It has only the flights that bear on this budget.
  campaign: Campaign,
  spending: Spending,
  reported: Amount,
  // What it may have spent since its last report, going by its rhythm and its saved limits.
  estimated: Money,
  lock: Amount?,
  bounds: Bounds,
  // For each of the days left, its weight and the range that the bounds give its limit.
  days: List<Part>,
  // Whether its scheduled time is over, in a budget that's still running.
  has_ended: Bool,
}

// The status of each of the client's campaigns, in their order.
pub fn assess(
  client: Client,
  reports: Feed,
  locks: Map<Text, Amount>,
  bounded: Map<Text, Bounds>,
  allowed: [Allowance],
  days_left: [Date],
  now: Moment,
) -> List<Status> {
  claim result.size == client.campaigns.size
  claim every i, listed in client.campaigns { result[i].is_of(client, listed, reports, locks) }
  claim every each in result { each.estimated >= 0 and each.is_true_to_reports(client, now) }
  claim every each in result { each.holds_back(client, allowed, now) }
  claim every each in result { each.has_ended == is_over(client, each.campaign, now) }
  claim every each in result { each.has_own_bounds(bounded) }
  claim every each in result { each.has_true_days(client, days_left, now) }

  // The estimates don't depend on locks or bounds, or those could free money that's already spent.
  shares = client.shares()
  by_campaign = allowed.group_by(allowance => allowance.campaign)
  List.filled_by(client.campaigns.size, i => {
    history = reports.history(client.name, client.campaigns[i].name)
    campaign = without_other_dates(client, client.campaigns[i], history)
    own = by_campaign.get(campaign.name) else []
    prove own == allowed.filter(allowance => allowance.campaign == campaign.name)
    spent = Spending.of(client, campaign, history, own, shares[i], now)
    daily = bounded.get(campaign.name) else Bounds {}
    Status {
      campaign,
      reported: spent.reported(),
      estimated: spent.unreported(client, campaign, now),
      lock: locks.get(campaign.name),
      bounds: daily,
      days: days_left.map(day => part_for_day(client, campaign, spent.rhythm, daily, day, now)),
      has_ended: is_past_its_time(client, campaign, now),
      spending: spent,
    }
  })
}

pub fn Status.used(self) -> Money { @reported + @estimated }

pub fn Status.ask(self) -> Ask {
  Ask { used: @used(), lock: @lock, share: @campaign.share.units, days: @days }
}

// It's none until there's a report, and if the campaign has ended.
pub fn Status.pace_toward(self, goal: Goal, client: Client) -> Pace? {
  if @has_ended { return none }
  Pace.of(client, @campaign, @spending.rhythm, goal, try @spending.standing)
}

// How far its reported total has fallen. It's 0 once the budget has ended.
pub fn Status.fall(self, client: Client, now: Moment) -> Money {
  period = client.period()
  if now < period.end { ledger.fall_to(@reported, @spending.reports, period) } else { 0 }
}

// The flights that earlier reports cover are kept, since the rhythm is learned from those too.
fn without_other_dates(client: Client, campaign: Campaign, history: [Report]) -> Campaign {
  claim client.is_same_in_budget(result, campaign)

  start = client.start()
  earlier = history[..history.partition_point(report => report.as_of <= start)]
  client.narrow(campaign, earlier.first()?.as_of else start, earlier.last()?.as_of else start)
}

fn is_past_its_time(client: Client, campaign: Campaign, now: Moment) -> Bool {
  claim result == is_over(client, campaign, now)

  (start, end) = (client.start(), client.end())
  start <= now < end
    and client.runs_between(campaign, start, end)
    and not client.runs_between(campaign, now, end)
}

// It's about that campaign, and has that campaign's own reports and lock.
pub spec fn Status.is_of(
  self,
  client: Client,
  listed: Campaign,
  reports: Feed,
  locks: Map<Text, Amount>,
) -> Bool {
  client.is_same_in_budget(@campaign, listed)
    and reports.is_history(@spending.reports, client.name, listed.name)
    and @lock == locks.get(listed.name)
}

pub spec fn Status.has_own_bounds(self, bounded: Map<Text, Bounds>) -> Bool {
  @bounds == (bounded.get(@campaign.name) else Bounds {})
}

pub spec fn Status.has_true_days(self, client: Client, days_left: [Date], now: Moment) -> Bool {
  @days.size == days_left.size and every i, day in days_left {
    is_part_for_day(@days[i], client, @campaign, @spending.rhythm, @bounds, day, now)
  }
}

pub spec fn Status.is_true_to_reports(self, client: Client, now: Moment) -> Bool {
  @spending.is_true_to_reports(client, now)
    and @reported == max(@spending.standing?.total else 0, @spending.postdated else 0)
}

pub spec fn Status.holds_back(self, client: Client, allowed: [Allowance], now: Moment) -> Bool {
  (@reported + @estimated).units >= @cents_let_go(client, allowed, now)
}

// Its total at its newest report, and all that its own saved limits have allowed since.
pub spec fn Status.cents_let_go(self, client: Client, allowed: [Allowance], now: Moment) -> Int {
  own = allowed.filter(allowance => allowance.campaign == @campaign.name)
  (@spending.standing?.total else 0).units
    + @spending.cents_allowed_since(client, @campaign, own, now)
}

// The budget is still running, and all of the campaign's time in it has gone.
pub spec fn is_over(client: Client, campaign: Campaign, now: Moment) -> Bool {
  client.start() <= now < client.end()
    and client.has_time(campaign, client.start(), client.end())
    and not client.has_time(campaign, now, client.end())
}

pub spec fn Status.can_run(self, client: Client, days_left: [Date], now: Moment) -> Bool {
  days_left.any(day => runs_on(client, @campaign, day, now))
}

// What would bring it to its locked total, if it hasn't passed that and can still run.
pub spec fn Status.lock_needs(self, client: Client, days_left: [Date], now: Moment) -> Money {
  total = @lock else return 0
  if @can_run(client, days_left, now) { max(total - @reported - @estimated, 0) } else { 0 }
}
