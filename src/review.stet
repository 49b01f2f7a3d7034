// Where one client stands at one moment, and the limits that are proposed for it.
import time { Date }
import ./allowances { Allowance }
import ./bounds { Bound, Bounds }
import ./clients { Campaign, Client }
import ./days { days_from, is_plan_for_day, plan_day, runs_on }
import ./feed { Feed }
import ./ledger { Report }
import ./limits { Ask }
import ./money { Amount, Money, Part, divide_within, is_share }
import ./pace { Goal, Pace, weight_between }
import ./spending { Spending }

part proofs/review

// A campaign's part of a review.
pub data Plan {
  // It has only the flights that bear on this budget.
  campaign: Campaign,
  spending: Spending,
  reported: Amount,
  // What it may have spent since its last report, going by its rhythm and its saved limits.
  estimated: Money,
  lock: Amount?,
  bounds: Bounds,
  // For each of the days left, its weight and the range that the bounds give its limit.
  days: List<Part>,
  // Whether its scheduled time is over, in a budget that's still running.
  has_ended: Bool,
  // The total that it's aiming for: what it has used if it has ended, or else its lock, or else its
  // share of what those leave. A ceiling can lower it.
  goal: Goal = 0,
  // It's none until there's a report, and if the campaign has ended.
  pace: Pace? = none,
  // What its lock asks for in the days left, as far as its ceiling allows.
  held: Money = 0,
  // What its floor asks for in the days left. It's 0 while it's locked.
  floor_total: Money = 0,
  // One for each of the days left. Today's is for the rest of today.
  limits: List<Money> = [],
  // What it's likely to have spent by the period's end, under those limits.
  forecast: Money = 0,
}

pub type Review {
  pub readonly client: Client,
  pub readonly now: Moment,
  pub readonly days_left: List<Date>,
  pub readonly plans: List<Plan>,
}
  // **Never over.** Whatever is shown or saved comes from a Review, whose limits fit in the budget
  // along with all that's been spent. If that's already over the budget, they're all zero.
  claim @plans.sum(plan => plan.limits.sum())
    <= max(@client.budget - @plans.sum(plan => plan.reported + plan.estimated), 0)
  claim every plan in @plans { plan.estimated >= 0 and plan.limits.all(limit => limit >= 0) }
  claim @plans.all_distinct(plan => plan.campaign.name)
  // What's reported is what the campaign's reports say.
  claim every plan in @plans { plan.is_true_to_reports(@client, @now) }
  // Each pace is judged by the time in which that campaign was scheduled to run.
  claim every plan in @plans { plan.has_fair_pace(@client) }
  // A campaign has ended just when its time in a running budget is over, and then aims for no more.
  claim every plan in @plans { plan.ends_with_its_time(@client, @now) }
  // Each campaign has a limit for each of the period's days, from today on.
  claim every day: Date {
    @days_left.has(day)
      == (@client.first_day <= day <= @client.last_day
        and @client.clocks.to_local(@now).date <= day)
  }
  claim @days_left.all_distinct(day => day)
  claim every plan in @plans { plan.limits.size == @days_left.size }
  // Each day's range comes from the campaign's bounds, and from how much of that day is left.
  claim every plan in @plans { plan.has_true_days(@client, @days_left, @now) }
  // **No ceiling is passed,** whatever is locked.
  claim every plan in @plans { plan.keeps_to_ceiling() }
  // **Floors hold** if the locks leave enough for all of them.
  claim every plan in @plans {
    plan.floor_total == if plan.lock is none { plan.days.sum(day => day.least) } else { 0 }
  }
  claim if @plans.sum(plan => plan.held) + @plans.sum(plan => plan.floor_total)
      <= unspent(@client, @plans) {
        every plan in @plans { plan.lock is not none or plan.keeps_to_floor() }
      }
  // **A day off gets nothing.**
  claim every plan in @plans {
    every i, day in @days_left {
      runs_on(@client, plan.campaign, day, @now) or plan.limits.get(i) == 0
    }
  }
  // **Nothing is stranded** while an unlocked campaign has room.
  claim if @plans.any(plan => plan.lock is none and plan.has_room()) {
    @plans.sum(plan => plan.limits.sum()) == unspent(@client, @plans)
  }
  // **Locks hold** if there's enough for all of them. Otherwise they're cut in proportion, which
  // leaves nothing for the other campaigns.
  claim every plan in @plans {
    plan.held == min(plan.lock_needs(@client, @days_left, @now), plan.days.sum(day => day.most))
  }
  claim if @plans.sum(plan => plan.held) <= unspent(@client, @plans) {
    every plan in @plans { plan.lock is none or plan.limits.sum() == plan.held }
  } else {
    every plan in @plans {
      is_share(
        plan.limits.sum(),
        unspent(@client, @plans),
        plan.held.units,
        @plans.sum(each => each.held).units,
      )
    }
  }

// `locks` has the total for each campaign that's locked, by its name, and `bounded` has the bounds
// in the same way. `allowed` has the limits that have been saved for the client.
pub fn Review.of(
  client: Client,
  reports: Feed,
  locks: Map<Text, Amount>,
  bounded: Map<Text, Bounds>,
  allowed: [Allowance],
  now: Moment,
) -> Review {
  claim identical(result.client, client) and result.now == now
  claim has_each_campaign(result.plans, client, reports, locks)
  claim every plan in result.plans { plan.has_own_bounds(bounded) }
  claim every plan in result.plans { plan.holds_back(client, allowed, now) }

  // **Money that saved limits let go is never offered again.**
  claim result.plans.sum(plan => plan.limits.sum()).units <= max(
    client.budget.units - result.plans.sum(plan => plan.cents_let_go(client, allowed, now)),
    0,
  )

  days_left = days_from(client, now)
  assessed = assess(client, reports, locks, bounded, allowed, days_left, now)
  asks = assessed.map(plan => plan.ask())
  left = max(client.budget - assessed.sum(plan => plan.reported + plan.estimated), 0)
  proposed = limits.propose(left, asks, client.step)
  plans = List.filled_by(assessed.size, i => Plan {
    ..assessed[i],
    held: asks[i].held(),
    floor_total: asks[i].floor(),
    limits: proposed[i],
    forecast: assessed[i].spending.forecast(client, assessed[i].campaign, proposed[i].sum(), now),
  })

  prove every plan in plans { plan.has_true_days(client, days_left, now) }
  prove every plan in plans {
    plan.can_run(client, days_left, now) or plan.days.all(day => day.weight == 0)
  }

  prove plans.sum(plan => plan.held) == asks.sum(ask => ask.exact_held())
  prove plans.sum(plan => plan.floor_total) == asks.sum(ask => ask.exact_floor())
  prove plans.sum(plan => plan.limits.sum()) == proposed.sum(days => days.sum())
  prove unspent(client, plans) == left
  Review { client, now, days_left, plans }
}

pub fn Review.reported(self) -> Money { @plans.sum(plan => Money(plan.reported)) }

pub fn Review.estimated(self) -> Money { @plans.sum(plan => plan.estimated) }

// It's negative if the client is over its budget.
pub fn Review.left(self) -> Money { @client.budget - @reported() - @estimated() }

pub fn Review.proposed(self) -> Money { @plans.sum(plan => plan.limits.sum()) }

pub fn Review.forecast(self) -> Money { @plans.sum(plan => plan.forecast) }

// How far a campaign's reported total has fallen. It's 0 once the budget has ended.
pub fn Review.fall(self, plan: Plan) -> Money {
  period = @client.period()
  if @now < period.end { ledger.fall_to(plan.reported, plan.spending.reports, period) } else { 0 }
}

// What's left that no unlocked campaign has room for.
pub fn Review.unplaced(self) -> Money {
  claim result >= 0 and result + @plans.sum(plan => plan.limits.sum()) == unspent(@client, @plans)
  claim if @plans.any(plan => plan.lock is none and plan.has_room()) { result == 0 }

  max(@left(), 0) - @proposed()
}

// The bound that its limit is at, on the day at this position among the days left.
pub fn Plan.bound_reached(self, position: Size) -> Bound? {
  (day, limit) = (@days[position], @limits[position])
  if day.weight == 0 { return none }
  if @bounds.ceiling is not none and limit == day.most { return :ceiling }
  if @bounds.floor is not none and @lock is none and limit == day.least { return :floor }
  none
}

pub fn Plan.used(self) -> Money { @reported + @estimated }

// What it will have spent in the period if it uses all of its limits.
pub fn Plan.planned_total(self) -> Money { @used() + @limits.sum() }

// Everything about each campaign but its limits.
fn assess(
  client: Client,
  reports: Feed,
  locks: Map<Text, Amount>,
  bounded: Map<Text, Bounds>,
  allowed: [Allowance],
  days_left: [Date],
  now: Moment,
) -> List<Plan> {
  claim has_each_campaign(result, client, reports, locks)
  claim every plan in result { plan.estimated >= 0 and plan.is_true_to_reports(client, now) }
  claim every plan in result { plan.holds_back(client, allowed, now) }
  claim every plan in result {
    plan.has_fair_pace(client) and plan.ends_with_its_time(client, now)
  }

  claim every plan in result { plan.has_own_bounds(bounded) }
  claim every plan in result { plan.has_true_days(client, days_left, now) }

  // The estimates don't depend on locks or bounds, or those could free money that's already spent.
  shares = client.shares()
  by_campaign = allowed.group_by(allowance => allowance.campaign)
  plans = List.filled_by(client.campaigns.size, i => {
    history = reports.history(client.name, client.campaigns[i].name)
    campaign = without_other_dates(client, client.campaigns[i], history)
    own = by_campaign.get(campaign.name) else []
    prove own == allowed.filter(allowance => allowance.campaign == campaign.name)
    spent = Spending.of(client, campaign, history, own, shares[i], now)
    daily = bounded.get(campaign.name) else Bounds {}
    Plan {
      campaign,
      reported: spent.reported(),
      estimated: spent.unreported(client, campaign, now),
      lock: locks.get(campaign.name),
      bounds: daily,
      days: days_left.map(day => plan_day(client, campaign, spent.rhythm, daily, day, now)),
      has_ended: has_ended(client, campaign, now),
      spending: spent,
    }
  })

  prove every plan in plans { plan.holds_back(client, allowed, now) }
  prove every plan in plans { plan.has_true_days(client, days_left, now) }
  prove every plan in plans { plan.has_ended == is_over(client, plan.campaign, now) }
  aims = goals(
    client,
    plans.map(plan => plan.fixed_goal(client, now)),
    plans.map(plan => plan.goal_cap(client, now)),
  )
  List.filled_by(plans.size, i => Plan {
    ..plans[i],
    goal: aims[i],
    pace: plans[i].pace_toward(aims[i], client),
  })
}

// The flights that earlier reports cover are kept, since the rhythm is learned from those too.
fn without_other_dates(client: Client, campaign: Campaign, history: [Report]) -> Campaign {
  claim client.is_same_in_budget(result, campaign)

  start = client.start()
  earlier = history[..history.partition_point(report => report.as_of <= start)]
  client.narrow(campaign, earlier.first()?.as_of else start, earlier.last()?.as_of else start)
}

fn has_ended(client: Client, campaign: Campaign, now: Moment) -> Bool {
  claim result == is_over(client, campaign, now)

  (start, end) = (client.start(), client.end())
  start <= now < end
    and client.runs_between(campaign, start, end)
    and not client.runs_between(campaign, now, end)
}

// It's none if the goal is a share.
fn Plan.fixed_goal(self, client: Client, now: Moment) -> Money? {
  if @has_ended { return @used() }
  total: Money = try @lock
  min(@goal_cap(client, now) else total, total)
}

// The highest total that its ceiling lets it reach. It's none once the budget has ended.
fn Plan.goal_cap(self, client: Client, now: Moment) -> Money? {
  if @bounds.ceiling is none or now >= client.end() { return none }
  @used() + @days.sum(day => day.most)
}

fn Plan.pace_toward(self, goal: Goal, client: Client) -> Pace? {
  if @has_ended { return none }
  Pace.of(client, @campaign, @spending.rhythm, goal, try @spending.standing)
}

// `fixed` and `caps` have an entry for each campaign. Those with no fixed goal share what the
// others leave, as far as their caps allow.
fn goals(client: Client, fixed: [Money?], caps: [Money?]) -> List<Money> {
  rest = max(client.budget - fixed.sum(goal => goal else 0), 0)
  parts = List.filled_by(client.campaigns.size, i => {
    weight = if fixed[i] is none { client.weight_in_budget(client.campaigns[i]) } else { 0 }
    if weight > 0 { Part { weight, most: min(caps[i] else rest, rest) } } else { Part {} }
  })

  shared = divide_within(min(rest, parts.sum(part => part.most)), parts)
  List.filled_by(shared.size, i => fixed[i] else shared[i])
}

fn Plan.ask(self) -> Ask {
  Ask { used: @used(), lock: @lock, share: @campaign.share.units, days: @days }
}

// There's a plan for each of the client's campaigns, with that campaign's own reports and lock.
spec fn has_each_campaign(
  plans: [Plan],
  client: Client,
  reports: Feed,
  locks: Map<Text, Amount>,
) -> Bool {
  plans.size == client.campaigns.size and every i, campaign in client.campaigns {
    client.is_same_in_budget(plans[i].campaign, campaign)
      and reports.is_history(plans[i].spending.reports, client.name, campaign.name)
      and plans[i].lock == locks.get(campaign.name)
  }
}

spec fn Plan.has_own_bounds(self, bounded: Map<Text, Bounds>) -> Bool {
  @bounds == (bounded.get(@campaign.name) else Bounds {})
}

spec fn Plan.has_true_days(self, client: Client, days_left: [Date], now: Moment) -> Bool {
  @days.size == days_left.size and every i, day in days_left {
    is_plan_for_day(@days[i], client, @campaign, @spending.rhythm, @bounds, day, now)
  }
}

spec fn Plan.keeps_to_ceiling(self) -> Bool {
  @limits.size == @days.size and every i, day in @days { @limits[i] <= day.most }
}

spec fn Plan.keeps_to_floor(self) -> Bool {
  @limits.size == @days.size and every i, day in @days { @limits[i] >= day.least }
}

spec fn Plan.is_true_to_reports(self, client: Client, now: Moment) -> Bool {
  @spending.is_true_to_reports(client, now)
    and @reported == max(@spending.standing?.total else 0, @spending.postdated else 0)
}

spec fn Plan.holds_back(self, client: Client, allowed: [Allowance], now: Moment) -> Bool {
  (@reported + @estimated).units >= @cents_let_go(client, allowed, now)
}

// Its total at its newest report, and all that its own saved limits have allowed since.
spec fn Plan.cents_let_go(self, client: Client, allowed: [Allowance], now: Moment) -> Int {
  own = allowed.filter(allowance => allowance.campaign == @campaign.name)
  (@spending.standing?.total else 0).units
    + @spending.cents_allowed_since(client, @campaign, own, now)
}

spec fn Plan.ends_with_its_time(self, client: Client, now: Moment) -> Bool {
  @has_ended == is_over(client, @campaign, now)
    and (not @has_ended or @goal == @reported + @estimated)
}

// The budget is still running, and all of the campaign's time in it has gone.
spec fn is_over(client: Client, campaign: Campaign, now: Moment) -> Bool {
  client.start() <= now < client.end()
    and client.has_time(campaign, client.start(), client.end())
    and not client.has_time(campaign, now, client.end())
}

spec fn Plan.has_fair_pace(self, client: Client) -> Bool {
  if @has_ended { return @pace is none }
  known = @spending.standing else return @pace is none
  @pace is some(judged) and judged.is_fair(client, @campaign, @spending.rhythm, @goal, known)
}

pub spec fn Plan.can_run(self, client: Client, days_left: [Date], now: Moment) -> Bool {
  days_left.any(day => runs_on(client, @campaign, day, now))
}

pub spec fn Plan.has_room(self) -> Bool { @limits.sum() < @days.sum(day => day.most) }

// What would bring it to its locked total, if it hasn't passed that and can still run.
spec fn Plan.lock_needs(self, client: Client, days_left: [Date], now: Moment) -> Money {
  total = @lock else return 0
  if @can_run(client, days_left, now) { max(total - @reported - @estimated, 0) } else { 0 }
}

pub spec fn unspent(client: Client, plans: [Plan]) -> Money {
  max(client.budget - plans.sum(plan => plan.reported + plan.estimated), 0)
}
