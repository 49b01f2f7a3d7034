// Where one client stands at one moment, and the limits that are proposed for it.
import time { Date }
import ./allowances { Allowance }
import ./bounds { Bounds }
import ./clients { Campaign, Client }
import ./days { days_from, runs_on }
import ./feed { Feed }
import ./goals
import ./limits
import ./money { Amount, Money, is_share }
import ./pace { weight_between }
import ./plan { Plan }
import ./status { assess }

part proofs/review

pub type Review {
  pub readonly client: Client,
  pub readonly now: Moment,
  pub readonly days_left: List<Date>,
  pub readonly plans: List<Plan>,
}
  // **Never over.** Whatever is shown or saved comes from a Review, whose limits fit in the budget
  // along with all that's been spent. If that's already over the budget, they're all zero.
  claim @plans.sum(plan => plan.limits.sum())
    <= max(@client.budget - @plans.sum(plan => plan.status.reported + plan.status.estimated), 0)
  claim every plan in @plans {
    plan.status.estimated >= 0 and plan.limits.all(limit => limit >= 0)
  }
  claim @plans.all_distinct(plan => plan.status.campaign.name)
  // What's reported is what the campaign's reports say.
  claim every plan in @plans { plan.status.is_true_to_reports(@client, @now) }
  // Each pace is judged by the time in which that campaign was scheduled to run.
  claim every plan in @plans { plan.has_fair_pace(@client) }
  // A campaign has ended just when its time in a running budget is over, and then aims for no more.
  claim every plan in @plans { plan.ends_with_its_time(@client, @now) }
  // Each campaign has a limit for each of the period's days, from today on.
  claim every day: Date {
    @days_left.has(day)
      == (@client.first_day <= day <= @client.last_day
        and @client.clocks.to_local(@now).date <= day)
  }
  claim @days_left.all_distinct(day => day)
  claim every plan in @plans { plan.limits.size == @days_left.size }
  // Each day's range comes from the campaign's bounds, and from how much of that day is left.
  claim every plan in @plans { plan.status.has_true_days(@client, @days_left, @now) }
  // **No ceiling is passed,** whatever is locked.
  claim every plan in @plans { plan.keeps_to_ceiling() }
  // **Floors hold** if the locks leave enough for all of them.
  claim every plan in @plans {
    plan.floor_total
      == if plan.status.lock is none { plan.status.days.sum(day => day.least) } else { 0 }
  }
  claim if @plans.sum(plan => plan.held) + @plans.sum(plan => plan.floor_total)
      <= unspent(@client, @plans) {
        every plan in @plans { plan.status.lock is not none or plan.keeps_to_floor() }
      }
  // **A day off gets nothing.**
  claim every plan in @plans {
    every i, day in @days_left {
      runs_on(@client, plan.status.campaign, day, @now) or plan.limits.get(i) == 0
    }
  }
  // **Nothing is stranded** while an unlocked campaign has room.
  claim if @plans.any(plan => plan.status.lock is none and plan.has_room()) {
    @plans.sum(plan => plan.limits.sum()) == unspent(@client, @plans)
  }
  // **Locks hold** if there's enough for all of them. Otherwise they're cut in proportion, which
  // leaves nothing for the other campaigns.
  claim every plan in @plans {
    plan.held == min(
      plan.status.lock_needs(@client, @days_left, @now),
      plan.status.days.sum(day => day.most),
    )
  }
  claim if @plans.sum(plan => plan.held) <= unspent(@client, @plans) {
    every plan in @plans { plan.status.lock is none or plan.limits.sum() == plan.held }
  } else {
    every plan in @plans {
      is_share(
        plan.limits.sum(),
        unspent(@client, @plans),
        plan.held.units,
        @plans.sum(each => each.held).units,
      )
    }
  }

// `locks` has the total for each campaign that's locked, by its name, and `bounded` has the bounds
// in the same way. `allowed` has the limits that have been saved for the client.
pub fn Review.of(
  client: Client,
  reports: Feed,
  locks: Map<Text, Amount>,
  bounded: Map<Text, Bounds>,
  allowed: [Allowance],
  now: Moment,
) -> Review {
  claim identical(result.client, client) and result.now == now
  claim has_each_campaign(result.plans, client, reports, locks)
  claim every plan in result.plans { plan.status.has_own_bounds(bounded) }
  claim every plan in result.plans { plan.status.holds_back(client, allowed, now) }

  // **Money that saved limits let go is never offered again.**
  claim result.plans.sum(plan => plan.limits.sum()).units <= max(
    client.budget.units - result.plans.sum(plan => plan.status.cents_let_go(client, allowed, now)),
    0,
  )

  days_left = days_from(client, now)
  statuses = assess(client, reports, locks, bounded, allowed, days_left, now)
  aims = goals.of(client, statuses, now)
  asks = statuses.map(status => status.ask())
  left = max(client.budget - statuses.sum(status => status.reported + status.estimated), 0)
  proposed = limits.propose(left, asks, client.step)
  plans = List.filled_by(statuses.size, i => Plan {
    status: statuses[i],
    goal: aims[i],
    pace: statuses[i].pace_toward(aims[i], client),
    held: asks[i].held(),
    floor_total: asks[i].floor(),
    limits: proposed[i],
    forecast: statuses[i].spending.forecast(client, statuses[i].campaign, proposed[i].sum(), now),
  })

  // Without this step, it takes a long search to show what's left.
  prove plans.sum(plan => plan.status.reported + plan.status.estimated)
    == statuses.sum(status => status.reported + status.estimated)

  prove every plan in plans { plan.status.has_true_days(client, days_left, now) }
  prove every plan in plans {
    plan.status.can_run(client, days_left, now) or plan.status.days.all(day => day.weight == 0)
  }

  prove plans.sum(plan => plan.held) == asks.sum(ask => ask.exact_held())
  prove plans.sum(plan => plan.floor_total) == asks.sum(ask => ask.exact_floor())
  prove plans.sum(plan => plan.limits.sum()) == proposed.sum(days => days.sum())
  prove unspent(client, plans) == left
  Review { client, now, days_left, plans }
}

pub fn Review.reported(self) -> Money { @plans.sum(plan => Money(plan.status.reported)) }

pub fn Review.estimated(self) -> Money { @plans.sum(plan => plan.status.estimated) }

// It's negative if the client is over its budget.
pub fn Review.left(self) -> Money { @client.budget - @reported() - @estimated() }

pub fn Review.proposed(self) -> Money { @plans.sum(plan => plan.limits.sum()) }

pub fn Review.forecast(self) -> Money { @plans.sum(plan => plan.forecast) }

// What's left that no unlocked campaign has room for.
pub fn Review.unplaced(self) -> Money {
  claim result >= 0 and result + @plans.sum(plan => plan.limits.sum()) == unspent(@client, @plans)
  claim if @plans.any(plan => plan.status.lock is none and plan.has_room()) { result == 0 }

  max(@left(), 0) - @proposed()
}

// There's a plan for each of the client's campaigns, with that campaign's own reports and lock.
spec fn has_each_campaign(
  plans: [Plan],
  client: Client,
  reports: Feed,
  locks: Map<Text, Amount>,
) -> Bool {
  plans.size == client.campaigns.size and every i, campaign in client.campaigns {
    plans[i].status.is_of(client, campaign, reports, locks)
  }
}

pub spec fn unspent(client: Client, plans: [Plan]) -> Money {
  max(client.budget - plans.sum(plan => plan.status.reported + plan.status.estimated), 0)
}
