// What follows from a Review's claims, for those who rely on it.
part of review

// **Nothing is unplaced** while an unlocked campaign with no ceiling can run.
pub proof fn no_ceiling_leaves_nothing_unplaced(review: Review, position: Int) {
  require 0 <= position < review.plans.size

  spec plan = review.plans[position]

  claim if is_unlimited(plan, review) {
    review.plans.sum(each => each.limits.sum()) == unspent(review.client, review.plans)
  }

  if is_unlimited(plan, review) {
    // With no ceiling, any one day that it runs has room for the whole budget.
    prove plan.status.days.any(day => day.most == money.largest_amount)
    prove plan.status.days.sum(day => day.most) >= money.largest_amount
    prove every each in review.plans { each.limits.sum() >= 0 }
  }
}

pub spec fn is_unlimited(plan: Plan, review: Review) -> Bool {
  plan.status.lock is none
    and plan.status.bounds.ceiling is none
    and plan.status.can_run(review.client, review.days_left, review.now)
}

// **While a budget runs, only a campaign that can still run is called behind.**
pub proof fn whoever_is_behind_can_still_run(review: Review, plan: Plan) {
  require review.plans.any(each => identical(each, plan)), review.now < review.client.end()
  require plan.pace?.verdict == :behind

  claim review.client.has_time(plan.status.campaign, review.now, review.client.end())

  spec client = review.client
  prove weight_between(
    client,
    plan.status.campaign,
    plan.status.spending.rhythm,
    client.start(),
    client.end(),
  ) != 0
}

// **Money that's reported is never offered again,** whatever the rules for revisions and estimates
// are. `gone` has what the feed last says that each campaign has spent, or 0.
pub proof fn reported_money_is_never_offered(
  review: Review,
  reports: Feed,
  locks: Map<Text, Amount>,
  gone: [Money],
) {
  require has_each_campaign(review.plans, review.client, reports, locks)  // as `Review.of` claims
  require gone.size == review.client.campaigns.size
  require every i, campaign in review.client.campaigns {
    gone[i] == 0 or is_newest_figure(gone[i], reports, review.client, campaign)
  }

  claim review.plans.sum(plan => plan.limits.sum()) <= max(review.client.budget - gone.sum(), 0)

  prove every i, plan in review.plans { gone[i] <= plan.status.reported }
  prove gone.sum() <= review.plans.sum(plan => plan.status.reported + plan.status.estimated)
}

// The report may be for any time in the period, even one that hasn't come yet.
spec fn is_newest_figure(total: Money, reports: Feed, client: Client, campaign: Campaign) -> Bool {
  any as_of: Moment {
    client.start() < as_of <= client.end()
      and reports.report_for(client.name, campaign.name, as_of) is some(report)
      and report.total == total
      and every later: Moment {
        if as_of < later <= client.end() {
          reports.report_for(client.name, campaign.name, later) is none
        }
      }
  }
}
