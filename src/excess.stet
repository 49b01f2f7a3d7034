// How far past its budget a client would go if it spent all of its saved limits. This is the whole
// rule for that warning.
//
// It adds the limits that still count to what each campaign had spent when they began to. That
// isn't the total that a proposal holds back. It skips reports that are out of line, makes
// allowance for a step, and leaves out money that's only held for saved limits, since none of those
// is a sign that the limits are too high.
import ./clients { Campaign, Client }
import ./ledger
import ./money { Money }
import ./review { Review }
import ./saved_limits { Row }
import ./spending { Spending }
import ./status { Status }

// `rows` are the client's limits for today and later, and `first` is the earliest to count.
pub fn of(rows: [Row], first: Row, review: Review) -> Money {
  // Limits of nothing can't be lowered, even if the budget has been passed.
  if rows.all(row => row.limit == 0) { return 0 }

  today = review.client.day_of(review.now)
  var total = rows.filter(row => row.date > today).sum(row => Money(row.limit))
  for plan in review.plans {
    todays = rows.filter(row => row.date == today and row.campaign == plan.status.campaign.name)
    total += total_by_tonight(review, plan.status, first, todays.sum(row => Money(row.limit)))
  }

  max(total - review.client.budget, 0)
}

// What a campaign will have spent if it uses all of today's limit.
fn total_by_tonight(review: Review, status: Status, first: Row, todays_limit: Money) -> Money {
  (client, campaign) = (review.client, status.campaign)
  relearned = without_out_of_line(review, status)
  in_line = relearned else status.spending

  from = min(first.counts_from, review.now)
  var before = max(
    total_for_warning(in_line, client, campaign, from, first.saved_at),
    highest_raise(in_line, client, from),
  )

  // Skipping a report can give a higher estimate than a save makes. The save's own stands for that
  // day, or saving again wouldn't clear the warning.
  if in_line.reported_until(client) <= from <= first.saved_at {
    before = min(before, status.reported + status.spending.unreported(client, campaign, from))
  }

  max(before + todays_limit, in_line.reported())
}

// The campaign's spending as if this budget's reports that are out of line had never come. It's
// none if there are none.
fn without_out_of_line(review: Review, status: Status) -> Spending? {
  reports = ledger.without_out_of_line(status.spending.reports, review.client.period())
  if reports.size == status.spending.reports.size { return none }
  status.spending.with_reports(review.client, status.campaign, reports, review.now)
}

// It's the usual total, but it goes by the limits if the estimate passes them by less than a step.
// They're compared from the last save on, since that made up for the estimate before it.
fn total_for_warning(
  spent: Spending,
  client: Client,
  campaign: Campaign,
  moment: Moment,
  saved_at: Moment,
) -> Money {
  usual = spent.usual_total(client, campaign, moment)
  step = client.step else return usual
  from = max(saved_at, spent.reported_until(client))
  if moment <= from { return usual }

  allowed = spent.allowed_since_report(client, campaign, moment)
    - spent.allowed_since_report(client, campaign, from)
  by_limits = spent.total_for_proposal(client, campaign, from) + allowed
  if by_limits < usual < by_limits + step { by_limits } else { usual }
}

// The highest of the reports up to `moment` that have been raised since the newest one came, or 0.
// Those count as reported, but the usual total heeds them only from the newest report on.
fn highest_raise(spent: Spending, client: Client, moment: Moment) -> Money {
  newest = spent.reports.last_where(report => report.as_of == spent.standing?.as_of) else return 0
  so_far = client.period().up_to(min(moment, newest.as_of))
  raised =
    spent.reports.filter(report => so_far.has(report.as_of) and report.is_raised_since(newest))
  raised.max_by(report => report.total)?.total else 0
}
