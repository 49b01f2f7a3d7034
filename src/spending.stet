// What a campaign has spent so far: what's reported, and an estimate of the rest.
import ./allowances { Allowance, Coverage, cents_allowed }
import ./clients { Campaign, Client }
import ./ledger { Report, Standing }
import ./learning
import ./money { Amount, Money }
import ./rhythm { Rhythm }

pub data Spending {
  // Every report, from the oldest to the newest, whichever period it's from.
  reports: List<Report>,
  // It's none until the first report in the client's period.
  standing: Standing?,
  // The highest total that's reported for the period, but for a time that hasn't come yet.
  postdated: Amount?,
  rhythm: Rhythm,
  // How much the campaign has lately spent for each unit of its rhythm's weight.
  level: F64,
  // The time since the standing that saved limits have covered.
  coverage: Coverage,
  // Its part of the budget, which stands in for the level until there's a day of reports.
  share: Money,
}

pub fn Spending.of(
  client: Client,
  campaign: Campaign,
  take reports: List<Report>,
  allowed: [Allowance],
  share: Money,
  now: Moment,
) -> Spending {
  claim result.reports == old reports and result.rhythm.schedule == campaign.schedule
  claim result.is_true_to_reports(client, now)
  claim result.coverage.ends_by(min(now, client.end()))
  claim result.coverage.cents() == result.cents_allowed_since(client, campaign, allowed, now)

  period = client.period()
  so_far = period.up_to(now)
  learned = learning.learn(client, campaign, reports, share, so_far.end)
  future = reports.filter(report => report.as_of > now and period.has(report.as_of))
  standing = ledger.standing(reports, so_far)
  since = standing?.as_of else period.start
  Spending {
    standing,
    coverage: Coverage.of(client, campaign, learned.rhythm, allowed, since, so_far.end),
    postdated: future.max_by(report => report.total)?.total,
    rhythm: learned.rhythm,
    level: learned.level,
    share,
    reports,
  }
}

// What it would be if these were the campaign's reports. `now` is the moment that it was made for.
pub fn Spending.with_reports(
  self,
  client: Client,
  campaign: Campaign,
  take reports: List<Report>,
  now: Moment,
) -> Spending {
  Spending.of(client, campaign, reports, @coverage.allowances(), @share, now)
}

// The period's reports up to `now` give the standing, and the later ones give the postdated total.
pub spec fn Spending.is_true_to_reports(self, client: Client, now: Moment) -> Bool {
  future =
    @reports.filter(report => report.as_of > now and client.start() < report.as_of <= client.end())
  ledger.is_standing(@standing, @reports, client.start(), min(now, client.end()))
    and match @postdated {
      some(highest) => future.any(report => report.total == highest)
        and future.all(report => report.total <= highest)
      none => future.is_empty()
    }
}

// What the limits let the campaign spend in the period, from its newest report up to `now`.
pub spec fn Spending.cents_allowed_since(
  self,
  client: Client,
  campaign: Campaign,
  allowed: [Allowance],
  now: Moment,
) -> Int {
  since = @standing?.as_of else client.start()
  cents_allowed(client, campaign, @rhythm, allowed, since, min(now, client.end()))
}

// A postdated report counts, since that money may really be gone.
pub fn Spending.reported(self) -> Amount { max(@standing?.total else 0, @postdated else 0) }

pub fn Spending.reported_until(self, client: Client) -> Moment {
  @standing?.as_of else client.start()
}

// What may have been spent by `now`, beyond what's reported.
pub fn Spending.unreported(self, client: Client, campaign: Campaign, now: Moment) -> Money {
  claim result >= 0
  claim if @is_true_to_reports(client, now) and @coverage.ends_by(min(now, client.end())) {
    (@reported() + result).units >= (@standing?.total else 0).units + @coverage.cents()
  }

  max(@total_for_proposal(client, campaign, now) - @reported(), 0)
}

// The total that a proposal holds back from the budget, at a moment up to now. It's the usual one,
// except that the time that saved limits covered counts for at least what they allowed, taken as a
// whole. The chart draws this, so that its estimate ends where its proposal begins.
pub fn Spending.total_for_proposal(
  self,
  client: Client,
  campaign: Campaign,
  moment: Moment,
) -> Money {
  at = min(moment, client.end())
  usual = @usual_total(client, campaign, at)
  if @standing is some(known) and at < known.as_of { return usual }

  max(usual, (@standing?.total else 0) + @allowed_since_report(client, campaign, at))
}

// What the campaign has spent since its newest report, if it has spent just what its saved limits
// allowed, and as usual where it had none.
pub fn Spending.allowed_since_report(
  self,
  client: Client,
  campaign: Campaign,
  at: Moment,
) -> Money {
  uncovered =
    @coverage.gaps(at).sum(((from, to)) => @rhythm.weigh(client.spans(campaign, from, to)))
  @coverage.allowed_by(client, campaign, @rhythm, at) + @usual_cost(uncovered)
}

// The period's total if the campaign goes on as it has lately, and from now on is held to
// `proposed`. It leaves out what's only held back for saved limits.
pub fn Spending.forecast(
  self,
  client: Client,
  campaign: Campaign,
  proposed: Money,
  now: Moment,
) -> Money {
  so_far = max(@usual_total(client, campaign, now), @reported())
  time_left = client.spans(campaign, max(now, client.start()), client.end())
  so_far + min(proposed, @usual_cost(@rhythm.weigh(time_left)))
}

fn Spending.usual_cost(self, weight: Int) -> Amount { money.round_up_cents(@level * F64(weight)) }

// The best guess at the period's total at any moment, whatever limits are saved. It follows the
// rhythm between two reports, and after the last one. The forecast goes by this, and the proposal
// and the warning in excess.stet each begin from it.
pub fn Spending.usual_total(self, client: Client, campaign: Campaign, moment: Moment) -> Money {
  start = client.start()
  at = min(moment, client.end())
  if at <= start { return 0 }

  newest = @standing else Standing { as_of: start, total: 0 }
  if at >= newest.as_of {
    weight = @rhythm.weigh(client.spans(campaign, newest.as_of, at))
    return newest.total + @usual_cost(weight)
  }

  next = @reports.partition_point(report => report.as_of <= at)
  after = @reports[next]
  before = if next > 0 and @reports[next - 1].as_of > start {
    Standing { as_of: @reports[next - 1].as_of, total: @reports[next - 1].total }
  } else {
    Standing { as_of: start, total: 0 }
  }

  whole = @rhythm.weigh(client.spans(campaign, before.as_of, after.as_of))
  if whole == 0 { return before.total }

  part = @rhythm.weigh(client.spans(campaign, before.as_of, at))
  step = (after.total - before.total).mul_div(part, whole, :down) else panic("it's only a part")
  before.total + step
}
