// What a campaign has spent so far: what's reported, and an estimate of the rest.
import ./allowances { Allowance, Coverage, cents_allowed }
import ./clients { Campaign, Client }
import ./ledger { Report, Standing }
import ./money { Amount, Money }
import ./rhythm { Observation, Rhythm }
import ./week { hours_in_week, seconds_in_hour }

// The rhythm is learned from eight weeks of reports, and the level of spending from the last week
// of this budget's.
const rhythm_memory = 24h * 56
const level_memory = 24h * 7

pub data Spending {
  // Every report, from the oldest to the newest, whichever period it's from.
  reports: List<Report>,
  // It's none until the first report in the client's period.
  standing: Standing?,
  // The highest total that's reported for the period, but for a time that hasn't come yet.
  postdated: Amount?,
  rhythm: Rhythm,
  // How much the campaign has lately spent for each unit of its rhythm's weight.
  cents_per_weight: F64,
  // The time since the standing that saved limits have covered.
  coverage: Coverage,
}

// What was spent up to a report, since the one before.
data Interval { start: Moment, end: Moment, observation: Observation }

// `planned` is the campaign's share of the budget, which stands in until there are reports.
pub fn Spending.of(
  client: Client,
  campaign: Campaign,
  take reports: List<Report>,
  allowed: [Allowance],
  planned: Money,
  now: Moment,
) -> Spending {
  claim result.reports == old reports and result.rhythm.schedule == campaign.schedule
  claim result.is_true_to_reports(client, now)
  claim result.coverage.ends_by(min(now, client.end()))
  claim result.coverage.cents() == result.cents_allowed_since(client, campaign, allowed, now)

  period = client.period()
  (start, end) = (period.start, period.end)
  known_until = min(now, end)
  seen = intervals(client, campaign, reports, known_until)
  current = seen[seen.partition_point(interval => interval.end <= start)..]
  learned = learn_rhythm(campaign, seen, start)

  whole = learned.weigh(client.spans(campaign, start, end))
  planned_rate = if whole == 0 { 0.0 } else { F64(planned.units) / F64(whole) }
  future = reports.filter(report => report.as_of > now and period.has(report.as_of))
  standing = ledger.standing(reports, period.up_to(now))
  since = standing?.as_of else start
  Spending {
    standing,
    coverage: Coverage.of(client, campaign, learned, allowed, since, known_until),
    postdated: future.max_by(report => report.total)?.total,
    cents_per_weight: recent_rate(client, campaign, learned, current, planned_rate),
    rhythm: learned,
    reports,
  }
}

// The period's reports up to `now` give the standing, and the later ones give the postdated total.
pub spec fn Spending.is_true_to_reports(self, client: Client, now: Moment) -> Bool {
  future =
    @reports.filter(report => report.as_of > now and client.start() < report.as_of <= client.end())
  ledger.is_standing(@standing, @reports, client.start(), min(now, client.end()))
    and match @postdated {
      some(highest) => future.any(report => report.total == highest)
        and future.all(report => report.total <= highest)
      none => future.is_empty()
    }
}

// What the limits let the campaign spend in the period, from its newest report up to `now`.
pub spec fn Spending.cents_allowed_since(
  self,
  client: Client,
  campaign: Campaign,
  allowed: [Allowance],
  now: Moment,
) -> Int {
  since = @standing?.as_of else client.start()
  cents_allowed(client, campaign, @rhythm, allowed, since, min(now, client.end()))
}

// A postdated report counts, since that money may really be gone.
pub fn Spending.reported(self) -> Amount { max(@standing?.total else 0, @postdated else 0) }

pub fn Spending.reported_until(self, client: Client) -> Moment {
  @standing?.as_of else client.start()
}

// What may have been spent by `now`, beyond what's reported.
pub fn Spending.unreported(self, client: Client, campaign: Campaign, now: Moment) -> Money {
  claim result >= 0
  claim if @is_true_to_reports(client, now) and @coverage.ends_by(min(now, client.end())) {
    (@reported() + result).units >= (@standing?.total else 0).units + @coverage.cents()
  }

  max(@held_total_at(client, campaign, now) - @reported(), 0)
}

// The total to hold back from the budget, at a moment up to now. It's like `total_at`, but the time
// that saved limits covered counts for at least what they allowed, taken as a whole.
pub fn Spending.held_total_at(self, client: Client, campaign: Campaign, moment: Moment) -> Money {
  at = min(moment, client.end())
  usual = @total_at(client, campaign, at)
  if @standing is some(known) and at < known.as_of { return usual }

  max(usual, @total_by_limits(client, campaign, at))
}

// The total if the campaign has spent just what its limits allowed since its newest report, and as
// usual where it had none.
fn Spending.total_by_limits(self, client: Client, campaign: Campaign, at: Moment) -> Money {
  uncovered =
    @coverage.gaps(at).sum(((from, to)) => @rhythm.weigh(client.spans(campaign, from, to)))
  allowed = @coverage.allowed_by(client, campaign, @rhythm, at)
  (@standing?.total else 0) + allowed + @usual_cost(uncovered)
}

// The period's total if the campaign goes on as it has lately, and from now on is held to
// `proposed`. It leaves out what's only held back for saved limits.
pub fn Spending.forecast(
  self,
  client: Client,
  campaign: Campaign,
  proposed: Money,
  now: Moment,
) -> Money {
  so_far = max(@total_at(client, campaign, now), @reported())
  time_left = client.spans(campaign, max(now, client.start()), client.end())
  so_far + min(proposed, @usual_cost(@rhythm.weigh(time_left)))
}

fn Spending.usual_cost(self, weight: Int) -> Amount {
  money.round_up_cents(@cents_per_weight * F64(weight))
}

// The best guess at the period's total at any moment. It follows the rhythm between two reports,
// and after the last one.
pub fn Spending.total_at(self, client: Client, campaign: Campaign, moment: Moment) -> Money {
  start = client.start()
  at = min(moment, client.end())
  if at <= start { return 0 }

  newest = @standing else Standing { as_of: start, total: 0 }
  if at >= newest.as_of {
    weight = @rhythm.weigh(client.spans(campaign, newest.as_of, at))
    return newest.total + @usual_cost(weight)
  }

  next = @reports.partition_point(report => report.as_of <= at)
  after = @reports[next]
  before = if next > 0 and @reports[next - 1].as_of > start {
    Standing { as_of: @reports[next - 1].as_of, total: @reports[next - 1].total }
  } else {
    Standing { as_of: start, total: 0 }
  }

  whole = @rhythm.weigh(client.spans(campaign, before.as_of, after.as_of))
  if whole == 0 { return before.total }

  part = @rhythm.weigh(client.spans(campaign, before.as_of, at))
  step = (after.total - before.total).mul_div(part, whole, :down) else panic("it's only a part")
  before.total + step
}

// What's counted as spent by a moment. Unlike `total_at`, it heeds an older report that has been
// raised since the newest came, as the standing does. It leaves out what's only held back for saved
// limits, since that's no sign that they'd pass the budget.
pub fn Spending.counted_by(
  self,
  client: Client,
  campaign: Campaign,
  moment: Moment,
  saved_at: Moment,
) -> Money {
  guess = @total_allowing_for_step(client, campaign, moment, saved_at)
  newest = @reports.last_where(report => report.as_of == @standing?.as_of) else return guess
  so_far = client.period().up_to(min(moment, newest.as_of))
  raised = @reports.filter(report => so_far.has(report.as_of) and report.is_raised_since(newest))
  max(guess, raised.max_by(report => report.total)?.total else 0)
}

// Like `total_at`, but it goes by the limits if the estimate passes them by less than a step.
// They're compared from the last save on, since that made up for the estimate before it.
fn Spending.total_allowing_for_step(
  self,
  client: Client,
  campaign: Campaign,
  moment: Moment,
  saved_at: Moment,
) -> Money {
  usual = @total_at(client, campaign, moment)
  step = client.step else return usual
  from = max(saved_at, @reported_until(client))
  if moment <= from { return usual }

  allowed = @total_by_limits(client, campaign, moment) - @total_by_limits(client, campaign, from)
  by_limits = @held_total_at(client, campaign, from) + allowed
  if by_limits < usual < by_limits + step { by_limits } else { usual }
}

// The intervals up to `until` in which the campaign ran at all, other than those on each side of a
// report that's out of line.
fn intervals(
  client: Client,
  campaign: Campaign,
  reports: [Report],
  until: Moment,
) -> List<Interval> {
  period = client.period()
  start = period.start
  var found = List<Interval>(), previous: Standing? = none, was_in_line = true
  for position, report in reports {
    if report.as_of > until { break }

    // Totals begin again from zero with the period.
    if report.as_of > start and (previous?.as_of else start) <= start {
      previous = Standing { as_of: start, total: 0 }
    }

    is_in_line = not ledger.is_out_of_line(reports, position, period)

    // A total that falls is a credit, or the start of an earlier period, and hides what was spent.
    if was_in_line and is_in_line and previous is some(earlier) and earlier.total <= report.total {
      spans = client.spans(campaign, earlier.as_of, report.as_of)
      if not spans.is_empty() {
        observation = Observation { cents: (report.total - earlier.total).units, spans }
        found.push(Interval { start: earlier.as_of, end: report.as_of, observation })
      }
    }

    previous = Standing { as_of: report.as_of, total: report.total }
    was_in_line = is_in_line
  }

  found
}

// The memory counts back from the last interval and not from now, so that nothing is forgotten
// while a campaign is off or its reports are late.
fn learn_rhythm(campaign: Campaign, seen: [Interval], start: Moment) -> Rhythm {
  until = seen.last()?.end else start
  recent = seen[seen.partition_point(interval => interval.end <= until - rhythm_memory)..]
  observations = recent.map(interval => interval.observation)
  earlier = recent.count(interval => interval.end <= start)
  rhythm.learn(campaign.schedule, observations[earlier..], observations[..earlier])
}

// `current` has this budget's intervals. The rate is that of their last week, which leaves out any
// break, and goes further back if that's needed to have a day of them.
fn recent_rate(
  client: Client,
  campaign: Campaign,
  learned: Rhythm,
  current: [Interval],
  planned_rate: F64,
) -> F64 {
  last = current.last() else return planned_rate
  week_from = current.partition_point(interval => {
    campaign.time_in_flights(interval.end, last.end) >= level_memory
  })

  day_from = find_last_day(client, campaign, current)
  var cents = 0.0, weight = 0.0
  for interval in current[min(week_from, day_from else 0)..] {
    cents += F64(interval.observation.cents)
    weight += F64(learned.weigh(interval.observation.spans))
  }

  if day_from is not none { return cents / weight }

  // Until then, the plan fills in the rest of an average day. Otherwise a first report of 0.00 at
  // five past midnight would say that nothing is ever spent.
  average_day = F64(learned.weights.sum() * seconds_in_hour * 24 / hours_in_week)
  missing = max(average_day - weight, 0.0)
  (cents + planned_rate * missing) / (weight + missing)
}

// The last position from which the intervals add up to a day. Each date counts for the part of its
// own scheduled time that they cover, so neither the rhythm nor another date's hours can change it.
fn find_last_day(client: Client, campaign: Campaign, seen: [Interval]) -> Size? {
  var days = 0.0
  for position, interval in reverse seen {
    for day in client.day_of(interval.start).through(client.day_of(interval.end)) {
      (start, end) = (client.clocks.start_of_day(day), client.end_of(day))
      covered = client.seconds_on(campaign, max(start, interval.start), min(end, interval.end))
      if covered > 0 {
        days += F64(covered) / F64(client.seconds_on(campaign, start, end))
      }

      // As floats, a day's parts can add up to just under 1.
      if days > 1.0 - 1e-9 { return position }
    }
  }

  none
}
