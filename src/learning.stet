// What a campaign's reports teach: its rhythm, and the level at which it has lately spent.
import ./clients { Campaign, Client }
import ./ledger { Report, Standing }
import ./money { Money }
import ./rhythm { Observation, Rhythm }
import ./week { hours_in_week, seconds_in_hour }

// The rhythm is learned from eight weeks of reports, and the level of spending from the last week
// of this budget's.
const rhythm_memory = 24h * 56
const level_memory = 24h * 7

// The level is in cents for each unit of the rhythm's weight.
pub data Learned { rhythm: Rhythm, level: F64 }

// What was spent up to a report, since the one before.
data Interval { start: Moment, end: Moment, observation: Observation }

// It goes by the reports up to `until`. `share` is the campaign's part of the budget, which stands
// in for the level until there's a day of reports.
pub fn learn(
  client: Client,
  campaign: Campaign,
  reports: [Report],
  share: Money,
  until: Moment,
) -> Learned {
  claim result.rhythm.schedule == campaign.schedule

  (start, end) = (client.start(), client.end())
  seen = intervals(client, campaign, reports, until)
  current = seen[seen.partition_point(interval => interval.end <= start)..]
  learned = learn_rhythm(campaign, seen, start)

  whole = learned.weigh(client.spans(campaign, start, end))
  share_level = if whole == 0 { 0.0 } else { F64(share.units) / F64(whole) }
  Learned { level: learn_level(client, campaign, learned, current, share_level), rhythm: learned }
}

// The intervals up to `until` in which the campaign ran at all, other than those on each side of a
// report that's out of line.
fn intervals(
  client: Client,
  campaign: Campaign,
  reports: [Report],
  until: Moment,
) -> List<Interval> {
  period = client.period()
  start = period.start
  var found = List<Interval>(), previous: Standing? = none, was_in_line = true
  for position, report in reports {
    if report.as_of > until { break }

    // Totals begin again from zero with the period.
    if report.as_of > start and (previous?.as_of else start) <= start {
      previous = Standing { as_of: start, total: 0 }
    }

    is_in_line = not ledger.is_out_of_line(reports, position, period)

    // A total that falls is a credit, or the start of an earlier period, and hides what was spent.
    if was_in_line and is_in_line and previous is some(earlier) and earlier.total <= report.total {
      spans = client.spans(campaign, earlier.as_of, report.as_of)
      if not spans.is_empty() {
        observation = Observation { cents: (report.total - earlier.total).units, spans }
        found.push(Interval { start: earlier.as_of, end: report.as_of, observation })
      }
    }

    previous = Standing { as_of: report.as_of, total: report.total }
    was_in_line = is_in_line
  }

  found
}

// The memory counts back from the last interval and not from now, so that nothing is forgotten
// while a campaign is off or its reports are late.
fn learn_rhythm(campaign: Campaign, seen: [Interval], start: Moment) -> Rhythm {
  until = seen.last()?.end else start
  recent = seen[seen.partition_point(interval => interval.end <= until - rhythm_memory)..]
  observations = recent.map(interval => interval.observation)
  earlier = recent.count(interval => interval.end <= start)
  rhythm.learn(campaign.schedule, observations[earlier..], observations[..earlier])
}

// `current` has this budget's intervals. The level is that of their last week, which leaves out any
// break, and goes further back if that's needed to have a day of them.
fn learn_level(
  client: Client,
  campaign: Campaign,
  learned: Rhythm,
  current: [Interval],
  share_level: F64,
) -> F64 {
  last = current.last() else return share_level
  week_from = current.partition_point(interval => {
    campaign.time_in_flights(interval.end, last.end) >= level_memory
  })

  day_from = find_last_day(client, campaign, current)
  var cents = 0.0, weight = 0.0
  for interval in current[min(week_from, day_from else 0)..] {
    cents += F64(interval.observation.cents)
    weight += F64(learned.weigh(interval.observation.spans))
  }

  if day_from is not none { return cents / weight }

  // Until then, the share fills in the rest of an average day. Otherwise a first report of 0.00 at
  // five past midnight would say that nothing is ever spent.
  average_day = F64(learned.weights.sum() * seconds_in_hour * 24 / hours_in_week)
  missing = max(average_day - weight, 0.0)
  (cents + share_level * missing) / (weight + missing)
}

// The last position from which the intervals add up to a day. Each date counts for the part of its
// own scheduled time that they cover, so neither the rhythm nor another date's hours can change it.
fn find_last_day(client: Client, campaign: Campaign, seen: [Interval]) -> Size? {
  var days = 0.0
  for position, interval in reverse seen {
    for day in client.day_of(interval.start).through(client.day_of(interval.end)) {
      (start, end) = (client.clocks.start_of_day(day), client.end_of(day))
      covered = client.seconds_on(campaign, max(start, interval.start), min(end, interval.end))
      if covered > 0 {
        days += F64(covered) / F64(client.seconds_on(campaign, start, end))
      }

      // As floats, a day's parts can add up to just under 1.
      if days > 1.0 - 1e-9 { return position }
    }
  }

  none
}
