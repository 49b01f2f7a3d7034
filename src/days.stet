// The days that are left of a budget, and what each one can hold for a campaign.
import time { Date }
import ./bounds { Bounds, cents_of }
import ./clients { Campaign, Client }
import ./money { Part }
import ./pace { spans_weigh_the_same, weight_between }
import ./rhythm { Rhythm }

pub fn days_from(client: Client, now: Moment) -> List<Date> {
  max(client.first_day, client.day_of(now)).through(client.last_day)
}

// The weight of what's left of a day, and the range for its limit.
pub fn part_for_day(
  client: Client,
  campaign: Campaign,
  rhythm: Rhythm,
  daily: Bounds,
  day: Date,
  now: Moment,
) -> Part {
  proved require rhythm.schedule == campaign.schedule

  claim is_part_for_day(result, client, campaign, rhythm, daily, day, now)

  (start, end) = (client.clocks.start_of_day(day), client.end_of(day))
  whole = weigh(client, campaign, rhythm, start, end)
  left = if start < now { weigh(client, campaign, rhythm, now, end) } else { whole }
  daily.for_day(left, whole)
}

fn weigh(client: Client, campaign: Campaign, rhythm: Rhythm, start: Moment, end: Moment) -> Int {
  proved require rhythm.schedule == campaign.schedule

  claim result == weight_between(client, campaign, rhythm, start, end)
  claim (result > 0) == client.has_time(campaign, start, end)

  spans = client.spans(campaign, start, end)
  proof spans_weigh_the_same(client, campaign, rhythm, spans, start, end)
  rhythm.weigh(spans)
}

pub spec fn is_part_for_day(
  found: Part,
  client: Client,
  campaign: Campaign,
  rhythm: Rhythm,
  daily: Bounds,
  day: Date,
  now: Moment,
) -> Bool {
  (start, end) = (client.clocks.start_of_day(day), client.end_of(day))
  whole = weight_between(client, campaign, rhythm, start, end)
  left = weight_between(client, campaign, rhythm, max(start, now), end)
  (found.weight > 0) == runs_on(client, campaign, day, now)
    and found.least.units == cents_of(daily.floor else 0, left, whole)
    and match daily.ceiling {
      some(ceiling) => found.most.units == cents_of(ceiling, left, whole) and found.most <= ceiling
      none => found.weight == 0 or found.most == money.largest_amount
    }
}

// Whether the campaign is scheduled for any of that day that's still to come.
pub spec fn runs_on(client: Client, campaign: Campaign, day: Date, now: Moment) -> Bool {
  client.has_time(campaign, max(client.clocks.start_of_day(day), now), client.end_of(day))
}
