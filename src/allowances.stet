// What saved limits have let a campaign spend, in time that no report covers yet.
import time { Date }
import ./clients { Campaign, Client }
import ./money { Amount, Money }
import ./rhythm { Rhythm }

// A saved limit. It's for the scheduled time from `counts_from` to the end of `date`, and if a
// later save replaced it, only its part for the time before that could be spent.
pub data Allowance {
  campaign: Text,
  date: Date,
  limit: Amount,
  counts_from: Moment,
  replaced_at: Moment?,
}

// The part of the limit that's for the time from `from` to `to`, going by the rhythm.
fn Allowance.part(
  self,
  client: Client,
  campaign: Campaign,
  rhythm: Rhythm,
  from: Moment,
  to: Moment,
) -> Money {
  if to <= from { return 0 }

  weight = rhythm.weigh(client.spans(campaign, from, to))
  if weight == 0 { return 0 }

  whole = rhythm.weigh(client.spans(campaign, @counts_from, client.end_of(@date)))
  Money(@limit).mul_div(weight, whole, :up) else panic("it's only a part")
}

// The time that one limit covered, and what it allowed in all of it.
data Stretch { allowance: Allowance, from: Moment, to: Moment, allowed: Money }

// The parts of the time from `since` on that a campaign's limits covered, in order.
pub type Coverage { since: Moment, stretches: List<Stretch> }

pub fn Coverage.of(
  client: Client,
  campaign: Campaign,
  rhythm: Rhythm,
  allowances: [Allowance],
  since: Moment,
  until: Moment,
) -> Coverage {
  begun = allowances.filter(allowance => allowance.counts_from < until)
  stretches = begun.map(allowance => {
    from = max(allowance.counts_from, since)
    to = min(min(client.end_of(allowance.date), until), allowance.replaced_at else until)
    Stretch { allowance, from, to, allowed: allowance.part(client, campaign, rhythm, from, to) }
  })

  Coverage { since, stretches: stretches.sorted_by(stretch => stretch.from) }
}

// The chart asks this for each of its dots, so a stretch that's over by then isn't weighed again.
pub fn Coverage.allowed_by(
  self,
  client: Client,
  campaign: Campaign,
  rhythm: Rhythm,
  at: Moment,
) -> Money {
  @stretches.sum(stretch => if stretch.to <= at {
    stretch.allowed
  } else {
    stretch.allowance.part(client, campaign, rhythm, stretch.from, at)
  })
}

// The start and end of each time up to `at` that no limit covered. Limits can overlap, as after a
// change of the client's time zone.
pub fn Coverage.gaps(self, at: Moment) -> List<(Moment, Moment)> {
  var found = List<(Moment, Moment)>(), reached = @since
  for stretch in @stretches {
    if stretch.from >= min(stretch.to, at) { continue }
    if reached < stretch.from { found.push((reached, stretch.from)) }
    reached = max(reached, stretch.to)
  }

  if reached < at { found.push((reached, at)) }
  found
}
