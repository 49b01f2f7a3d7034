// What saved limits have let a campaign spend, in time that no report covers yet.
import ./clients { Campaign, Client }
import ./money { Amount, Money }
import ./pace { spans_weigh_the_same, weight_between }
import ./rhythm { Rhythm }

// A saved limit. It's for the scheduled time from `counts_from` to `day_end`, and if a
// later save replaced it, only its part for the time before that could be spent.
pub data Allowance {
  campaign: Text,
  limit: Amount,
  counts_from: Moment,
  day_end: Moment,
  replaced_at: Moment?,
}

// The part of the limit that's for the time from `from` to `to`, going by the rhythm.
fn Allowance.part(
  self,
  client: Client,
  campaign: Campaign,
  rhythm: Rhythm,
  from: Moment,
  to: Moment,
) -> Money {
  claim result >= 0 and result.units == @cents_for(client, campaign, rhythm, from, to)

  if to <= from { return 0 }

  spans = client.spans(campaign, from, to)
  proof spans_weigh_the_same(client, campaign, rhythm, spans, from, to)
  weight = rhythm.weigh(spans)
  if weight == 0 { return 0 }

  whole = client.spans(campaign, @counts_from, @day_end)
  proof spans_weigh_the_same(client, campaign, rhythm, whole, @counts_from, @day_end)
  Money(@limit).mul_div(weight, rhythm.weigh(whole), :up) else panic("it's only a part")
}

// The time that one limit covered, and what it allowed in all of it.
data Stretch { allowance: Allowance, from: Moment, to: Moment, allowed: Money }

// The parts of the time from `since` on that a campaign's limits covered, in order.
pub type Coverage { since: Moment, stretches: List<Stretch> }

pub fn Coverage.of(
  client: Client,
  campaign: Campaign,
  rhythm: Rhythm,
  allowances: [Allowance],
  since: Moment,
  until: Moment,
) -> Coverage {
  claim result.ends_by(until)
  claim result.cents() == cents_allowed(client, campaign, rhythm, allowances, since, until)

  begun = allowances.filter(allowance => allowance.counts_from < until)
  stretches = begun.map(allowance => {
    from = max(allowance.counts_from, since)
    to = min(min(allowance.day_end, until), allowance.replaced_at else until)
    Stretch { allowance, from, to, allowed: allowance.part(client, campaign, rhythm, from, to) }
  })

  Coverage { since, stretches: stretches.sorted_by(stretch => stretch.from) }
}

// The limits that had begun to count.
pub fn Coverage.allowances(self) -> List<Allowance> { @stretches.map(stretch => stretch.allowance) }

// The chart asks this for each of its dots, so a stretch that's over by then isn't weighed again.
pub fn Coverage.allowed_by(
  self,
  client: Client,
  campaign: Campaign,
  rhythm: Rhythm,
  at: Moment,
) -> Money {
  claim if @ends_by(at) { result.units == @cents() }

  @stretches.sum(stretch => if stretch.to <= at {
    stretch.allowed
  } else {
    stretch.allowance.part(client, campaign, rhythm, stretch.from, at)
  })
}

// The start and end of each time up to `at` that no limit covered. Limits can overlap, as after a
// change of the client's time zone.
pub fn Coverage.gaps(self, at: Moment) -> List<(Moment, Moment)> {
  var found = List<(Moment, Moment)>(), reached = @since
  for stretch in @stretches {
    if stretch.from >= min(stretch.to, at) { continue }
    if reached < stretch.from { found.push((reached, stretch.from)) }
    reached = max(reached, stretch.to)
  }

  if reached < at { found.push((reached, at)) }
  found
}

pub spec fn Coverage.ends_by(self, at: Moment) -> Bool {
  every stretch in @stretches { stretch.to <= at }
}

pub spec fn Coverage.cents(self) -> Int { @stretches.sum(stretch => stretch.allowed.units) }

// What the limits let the campaign spend from `since` to `until`.
pub spec fn cents_allowed(
  client: Client,
  campaign: Campaign,
  rhythm: Rhythm,
  allowances: [Allowance],
  since: Moment,
  until: Moment,
) -> Int {
  allowances
    .filter(allowance => allowance.counts_from < until)
    .sum(allowance => allowance.cents_between(client, campaign, rhythm, since, until))
}

spec fn Allowance.cents_between(
  self,
  client: Client,
  campaign: Campaign,
  rhythm: Rhythm,
  since: Moment,
  until: Moment,
) -> Int {
  last = min(@replaced_at else @day_end, @day_end)
  @cents_for(client, campaign, rhythm, max(@counts_from, since), min(last, until))
}

// The limit is spread over its scheduled seconds by their weights, and a part is rounded up.
spec fn Allowance.cents_for(
  self,
  client: Client,
  campaign: Campaign,
  rhythm: Rhythm,
  from: Moment,
  to: Moment,
) -> Int {
  part = weight_between(client, campaign, rhythm, from, to)
  whole = weight_between(client, campaign, rhythm, @counts_from, @day_end)
  if part > 0 and whole > 0 { (@limit.units * part + whole - 1) / whole } else { 0 }
}
