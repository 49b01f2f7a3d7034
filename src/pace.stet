// Whether a campaign has spent what its rhythm says that it should have by now.
import ./clients { Campaign, Client }
import ./ledger { Standing }
import ./money { Amount, Money }
import ./rhythm { Rhythm, weight_of }
import ./week { Hour, Span, hour_at, hours_in_week, seconds_between, seconds_in }

part proofs/pace

// How far from what's due a campaign can be, and still be on pace.
const tolerance_percent = 5

// It can be more than any Amount, since an ended campaign's is all that it has used.
pub type Goal = Money where it >= 0

pub type Verdict = behind | on_pace | ahead

pub data Pace { due: Money, verdict: Verdict }

// The campaign's pace as of its newest report.
pub fn Pace.of(
  client: Client,
  campaign: Campaign,
  rhythm: Rhythm,
  goal: Goal,
  known: Standing,
) -> Pace {
  claim result.is_fair(client, campaign, rhythm, goal, known)

  // A campaign that hasn't yet been scheduled to run isn't behind.
  claim if result.verdict is :behind { client.has_time(campaign, client.start(), known.as_of) }

  elapsed = client.spans(campaign, client.start(), known.as_of)
  period = client.spans(campaign, client.start(), client.end())
  proof spans_weigh_the_same(client, campaign, rhythm, elapsed, client.start(), known.as_of)
  proof spans_weigh_the_same(client, campaign, rhythm, period, client.start(), client.end())
  judge(known.total, goal, rhythm, elapsed, period)
}

// The part of `goal` that's normally spent in the `elapsed` part of a whole `period`.
fn due(goal: Goal, rhythm: Rhythm, elapsed: [Span], period: [Span]) -> Money {
  require rhythm.weigh(elapsed) <= rhythm.weigh(period)

  claim result.units == cents_due(goal, rhythm, elapsed, period)

  whole = rhythm.weigh(period)
  if whole == 0 { return 0 }
  Money(goal).mul_div(rhythm.weigh(elapsed), whole, :down) else never
}

// `elapsed` ends at the report that gave `spent`, so a late report doesn't make a campaign behind.
fn judge(spent: Amount, goal: Goal, rhythm: Rhythm, elapsed: [Span], period: [Span]) -> Pace {
  claim result.due.units == cents_due(goal, rhythm, elapsed, period)
  claim (result.verdict is :behind) == (spent.units * 100 < result.due.units * 95)
  claim (result.verdict is :ahead) == (spent.units * 100 > result.due.units * 105)

  expected = due(goal, rhythm, elapsed, period)
  verdict: Verdict = if spent * 100 < expected * (100 - tolerance_percent) {
    :behind
  } else if spent * 100 > expected * (100 + tolerance_percent) {
    :ahead
  } else {
    :on_pace
  }

  Pace { due: expected, verdict }
}

spec fn cents_due(goal: Goal, rhythm: Rhythm, elapsed: [Span], period: [Span]) -> Int {
  whole = weight_of(rhythm, period)
  if whole == 0 { 0 } else { goal.units * weight_of(rhythm, elapsed) / whole }
}

// **Time off never counts against a campaign,** whether it's outside its weekly hours, before its
// first day, after its last or in a break. No more is due after it, so a campaign that wasn't
// behind when it stopped isn't behind until it has run again.
pub proof fn time_off_makes_nobody_behind(
  client: Client,
  campaign: Campaign,
  rhythm: Rhythm,
  goal: Goal,
  earlier: Standing,
  later: Standing,
  was: Pace,
  now: Pace,
) {
  require client.start() <= earlier.as_of <= later.as_of <= client.end(),
    earlier.total <= later.total
  require not client.has_time(campaign, earlier.as_of, later.as_of)
  require was.is_fair(client, campaign, rhythm, goal, earlier)
  require now.is_fair(client, campaign, rhythm, goal, later)

  claim now.due == was.due
  claim if now.verdict is :behind { was.verdict is :behind }

  prove weight_between(client, campaign, rhythm, earlier.as_of, later.as_of) == 0
  prove weight_between(client, campaign, rhythm, client.start(), later.as_of)
    == weight_between(client, campaign, rhythm, client.start(), earlier.as_of)
}

// What's due is the goal's part for the scheduled seconds up to the report, out of the period's.
pub spec fn Pace.is_fair(
  self,
  client: Client,
  campaign: Campaign,
  rhythm: Rhythm,
  goal: Goal,
  known: Standing,
) -> Bool {
  elapsed = weight_between(client, campaign, rhythm, client.start(), known.as_of)
  whole = weight_between(client, campaign, rhythm, client.start(), client.end())
  @due.units == (if whole == 0 { 0 } else { goal.units * elapsed / whole })
    and (@verdict is :behind) == (known.total.units * 100 < @due.units * 95)
    and (@verdict is :ahead) == (known.total.units * 100 > @due.units * 105)
}

pub spec fn weight_between(
  client: Client,
  campaign: Campaign,
  rhythm: Rhythm,
  start: Moment,
  end: Moment,
) -> Int {
  seconds_between(start, end).sum(second => weight_at(client, campaign, rhythm, second))
}

spec fn weight_at(client: Client, campaign: Campaign, rhythm: Rhythm, second: Int) -> Int {
  if client.is_scheduled(campaign.flights, second) {
    rhythm.weights[hour_at(client.clocks, second)]
  } else {
    0
  }
}
