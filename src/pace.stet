// Whether a campaign has spent what its rhythm says that it should have by now.
import ./money { Amount, Money }
import ./rhythm { Rhythm, weight_of }
import ./week { Span }

// How far from what's due a campaign can be, and still be on pace.
const tolerance_percent = 5

pub type Verdict = behind | on_pace | ahead

pub data Pace { due: Money, verdict: Verdict }

// The part of `goal` that's normally spent in the `elapsed` part of a whole `period`.
fn due(goal: Amount, rhythm: Rhythm, elapsed: [Span], period: [Span]) -> Money {
  require rhythm.weigh(elapsed) <= rhythm.weigh(period)

  claim result.units == cents_due(goal, rhythm, elapsed, period)

  whole = rhythm.weigh(period)
  if whole == 0 { return 0 }
  Money(goal).mul_div(rhythm.weigh(elapsed), whole, :down) else never
}

// `elapsed` ends at the report that gave `spent`, so a late report doesn't make a campaign behind.
pub fn judge(spent: Amount, goal: Amount, rhythm: Rhythm, elapsed: [Span], period: [Span]) -> Pace {
  claim result.due.units == cents_due(goal, rhythm, elapsed, period)
  claim (result.verdict is :behind) == (spent.units * 100 < result.due.units * 95)
  claim (result.verdict is :ahead) == (spent.units * 100 > result.due.units * 105)

  // A campaign that hasn't yet had a scheduled hour isn't behind.
  claim if is_idle(rhythm, elapsed) { result.verdict is not :behind }

  expected = due(goal, rhythm, elapsed, period)
  verdict: Verdict = if spent * 100 < expected * (100 - tolerance_percent) {
    :behind
  } else if spent * 100 > expected * (100 + tolerance_percent) {
    :ahead
  } else {
    :on_pace
  }

  Pace { due: expected, verdict }
}

spec fn is_idle(rhythm: Rhythm, spans: [Span]) -> Bool {
  every span in spans { not rhythm.schedule.is_on[span.hour] }
}

spec fn cents_due(goal: Amount, rhythm: Rhythm, elapsed: [Span], period: [Span]) -> Int {
  whole = weight_of(rhythm, period)
  if whole == 0 { 0 } else { goal.units * weight_of(rhythm, elapsed) / whole }
}

// **Unscheduled hours never count against a campaign.** However many of them go by, no more is due,
// so `judge` gives the same spending the same verdict.
pub proof fn idle_hours_add_nothing(
  goal: Amount,
  rhythm: Rhythm,
  earlier: [Span],
  idle: [Span],
  period: [Span],
) {
  require is_idle(rhythm, idle)

  claim cents_due(goal, rhythm, earlier + idle, period) == cents_due(goal, rhythm, earlier, period)

  prove weight_of(rhythm, idle) == 0
}
