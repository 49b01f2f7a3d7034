// A campaign's normal week: how costly each hour is, compared with the others.
import ./schedule { Schedule }
import ./week { Hour, Span, hours_in_week, seconds_in_hour }

// The weight of the costliest hour.
pub const top_weight = 10_000

pub type Weight = Int where 0 <= it <= top_weight

pub type Rhythm { pub readonly schedule: Schedule, pub readonly weights: [Weight; hours_in_week] }
  // An hour has weight exactly if the campaign is scheduled to run in it.
  claim every hour in 0..hours_in_week { (@weights[hour] > 0) == @schedule.is_on[hour] }

// What was spent between two reports, and when.
pub data Observation { cents: Size, spans: List<Span> }

// A report that covers several hours doesn't say which of them were costly. So each round shares
// its spending out by what the round before has learned from the other reports.
const rounds = 6

// How many hours of reports count for as much as the guess that stands in when there are none.
const hours_of_guess = 0.5

// A time that normally costs less than this part of the average is no guide to a budget's size.
const least_comparable_cost = 0.01

// What an hour costs in cents, with an entry for each hour of the week.
type Rates = [F64; hours_in_week]

// With nothing to learn from, all of the scheduled hours are alike. `earlier` is from before this
// budget, and only its shape counts.
pub fn learn(schedule: Schedule, current: [Observation], earlier: [Observation] = []) -> Rhythm {
  claim result.schedule == schedule

  // A budget that has spent nothing makes no hour costlier than another.
  var budgets = [Budget { observations: current }, Budget { observations: earlier }]
    .filter(budget => budget.while_spending(schedule).hours > 0.0)
    .sorted_by(budget => budget.observations.sum(observation => observation.hours(schedule)))
  if budgets.size == 2 { budgets[0].scale = budgets[0].scale_to(budgets[1], schedule) }
  from_rates(schedule, fit(schedule, budgets))
}

// How much of the campaign's normal spending falls in this time. It's only good for comparing with
// another time's.
pub fn Rhythm.weigh(self, spans: [Span]) -> Int {
  claim result == weight_of(self, spans) and result >= 0
  claim (result > 0) == spans.any(span => span.seconds > 0 and @schedule.is_on[span.hour])

  spans.sum(span => @weights[span.hour] * span.seconds)
}

pub spec fn weight_of(rhythm: Rhythm, spans: [Span]) -> Int {
  spans.sum(span => rhythm.weights[span.hour] * span.seconds)
}

// One budget's observations, and what their spending is multiplied by to match another's.
data Budget { observations: [Observation], scale: F64 = 1.0 }

// This compares like hours, so that a budget which has only seen a cheap weekend isn't taken for a
// small one. If it has spent only when the other hardly did, it compares their hours of spending.
fn Budget.scale_to(self, longer: Budget, schedule: Schedule) -> F64 {
  rates = fit(schedule, [longer])
  average = longer.while_spending(schedule).mean()
  var expected = 0.0, spent = 0.0
  for observation in @observations {
    cost = observation.cost_at(schedule, rates)
    if cost > least_comparable_cost * average * observation.hours(schedule) {
      expected += cost
      spent += F64(observation.cents)
    }
  }

  if spent > 0.0 { expected / spent } else { average / @while_spending(schedule).mean() }
}

// Leaves out the observations in which nothing was spent.
fn Budget.while_spending(self, schedule: Schedule) -> Tally {
  var tally = Tally {}
  for observation in @observations {
    if observation.cents > 0 {
      tally.add(F64(observation.cents), observation.hours(schedule))
    }
  }

  tally
}

fn fit(schedule: Schedule, budgets: [Budget]) -> Rates {
  var rates: Rates = [1.0; hours_in_week]
  for _ in 0..rounds { rates = refine(schedule, budgets, rates) }
  rates
}

fn from_rates(schedule: Schedule, rates: Rates) -> Rhythm {
  claim result.schedule == schedule

  var top = 0.0
  for hour in 0..hours_in_week {
    if schedule.has(hour) { top = max(top, rates[hour]) }
  }

  var weights: [Weight; hours_in_week] = [0; hours_in_week]
  for hour in 0..hours_in_week {
    // Even an hour that has never cost anything keeps some weight, so that it can be given money.
    if schedule.has(hour) {
      weights[hour] = (rates[hour] / top * F64(top_weight)).round().to_int_clamped(1, top_weight)
    }
  }

  Rhythm { schedule, weights }
}

// Spending, and the hours that it took.
data Tally { cents: F64 = 0.0, hours: F64 = 0.0 }

fn Tally.add(edit self, cents: F64, hours: F64) {
  @cents += cents
  @hours += hours
}

fn Tally.mean(self) -> F64 { @cents / @hours }

// The cost of an hour, which leans toward `guess` while there's little to go on.
fn Tally.rate(self, guess: F64) -> F64 {
  (@cents + guess * hours_of_guess) / (@hours + hours_of_guess)
}

// An hour that has been seen only a few times is guessed from the same time on other days, and from
// how costly its weekday is. So two days of reports already give the shape of the other five.
fn refine(schedule: Schedule, budgets: [Budget], rates: Rates) -> Rates {
  seen = tally_hours(schedule, budgets, rates)
  var overall = Tally {}, by_time = [Tally {}; 24], by_day = [Tally {}; 7]
  for hour, tally in seen {
    overall.add(tally.cents, tally.hours)
    by_time[hour % 24].add(tally.cents, tally.hours)
  }

  if overall.cents == 0.0 { return rates }

  mean = overall.mean()
  for hour, tally in seen {
    by_day[hour / 24].add(tally.cents, tally.hours * by_time[hour % 24].rate(mean) / mean)
  }

  var refined = rates
  for hour, tally in seen {
    refined[hour] = tally.rate(by_day[hour / 24].rate(mean) * by_time[hour % 24].rate(mean) / mean)
  }

  refined
}

// Shares each observation's spending among its scheduled hours, in proportion to `rates`.
fn tally_hours(schedule: Schedule, budgets: [Budget], rates: Rates) -> [Tally; hours_in_week] {
  var seen = [Tally {}; hours_in_week]
  for budget in budgets {
    for observation in budget.observations {
      whole = observation.cost_at(schedule, rates)

      // Charges that turn up while the campaign is off say nothing about its hours.
      if whole == 0.0 { continue }

      cents = F64(observation.cents) * budget.scale
      for span in observation.spans {
        hours = hours_on(schedule, span)
        seen[span.hour].add(cents * rates[span.hour] * hours / whole, hours)
      }
    }
  }

  seen
}

fn Observation.cost_at(self, schedule: Schedule, rates: Rates) -> F64 {
  @spans.sum(span => rates[span.hour] * hours_on(schedule, span))
}

fn Observation.hours(self, schedule: Schedule) -> F64 {
  @spans.sum(span => hours_on(schedule, span))
}

fn hours_on(schedule: Schedule, span: Span) -> F64 {
  if schedule.has(span.hour) { F64(span.seconds) / F64(seconds_in_hour) } else { 0.0 }
}
