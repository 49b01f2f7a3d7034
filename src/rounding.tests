fn five_days(daily: Money, step: Step, floor: Money = 0, ceiling: Money = 1000) -> List<Money> {
  range = Part { weight: 1, least: floor, most: ceiling }
  round_days(List.filled(5, daily), List.filled(5, range), step)
}

test "the running total is rounded, with a half going up, and the last day takes what remains" {
  expect five_days(60.80, 1) == [61, 61, 60, 61, 61]
  expect five_days(60.80, 5) == [60, 60, 60, 65, 59]
  expect five_days(62.50, 1) == [63, 62, 63, 62, 62.50]
  expect five_days(60.80, 0.01) == List.filled(5, Money(60.80))
}

test "a day is rounded down if rounding up would leave the last one less than nothing" {
  expect five_days(0.90, 5) == [0, 0, 0, 0, 4.50]
  expect five_days(1.90, 5) == [0, 5, 0, 0, 4.50]
  expect five_days(60.80, money.largest_amount) == [0, 0, 0, 0, 304]
}

test "a day is rounded the other way to keep it, or a later day, within its bounds" {
  expect five_days(60.80, 5, ceiling: 64) == [60, 60, 60, 60, 64]
  expect five_days(60.80, 5, floor: 60) == [60, 60, 60, 60, 64]
}

test "a day is at its bound if no multiple will do" {
  expect five_days(60.80, 5, ceiling: 62) == [60, 60, 60, 62, 62]
  expect five_days(60.80, 1, floor: 60.50) == [61, 61, 61, 60.50, 60.50]
  expect five_days(60.80, 5, floor: 60.80, ceiling: 60.80) == List.filled(5, Money(60.80))
}

test "the days after one that's at its bound are multiples again" {
  ranges = [Money(30.75), 100, 100, 100].map(most => Part { weight: 1, least: 30.25, most })
  expect round_days([30.40, 60.80, 60.80, 60.80], ranges, 1) == [30.25, 61, 61, 60.55]
}

type Cents = Int where 1 <= it <= 60

// In cents. A bound is given by how far it is from the limit.
data Day { limit: u8, floor_gap: u8?, ceiling_gap: u8? }

fn Day.range(self) -> Part {
  Part {
    weight: 1,
    least: Money.units(max(Int(@limit) - (@floor_gap else @limit), 0)),
    most: @ceiling_gap.map(gap => Money.units(Int(@limit) + gap)) else money.largest_amount,
  }
}

// The rule as it's worded, which knows of no bounds. A day off is none.
fn plain_rounding(days: [Day?], step: Int) -> List<Money> {
  last = days.find_last_where(day => day is not none) else 0
  totals = List.filled_by(days.size + 1, count => {
    total = days[..count].sum(day => Int(day?.limit else 0))
    if count > last { total } else { (2 * total + step) / (2 * step) * step }
  })

  List.filled_by(days.size, i => Money.units(totals[i + 1] - totals[i]))
}

test "it's the plain rule wherever that fits, and is always in range and within a step" (
  days: List<Day?>,
  step: Cents,
) {
  limits = days.map(day => Money.units(day?.limit else 0))
  ranges = days.map(day => day.map(on => on.range()) else Part {})
  rounded = round_days(limits, ranges, Money.units(step))
  expect rounded.sum() == limits.sum()

  plain = plain_rounding(days, step)
  var does_plain_fit = true
  for i, range in ranges {
    expect range.least <= rounded[i] <= range.most
    expect (rounded[..i].sum() - limits[..i].sum()).abs().units < step
    if not (range.least <= plain[i] <= range.most) { does_plain_fit = false }
  }

  if does_plain_fit { expect rounded == plain }
}

test "without bounds, every day but the last is a multiple" (cents: List<u8>, step: Cents) {
  ranges = List.filled(cents.size, Part { weight: 1, most: money.largest_amount })
  rounded = round_days(cents.map(limit => Money.units(limit)), ranges, Money.units(step))
  expect rounded.first_items(max(cents.size - 1, 0)).all(limit => limit.units % step == 0)
}
