// The round amounts that a chart's side is labeled with.
import ./money { Money }

// From the lowest label to the highest, in equal steps that take in `low` and `high`. There are at
// least two labels, even if the chart is flat.
pub fn labels(low: Money, high: Money, most_steps: Size) -> List<Money> {
  require 0 <= low <= high, most_steps > 0

  var step: Money = 1
  loop {
    first = low.units / step.units
    steps = max(high.units.ceil_div(step.units) - first, 1)
    if steps <= most_steps { return List.filled_by(steps + 1, i => step * (first + i)) }
    step = round_up(step + 1)
  }
}

// No label is wider than this, if no amount is above `high`.
pub fn label_width(high: Money) -> Size { money.show(round_up(high)).size }

// To the next of 1, 2, 5, 10, 20, 50 and so on.
fn round_up(amount: Money) -> Money {
  var power: Money = 1
  loop {
    for digit in [1, 2, 5] {
      if power * digit >= amount { return power * digit }
    }

    power *= 10
  }
}

expect labels(0, 1550, 5) == [0, 500, 1000, 1500, 2000]
expect labels(1073.08, 1160, 3) == [1050, 1100, 1150, 1200]
expect labels(999, 999, 5) == [999, 1000] and label_width(999) == 8

test "the labels are whole amounts that cover the range, and fit their rows and columns" (
  ends: (money.Amount, money.Amount),
  extra_steps: u8,
) {
  (low, high) = (min(ends.0, ends.1), max(ends.0, ends.1))
  found = labels(low, high, Int(extra_steps) + 1)
  expect 2 <= found.size <= Int(extra_steps) + 2
  expect found[0] <= low and high <= found[found.size - 1]
  expect found.all(label => label.units % 100 == 0 and money.show(label).size <= label_width(high))
}
