// Rounds a campaign's daily limits to its client's step.
import ./money { Money, Part, Step }

// Each day makes up for how the days before it were rounded, which is the same as rounding their
// running total. It keeps to its range and leaves the later days an amount that fits theirs, so the
// last day with any room takes what remains.
pub fn round_days(limits: [Money], ranges: [Part], step: Step) -> List<Money> {
  proved require limits.size == ranges.size
  proved require every day, range in ranges { range.least <= limits[day] <= range.most }

  claim is_rounding_of(result, limits, step)
  claim every day, range in ranges { range.least <= result[day] <= range.most }

  var rounded = List<Money>(), carried = Money(0), left = limits.sum()
  var least_later = ranges.sum(range => range.least), most_later = ranges.sum(range => range.most)
  for day, range in ranges {
    invariant rounded.size == day and rounded.sum() + left == limits.sum()
    invariant every i in 0..day { ranges[i].least <= rounded[i] <= ranges[i].most }
    invariant least_later == ranges[day..].sum(later => later.least)
    invariant most_later == ranges[day..].sum(later => later.most)
    invariant least_later <= left <= most_later
    invariant carried == limits[..day].sum() - rounded.sum()
    invariant every days in 0..=day { -step < limits[..days].sum() - rounded[..days].sum() < step }

    least_later -= range.least
    most_later -= range.most
    wanted = limits[day] + carried
    least = max(range.least, left - most_later)
    most = min(range.most, left - least_later)
    prove least_later <= limits[day + 1..].sum() <= most_later by {
      sum_is_in_range(limits[day + 1..], ranges[day + 1..])
    }

    limit = round_within(wanted, step, least, most)
    rounded.push(limit)
    carried = wanted - limit
    left -= limit
  }

  rounded
}

// The nearest multiple, with a half going up. If that's out of range, it's the multiple on the
// other side of `wanted`, or failing that the edge of the range.
fn round_within(wanted: Money, step: Step, least: Money, most: Money) -> Money {
  proved require least <= most

  claim least <= result <= most
  claim if least < wanted + step and wanted - step < most { -step < wanted - result < step }

  below = wanted - Money.units(wanted.units.floor_mod(step.units))
  above = if below == wanted { below } else { below + step }
  (nearest, other) = if wanted - below < above - wanted { (below, above) } else { (above, below) }
  if least <= nearest <= most { return nearest }
  if least <= other <= most { other } else { nearest.clamp(least, most) }
}

// The total is the same, and the rounding doesn't pile up on the way there.
pub spec fn is_rounding_of(rounded: [Money], limits: [Money], step: Step) -> Bool {
  rounded.size == limits.size and rounded.sum() == limits.sum() and every days in 0..=limits.size {
    -step < limits[..days].sum() - rounded[..days].sum() < step
  }
}

proof fn sum_is_in_range(limits: [Money], ranges: [Part]) {
  require limits.size == ranges.size
  require every day, range in ranges { range.least <= limits[day] <= range.most }

  claim ranges.sum(range => range.least) <= limits.sum() <= ranges.sum(range => range.most)
}
