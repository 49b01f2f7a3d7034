fn ask(used: Money, share: Share = 1, lock: Amount? = none, days: [Size] = [1]) -> Ask {
  unbounded = days.map(weight => {
    Part { weight, least: 0, most: if weight > 0 { money.largest_amount } else { 0 } }
  })

  Ask { used, lock, share, days: unbounded }
}

fn totals(left: Money, asks: [Ask]) -> List<Money> { propose(left, asks).map(days => days.sum()) }

test "a campaign's amount follows its days, to the cent" {
  expect propose(100, [ask(0, days: [1, 0, 1, 1])]) == [[33.34, 0, 33.33, 33.33]]
}

test "a campaign that's behind catches up to its share" {
  expect totals(200, [ask(80, share: 2), ask(20, share: 1)]) == [120, 80]
}

test "one that has passed its share gets nothing, and the others level up" {
  expect totals(60, [ask(200), ask(30), ask(10)]) == [0, 20, 40]
  expect totals(10, [ask(200), ask(30), ask(10)]) == [0, 0, 10]
}

test "a lock is a total, and the others share the remainder" {
  expect totals(100, [ask(30, lock: 40), ask(0), ask(0, share: 2)]) == [10, 30, 60]
  expect totals(100, [ask(30, lock: 20), ask(0)]) == [0, 100]
}

test "locks that ask for more than is left are cut alike" {
  expect totals(90, [ask(0, lock: 200), ask(0, lock: 100), ask(0)]) == [60, 30, 0]
}

test "a campaign that has finished leaves its money to the others, even if it's locked" {
  expect totals(100, [ask(0, lock: each(none, some(50)), days: [0]), ask(0)]) == [0, 100]
}

test "with no open campaign, the remainder is left alone" {
  expect totals(100, [ask(0, lock: 30)]) == [30] and totals(100, []) == []
}

fn Ask.bounded(self, floor: Money, ceiling: Money = 1000) -> Ask {
  Ask { ..self, days: @days.map(day => Part { ..day, least: floor, most: ceiling }) }
}

test "what a ceiling has no room for goes to the others by their shares, or to nobody" {
  expect totals(100, [ask(0).bounded(0, 10), ask(0), ask(0, share: 2)]) == [10, 30, 60]
  expect totals(100, [ask(0).bounded(0, 10), ask(500)]) == [10, 90]
  expect totals(100, [ask(0).bounded(0, 10), ask(0).bounded(0, 0)]) == [10, 0]
}

test "a lock asks for no more than its ceiling allows, even when locks are cut" {
  capped = ask(0, lock: 500).bounded(0, 50)
  expect totals(100, [capped, ask(0)]) == [50, 50]
  expect totals(100, [capped, ask(0, lock: 150)]) == [25, 75]
}

test "a floor is part of a campaign's share, and is ignored while it's locked" {
  expect totals(100, [ask(0).bounded(30), ask(0)]) == [50, 50]
  expect totals(100, [ask(0).bounded(70), ask(0)]) == [70, 30]
  expect propose(100, [ask(0, lock: 40, days: [1, 3]).bounded(each(15, 70)), ask(0)])
    == [[10, 30], [60]]
}

test "floors share what the locks leave, and are cut alike on every day" {
  asks = [ask(0, days: [1, 9]).bounded(30), ask(0).bounded(20), ask(0, lock: 60), ask(0)]
  expect propose(100, asks) == [[15, 15], [10], [60], [0]]
  expect totals(50, asks) == [0, 0, 50, 0]
}

test "a day stays at its bound, and the other days share the difference by their weights" {
  expect propose(100, [ask(0, days: [1, 2, 7]).bounded(0, 40)]) == [[20, 40, 40]]
  expect propose(100, [ask(0, days: [1, 3, 6]).bounded(19)]) == [[19, 27, 54]]
}

test "a step gives way to a ceiling even under a lock, and to a floor that's paid" {
  week: List<Size> = [1, 1, 1, 1, 1]
  expect propose(304, [ask(0, lock: each(none, some(304)), days: week).bounded(0, 64)], 5)
    == [[60, 60, 60, 60, 64]]
  expect propose(304, [ask(0, days: week).bounded(60.80)], 1) == [List.filled(5, Money(60.80))]
}

test "a step doesn't give way to a floor that's cut, or is under a lock" {
  week: List<Size> = [1, 1, 1, 1, 1]
  floored = each(ask(0, days: week).bounded(70), ask(0, lock: 304, days: week).bounded(60.80))
  expect propose(304, [floored], 1) == [[61, 61, 60, 61, 61]]
}

test "the largest floors on the longest budget don't overflow" {
  largest = money.largest_amount
  asks = List.filled(100, ask(0, days: List.filled(1096, Size(1))).bounded(largest, largest))
  expect totals(largest, asks) == List.filled(100, Money(10_000_000_000))
  expect propose(largest, asks, largest).all(days => days.last() == 10_000_000_000)
}

type Small = Int where 1 <= it <= 5

// The model hands out a cent at a time, each to the campaign that has the least for its share.
test "the shares are those of a slow model, give or take rounding" (
  cents: u8,
  campaigns: List<(u8, Small)>,
) {
  asks = campaigns.first_items(5).map(((used, share)) => ask(Money.units(used), share))
  var model = List.filled(asks.size, 0)
  for _ in 0..cents {
    neediest = List.filled_by(asks.size, i => i).min_by(i => {
      (2 * (asks[i].used.units + model[i]) + 1) * 60 / asks[i].share
    })

    if neediest is some(i) { model[i] += 1 }
  }

  for i, amount in totals(Money.units(cents), asks) { expect (amount.units - model[i]).abs() <= 2 }
}

// The model is the rule from before there were bounds: divide the whole by the shares, and begin
// again without any campaign that has already spent more than its part.
test "without bounds, the limits are those of the plain rule to the cent" (
  cents: u8,
  campaigns: [(u8, Small, [Small; 3]); 5],
) {
  left = Money.units(cents)
  asks = campaigns.map(((used, share, days)) => {
    ask(Money.units(used), share, days: days.map(weight => Size(weight)))
  })

  var shares = asks.map(each => Int(each.share)), amounts = List<Money>()
  while amounts.is_empty() or amounts.any(amount => amount < 0) {
    used = List.filled_by(5, i => if shares[i] > 0 { asks[i].used } else { Money(0) })
    whole = divide(left + used.sum(), shares)
    amounts = List.filled_by(5, i => whole[i] - used[i])
    shares = List.filled_by(5, i => if amounts[i] < 0 { 0 } else { shares[i] })
  }

  expect propose(left, asks)
    == List.filled_by(5, i => divide(amounts[i], asks[i].days.map(day => Int(day.weight))))
}
