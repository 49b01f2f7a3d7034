fn ask(used: Money, share: Share = 1, lock: Amount? = none, take days: List<Size> = [1]) -> Ask {
  Ask { used, lock, share, day_weights: days }
}

fn totals(left: Money, asks: [Ask]) -> List<Money> { propose(left, asks).map(days => days.sum()) }

test "a campaign's amount follows its days, to the cent" {
  expect propose(100, [ask(0, days: [1, 0, 1, 1])]) == [[33.34, 0, 33.33, 33.33]]
}

test "a campaign that's behind catches up to its share" {
  expect totals(200, [ask(80, share: 2), ask(20, share: 1)]) == [120, 80]
}

test "one that has passed its share gets nothing, and the others level up" {
  expect totals(60, [ask(200), ask(30), ask(10)]) == [0, 20, 40]
  expect totals(10, [ask(200), ask(30), ask(10)]) == [0, 0, 10]
}

test "a lock is a total, and the others share the remainder" {
  expect totals(100, [ask(30, lock: 40), ask(0), ask(0, share: 2)]) == [10, 30, 60]
  expect totals(100, [ask(30, lock: 20), ask(0)]) == [0, 100]
}

test "locks that ask for more than is left are cut alike" {
  expect totals(90, [ask(0, lock: 200), ask(0, lock: 100), ask(0)]) == [60, 30, 0]
}

test "a campaign that has finished leaves its money to the others, even if it's locked" {
  expect totals(100, [ask(0, lock: each(none, some(50)), days: [0]), ask(0)]) == [0, 100]
}

test "with no open campaign, the remainder is left alone" {
  expect totals(100, [ask(0, lock: 30)]) == [30] and totals(100, []) == []
}

type Small = Int where 1 <= it <= 5

// The model hands out a cent at a time, each to the campaign that has the least for its share.
test "the shares are those of a slow model, give or take rounding" (
  cents: u8,
  campaigns: List<(u8, Small)>,
) {
  asks = campaigns.first_items(5).map(((used, share)) => ask(Money.units(used), share))
  var model = List.filled(asks.size, 0)
  for _ in 0..cents {
    neediest = List.filled_by(asks.size, i => i).min_by(i => {
      (2 * (asks[i].used.units + model[i]) + 1) * 60 / asks[i].share
    })

    if neediest is some(i) { model[i] += 1 }
  }

  for i, amount in totals(Money.units(cents), asks) { expect (amount.units - model[i]).abs() <= 2 }
}
