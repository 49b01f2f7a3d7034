fn at_hour(hour: Int) -> Moment { Moment.epoch() + 1h * hour }

// Records each (hour, total) in turn, and looks at the period from hour 0 to hour 24.
fn standing_after(arrivals: [(Int, Amount)]) -> Standing? {
  var ledger = Ledger.new()
  for arrival, (hour, total) in arrivals { ledger.record(at_hour(hour), total, arrival) }
  standing(ledger.history(), at_hour(0), at_hour(24))
}

test "a revision replaces the figure, whether it's higher or lower" {
  expect standing_after([(9, 100), (9, 120)])?.total == 120
  expect standing_after([(9, 100), (9, 120), (9, 80)])?.total == 80
}

test "a late report doesn't hide a newer one" {
  expect standing_after([(11, 150), (9, 100)]) == Standing { as_of: at_hour(11), total: 150 }
  expect standing_after([(9, 100), (11, 150), (9, 120)])?.total == 150
}

test "a total can fall, as after a credit" {
  expect standing_after([(9, 100), (11, 90)])?.total == 90
  expect standing_after([(11, 90), (9, 100)])?.total == 90
}

test "an older report that's revised above the newest counts until the newest catches up" {
  expect standing_after([(9, 100), (11, 150), (9, 200)])?.total == 200
  expect standing_after([(9, 100), (11, 150), (9, 200), (11, 160)])?.total == 160
  expect standing_after([(9, 100), (11, 150), (9, 200), (9, 190)])?.total == 190
  expect standing_after([(9, 100), (11, 150), (9, 200), (9, 110)])?.total == 150
}

test "reports from other periods don't count" {
  expect standing_after([(-1, 900), (0, 950), (25, 5)]) is none
  expect standing_after([(0, 950), (24, 70), (25, 5)])?.total == 70
}

test "a repeated report isn't a revision, and doesn't hide one" {
  var ledger = Ledger.new()
  for arrival in 0..2 { ledger.record(at_hour(9), 100, arrival) }
  expect ledger.history().map(report => report.replaced) == [none]
  for arrival in 2..4 { ledger.record(at_hour(9), 120, arrival) }
  expect ledger.history().map(report => report.replaced) == [some(100)]
}

test "a higher revision stops counting at a newer report, or at the newest one unchanged" {
  expect standing_after([(9, 100), (11, 150), (9, 200), (12, 160)])?.total == 160
  expect standing_after([(9, 100), (11, 150), (9, 200), (11, 150)])?.total == 150
}

test "a higher revision doesn't count again just because it's sent again" {
  expect standing_after([(9, 100), (9, 200), (11, 150)])?.total == 150
  expect standing_after([(9, 100), (9, 200), (11, 150), (9, 200)])?.total == 150
}

test "the highest of several revisions counts, unless it's from another period" {
  expect standing_after([(8, 1), (9, 2), (11, 150), (8, 300), (9, 200)])?.total == 300
  expect standing_after([(0, 1), (25, 2), (11, 150), (0, 300), (25, 200)])?.total == 150
}

test "a credit isn't undone when an older report is lowered or sent again" {
  expect standing_after([(9, 500), (11, 300), (9, 499)])?.total == 300
  expect standing_after([(9, 400), (9, 500), (11, 300), (9, 500)])?.total == 300
}

test "a line for an older report adds to what's spent only if it raises that report's figure" {
  sent = List.filled_by(3, _ => (each(9, 11), Amount(each(100, 200, 300))))
  figure = sent.last_where(line => line.0 == 9)?.1 else return
  total: Amount = each(100, 200, 300)

  was = standing_after(sent)?.total else never
  now = standing_after(sent + [(9, total)])?.total else never
  expect if total < figure {
    now <= was
  } else if total == figure {
    now == was
  } else {
    now >= total
  }
}
