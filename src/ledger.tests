fn at_hour(hour: Int) -> Moment { Moment.epoch() + 1h * hour }

const first_day = Period { start: at_hour(0), end: at_hour(24) }

// Records each (hour, total) in turn, and looks at the period from hour 0 to hour 24.
fn standing_after(arrivals: [(Int, Amount)]) -> Standing? {
  var ledger = Ledger.new()
  for arrival, (hour, total) in arrivals { ledger.record(at_hour(hour), total, arrival) }
  standing(ledger.history(), first_day)
}

test "a revision replaces the figure, whether it's higher or lower" {
  expect standing_after([(9, 100), (9, 120)])?.total == 120
  expect standing_after([(9, 100), (9, 120), (9, 80)])?.total == 80
}

test "a late report doesn't hide a newer one" {
  expect standing_after([(11, 150), (9, 100)]) == Standing { as_of: at_hour(11), total: 150 }
  expect standing_after([(9, 100), (11, 150), (9, 120)])?.total == 150
}

test "a total can fall, as after a credit" {
  expect standing_after([(9, 100), (11, 90)])?.total == 90
  expect standing_after([(11, 90), (9, 100)])?.total == 90
}

test "an older report that's revised above the newest counts until the newest catches up" {
  expect standing_after([(9, 100), (11, 150), (9, 200)])?.total == 200
  expect standing_after([(9, 100), (11, 150), (9, 200), (11, 160)])?.total == 160
  expect standing_after([(9, 100), (11, 150), (9, 200), (9, 190)])?.total == 190
  expect standing_after([(9, 100), (11, 150), (9, 200), (9, 110)])?.total == 150
}

test "reports from other periods don't count" {
  expect standing_after([(-1, 900), (0, 950), (25, 5)]) is none
  expect standing_after([(0, 950), (24, 70), (25, 5)])?.total == 70
}

test "a repeated report isn't a revision, and doesn't hide one" {
  var ledger = Ledger.new()
  for arrival in 0..2 { ledger.record(at_hour(9), 100, arrival) }
  expect ledger.history().map(report => report.replaced) == [none]
  for arrival in 2..4 { ledger.record(at_hour(9), 120, arrival) }
  expect ledger.history().map(report => report.replaced) == [some(100)]
}

test "a higher revision stops counting at a newer report, or at the newest one unchanged" {
  expect standing_after([(9, 100), (11, 150), (9, 200), (12, 160)])?.total == 160
  expect standing_after([(9, 100), (11, 150), (9, 200), (11, 150)])?.total == 150
}

test "a higher revision doesn't count again just because it's sent again" {
  expect standing_after([(9, 100), (9, 200), (11, 150)])?.total == 150
  expect standing_after([(9, 100), (9, 200), (11, 150), (9, 200)])?.total == 150
}

test "the highest of several revisions counts, unless it's from another period" {
  expect standing_after([(8, 1), (9, 2), (11, 150), (8, 300), (9, 200)])?.total == 300
  expect standing_after([(0, 1), (25, 2), (11, 150), (0, 300), (25, 200)])?.total == 150
}

test "a credit isn't undone when an older report is lowered or sent again" {
  expect standing_after([(9, 500), (11, 300), (9, 499)])?.total == 300
  expect standing_after([(9, 400), (9, 500), (11, 300), (9, 500)])?.total == 300
}

test "a line for an older report adds to what's spent only if it raises that report's figure" {
  sent = List.filled_by(3, _ => (each(9, 11), Amount(each(100, 200, 300))))
  figure = sent.last_where(line => line.0 == 9)?.1 else return
  total: Amount = each(100, 200, 300)

  was = standing_after(sent)?.total else never
  now = standing_after(sent + [(9, total)])?.total else never
  expect if total < figure {
    now <= was
  } else if total == figure {
    now == was
  } else {
    now >= total
  }
}

// The hours of the reports that are out of line, in the same period.
fn marked(arrivals: [(Int, Amount)]) -> List<Int> {
  var ledger = Ledger.new()
  for arrival, (hour, total) in arrivals { ledger.record(at_hour(hour), total, arrival) }

  reports = ledger.history()
  var hours = List<Int>()
  for i, report in reports {
    if is_out_of_line(reports, i, first_day) { hours.push((report.as_of - at_hour(0)) / 1h) }
  }

  hours
}

test "a report is out of line if it's outside its neighbors, and they agree" {
  expect marked([(3, 300), (1, 0), (2, 200), (5, 500), (4, each(199.99, 500.01))]) == [4]
  expect marked([(1, 100), (2, 100), (3, each(99.99, 100.01)), (4, 100)]) == [3]
  expect marked([(1, 100), (2, each(100, 300)), (3, 300)]) == []
}

test "a credit and the newest report aren't out of line" {
  expect marked([(1, 400), (2, 500), (3, 300), (4, 350), (5, 9000)]) == []
}

test "the period's start counts as 0.00, and an earlier one's isn't known" {
  expect marked([(0, 900), (1, 500), (2, 200)]) == [1]
  expect marked([(-3, 500), (-2, 200)]) == []
}

test "if either of two reports may be the wrong one, both are out of line" {
  expect marked([(1, 100), (2, 0), (3, 300)]) == [1, 2]
}

test "reports are compared only within a period" {
  expect marked([(-1, 10), (0, 900), (1, 20), (24, 900), (25, 30), (26, 950)]) == []
  expect marked([(-2, 10), (-1, 900), (0, 30)]) == [-1]
}
