import ./bounds { Bounds }
import ./fixtures { acme, review_of, utc }
import ./saved_limits

// It runs in office hours, and has spent 500.00 of 1,400.00 in the first of two weeks.
fn office_review() -> Review {
  client = acme(["Office,1,mon-fri 9-17,,"])
  review_of(client, ["Office,2027-01-09 00:00,500"], utc("2027-01-11 13:00"))
}

fn values(at: Str) -> List<Money?> {
  review = office_review()
  Series.all.map(
    series => values_at(review, review.plans[0], series, [utc("2027-01-04 12:00"), utc(at)])[1]
  )
}

test "each series covers its own part of the period" {
  expect values("2027-01-05 00:00") == [140, none, 100, none]
  expect values("2027-01-10 00:00") == [700, none, none, 500]
  expect values("2027-01-11 13:00") == [770, 550, none, 550]
  expect values("2027-01-18 00:00") == [1400, 1400, none, none]
}

test "a closer look stays inside the period" {
  expect window(office_review(), :two_days) == (utc("2027-01-09 13:00"), utc("2027-01-12 01:00"))
  expect window(office_review(), :week) == (utc("2027-01-04 13:00"), utc("2027-01-13 07:00"))
}

test "the chart has its axes, and a line at now" {
  review = office_review()
  var frame = Frame.new((60, 8))
  draw(edit frame, review, review.plans[0], :period)
  rows = frame.text().lines().map(row => Text(row))
  expect rows[2].starts_with("1,000.00┤") and rows[4].starts_with("  500.00┤")
  expect rows[0].starts_with("1,500.00┤") and rows[6].starts_with("    0.00┤⣀")
  expect rows[7].starts_with("         ╵Mon 4 Jan") and rows[0].char_list()[36] == '┊'
}

test "the estimate climbs by what saved limits allowed, to where the proposal begins" {
  client = acme(["Search,1,,,"])
  reports: List<Text> = ["Search,2027-01-08 00:00,40"]
  rows = saved_limits.replace_client([], review_of(client, reports, utc("2027-01-08 00:00")))
  now = utc("2027-01-11 00:00")
  review = review_of(client, reports, now, allowed: rows.map(row => row.allowance(client)))

  moments = [utc("2027-01-06 00:00"), utc("2027-01-09 12:00"), now]
  expect values_at(review, review.plans[0], :reported, moments) == [20, none, none]
  expect values_at(review, review.plans[0], :estimated, moments) == [none, 244, 448]
  expect values_at(review, review.plans[0], :proposed, moments) == [none, none, 448]
}

test "the proposal follows the daily limits, when a floor takes them away from the rhythm" {
  client = acme(["Shop,1,mon-fri 9-17; sat 10-14,,"])
  review = review_of(client, [], client.start(), bounded: [("Shop", Bounds { floor: 100 })])
  moments = [utc("2027-01-09 00:00"), utc("2027-01-09 12:00"), utc("2027-01-10 12:00")]
  expect values_at(review, review.plans[0], :proposed, moments) == [600, 650, 700]
}

test "the proposal follows the rounded limits" {
  var client = acme(["Search,1,,,"])
  client.step = 75
  review = review_of(client, [], client.start())
  moments = [utc("2027-01-05 00:00"), utc("2027-01-06 00:00"), client.end()]
  expect values_at(review, review.plans[0], :proposed, moments) == [75, 225, 1400]
}
