import ./fixtures { acme, pair, review_of, utc }

test "a forecast follows recent spending, as far as the proposal lets it" {
  // Search has spent 20.00 a day and Office 120.00, so only Office is held back by its limits.
  rows: List<Text> = ["Search,2027-01-11 00:00,140", "Office,2027-01-11 00:00,600"]
  review = review_of(pair(), rows, utc("2027-01-11 06:00"))
  expect review.plans.map(plan => plan.forecast) == [280, 700]
  expect review.forecast() == 980 and of_forecast(review) == 420
}

test "a forecast is short only by more than 5%, and only until the budget ends" {
  client = acme(["Search,1,,,"])
  now = each(client.start() - 48h, client.start() + 48h)
  expect review_of(client, [], now).forecast() == 1400
  expect of_forecast(review_of(client, [], now, [("Search", 1330)])) is none
  expect of_forecast(review_of(client, [], now, [("Search", 1329.99)])) == 70.01

  rows: List<Text> = ["Search,2027-01-11 00:00,0"]
  expect of_forecast(review_of(client, rows, client.end() - 1s)) == 1400
  expect of_forecast(review_of(client, rows, client.end())) is none
}
