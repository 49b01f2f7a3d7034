import ./fixtures { utc, zone_named }

fn seconds_by_hour(spans: [Span]) -> List<Int> {
  var seconds = List.filled(hours_in_week, 0)
  for span in spans { seconds[span.hour] += span.seconds }
  seconds
}

test "time is split where the local hour changes" {
  spans =
    spans_between(zone_named("Asia/Kolkata"), utc("2027-01-03 18:00"), utc("2027-01-03 19:15"))
  expect spans == [Span { hour: 167, seconds: 1800 }, Span { hour: 0, seconds: 2700 }]
}

test "there's no time between a moment and an earlier one" {
  expect spans_between(Zone.new_utc(), utc("2027-01-05 00:00"), utc("2027-01-04 00:00")).is_empty()
}

test "a skipped hour isn't counted, and a repeated one counts twice" {
  clocks = zone_named("America/New_York")
  spring = seconds_by_hour(spans_between(clocks, utc("2027-03-14 05:00"), utc("2027-03-15 04:00")))
  autumn = seconds_by_hour(spans_between(clocks, utc("2027-11-07 04:00"), utc("2027-11-08 05:00")))
  expect spring[6 * 24 + 2] == 0 and autumn[6 * 24 + 1] == 7200
}

test "it agrees with reading the clock every quarter of an hour" (skipped: u16, quarters: u16) {
  clocks = zone_named(each("UTC", "Europe/Berlin", "Australia/Lord_Howe", "Asia/Kathmandu"))
  start = utc("2027-03-10 00:00") + 15m * (skipped % 3000)
  count = quarters % 2000
  var expected = List.filled(hours_in_week, 0)
  for quarter in 0..count {
    local = clocks.to_local(start + 15m * quarter)
    expected[(local.date.weekday() - 1) * 24 + local.time.hour] += 900
  }

  expect seconds_by_hour(spans_between(clocks, start, start + 15m * count)) == expected
}
