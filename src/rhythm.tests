fn schedule_of(text: Str) -> Schedule { Schedule.parse(text) else panic("that isn't a schedule") }

// Evenings cost four times as much as the rest of the day, and weekends twice as much as weekdays.
fn true_cost(hour: Hour) -> Size {
  (if hour % 24 >= 18 { 400 } else { 100 }) * (if hour >= 120 { 2 } else { 1 })
}

// Reports that come every `gap` hours for this many days, from a Monday.
fn observed(days: Int, gap: Int) -> List<Observation> {
  List.filled_by(days * 24 / gap, index => {
    spans = List.filled_by(gap, offset => Span {
      hour: (index * gap + offset) % hours_in_week,
      seconds: 3600,
    })

    Observation { cents: spans.sum(span => true_cost(span.hour)), spans }
  })
}

fn is_near(rhythm: Rhythm, hour: Hour, other: Hour, ratio: F64) -> Bool {
  (F64(rhythm.weights[hour]) / F64(rhythm.weights[other]) / ratio - 1.0).abs() < 0.15
}

test "with nothing to learn from, the scheduled hours are alike" {
  observations =
    each(List<Observation>(), observed(7, 1).map(seen => Observation { ..seen, cents: 0 }))
  rhythm = learn(schedule_of("mon 9-11"), observations)
  expect rhythm.weights[9] == top_weight and rhythm.weights[10] == top_weight
  expect rhythm.weights.sum() == 2 * top_weight
}

test "it learns the costly hours and days, even from reports that are five hours apart" {
  rhythm = learn(Schedule.always(), observed(56, each(1, 5)))
  expect is_near(rhythm, 20, 10, 4.0) and is_near(rhythm, 130, 10, 2.0)
  expect is_near(rhythm, 164, 34, 8.0)
}

test "daily reports teach the weekdays, and leave the hours even" {
  rhythm = learn(Schedule.always(), observed(56, 24))
  expect is_near(rhythm, 130, 10, 2.0) and is_near(rhythm, 20, 10, 1.0)
}

test "two days of reports give the shape of a day that hasn't been seen" {
  rhythm = learn(Schedule.always(), observed(2, 1))
  expect rhythm.weights[4 * 24 + 20] > 3 * rhythm.weights[4 * 24 + 10]
}

test "spending that's reported outside the schedule gives those hours no weight" {
  rhythm = learn(schedule_of("mon-fri 9-17"), observed(14, 1))
  expect rhythm.weigh([Span { hour: 20, seconds: 3600 }, Span { hour: 130, seconds: 3600 }]) == 0
}

test "whatever is observed, the costliest hour has the top weight" (
  observations: List<Observation>,
) {
  expect learn(schedule_of("mon-thu"), observations).weights.has(top_weight)
}
