fn hours_of(text: Str) -> List<Int> {
  schedule = Schedule.parse(text) else panic("that isn't a schedule")
  var hours = List<Int>()
  for hour in 0..hours_in_week {
    if schedule.has(hour) { hours.push(hour) }
  }

  hours
}

test "a rule has days, hours or both" {
  expect hours_of("Tue-Wed 9-11") == [33, 34, 57, 58]
  expect hours_of("mon 0-1; sun 23-24") == [0, 167]
  expect hours_of("9-10") == [9, 33, 57, 81, 105, 129, 153]
  expect hours_of("sat-sun").size == 48 and hours_of("sat-sun")[0] == 120
  expect hours_of(" ").size == 168
}

test "days and hours can run past the end of the week" {
  expect hours_of("sun 22-2") == [0, 1, 166, 167]
  expect hours_of("sun-mon 5-6") == [5, 149]
}

test "a schedule that's unclear is refused" {
  text = each("monday", "mon 9", "mon 9-9", "24-3", "9-25", "mon 9-17 x", "mon;", "9-17 mon", "-")
  expect Schedule.parse(text) is none
}

test "a schedule that's accepted has some hours" (text: Text) {
  if Schedule.parse(text) is some(schedule) { expect schedule.is_on.has(true) }
}
