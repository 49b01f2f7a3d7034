import ./feed { Feed }
import ./fixtures { utc }
import ./review { Review }

test "the sample reads back cleanly, and has a campaign for each verdict" {
  // Both clients' clocks change in the four weeks around the second of these.
  now = utc(each("2027-01-07 15:30", "2027-03-24 03:00"))
  made = files(now)
  listed = clients.parse(made[0].1, made[1].1)
  read = Feed.parse(made[2].1, listed)
  expect read.problems.is_empty() and read.unlisted.is_empty()

  shown = Review.of(listed[bikes], read, Map(), Map(), [], now)
  expect shown.plans.filter_map(plan => plan.pace?.verdict) == [:on_pace, :ahead, :behind, :on_pace]
}
