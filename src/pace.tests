import zone { Zone }
import ./fixtures { utc }
import ./schedule { Schedule }

// A campaign has 1,000.00 to spend in two weeks of office hours, from Monday the 4th.
fn pace_at(as_of: Str, spent: Amount, schedule: Str = "mon-fri 9-17") -> Pace {
  even = rhythm.learn(Schedule.parse(schedule) else panic("that isn't a schedule"), [])
  start = utc("2027-01-04 00:00")
  elapsed = week.spans_between(Zone.new_utc(), start, utc(as_of))
  judge(spent, 1000, even, elapsed, week.spans_between(Zone.new_utc(), start, start + 24h * 14))
}

test "a campaign is on pace within 5% of what's due" {
  expect pace_at("2027-01-04 17:00", 100) == Pace { due: 100, verdict: :on_pace }
  expect pace_at("2027-01-04 17:00", each(95, 105)).verdict == :on_pace
  expect pace_at("2027-01-04 17:00", 94.99).verdict == :behind
  expect pace_at("2027-01-04 17:00", 105.01).verdict == :ahead
}

test "nothing more is due over a weekend off" {
  as_of = each("2027-01-08 17:00", "2027-01-10 12:00", "2027-01-11 09:00")
  expect pace_at(as_of, 500) == Pace { due: 500, verdict: :on_pace }
}

test "a weekend campaign isn't behind on its first Friday" {
  expect pace_at("2027-01-08 23:00", 0, "sat-sun") == Pace { due: 0, verdict: :on_pace }
}

test "all of the goal is due at the end" { expect pace_at("2027-01-18 00:00", 0).due == 1000 }

test "nothing is due in a period with no scheduled hours" {
  expect judge(0, 1000, rhythm.learn(Schedule.always(), []), [], []).due == 0
}
