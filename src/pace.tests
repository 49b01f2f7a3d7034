import zone { Zone }
import ./fixtures { acme, pair, review_of, utc }
import ./schedule { Schedule }

// A campaign has 1,000.00 to spend in two weeks of office hours, from Monday the 4th.
fn pace_at(as_of: Str, spent: Amount, schedule: Str = "mon-fri 9-17") -> Pace {
  even = rhythm.learn(Schedule.parse(schedule) else panic("that isn't a schedule"), [])
  start = utc("2027-01-04 00:00")
  elapsed = week.spans_between(Zone.new_utc(), start, utc(as_of))
  judge(spent, 1000, even, elapsed, week.spans_between(Zone.new_utc(), start, start + 24h * 14))
}

test "a campaign is on pace within 5% of what's due" {
  expect pace_at("2027-01-04 17:00", 100) == Pace { due: 100, verdict: :on_pace }
  expect pace_at("2027-01-04 17:00", each(95, 105)).verdict == :on_pace
  expect pace_at("2027-01-04 17:00", 94.99).verdict == :behind
  expect pace_at("2027-01-04 17:00", 105.01).verdict == :ahead
}

test "nothing more is due over a weekend off" {
  as_of = each("2027-01-08 17:00", "2027-01-10 12:00", "2027-01-11 09:00")
  expect pace_at(as_of, 500) == Pace { due: 500, verdict: :on_pace }
}

test "a weekend campaign isn't behind on its first Friday" {
  expect pace_at("2027-01-08 23:00", 0, "sat-sun") == Pace { due: 0, verdict: :on_pace }
}

test "all of the goal is due at the end" { expect pace_at("2027-01-18 00:00", 0).due == 1000 }

test "nothing is due in a period with no scheduled hours" {
  expect judge(0, 1000, rhythm.learn(Schedule.always(), []), [], []).due == 0
}

test "a late report doesn't make a campaign behind" {
  review = review_of(pair(), ["Search,2027-01-05 00:00,50"], utc("2027-01-15 00:00"))
  expect review.plans.map(plan => plan.pace?.verdict) == [some(:on_pace), none]
}

test "a campaign isn't behind before its first day, and is given nothing for those days" {
  client = acme(["Search,1,,,", "Sale,1,,2027-01-16,", "Last year,5,,,2026-12-31"])
  review = review_of(client, ["Sale,2027-01-14 00:00,0"], utc("2027-01-14 00:00"))
  expect review.plans[1].pace == Pace { due: 0, verdict: :on_pace }
  expect review.plans[1].limits == [0, 0, 350, 350] and review.plans[2].goal == 0
}

test "a campaign isn't behind for a weekend before it began to run on them, or for a break" {
  client = acme(["Office,1,mon-fri,,2027-01-10", "Office,1,,2027-01-13,"])
  as_of = each("2027-01-09 00:00", "2027-01-11 00:00", "2027-01-13 00:00")
  review = review_of(client, ["Office,{as_of},700"], utc(as_of))
  expect review.plans[0].pace == Pace { due: 700, verdict: :on_pace }
  expect review.plans[0].limits.filter(limit => limit > 0) == [140, 140, 140, 140, 140]
}

test "reports that keep coming while a campaign is off don't change its pace" (totals: [u8; 5]) {
  var rows = List<Text>(), total = 0
  for day, spent in totals {
    total += spent
    rows.push("Office,2027-01-0{4 + day} 17:00,{total}")
  }

  friday = utc("2027-01-08 17:00")
  before = review_of(pair(), rows, friday).plans[1].pace
  for hours in 1..=64 by 9 {
    rows.push("Office,{friday + 1h * hours},{total}")
    expect review_of(pair(), rows, friday + 1h * hours).plans[1].pace == before
  }
}

// The proofs take the rhythm as given, but here it's learned again with each report.
test "a break changes no pace, whatever was learned before it" (
  totals: [u8; 8],
  lock: Amount?,
  is_reported: Bool,
) {
  client = acme(["Search,1,,,", "Sale,1,sat-sun,2027-01-13,", "Sale,1,6-24,,2027-01-07"])
  locks: List<(Text, Amount)> = if lock is some(total) { [("Sale", total)] } else { [] }
  var rows = List<Text>(), so_far = 0
  for half_day, spent in totals {
    so_far += spent
    rows.push("Sale,{client.start() + 12h * (half_day + 1)},{so_far}")
  }

  stopped = utc("2027-01-08 00:00")
  before = review_of(client, rows, stopped, locks).plans[1].pace
  for hours in 12..=192 by 36 {
    if is_reported { rows.push("Sale,{stopped + 1h * hours},{so_far}") }
    expect review_of(client, rows, stopped + 1h * hours, locks).plans[1].pace == before
  }
}
