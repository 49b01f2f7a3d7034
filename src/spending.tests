import ./fixtures { acme, review_of, utc }
import ./ledger { Ledger }

data Case { client: Client, spending: Spending, now: Moment }

// One campaign has the whole budget, which comes to 100.00 a day.
fn case(
  reports: [(Text, Amount)],
  now: Str,
  schedule: Str = "",
  allowed: [Allowance] = [],
) -> Case {
  client = acme(["Search,1,{schedule},,"])
  var recorded = Ledger.new()
  for arrival, (as_of, total) in reports { recorded.record(utc(as_of), total, arrival) }
  spending = Spending.of(client, client.campaigns[0], recorded.history(), allowed, 1400, utc(now))
  Case { client, spending, now: utc(now) }
}

fn Case.unreported(self) -> Money { @spending.unreported(@client, @client.campaigns[0], @now) }

fn Case.usual_total(self, moment: Str) -> Money {
  @spending.usual_total(@client, @client.campaigns[0], utc(moment))
}

test "the estimate carries on at the level that was reported" {
  busy = case([("2027-01-06 00:00", 480)], "2027-01-06 06:00")
  expect busy.spending.reported() == 480 and busy.unreported() == 60
  expect case([("2027-01-06 00:00", 480)], "2027-01-06 00:00").unreported() == 0
}

test "the plan stands in until there's a day of reports" {
  expect case([], "2027-01-05 12:00").unreported() == 150
  expect 99 < case([("2027-01-04 00:05", 0)], "2027-01-05 00:05").unreported() < 100
}

test "nothing is estimated for hours off, or outside the period" {
  expect case([("2027-01-08 17:00", 700)], "2027-01-11 09:00", "mon-fri 9-17").unreported() == 0
  expect case([], "2027-01-01 00:00").unreported() == 0
  expect case([], "2030-01-01 00:00").unreported() == 1400
}

test "nothing is estimated for a break, or after a campaign's last day" {
  client = acme(["Sale,1,,,2027-01-07", "Sale,1,,2027-01-13,", "Launch,1,,,2027-01-07"])
  rows = ["Sale", "Launch"].map(name => "{name},2027-01-08 00:00,400")
  expect review_of(client, rows, utc("2027-01-13 00:00")).estimated() == 0
  expect review_of(client, rows, utc("2027-01-14 00:00")).estimated() == 100
}

test "an earlier period's reports teach the rhythm, and aren't counted as spent" {
  // In December it spent 10.00 each morning and 90.00 each afternoon. Its total restarted once.
  var reports = List<(Text, Amount)>()
  for day in 1..=28 {
    so_far = Money(100) * ((day - 1) % 14)
    reports.push(("2026-12-{day.zero_pad(2)} 00:00", so_far))
    reports.push(("2026-12-{day.zero_pad(2)} 12:00", so_far + 10))
  }

  fresh = case(reports, "2027-01-05 00:00")
  expect fresh.spending.reported() == 0
  expect 9 < fresh.usual_total("2027-01-04 12:00") < 11 and 98 < fresh.unreported() < 102
}

test "between two reports, the total rises only in scheduled hours" {
  office = case([("2027-01-06 00:00", 160)], "2027-01-07 00:00", "9-17")
  expect office.usual_total("2027-01-04 09:00") == 0
    and office.usual_total("2027-01-04 13:00") == 40
  expect office.usual_total("2027-01-05 03:00") == 80
    and office.usual_total("2027-01-06 00:00") == 160
}

test "a postdated report counts as spent, and isn't estimated again" {
  early = case([("2027-01-05 00:00", 100), ("2027-01-06 00:00", 130)], "2027-01-05 06:00")
  expect early.spending.reported() == 130 and early.unreported() == 0

  later = case([("2027-01-05 00:00", 100), ("2027-01-06 00:00", 130)], "2027-01-05 12:00")
  expect later.unreported() == 20
}

fn limit_from(from: Str, limit: Amount, replaced_at: Moment? = none) -> Allowance {
  counts_from = utc(from)
  day_end = counts_from.round_down(24h) + 24h
  Allowance { campaign: "Search", limit, counts_from, day_end, replaced_at }
}

const slow_start: List<(Text, Amount)> = [("2027-01-05 00:00", 24)]

test "the time that limits covered is taken as a whole, and the rest is estimated as usual" {
  // It usually spends 24.00 a day, and has no limit for the 6th.
  for (limit, estimate) in [(Amount(30), Money(72)), (100, 134)] {
    allowed = [limit_from("2027-01-07 00:00", 10), limit_from("2027-01-05 00:00", limit)]
    expect case(slow_start, "2027-01-08 00:00", "", allowed).unreported() == estimate
  }
}

test "a part of a limit's time counts by the rhythm, rounded up" {
  allowed = [limit_from("2027-01-05 00:00", 1000)]
  expect case(slow_start, "2027-01-05 08:00", "", allowed).unreported() == 333.34

  mornings = case([("2027-01-04 12:00", 24)] + slow_start, "2027-01-05 12:00", "", allowed)
  weights = mornings.spending.rhythm.weights
  expect mornings.unreported() > 800
  expect mornings.unreported().units
    == (100_000 * weights[24..36].sum()).ceil_div(weights[24..48].sum())
}

test "a report frees a limit's time before it, and a later save ends it" {
  allowed = [limit_from("2027-01-05 00:00", 240, utc("2027-01-05 18:00"))]
  reports = slow_start + [("2027-01-05 06:00", 30)]
  expect case(reports, "2027-01-06 00:00", "", allowed).unreported() == 120 + 6
}

test "a limit allows nothing on a day off, or outside the period" {
  allowed = ["01-03", "01-09", "01-18"].map(day => limit_from("2027-{day} 00:00", 5000))
  expect case([], "2027-01-20 00:00", "sun-fri", allowed).unreported() == 1400
}

test "limits that overlap both count, and hide none of the other time" {
  allowed = [limit_from("2027-01-05 00:00", 100), limit_from("2027-01-05 12:00", 100)]
  expect case(slow_start, "2027-01-07 00:00", "", allowed).unreported() == 224
}

test "a postdated report frees nothing until its time has come" {
  reports = slow_start + [("2027-01-06 00:00", 48)]
  allowed = [limit_from("2027-01-05 00:00", 200)]
  expect case(reports, "2027-01-05 12:00", "", allowed).unreported() == 24 + 100 - 48
  expect case(reports, "2027-01-06 00:00", "", allowed).unreported() == 0
}

type Gap = Int where 8 <= it <= 30
type Position = Int where 0 <= it < 7

test "a steady campaign stays steady, wherever a stray report is and whatever it says" (
  gaps: [Gap; 8],
  position: Position,
  cents: u16,
  is_from_last_budget: Bool,
) {
  // It spends 1.00 an hour.
  hours = List.filled_by(gaps.size, i => gaps[..i + 1].sum())
  before = if position > 0 { hours[position - 1] } else { 0 }
  if before * 100 <= cents <= hours[position + 1] * 100 { return }

  // Nothing is known to come before an earlier budget's first report.
  if is_from_last_budget and position == 0 { return }

  client = acme(["Search,1,,,"])
  start = client.start() - if is_from_last_budget { 24h * 14 } else { 0h }
  var recorded = Ledger.new()
  for i, hour in hours {
    recorded.record(
      start + 1h * hour,
      Money.units(if i == position { Int(cents) } else { hour * 100 }),
      i,
    )
  }

  now = client.start() + 300h
  spent = Spending.of(client, client.campaigns[0], recorded.history(), [], 1400, now)
  expect spent.rhythm.weights.all(weight => weight == rhythm.top_weight)

  // With no report in this budget, its share fills in.
  total = Money(if is_from_last_budget { 1250 } else { 300 })
  expect spent.reported() + spent.unreported(client, client.campaigns[0], now) == total
}

test "if the last week has only minutes of usable reports, older ones help to set the level" {
  credited: List<(Text, Amount)> = [("2027-01-15 00:00", 5), ("2027-01-15 00:05", 5)]
  reports = slow_start + [("2027-01-06 00:00", 48)] + credited
  later = case(reports, "2027-01-17 00:00")
  expect 23.90 < later.usual_total("2027-01-17 00:00") - later.usual_total("2027-01-16 00:00") < 24
}
