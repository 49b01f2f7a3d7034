import ./fixtures { acme, reports_of, review_of, totals_of }
import ./limit_history { History }
import ./saved_faults { Summary }
import ./saved_limits { campaign_rows, replace_client }

fn excess_in(rows: [Row], review: Review) -> Money {
  summary = Summary.of(rows, review) else panic("nothing is saved")
  if summary.faults.first() is some(:past_budget(excess)) { excess } else { 0 }
}

test "a raise to a report from before the save counts in the excess, unless it's out of line" {
  client = acme(campaign_rows)
  saved_at = client.start() + 24h * 3
  reports = reports_of("search", [50, 100, 150], client.start())
    + ["office", "sale"].map(name => "{name},{saved_at},0")
  rows = replace_client([], review_of(client, reports, saved_at))

  // The newest report is from the moment of the save, or from later that day. Then one or more of
  // the three days' reports are raised.
  now = saved_at + each(0h, 1h, 12h)
  (first, total) = (each(0..3), each(200, 250, 600))
  count = each(1..=3 - first)
  raised = reports_of("search", List.filled(count, total), client.start() + 24h * first)
  review = review_of(client, reports + ["search,{now},150"] + raised, now)
  is_out_of_line = count == 1 and client.start() + 24h * (first + 1) < now
  expect excess_in(rows, review) == if is_out_of_line { 0 } else { Money(total - 150) }
}

// A client with one campaign, S, and what has been saved for it.
data Saves { client: Client, history: History = History { rows: [], replaced: [] } }

// Each report is a line of reports.csv without its client.
fn Saves.review(self, reports: [Text], hour: Int) -> Review {
  allowed = @history.of("Acme").allowances(@client)
  review_of(@client, reports, @client.start() + 1h * hour, allowed: allowed)
}

fn Saves.save(edit self, reports: [Text], hour: Int) {
  review = @review(reports, hour)
  @history = History {
    rows: replace_client(@history.rows, review),
    replaced: @history.replaced_by(review),
  }
}

fn Saves.excess(self, reports: [Text], hour: Int) -> Money {
  excess_in(@history.rows, @review(reports, hour))
}

fn Saves.times_out_of_line(self, reports: [Text]) -> List<Moment> {
  listed = @review(reports, 0).plans[0].status.spending.reports
  List
    .filled_by(listed.size, i => i)
    .filter(i => ledger.is_out_of_line(listed, i, @client.period()))
    .map(i => listed[i].as_of)
}

type Hour = Int where -24 <= it < 14 * 24
type EarlyHour = Int where 1 <= it < 100

// The stray may come as a revision, and it or the report after it may be dated in the future.
test "the excess is the same with a report that's out of line as without it" (
  spent: [u8; 5],
  stray_hour: EarlyHour,
  stray_totals: [u16; 2],
  saved_hour: EarlyHour,
  hours_later: EarlyHour,
) {
  var saves = Saves { client: acme(["S,1,,,"]) }
  start = saves.client.start()
  reports = reports_of("S", totals_of(spent.map(amount => Int(amount) + 1)), start, 20h)
  saves.save(reports[..saved_hour / 20], saved_hour)

  stray_at = start + 1h * stray_hour
  with_stray = reports + stray_totals.map(total => "S,{stray_at},{total}")
  if stray_hour % 20 == 0 or saves.times_out_of_line(with_stray) != [stray_at] { return }

  hour = saved_hour + 23 + hours_later
  expect saves.excess(with_stray, hour) == saves.excess(reports, hour)
}

test "saving always clears the excess, whichever reports are out of line" (
  totals: [u8; 5],
  hour: Hour,
) {
  var saves = Saves { client: acme(["S,1,,,"]) }
  reports = List.filled_by(5, i => "S,{saves.client.start() + 20h * (i + 1)},{totals[i]}")
  saves.save(reports, hour)
  expect saves.excess(reports, hour) == 0
}

type Cents = Int where 1 <= it <= 10_000

// Each hour's share is a whole number of cents, so only the step rounds anything.
test "no step gives an excess by itself, however often the limits are saved" (
  hourly: Cents,
  step: Cents,
  gaps: [EarlyHour; 3],
) {
  var saves = Saves { client: acme(["S,1,,,"]) }, hour = -24
  saves.client.budget = Money.units(hourly * 14 * 24)
  saves.client.step = Money.units(step)
  for gap in gaps {
    hour += gap
    saves.save([], hour)
    for later in hour..14 * 24 by 24 { expect saves.excess([], later) == 0 }
  }
}

test "a step excuses only an estimate, and only one that's less than a step over the limits" (
  cents: Cents,
) {
  var saves = Saves { client: acme(["S,1,,,"]) }
  saves.client.step = 5
  saves.save([], 0)

  // Its limits are 100.00 a day, and it goes on as its first day began.
  over = each(Money.units(cents), 0.01, 4.99, 5)
  reports: List<Text> = ["S,2027-01-05 00:00,{over + 100}"]
  for days in 0..4 {
    estimated = over * days
    expect saves.excess(reports, 24 * (days + 1))
      == if estimated < 5 { over } else { over + estimated }
  }
}
