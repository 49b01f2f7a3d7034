// What's learned is judged by the figures that come of it in a review.
import ./fixtures { acme, reports_of, review_of, totals_of, utc }
import ./plan { Plan }

// A campaign's estimate, its forecast, what's due and its limits.
fn Plan.figures(self) -> List<Money> { [@status.estimated, @forecast, @pace?.due else 0] + @limits }

fn expect_near(amounts: [Money], others: [Money], within: Money) {
  expect amounts.size == others.size
  for i, amount in amounts { expect (amount - others[i]).abs() <= within }
}

// The campaign spent one of the amounts in each `gap`: `earlier` up to the budget's start, and
// `current` from then on. It's now eight days into the budget.
fn plan_after(earlier: [Int], current: [Int], gap: Duration) -> Plan {
  client = acme(["S,1,,,"])
  rows = reports_of("S", totals_of(earlier), client.start() - gap * earlier.size, gap)
    + reports_of("S", totals_of(current), client.start(), gap)
  review_of(client, rows, client.start() + 24h * 8).plans[0]
}

type Factor = Int where 2 <= it <= 1000
type ReportCount = Int where 0 <= it <= 8

test "the size of an earlier budget changes no figure" (
  earlier: [u8; 16],
  current: [u8; 8],
  count: ReportCount,
  factor: Factor,
) {
  spent = current[..count].map(amount => Int(amount))
  small = plan_after(earlier.map(amount => Int(amount)), spent, 12h)
  large = plan_after(earlier.map(amount => Int(amount) * factor), spent, 12h)
  expect_near(small.figures(), large.figures(), 0.05)
}

test "a steady budget of any size and length changes nothing for a steady one after it" (
  earlier: u16,
  earlier_count: ReportCount,
  current: u8,
  count: ReportCount,
) {
  spent = List.filled(count, Int(current))
  after = plan_after(List.filled(earlier_count, Int(earlier)), spent, 18h)
  expect after.figures() == plan_after([], spent, 18h).figures()
}

test "an earlier budget of any size teaches which days cost more" (
  size: Factor,
  count: ReportCount,
) {
  // Weekends cost twice as much, and this budget spends its share to within 1%.
  week = [1, 1, 1, 1, 1, 2, 2]
  earlier = List.filled_by(28, day => week[day % 7] * size)
  plan = plan_after(earlier, List.filled_by(count, day => week[day % 7] * 78), 24h)
  expect_near(plan.limits, [78, 78, 78, 78, 156, 156], 2)
}

test "a budget that has seen only cheap days isn't taken for a small one" {
  cheap = each(1, 2, 20, 50)
  week = [cheap, cheap, 100, 100, 100, 100, 100]
  plan = plan_after(List.filled_by(28, day => week[day % 7] * 10), week[..2], 24h)
  expect_near([plan.status.estimated], [Money(500 + cheap)], 25)
}

test "spending on days that cost nothing in the earlier budget doesn't inflate the other days" {
  // It was launched on the last Thursday before this budget, and now spends 100.00 a day.
  earlier = List.filled(24, 0) + List.filled(4, each(1, 100, 10_000))
  expect 700 < plan_after(earlier, [100, 100], 24h).status.used() < 900
}

// Each runs from 9 to 10 on Mondays.
table Week | schedule: Str {
  always   | ""
  office   | "mon-fri 9-17"
  mornings | "mon-fri 9-11"
  uneven   | "mon 9-10; tue-sun"
  weekly   | "mon 6-12"
}

type DayCount = Int where 1 <= it <= 12
type WeekCount = Int where 2 <= it <= 10
type Hour = Int where -48 <= it <= 400
type HourCount = Int where 0 <= it <= 40

test "after a day of reports, a steady campaign keeps its level through any break or new hours" (
  weeks: [Week; 2],
  days_before: DayCount,
  resumes_in: WeekCount,
  hours_after: HourCount,
  budget: u16,
) {
  first_day = fixtures.date("2027-01-04")
  [stops, resumes, last_day] = [days_before - 1, resumes_in * 7, 90].map(
    days => first_day.plus_days(days) else never
  ) else never
  var client = acme(["S,1,{weeks[0].schedule},,{stops}", "S,1,{weeks[1].schedule},{resumes},"])
  (client.budget, client.last_day) = (Money(Int(budget)), last_day)

  times = List.filled_by(days_before, day => client.start() + 24h * (day + 1))
    + [resumes.start_of_day() + 1h * hours_after]
  now = resumes.start_of_day() + 24h * 9
  review = review_of(client, times.map(at => "S,{at},{hours_run(client, at)}"), now)
  expect review.plans[0].status.used() == Money(hours_run(client, now))
}

fn hours_run(client: Client, until: Moment) -> Int {
  client.spans(client.campaigns[0], client.start(), until).sum(span => span.seconds) / 3600
}

test "after a day of reports, the share changes no estimate, whatever came before or comes after" (
  earlier: [u8; 7],
  first: u8,
  later: [u8; 3],
  gap: DayCount,
) {
  var client = acme(["S,1,,,"])
  client.last_day = fixtures.date("2027-02-28")
  start = client.start()

  // The later totals may fall or be out of line, but leave the first in line.
  times = [24h * (gap + 1), 24h * (gap + 1) + 1h, 24h * (gap + 1) + 2h]
  rows = reports_of("S", totals_of(earlier.map(amount => Int(amount))), start - 24h * 7)
    + ["S,{start + 24h},{first}"]
    + List.filled_by(3, i => "S,{start + times[i]},{Int(first) + later[i]}")
  estimate = review_of(client, rows, start + 24h * 20).estimated()
  client.budget = 1_000_000
  expect review_of(client, rows, start + 24h * 20).estimated() == estimate
}

test "a break of some weeks leaves the estimate as it would be with none" (
  spent: [u8; 10],
  after: u8,
) {
  estimates = [14, 21, 28].map(day => {
    var client = acme(["S,1,,,2027-01-13", "S,1,,2027-01-{day},"])
    client.last_day = fixtures.date("2027-01-31")
    (amounts, resumes) = (spent.map(amount => Int(amount)), utc("2027-01-{day} 00:00"))
    rows = reports_of("S", totals_of(amounts), client.start())
      + ["S,{resumes + 1h},{amounts.sum() + after}"]
    review_of(client, rows, resumes + 48h).estimated()
  })

  expect estimates[1] == estimates[0] and estimates[2] == estimates[0]
}

// Reports cover the 21st to the 23rd of December, and the budget runs from the 4th to the 17th.
table OtherDates | dates: Str {
  long_ago       | ",2026-06-30"
  before_reports | "2026-12-01,2026-12-20"
  after_reports  | "2026-12-24,2027-01-03"
  after_budget   | "2027-01-18,"
}

test "a line whose dates meet neither the budget nor earlier reports changes nothing" (
  weeks: [Week; 3],
  other: OtherDates,
  runs_in_budget: Bool,
  earlier: [u8; 7],
  current: [u8; 8],
  count: ReportCount,
  hour: Hour,
) {
  start = utc("2027-01-04 00:00")
  rows = reports_of(
    "S",
    totals_of(earlier.map(amount => Int(amount))),
    utc("2026-12-20 12:00"),
    12h,
  ) + reports_of("S", totals_of(current[..count].map(amount => Int(amount))), start, 10h)
  var listed: List<Text> = ["S,1,{weeks[0].schedule},2026-12-21,2026-12-23"]
  if runs_in_budget { listed.push("S,1,{weeks[1].schedule},2027-01-04,2027-01-17") }
  was = review_of(acme(listed.map(row => row[..])), rows, start + 1h * hour).plans[0]

  listed.push("S,1,{weeks[2].schedule},{other.dates}")
  plan = review_of(acme(listed.map(row => row[..])), rows, start + 1h * hour).plans[0]
  expect plan.figures() == was.figures() and plan.status.spending == was.status.spending
}
