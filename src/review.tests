import ./fixtures { acme, reports_of, review_of, totals_of, utc }
import ./overview { Entry }
import ./wording

fn pair() -> Client { acme(["Search,1,,,", "Office,1,mon-fri 9-17,,"]) }

const first_week: List<Text> = ["Search,2027-01-11 00:00,350", "Office,2027-01-11 00:00,300"]

test "the estimate is held back, and today's limit is for the rest of today" {
  review = review_of(pair(), first_week, utc("2027-01-11 06:00"))
  expect review.reported() == 650 and review.estimated() == 12.50 and review.left() == 737.50
  expect review.lines[0].limits == [37.50, 50, 50, 50, 50, 50, 50]
  expect review.lines[1].limits == [80, 80, 80, 80, 80, 0, 0]
  expect review.lines.map(line => line.pace?.verdict) == [some(:on_pace), some(:behind)]
}

test "a revision changes what's left by the difference" {
  review = review_of(pair(), first_week + ["Office,2027-01-11 00:00,350"], utc("2027-01-11 00:00"))
  expect review.left() == 700 and review.proposed() == 700
  expect review.lines[1].pace?.verdict == :on_pace
}

test "a lock moves the goals, and not the estimates" {
  review = review_of(pair(), [], utc("2027-01-11 00:00"), [("Search", 400)])
  expect review.lines.map(line => line.goal) == [400, 1000]
  expect review.lines.map(line => line.estimated) == [350, 350]
  expect review.lines.map(line => line.limits.sum()) == [50, 650]
}

test "a late report doesn't make a campaign behind" {
  review = review_of(pair(), ["Search,2027-01-05 00:00,50"], utc("2027-01-15 00:00"))
  expect review.lines.map(line => line.pace?.verdict) == [some(:on_pace), none]
}

test "a campaign isn't behind before its first day, and is given nothing for those days" {
  client = acme(["Search,1,,,", "Sale,1,,2027-01-16,", "Last year,5,,,2026-12-31"])
  review = review_of(client, ["Sale,2027-01-14 00:00,0"], utc("2027-01-14 00:00"))
  expect review.lines[1].pace == Pace { due: 0, verdict: :on_pace }
  expect review.lines[1].limits == [0, 0, 350, 350] and review.lines[2].goal == 0
}

test "a campaign isn't behind for a weekend before it began to run on them, or for a break" {
  client = acme(["Office,1,mon-fri,,2027-01-10", "Office,1,,2027-01-13,"])
  as_of = each("2027-01-09 00:00", "2027-01-11 00:00", "2027-01-13 00:00")
  review = review_of(client, ["Office,{as_of},700"], utc(as_of))
  expect review.lines[0].pace == Pace { due: 700, verdict: :on_pace }
  expect review.lines[0].limits.filter(limit => limit > 0) == [140, 140, 140, 140, 140]
}

test "reports that keep coming while a campaign is off don't change its pace" (totals: [u8; 5]) {
  var rows = List<Text>(), total = 0
  for day, spent in totals {
    total += spent
    rows.push("Office,2027-01-0{4 + day} 17:00,{total}")
  }

  friday = utc("2027-01-08 17:00")
  before = review_of(pair(), rows, friday).lines[1].pace
  for hours in 1..=64 by 9 {
    rows.push("Office,{friday + 1h * hours},{total}")
    expect review_of(pair(), rows, friday + 1h * hours).lines[1].pace == before
  }
}

// The proofs take the rhythm as given, but here it's learned again with each report.
test "a break changes no pace, whatever was learned before it" (
  totals: [u8; 8],
  lock: Amount?,
  is_reported: Bool,
) {
  client = acme(["Search,1,,,", "Sale,1,sat-sun,2027-01-13,", "Sale,1,6-24,,2027-01-07"])
  locks: List<(Text, Amount)> = if lock is some(total) { [("Sale", total)] } else { [] }
  var rows = List<Text>(), so_far = 0
  for half_day, spent in totals {
    so_far += spent
    rows.push("Sale,{client.start() + 12h * (half_day + 1)},{so_far}")
  }

  stopped = utc("2027-01-08 00:00")
  before = review_of(client, rows, stopped, locks).lines[1].pace
  for hours in 12..=192 by 36 {
    if is_reported { rows.push("Sale,{stopped + 1h * hours},{so_far}") }
    expect review_of(client, rows, stopped + 1h * hours, locks).lines[1].pace == before
  }
}

test "nothing is estimated for a break, or after a campaign's last day" {
  client = acme(["Sale,1,,,2027-01-07", "Sale,1,,2027-01-13,", "Launch,1,,,2027-01-07"])
  rows = ["Sale", "Launch"].map(name => "{name},2027-01-08 00:00,400")
  expect review_of(client, rows, utc("2027-01-13 00:00")).estimated() == 0
  expect review_of(client, rows, utc("2027-01-14 00:00")).estimated() == 100
}

test "before the period everything is left, and after it there are no days" {
  early = review_of(pair(), [], utc("2026-12-01 00:00"))
  expect early.days_left.size == 14 and early.proposed() == 1400
  expect review_of(pair(), first_week, utc("2027-01-18 00:00")).days_left.is_empty()
}

test "a client that's over its budget is proposed nothing" {
  review = review_of(pair(), ["Search,2027-01-05 00:00,1500"], utc("2027-01-05 00:00"))
  expect review.left() < -100 and review.proposed() == 0
}

type Name = search | office
type Hour = Int where -48 <= it <= 400

// The model knows only that the last line for a campaign's newest moment is money that's gone.
test "the limits never pass the budget less the newest figures" (
  reports: List<(Name, Hour, Amount)>,
  lock: Amount?,
  hour: Hour,
) {
  start = utc("2027-01-04 00:00")
  var rows = List<Text>(), newest = Map<Name, (Int, Money)>()
  for (name, at, total) in reports {
    rows.push("{name.name},{start + 1h * at},{total}")
    if 0 < at <= min(hour, 336) and at >= (newest.get(name)?.0 else 0) {
      newest[name] = (at, total)
    }
  }

  client = acme(["search,3,,,", "office,1,mon-fri 9-17,,"])
  locks: List<(Text, Amount)> = if lock is some(total) { [("office", total)] } else { [] }
  review = review_of(client, rows, start + 1h * hour, locks)
  expect review.proposed() <= max(Money(1400) - newest.values().sum(figure => figure.1), 0)
  if hour < 336 { expect review.proposed() == max(review.left(), 0) }
}

type DayOfMonth = Int where 1 <= it <= 19

test "a campaign is ended just when its time in a running budget is over, and then has no pace" (
  last_day: DayOfMonth,
  is_office: Bool,
  report: (Hour, u8)?,
  lock: u16?,
  hour: Hour,
) {
  schedule = if is_office { "mon-fri 9-17" } else { "" }
  client = acme(["Sale,1,{schedule},,2027-01-{last_day.zero_pad(2)}", "Search,1,,,", "Video,1,,,"])
  var rows = List<Text>(), locks: List<(Text, Amount)> = [("Video", 200)]
  if report is some((at, total)) { rows.push("Sale,{client.start() + 1h * at},{total}") }
  if lock is some(total) { locks.push(("Sale", Money(Int(total)))) }

  review = review_of(client, rows, client.start() + 1h * hour, locks)
  (sale, search) = (review.lines[0], review.lines[1])
  hours_on = List
    .filled_by(336, at => at)
    .filter(
      at => 4 + at / 24 <= last_day and (not is_office or (at / 24 % 7 < 5 and 9 <= at % 24 < 17))
    )
  has_ended = hours_on.last() is some(last) and last < hour < 336
  expect (wording.pace(review, sale).text == "ended") == has_ended

  if has_ended {
    entry = Entry.of(review, none)
    expect entry.behind == 0 and entry.ahead == 0
    expect entry.unreported
      == if sale.spending.standing is none and sale.estimated > 0 { 3 } else { 2 }
    expect sale.goal == sale.reported + sale.estimated
  } else {
    expect sale.goal == (sale.lock else if hours_on.is_empty() { 0 } else { 600 })
  }

  expect search.goal == max(Money(1200) - sale.goal, 0) and review.lines[2].goal == 200
}

test "once the budget has ended, a campaign that stopped early has its whole share again" {
  client = acme(["Sale,1,,,2027-01-05", "Search,1,,,"])
  sale = review_of(client, ["Sale,2027-01-06 00:00,100"], client.end()).lines[0]
  expect sale.goal == 700 and sale.pace == Pace { due: 700, verdict: :behind }
}

test "an ended campaign's goal can pass the largest amount" {
  client = acme(["Sale,1,,,2027-01-05", "Search,1,,,"])
  review = review_of(client, ["Sale,2027-01-05 00:00,1000000000000"], utc("2027-01-07 00:00"))
  expect review.lines[0].goal > 1_000_000_000_000 and review.lines[1].goal == 0
}

test "a forecast follows recent spending, as far as the proposal lets it" {
  // Search has spent 20.00 a day and Office 120.00, so only Office is held back by its limits.
  rows: List<Text> = ["Search,2027-01-11 00:00,140", "Office,2027-01-11 00:00,600"]
  review = review_of(pair(), rows, utc("2027-01-11 06:00"))
  expect review.lines.map(line => line.forecast) == [280, 700]
  expect review.forecast() == 980 and review.forecast_shortfall() == 420
}

test "a forecast is short only by more than 5%, and only until the budget ends" {
  client = acme(["Search,1,,,"])
  now = each(client.start() - 48h, client.start() + 48h)
  expect review_of(client, [], now).forecast() == 1400
  expect review_of(client, [], now, [("Search", 1330)]).forecast_shortfall() is none
  expect review_of(client, [], now, [("Search", 1329.99)]).forecast_shortfall() == 70.01

  rows: List<Text> = ["Search,2027-01-11 00:00,0"]
  expect review_of(client, rows, client.end() - 1s).forecast_shortfall() == 1400
  expect review_of(client, rows, client.end()).forecast_shortfall() is none
}

test "a short day makes up for what a bound does to the others, and a day off gets nothing" {
  var client = acme(["Shop,1,mon-fri 9-17; sat 10-14,,"])
  (client.budget, client.first_day) = (440, fixtures.date("2027-01-11"))
  (daily, weekday, saturday) = each(
    (Bounds {}, Money(80), Money(40)),
    (Bounds { ceiling: 76 }, Money(76), Money(60)),
    (Bounds { floor: 65 }, Money(75), Money(65)),
  )

  review = review_of(client, [], utc("2027-01-07 00:00"), bounded: [("Shop", daily)])
  expect review.lines[0].limits == List.filled(5, weekday) + [saturday, 0]
}

test "today's bounds are cut by the rhythm, and not by the clock" {
  // It spends three times as much after noon as before.
  rows = List.filled_by(14, i => {
    "Search,{utc("2027-01-04 12:00") + 12h * i},{i / 2 * 40 + if i % 2 == 0 { 10 } else { 40 }}"
  })

  bounded: List<(Text, Bounds)> = [("Search", Bounds { ceiling: 100, floor: 100 })]
  line = review_of(acme(["Search,1,,,"]), rows, utc("2027-01-11 12:00"), [], bounded).lines[0]
  expect 74 < line.limits[0] < 76 and line.days[0].least == line.limits[0] and line.limits[1] == 100
}

// A campaign's hours on weekdays, and whether it has them at weekends too.
data Hours { opens: Int, closes: Int, has_weekends: Bool }

const hours_of_three = [
  Hours { opens: 0, closes: 24, has_weekends: true },
  Hours { opens: 9, closes: 17, has_weekends: false },
  Hours { opens: 6, closes: 13, has_weekends: true },
]

// The cents of a daily amount that are for what's left of that day, this many hours into the
// period.
fn Hours.cents_left(self, daily: Money, day: Date, hour: Int) -> Int {
  if day.weekday() > 5 and not @has_weekends { return 0 }
  from = max(hour - (Int(day.day) - 4) * 24, @opens)
  daily.units * max(@closes - from, 0) / (@closes - @opens)
}

type Total = Int where 0 <= it <= 1500
data Drawn { spent: u8, lock: Total?, floor: u8?, headroom: u8? }

fn Drawn.bounds(self) -> Bounds {
  floor: Amount? = @floor.map(amount => Amount(Money(Int(amount))))
  Bounds { floor, ceiling: @headroom.map(more => Amount(Money(Int(more)) + (floor else 0))) }
}

// Each campaign's one report covers all of its hours alike, so its rhythm stays flat.
fn review_of_three(drawn: [Drawn], hour: Int, step: money.Step? = none) -> Review {
  var listed = List<Text>(), rows = List<Text>()
  var locks = List<(Text, Amount)>(), bounded = List<(Text, Bounds)>()
  for i, hours in hours_of_three {
    days = if hours.has_weekends { "mon-sun" } else { "mon-fri" }
    listed.push("C{i},{i + 1},{days} {hours.opens}-{hours.closes},,")
    rows.push("C{i},2027-01-06 00:00,{drawn[i].spent}")
    if drawn[i].lock is some(total) { locks.push(("C{i}", Money(total))) }
    bounded.push(("C{i}", drawn[i].bounds()))
  }

  var client = acme(listed.map(row => row[..]))
  client.step = step
  review_of(client, rows, client.start() + 1h * hour, locks, bounded)
}

type Cents = Int where 1 <= it <= 10_000

test "whatever is locked or bounded, the limits keep to the bounds and the shortfalls add up" (
  drawn: [Drawn; 3],
  hour: Hour,
  step: Cents,
) {
  review = review_of_three(drawn, hour, each(none, some(money.Step(Money.units(step)))))
  var locks_ask = 0, floors_ask = 0, has_room = false, has_floors = true
  for i, line in review.lines {
    (hours, daily) = (hours_of_three[i], drawn[i].bounds())
    var room = 0
    for position, day in review.days_left {
      limit = line.limits[position].units
      ceiling = hours.cents_left(daily.ceiling else 1_000_000, day, hour)
      floor = if line.lock is none { hours.cents_left(daily.floor else 0, day, hour) } else { 0 }
      expect limit <= ceiling
      room += ceiling
      floors_ask += floor
      if limit < ceiling and line.lock is none { has_room = true }
      if limit < floor { has_floors = false }
    }

    runs = review.days_left.any(day => hours.cents_left(100, day, hour) > 0)
    needs = if runs and line.lock is some(total) { max(total - line.used(), 0).units } else { 0 }
    locks_ask += min(needs, room)
    expect line.ceiling_shortfall().units == max(needs - room, 0)
  }

  left = max(review.left().units, 0)
  expect review.lock_shortfall().units == max(locks_ask - left, 0)
  expect review.floor_shortfall() == max(floors_ask - max(left - locks_ask, 0), 0)
  expect has_floors == (review.floor_shortfall() == 0)
  expect review.unplaced() >= 0 and (review.unplaced() == 0 or not has_room)
}

test "a ceiling caps a goal until the budget ends, and the others share the difference" {
  client = acme(["Slow,1,,,", "Search,1,,,", "Video,2,,,"])
  locks: List<(Text, Amount)> = if each(false, true) { [("Slow", 350)] } else { [] }
  bounded: List<(Text, Bounds)> = [("Slow", Bounds { ceiling: 10 })]
  rows: List<Text> = ["Slow,2027-01-11 00:00,130"]
  for (at, aims) in [("2027-01-11 00:00", [200, 400, 800]), ("2027-01-18 00:00", [350, 350, 700])] {
    review = review_of(client, rows, utc(at), locks, bounded)
    expect review.lines.map(line => line.goal) == aims.map(aim => Money(aim))
  }
}

test "no goal is out of its ceiling's reach, floors change none, and bounds change no estimate" (
  drawn: [Drawn; 3],
  hour: Hour,
) {
  lines = review_of_three(drawn, hour).lines
  unbounded = review_of_three(drawn.map(one => Drawn { ..one, floor: none, headroom: none }), hour)
  for i, line in lines {
    plain = unbounded.lines[i]
    expect line.estimated == plain.estimated

    if hour >= 336 or lines.all(one => one.bounds.ceiling is none) {
      expect line.goal == plain.goal
      continue
    }

    daily = line.bounds.ceiling else 1_000_000
    room = unbounded.days_left.sum(day => hours_of_three[i].cents_left(daily, day, hour))
    reach = line.used() + Money.units(room)
    expect min(plain.goal - 0.01, reach) <= line.goal <= reach
    if line.lock is not none { expect line.goal == min(plain.goal, reach) }
    if line.lock is none and line.goal < reach { expect lines.sum(one => Money(one.goal)) >= 1400 }
  }
}

test "a step changes nothing but how a campaign's total falls on its days" (
  drawn: [Drawn; 3],
  hour: Hour,
  step: Cents,
) {
  plain = review_of_three(drawn, hour)
  for i, line in review_of_three(drawn, hour, Money.units(step)).lines {
    unrounded = plain.lines[i]
    expect line.limits.sum() == unrounded.limits.sum()
    expect Line { ..line, limits: unrounded.limits } == unrounded
  }
}

// A campaign's estimate, its forecast, what's due and its limits.
fn Line.figures(self) -> List<Money> { [@estimated, @forecast, @pace?.due else 0] + @limits }

fn expect_near(amounts: [Money], others: [Money], within: Money) {
  expect amounts.size == others.size
  for i, amount in amounts { expect (amount - others[i]).abs() <= within }
}

// The campaign spent one of the amounts in each `gap`: `earlier` up to the budget's start, and
// `current` from then on. It's now eight days into the budget.
fn line_after(earlier: [Int], current: [Int], gap: Duration) -> Line {
  client = acme(["S,1,,,"])
  rows = reports_of("S", totals_of(earlier), client.start() - gap * earlier.size, gap)
    + reports_of("S", totals_of(current), client.start(), gap)
  review_of(client, rows, client.start() + 24h * 8).lines[0]
}

type Factor = Int where 2 <= it <= 1000
type ReportCount = Int where 0 <= it <= 8

test "the size of an earlier budget changes no figure" (
  earlier: [u8; 16],
  current: [u8; 8],
  count: ReportCount,
  factor: Factor,
) {
  spent = current[..count].map(amount => Int(amount))
  small = line_after(earlier.map(amount => Int(amount)), spent, 12h)
  large = line_after(earlier.map(amount => Int(amount) * factor), spent, 12h)
  expect_near(small.figures(), large.figures(), 0.05)
}

test "a steady budget of any size and length changes nothing for a steady one after it" (
  earlier: u16,
  earlier_count: ReportCount,
  current: u8,
  count: ReportCount,
) {
  spent = List.filled(count, Int(current))
  after = line_after(List.filled(earlier_count, Int(earlier)), spent, 18h)
  expect after.figures() == line_after([], spent, 18h).figures()
}

test "an earlier budget of any size teaches which days cost more" (
  size: Factor,
  count: ReportCount,
) {
  // Weekends cost twice as much, and this budget spends its share to within 1%.
  week = [1, 1, 1, 1, 1, 2, 2]
  earlier = List.filled_by(28, day => week[day % 7] * size)
  line = line_after(earlier, List.filled_by(count, day => week[day % 7] * 78), 24h)
  expect_near(line.limits, [78, 78, 78, 78, 156, 156], 2)
}

test "a budget that has seen only cheap days isn't taken for a small one" {
  cheap = each(1, 2, 20, 50)
  week = [cheap, cheap, 100, 100, 100, 100, 100]
  line = line_after(List.filled_by(28, day => week[day % 7] * 10), week[..2], 24h)
  expect_near([line.estimated], [Money(500 + cheap)], 25)
}

test "spending on days that cost nothing in the earlier budget doesn't inflate the other days" {
  // It was launched on the last Thursday before this budget, and now spends 100.00 a day.
  earlier = List.filled(24, 0) + List.filled(4, each(1, 100, 10_000))
  expect 700 < line_after(earlier, [100, 100], 24h).used() < 900
}

// Each runs from 9 to 10 on Mondays.
table Week | schedule: Str {
  always   | ""
  office   | "mon-fri 9-17"
  mornings | "mon-fri 9-11"
  uneven   | "mon 9-10; tue-sun"
  weekly   | "mon 6-12"
}

type DayCount = Int where 1 <= it <= 12
type WeekCount = Int where 2 <= it <= 10
type HourCount = Int where 0 <= it <= 40

test "after a day of reports, a steady campaign keeps its level through any break or new hours" (
  weeks: [Week; 2],
  days_before: DayCount,
  resumes_in: WeekCount,
  hours_after: HourCount,
  budget: u16,
) {
  first_day = fixtures.date("2027-01-04")
  [stops, resumes, last_day] = [days_before - 1, resumes_in * 7, 90].map(
    days => first_day.plus_days(days) else never
  ) else never
  var client = acme(["S,1,{weeks[0].schedule},,{stops}", "S,1,{weeks[1].schedule},{resumes},"])
  (client.budget, client.last_day) = (Money(Int(budget)), last_day)

  times = List.filled_by(days_before, day => client.start() + 24h * (day + 1))
    + [resumes.start_of_day() + 1h * hours_after]
  now = resumes.start_of_day() + 24h * 9
  review = review_of(client, times.map(at => "S,{at},{hours_run(client, at)}"), now)
  expect review.lines[0].used() == Money(hours_run(client, now))
}

fn hours_run(client: Client, until: Moment) -> Int {
  client.spans(client.campaigns[0], client.start(), until).sum(span => span.seconds) / 3600
}

test "after a day of reports, the share changes no estimate, whatever came before or comes after" (
  earlier: [u8; 7],
  first: u8,
  later: [u8; 3],
  gap: DayCount,
) {
  var client = acme(["S,1,,,"])
  client.last_day = fixtures.date("2027-02-28")
  start = client.start()

  // The later totals may fall or be out of line, but leave the first in line.
  times = [24h * (gap + 1), 24h * (gap + 1) + 1h, 24h * (gap + 1) + 2h]
  rows = reports_of("S", totals_of(earlier.map(amount => Int(amount))), start - 24h * 7)
    + ["S,{start + 24h},{first}"]
    + List.filled_by(3, i => "S,{start + times[i]},{Int(first) + later[i]}")
  estimate = review_of(client, rows, start + 24h * 20).estimated()
  client.budget = 1_000_000
  expect review_of(client, rows, start + 24h * 20).estimated() == estimate
}

test "a break of some weeks leaves the estimate as it would be with none" (
  spent: [u8; 10],
  after: u8,
) {
  estimates = [14, 21, 28].map(day => {
    var client = acme(["S,1,,,2027-01-13", "S,1,,2027-01-{day},"])
    client.last_day = fixtures.date("2027-01-31")
    (amounts, resumes) = (spent.map(amount => Int(amount)), utc("2027-01-{day} 00:00"))
    rows = reports_of("S", totals_of(amounts), client.start())
      + ["S,{resumes + 1h},{amounts.sum() + after}"]
    review_of(client, rows, resumes + 48h).estimated()
  })

  expect estimates[1] == estimates[0] and estimates[2] == estimates[0]
}

// Reports cover the 21st to the 23rd of December, and the budget runs from the 4th to the 17th.
table OtherDates | dates: Str {
  long_ago       | ",2026-06-30"
  before_reports | "2026-12-01,2026-12-20"
  after_reports  | "2026-12-24,2027-01-03"
  after_budget   | "2027-01-18,"
}

test "a line whose dates meet neither the budget nor earlier reports changes nothing" (
  weeks: [Week; 3],
  other: OtherDates,
  runs_in_budget: Bool,
  earlier: [u8; 7],
  current: [u8; 8],
  count: ReportCount,
  hour: Hour,
) {
  start = utc("2027-01-04 00:00")
  rows = reports_of(
    "S",
    totals_of(earlier.map(amount => Int(amount))),
    utc("2026-12-20 12:00"),
    12h,
  ) + reports_of("S", totals_of(current[..count].map(amount => Int(amount))), start, 10h)
  var listed: List<Text> = ["S,1,{weeks[0].schedule},2026-12-21,2026-12-23"]
  if runs_in_budget { listed.push("S,1,{weeks[1].schedule},2027-01-04,2027-01-17") }
  was = review_of(acme(listed.map(row => row[..])), rows, start + 1h * hour).lines[0]

  listed.push("S,1,{weeks[2].schedule},{other.dates}")
  line = review_of(acme(listed.map(row => row[..])), rows, start + 1h * hour).lines[0]
  expect line.figures() == was.figures() and line.spending == was.spending
}
