import ./fixtures { acme, review_of, utc }
import ./overview { Entry }
import ./pace { Pace }
import ./shortfall
import ./wording

fn pair() -> Client { acme(["Search,1,,,", "Office,1,mon-fri 9-17,,"]) }

const first_week: List<Text> = ["Search,2027-01-11 00:00,350", "Office,2027-01-11 00:00,300"]

test "the estimate is held back, and today's limit is for the rest of today" {
  review = review_of(pair(), first_week, utc("2027-01-11 06:00"))
  expect review.reported() == 650 and review.estimated() == 12.50 and review.left() == 737.50
  expect review.plans[0].limits == [37.50, 50, 50, 50, 50, 50, 50]
  expect review.plans[1].limits == [80, 80, 80, 80, 80, 0, 0]
  expect review.plans.map(plan => plan.pace?.verdict) == [some(:on_pace), some(:behind)]
}

test "a revision changes what's left by the difference" {
  review = review_of(pair(), first_week + ["Office,2027-01-11 00:00,350"], utc("2027-01-11 00:00"))
  expect review.left() == 700 and review.proposed() == 700
  expect review.plans[1].pace?.verdict == :on_pace
}

test "a lock moves the goals, and not the estimates" {
  review = review_of(pair(), [], utc("2027-01-11 00:00"), [("Search", 400)])
  expect review.plans.map(plan => plan.goal) == [400, 1000]
  expect review.plans.map(plan => plan.status.estimated) == [350, 350]
  expect review.plans.map(plan => plan.limits.sum()) == [50, 650]
}

test "a late report doesn't make a campaign behind" {
  review = review_of(pair(), ["Search,2027-01-05 00:00,50"], utc("2027-01-15 00:00"))
  expect review.plans.map(plan => plan.pace?.verdict) == [some(:on_pace), none]
}

test "a campaign isn't behind before its first day, and is given nothing for those days" {
  client = acme(["Search,1,,,", "Sale,1,,2027-01-16,", "Last year,5,,,2026-12-31"])
  review = review_of(client, ["Sale,2027-01-14 00:00,0"], utc("2027-01-14 00:00"))
  expect review.plans[1].pace == Pace { due: 0, verdict: :on_pace }
  expect review.plans[1].limits == [0, 0, 350, 350] and review.plans[2].goal == 0
}

test "a campaign isn't behind for a weekend before it began to run on them, or for a break" {
  client = acme(["Office,1,mon-fri,,2027-01-10", "Office,1,,2027-01-13,"])
  as_of = each("2027-01-09 00:00", "2027-01-11 00:00", "2027-01-13 00:00")
  review = review_of(client, ["Office,{as_of},700"], utc(as_of))
  expect review.plans[0].pace == Pace { due: 700, verdict: :on_pace }
  expect review.plans[0].limits.filter(limit => limit > 0) == [140, 140, 140, 140, 140]
}

test "reports that keep coming while a campaign is off don't change its pace" (totals: [u8; 5]) {
  var rows = List<Text>(), total = 0
  for day, spent in totals {
    total += spent
    rows.push("Office,2027-01-0{4 + day} 17:00,{total}")
  }

  friday = utc("2027-01-08 17:00")
  before = review_of(pair(), rows, friday).plans[1].pace
  for hours in 1..=64 by 9 {
    rows.push("Office,{friday + 1h * hours},{total}")
    expect review_of(pair(), rows, friday + 1h * hours).plans[1].pace == before
  }
}

// The proofs take the rhythm as given, but here it's learned again with each report.
test "a break changes no pace, whatever was learned before it" (
  totals: [u8; 8],
  lock: Amount?,
  is_reported: Bool,
) {
  client = acme(["Search,1,,,", "Sale,1,sat-sun,2027-01-13,", "Sale,1,6-24,,2027-01-07"])
  locks: List<(Text, Amount)> = if lock is some(total) { [("Sale", total)] } else { [] }
  var rows = List<Text>(), so_far = 0
  for half_day, spent in totals {
    so_far += spent
    rows.push("Sale,{client.start() + 12h * (half_day + 1)},{so_far}")
  }

  stopped = utc("2027-01-08 00:00")
  before = review_of(client, rows, stopped, locks).plans[1].pace
  for hours in 12..=192 by 36 {
    if is_reported { rows.push("Sale,{stopped + 1h * hours},{so_far}") }
    expect review_of(client, rows, stopped + 1h * hours, locks).plans[1].pace == before
  }
}

test "nothing is estimated for a break, or after a campaign's last day" {
  client = acme(["Sale,1,,,2027-01-07", "Sale,1,,2027-01-13,", "Launch,1,,,2027-01-07"])
  rows = ["Sale", "Launch"].map(name => "{name},2027-01-08 00:00,400")
  expect review_of(client, rows, utc("2027-01-13 00:00")).estimated() == 0
  expect review_of(client, rows, utc("2027-01-14 00:00")).estimated() == 100
}

test "before the period everything is left, and after it there are no days" {
  early = review_of(pair(), [], utc("2026-12-01 00:00"))
  expect early.days_left.size == 14 and early.proposed() == 1400
  expect review_of(pair(), first_week, utc("2027-01-18 00:00")).days_left.is_empty()
}

test "a client that's over its budget is proposed nothing" {
  review = review_of(pair(), ["Search,2027-01-05 00:00,1500"], utc("2027-01-05 00:00"))
  expect review.left() < -100 and review.proposed() == 0
}

type Name = search | office
type Hour = Int where -48 <= it <= 400

// The model knows only that the last line for a campaign's newest moment is money that's gone.
test "the limits never pass the budget less the newest figures" (
  reports: List<(Name, Hour, Amount)>,
  lock: Amount?,
  hour: Hour,
) {
  start = utc("2027-01-04 00:00")
  var rows = List<Text>(), newest = Map<Name, (Int, Money)>()
  for (name, at, total) in reports {
    rows.push("{name.name},{start + 1h * at},{total}")
    if 0 < at <= min(hour, 336) and at >= (newest.get(name)?.0 else 0) {
      newest[name] = (at, total)
    }
  }

  client = acme(["search,3,,,", "office,1,mon-fri 9-17,,"])
  locks: List<(Text, Amount)> = if lock is some(total) { [("office", total)] } else { [] }
  review = review_of(client, rows, start + 1h * hour, locks)
  expect review.proposed() <= max(Money(1400) - newest.values().sum(figure => figure.1), 0)
  if hour < 336 { expect review.proposed() == max(review.left(), 0) }
}

type DayOfMonth = Int where 1 <= it <= 19

test "a campaign is ended just when its time in a running budget is over, and then has no pace" (
  last_day: DayOfMonth,
  is_office: Bool,
  report: (Hour, u8)?,
  lock: u16?,
  hour: Hour,
) {
  schedule = if is_office { "mon-fri 9-17" } else { "" }
  client = acme(["Sale,1,{schedule},,2027-01-{last_day.zero_pad(2)}", "Search,1,,,", "Video,1,,,"])
  var rows = List<Text>(), locks: List<(Text, Amount)> = [("Video", 200)]
  if report is some((at, total)) { rows.push("Sale,{client.start() + 1h * at},{total}") }
  if lock is some(total) { locks.push(("Sale", Money(Int(total)))) }

  review = review_of(client, rows, client.start() + 1h * hour, locks)
  (sale, search) = (review.plans[0], review.plans[1])
  hours_on = List
    .filled_by(336, at => at)
    .filter(
      at => 4 + at / 24 <= last_day and (not is_office or (at / 24 % 7 < 5 and 9 <= at % 24 < 17))
    )
  has_ended = hours_on.last() is some(last) and last < hour < 336
  expect (wording.pace(review, sale).text == "ended") == has_ended

  if has_ended {
    entry = Entry.of(review, none)
    expect entry.behind == 0 and entry.ahead == 0
    expect entry.unreported
      == if sale.status.spending.standing is none and sale.status.estimated > 0 { 3 } else { 2 }
    expect sale.goal == sale.status.reported + sale.status.estimated
  } else {
    expect sale.goal == (sale.status.lock else if hours_on.is_empty() { 0 } else { 600 })
  }

  expect search.goal == max(Money(1200) - sale.goal, 0) and review.plans[2].goal == 200
}

test "once the budget has ended, a campaign that stopped early has its whole share again" {
  client = acme(["Sale,1,,,2027-01-05", "Search,1,,,"])
  sale = review_of(client, ["Sale,2027-01-06 00:00,100"], client.end()).plans[0]
  expect sale.goal == 700 and sale.pace == Pace { due: 700, verdict: :behind }
}

test "an ended campaign's goal can pass the largest amount" {
  client = acme(["Sale,1,,,2027-01-05", "Search,1,,,"])
  review = review_of(client, ["Sale,2027-01-05 00:00,1000000000000"], utc("2027-01-07 00:00"))
  expect review.plans[0].goal > 1_000_000_000_000 and review.plans[1].goal == 0
}

test "a forecast follows recent spending, as far as the proposal lets it" {
  // Search has spent 20.00 a day and Office 120.00, so only Office is held back by its limits.
  rows: List<Text> = ["Search,2027-01-11 00:00,140", "Office,2027-01-11 00:00,600"]
  review = review_of(pair(), rows, utc("2027-01-11 06:00"))
  expect review.plans.map(plan => plan.forecast) == [280, 700]
  expect review.forecast() == 980 and shortfall.of_forecast(review) == 420
}

test "a forecast is short only by more than 5%, and only until the budget ends" {
  client = acme(["Search,1,,,"])
  now = each(client.start() - 48h, client.start() + 48h)
  expect review_of(client, [], now).forecast() == 1400
  expect shortfall.of_forecast(review_of(client, [], now, [("Search", 1330)])) is none
  expect shortfall.of_forecast(review_of(client, [], now, [("Search", 1329.99)])) == 70.01

  rows: List<Text> = ["Search,2027-01-11 00:00,0"]
  expect shortfall.of_forecast(review_of(client, rows, client.end() - 1s)) == 1400
  expect shortfall.of_forecast(review_of(client, rows, client.end())) is none
}

test "a short day makes up for what a bound does to the others, and a day off gets nothing" {
  var client = acme(["Shop,1,mon-fri 9-17; sat 10-14,,"])
  (client.budget, client.first_day) = (440, fixtures.date("2027-01-11"))
  (daily, weekday, saturday) = each(
    (Bounds {}, Money(80), Money(40)),
    (Bounds { ceiling: 76 }, Money(76), Money(60)),
    (Bounds { floor: 65 }, Money(75), Money(65)),
  )

  review = review_of(client, [], utc("2027-01-07 00:00"), bounded: [("Shop", daily)])
  expect review.plans[0].limits == List.filled(5, weekday) + [saturday, 0]
}

test "today's bounds are cut by the rhythm, and not by the clock" {
  // It spends three times as much after noon as before.
  rows = List.filled_by(14, i => {
    "Search,{utc("2027-01-04 12:00") + 12h * i},{i / 2 * 40 + if i % 2 == 0 { 10 } else { 40 }}"
  })

  bounded: List<(Text, Bounds)> = [("Search", Bounds { ceiling: 100, floor: 100 })]
  plan = review_of(acme(["Search,1,,,"]), rows, utc("2027-01-11 12:00"), [], bounded).plans[0]
  expect 74 < plan.limits[0] < 76
    and plan.status.days[0].least == plan.limits[0]
    and plan.limits[1] == 100
}

// A campaign's hours on weekdays, and whether it has them at weekends too.
data Hours { opens: Int, closes: Int, has_weekends: Bool }

const hours_of_three = [
  Hours { opens: 0, closes: 24, has_weekends: true },
  Hours { opens: 9, closes: 17, has_weekends: false },
  Hours { opens: 6, closes: 13, has_weekends: true },
]

// The cents of a daily amount that are for what's left of that day, this many hours into the
// period.
fn Hours.cents_left(self, daily: Money, day: Date, hour: Int) -> Int {
  if day.weekday() > 5 and not @has_weekends { return 0 }
  from = max(hour - (Int(day.day) - 4) * 24, @opens)
  daily.units * max(@closes - from, 0) / (@closes - @opens)
}

type Total = Int where 0 <= it <= 1500
data Drawn { spent: u8, lock: Total?, floor: u8?, headroom: u8? }

fn Drawn.bounds(self) -> Bounds {
  floor: Amount? = @floor.map(amount => Amount(Money(Int(amount))))
  Bounds { floor, ceiling: @headroom.map(more => Amount(Money(Int(more)) + (floor else 0))) }
}

// Each campaign's one report covers all of its hours alike, so its rhythm stays flat.
fn review_of_three(drawn: [Drawn], hour: Int, step: money.Step? = none) -> Review {
  var listed = List<Text>(), rows = List<Text>()
  var locks = List<(Text, Amount)>(), bounded = List<(Text, Bounds)>()
  for i, hours in hours_of_three {
    days = if hours.has_weekends { "mon-sun" } else { "mon-fri" }
    listed.push("C{i},{i + 1},{days} {hours.opens}-{hours.closes},,")
    rows.push("C{i},2027-01-06 00:00,{drawn[i].spent}")
    if drawn[i].lock is some(total) { locks.push(("C{i}", Money(total))) }
    bounded.push(("C{i}", drawn[i].bounds()))
  }

  var client = acme(listed.map(row => row[..]))
  client.step = step
  review_of(client, rows, client.start() + 1h * hour, locks, bounded)
}

type Cents = Int where 1 <= it <= 10_000

test "whatever is locked or bounded, the limits keep to the bounds and the shortfalls add up" (
  drawn: [Drawn; 3],
  hour: Hour,
  step: Cents,
) {
  review = review_of_three(drawn, hour, each(none, some(money.Step(Money.units(step)))))
  var locks_ask = 0, floors_ask = 0, has_room = false, has_floors = true
  for i, plan in review.plans {
    (hours, daily) = (hours_of_three[i], drawn[i].bounds())
    var room = 0
    for position, day in review.days_left {
      limit = plan.limits[position].units
      ceiling = hours.cents_left(daily.ceiling else 1_000_000, day, hour)
      floor = if plan.status.lock is none {
        hours.cents_left(daily.floor else 0, day, hour)
      } else {
        0
      }

      expect limit <= ceiling
      room += ceiling
      floors_ask += floor
      if limit < ceiling and plan.status.lock is none { has_room = true }
      if limit < floor { has_floors = false }
    }

    runs = review.days_left.any(day => hours.cents_left(100, day, hour) > 0)
    needs = if runs and plan.status.lock is some(total) {
      max(total - plan.status.used(), 0).units
    } else {
      0
    }

    locks_ask += min(needs, room)
    expect shortfall.under_ceiling(plan).units == max(needs - room, 0)
  }

  left = max(review.left().units, 0)
  expect shortfall.of_locks(review).units == max(locks_ask - left, 0)
  expect shortfall.of_floors(review) == max(floors_ask - max(left - locks_ask, 0), 0)
  expect has_floors == (shortfall.of_floors(review) == 0)
  expect review.unplaced() >= 0 and (review.unplaced() == 0 or not has_room)
}

test "a ceiling caps a goal until the budget ends, and the others share the difference" {
  client = acme(["Slow,1,,,", "Search,1,,,", "Video,2,,,"])
  locks: List<(Text, Amount)> = if each(false, true) { [("Slow", 350)] } else { [] }
  bounded: List<(Text, Bounds)> = [("Slow", Bounds { ceiling: 10 })]
  rows: List<Text> = ["Slow,2027-01-11 00:00,130"]
  for (at, aims) in [("2027-01-11 00:00", [200, 400, 800]), ("2027-01-18 00:00", [350, 350, 700])] {
    review = review_of(client, rows, utc(at), locks, bounded)
    expect review.plans.map(plan => plan.goal) == aims.map(aim => Money(aim))
  }
}

test "no goal is out of its ceiling's reach, floors change none, and bounds change no estimate" (
  drawn: [Drawn; 3],
  hour: Hour,
) {
  plans = review_of_three(drawn, hour).plans
  unbounded = review_of_three(drawn.map(one => Drawn { ..one, floor: none, headroom: none }), hour)
  for i, plan in plans {
    plain = unbounded.plans[i]
    expect plan.status.estimated == plain.status.estimated

    if hour >= 336 or plans.all(one => one.status.bounds.ceiling is none) {
      expect plan.goal == plain.goal
      continue
    }

    daily = plan.status.bounds.ceiling else 1_000_000
    room = unbounded.days_left.sum(day => hours_of_three[i].cents_left(daily, day, hour))
    reach = plan.status.used() + Money.units(room)
    expect min(plain.goal - 0.01, reach) <= plan.goal <= reach
    if plan.status.lock is not none { expect plan.goal == min(plain.goal, reach) }
    if plan.status.lock is none and plan.goal < reach {
      expect plans.sum(one => Money(one.goal)) >= 1400
    }
  }
}

test "a step changes nothing but how a campaign's total falls on its days" (
  drawn: [Drawn; 3],
  hour: Hour,
  step: Cents,
) {
  plain = review_of_three(drawn, hour)
  for i, plan in review_of_three(drawn, hour, Money.units(step)).plans {
    unrounded = plain.plans[i]
    expect plan.limits.sum() == unrounded.limits.sum()
    expect Plan { ..plan, limits: unrounded.limits } == unrounded
  }
}
