import ./fixtures { acme, pair, review_of, utc }
import ./shortfall

const first_week: List<Text> = ["Search,2027-01-11 00:00,350", "Office,2027-01-11 00:00,300"]

test "the estimate is held back, and today's limit is for the rest of today" {
  review = review_of(pair(), first_week, utc("2027-01-11 06:00"))
  expect review.reported() == 650 and review.estimated() == 12.50 and review.left() == 737.50
  expect review.plans[0].limits == [37.50, 50, 50, 50, 50, 50, 50]
  expect review.plans[1].limits == [80, 80, 80, 80, 80, 0, 0]
  expect review.plans.map(plan => plan.pace?.verdict) == [some(:on_pace), some(:behind)]
}

test "a revision changes what's left by the difference" {
  review = review_of(pair(), first_week + ["Office,2027-01-11 00:00,350"], utc("2027-01-11 00:00"))
  expect review.left() == 700 and review.proposed() == 700
  expect review.plans[1].pace?.verdict == :on_pace
}

test "before the period everything is left, and after it there are no days" {
  early = review_of(pair(), [], utc("2026-12-01 00:00"))
  expect early.days_left.size == 14 and early.proposed() == 1400
  expect review_of(pair(), first_week, utc("2027-01-18 00:00")).days_left.is_empty()
}

test "a client that's over its budget is proposed nothing" {
  review = review_of(pair(), ["Search,2027-01-05 00:00,1500"], utc("2027-01-05 00:00"))
  expect review.left() < -100 and review.proposed() == 0
}

type Name = search | office
pub type Hour = Int where -48 <= it <= 400

// The model knows only that the last line for a campaign's newest moment is money that's gone.
test "the limits never pass the budget less the newest figures" (
  reports: List<(Name, Hour, Amount)>,
  lock: Amount?,
  hour: Hour,
) {
  start = utc("2027-01-04 00:00")
  var rows = List<Text>(), newest = Map<Name, (Int, Money)>()
  for (name, at, total) in reports {
    rows.push("{name.name},{start + 1h * at},{total}")
    if 0 < at <= min(hour, 336) and at >= (newest.get(name)?.0 else 0) {
      newest[name] = (at, total)
    }
  }

  client = acme(["search,3,,,", "office,1,mon-fri 9-17,,"])
  locks: List<(Text, Amount)> = if lock is some(total) { [("office", total)] } else { [] }
  review = review_of(client, rows, start + 1h * hour, locks)
  expect review.proposed() <= max(Money(1400) - newest.values().sum(figure => figure.1), 0)
  if hour < 336 { expect review.proposed() == max(review.left(), 0) }
}

test "a short day makes up for what a bound does to the others, and a day off gets nothing" {
  var client = acme(["Shop,1,mon-fri 9-17; sat 10-14,,"])
  (client.budget, client.first_day) = (440, fixtures.date("2027-01-11"))
  (daily, weekday, saturday) = each(
    (Bounds {}, Money(80), Money(40)),
    (Bounds { ceiling: 76 }, Money(76), Money(60)),
    (Bounds { floor: 65 }, Money(75), Money(65)),
  )

  review = review_of(client, [], utc("2027-01-07 00:00"), bounded: [("Shop", daily)])
  expect review.plans[0].limits == List.filled(5, weekday) + [saturday, 0]
}

test "today's bounds are cut by the rhythm, and not by the clock" {
  // It spends three times as much after noon as before.
  rows = List.filled_by(14, i => {
    "Search,{utc("2027-01-04 12:00") + 12h * i},{i / 2 * 40 + if i % 2 == 0 { 10 } else { 40 }}"
  })

  bounded: List<(Text, Bounds)> = [("Search", Bounds { ceiling: 100, floor: 100 })]
  plan = review_of(acme(["Search,1,,,"]), rows, utc("2027-01-11 12:00"), [], bounded).plans[0]
  expect 74 < plan.limits[0] < 76
    and plan.status.days[0].least == plan.limits[0]
    and plan.limits[1] == 100
}

// A campaign's hours on weekdays, and whether it has them at weekends too.
pub data Hours { opens: Int, closes: Int, has_weekends: Bool }

pub const hours_of_three = [
  Hours { opens: 0, closes: 24, has_weekends: true },
  Hours { opens: 9, closes: 17, has_weekends: false },
  Hours { opens: 6, closes: 13, has_weekends: true },
]

// The cents of a daily amount that are for what's left of that day, this many hours into the
// period.
pub fn Hours.cents_left(self, daily: Money, day: Date, hour: Int) -> Int {
  if day.weekday() > 5 and not @has_weekends { return 0 }
  from = max(hour - (Int(day.day) - 4) * 24, @opens)
  daily.units * max(@closes - from, 0) / (@closes - @opens)
}

type Total = Int where 0 <= it <= 1500
pub data Drawn { spent: u8, lock: Total?, floor: u8?, headroom: u8? }

fn Drawn.bounds(self) -> Bounds {
  floor: Amount? = @floor.map(amount => Amount(Money(Int(amount))))
  Bounds { floor, ceiling: @headroom.map(more => Amount(Money(Int(more)) + (floor else 0))) }
}

// Each campaign's one report covers all of its hours alike, so its rhythm stays flat.
pub fn review_of_three(drawn: [Drawn], hour: Int, step: money.Step? = none) -> Review {
  var listed = List<Text>(), rows = List<Text>()
  var locks = List<(Text, Amount)>(), bounded = List<(Text, Bounds)>()
  for i, hours in hours_of_three {
    days = if hours.has_weekends { "mon-sun" } else { "mon-fri" }
    listed.push("C{i},{i + 1},{days} {hours.opens}-{hours.closes},,")
    rows.push("C{i},2027-01-06 00:00,{drawn[i].spent}")
    if drawn[i].lock is some(total) { locks.push(("C{i}", Money(total))) }
    bounded.push(("C{i}", drawn[i].bounds()))
  }

  var client = acme(listed.map(row => row[..]))
  client.step = step
  review_of(client, rows, client.start() + 1h * hour, locks, bounded)
}

type Cents = Int where 1 <= it <= 10_000

test "whatever is locked or bounded, the limits keep to the bounds and the shortfalls add up" (
  drawn: [Drawn; 3],
  hour: Hour,
  step: Cents,
) {
  review = review_of_three(drawn, hour, each(none, some(money.Step(Money.units(step)))))
  var locks_ask = 0, floors_ask = 0, has_room = false, has_floors = true
  for i, plan in review.plans {
    (hours, daily) = (hours_of_three[i], drawn[i].bounds())
    var room = 0
    for position, day in review.days_left {
      limit = plan.limits[position].units
      ceiling = hours.cents_left(daily.ceiling else 1_000_000, day, hour)
      floor = if plan.status.lock is none {
        hours.cents_left(daily.floor else 0, day, hour)
      } else {
        0
      }

      expect limit <= ceiling
      room += ceiling
      floors_ask += floor
      if limit < ceiling and plan.status.lock is none { has_room = true }
      if limit < floor { has_floors = false }
    }

    runs = review.days_left.any(day => hours.cents_left(100, day, hour) > 0)
    needs = if runs and plan.status.lock is some(total) {
      max(total - plan.status.used(), 0).units
    } else {
      0
    }

    locks_ask += min(needs, room)
    expect shortfall.under_ceiling(plan).units == max(needs - room, 0)
  }

  left = max(review.left().units, 0)
  expect shortfall.of_locks(review).units == max(locks_ask - left, 0)
  expect shortfall.of_floors(review) == max(floors_ask - max(left - locks_ask, 0), 0)
  expect has_floors == (shortfall.of_floors(review) == 0)
  expect review.unplaced() >= 0 and (review.unplaced() == 0 or not has_room)
}

test "a step changes nothing but how a campaign's total falls on its days" (
  drawn: [Drawn; 3],
  hour: Hour,
  step: Cents,
) {
  plain = review_of_three(drawn, hour)
  for i, plan in review_of_three(drawn, hour, Money.units(step)).plans {
    unrounded = plain.plans[i]
    expect plan.limits.sum() == unrounded.limits.sum()
    expect Plan { ..plan, limits: unrounded.limits } == unrounded
  }
}
