import ./bounds { Bounds }
import ./fixtures { acme, pair, review_of, utc }
import ./money { Amount }
import ./overview { Entry }
import ./pace { Pace }
import ./review { Drawn, Hour, hours_of_three, review_of_three }
import ./wording

test "a lock moves the goals, and not the estimates" {
  review = review_of(pair(), [], utc("2027-01-11 00:00"), [("Search", 400)])
  expect review.plans.map(plan => plan.goal) == [400, 1000]
  expect review.plans.map(plan => plan.status.estimated) == [350, 350]
  expect review.plans.map(plan => plan.limits.sum()) == [50, 650]
}

type DayOfMonth = Int where 1 <= it <= 19

test "a campaign is ended just when its time in a running budget is over, and then has no pace" (
  last_day: DayOfMonth,
  is_office: Bool,
  report: (Hour, u8)?,
  lock: u16?,
  hour: Hour,
) {
  schedule = if is_office { "mon-fri 9-17" } else { "" }
  client = acme(["Sale,1,{schedule},,2027-01-{last_day.zero_pad(2)}", "Search,1,,,", "Video,1,,,"])
  var rows = List<Text>(), locks: List<(Text, Amount)> = [("Video", 200)]
  if report is some((at, total)) { rows.push("Sale,{client.start() + 1h * at},{total}") }
  if lock is some(total) { locks.push(("Sale", Money(Int(total)))) }

  review = review_of(client, rows, client.start() + 1h * hour, locks)
  (sale, search) = (review.plans[0], review.plans[1])
  hours_on = List
    .filled_by(336, at => at)
    .filter(
      at => 4 + at / 24 <= last_day and (not is_office or (at / 24 % 7 < 5 and 9 <= at % 24 < 17))
    )
  has_ended = hours_on.last() is some(last) and last < hour < 336
  expect (wording.pace(review, sale).text == "ended") == has_ended

  if has_ended {
    entry = Entry.of(review, none)
    expect entry.behind == 0 and entry.ahead == 0
    expect entry.unreported
      == if sale.status.spending.standing is none and sale.status.estimated > 0 { 3 } else { 2 }
    expect sale.goal == sale.status.reported + sale.status.estimated
  } else {
    expect sale.goal == (sale.status.lock else if hours_on.is_empty() { 0 } else { 600 })
  }

  expect search.goal == max(Money(1200) - sale.goal, 0) and review.plans[2].goal == 200
}

test "once the budget has ended, a campaign that stopped early has its whole share again" {
  client = acme(["Sale,1,,,2027-01-05", "Search,1,,,"])
  sale = review_of(client, ["Sale,2027-01-06 00:00,100"], client.end()).plans[0]
  expect sale.goal == 700 and sale.pace == Pace { due: 700, verdict: :behind }
}

test "an ended campaign's goal can pass the largest amount" {
  client = acme(["Sale,1,,,2027-01-05", "Search,1,,,"])
  review = review_of(client, ["Sale,2027-01-05 00:00,1000000000000"], utc("2027-01-07 00:00"))
  expect review.plans[0].goal > 1_000_000_000_000 and review.plans[1].goal == 0
}

test "a ceiling caps a goal until the budget ends, and the others share the difference" {
  client = acme(["Slow,1,,,", "Search,1,,,", "Video,2,,,"])
  locks: List<(Text, Amount)> = if each(false, true) { [("Slow", 350)] } else { [] }
  bounded: List<(Text, Bounds)> = [("Slow", Bounds { ceiling: 10 })]
  rows: List<Text> = ["Slow,2027-01-11 00:00,130"]
  for (at, aims) in [("2027-01-11 00:00", [200, 400, 800]), ("2027-01-18 00:00", [350, 350, 700])] {
    review = review_of(client, rows, utc(at), locks, bounded)
    expect review.plans.map(plan => plan.goal) == aims.map(aim => Money(aim))
  }
}

test "no goal is out of its ceiling's reach, floors change none, and bounds change no estimate" (
  drawn: [Drawn; 3],
  hour: Hour,
) {
  plans = review_of_three(drawn, hour).plans
  unbounded = review_of_three(drawn.map(one => Drawn { ..one, floor: none, headroom: none }), hour)
  for i, plan in plans {
    plain = unbounded.plans[i]
    expect plan.status.estimated == plain.status.estimated

    if hour >= 336 or plans.all(one => one.status.bounds.ceiling is none) {
      expect plan.goal == plain.goal
      continue
    }

    daily = plan.status.bounds.ceiling else 1_000_000
    room = unbounded.days_left.sum(day => hours_of_three[i].cents_left(daily, day, hour))
    reach = plan.status.used() + Money.units(room)
    expect min(plain.goal - 0.01, reach) <= plan.goal <= reach
    if plan.status.lock is not none { expect plan.goal == min(plain.goal, reach) }
    if plan.status.lock is none and plan.goal < reach {
      expect plans.sum(one => Money(one.goal)) >= 1400
    }
  }
}
