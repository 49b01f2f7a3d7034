// Daily ceilings and floors.
import io
import ../bounds { Bounds }
import ../fixtures { disk_with_books }
import ../money { Money }
import ./desk { Desk, append, down, pair_spending, replace_in, right, saved_total, up }

with Fs, Disk, FileInfo, FileControl = disk_with_books()

fn Desk.gives_daily(self, s: Money, t: Money) -> Bool {
  @app.review.plans.map(plan => plan.limits) == [List.filled(25, s), List.filled(25, t)]
}

fn Desk.goals(self) -> List<Money> { @app.review.plans.map(plan => Money(plan.goal)) }

test "c sets a ceiling for every manager, and an empty entry removes it" {
  var desk = Desk.new("2027-01-07 00:00", [pair_spending(50, 5)])
  var other = Desk.new("2027-01-07 00:00")
  before = desk.press(down)
  screen = desk.press("c6\r")
  expect desk.gives_daily(104.80, 6) and desk.goals() == [2920, 180]
  expect screen.contains("Forecast 1,705.00")
  expect screen.ends_with("c ceiling f floor s save a all ? help q quit")

  var restarted = Desk.new("2027-01-07 00:00")
  other.app.follow(other.now)
  expect restarted.press(down) == screen and other.press(down) == screen

  expect desk.press("f7\r").contains("A floor of 7.00 can't be above")
  expect desk.press("\x1b") == screen
  expect desk.press("c\r") == before
}

test "a bound is judged by what another manager has set since the screen was drawn" {
  var desk = Desk.new("2027-01-07 00:00", [pair_spending(50, 5)])
  var other = Desk.new("2027-01-07 00:00")
  _ = desk.press("c6")
  _ = other.press("f7\r")
  expect desk.press("\r").contains("A floor of 7.00 can't be above")
  _ = desk.press("0\r")
  expect desk.app.review.plans[0].status.bounds == Bounds { ceiling: 60, floor: 7 }
}

test "a mistyped bound removes nothing, and neither does an empty total" {
  var desk = Desk.new("2027-01-07 00:00", [pair_spending(50, 5)])
  screen = desk.press("lc0\r")
  expect desk.gives_daily(0, 110.80)
  expect desk.press(each("c6,5\r", "f-1\r", "e\r")).contains("Type an amount")
  expect desk.press("\x1b") == screen
}

test "a bound isn't shown as set if it can't be saved, or while a file is broken" {
  var desk = Desk.new()
  is_broken = each(false, true)
  if is_broken { append("clients.csv", "Cedar") } else { Fs.free_bytes = 0 }
  _ = desk.wait()
  message = if is_broken { "Nothing was changed." } else { "The ceiling may not be saved." }
  expect desk.press("c6\r").contains(message)
  expect desk.app.review.plans[0].status.bounds.ceiling is none
    and not io.exists("books/locks.json")
}

test "money that no ceiling has room for is unplaced, and the rest can be saved" {
  var desk = Desk.new("2027-01-07 00:00", [pair_spending(50, 5)])
  expect desk.press("c80\r{down}c6\r").contains("620.00 is unplaced")
  expect desk.gives_daily(80, 6) and desk.goals() == [2300, 180]

  at_noon = Desk.new("2027-01-07 12:00")
  expect at_noon.app.review.plans.map(plan => plan.limits[0]) == [40, 3]
  expect desk.press("s").contains("2,150.00 in all") and saved_total("A") == 2150
}

test "it says how far short a ceiling leaves a lock" {
  var desk = Desk.new("2027-01-07 00:00", [pair_spending(50, 5)])
  screen = desk.press("{down}c6\re1000\r")
  expect desk.gives_daily(104.80, 6) and desk.goals() == [2920, 180]
  expect screen.contains("The ceiling leaves T's lock 820.00 short.")
  expect not screen.contains("so they're cut") and not screen.contains("lock 180.00")
  expect desk.press("{up}c0\re400\r").contains("Ceilings leave 2 locks 920.00 short in all.")
}

test "a floor keeps a campaign going past its share, as far as the locks leave money for it" {
  var desk = Desk.new("2027-01-07 00:00", [pair_spending(300, 50)])
  expect desk.gives_daily(0, 40)
  expect not desk.press("f10\r").contains("missing")
  expect desk.gives_daily(10, 30) and desk.goals() == [1550, 1550]
  expect desk.press("{down}e1200\r").contains("150.00 is missing for the floors")
  expect desk.gives_daily(4, 36)
}

test "floors that ask for more than is left are cut in proportion" {
  var desk = Desk.new("2027-01-07 00:00", [pair_spending(300, 50)])
  expect desk.press("f30\r{down}f20\r").contains("250.00 is missing for the floors")
  expect desk.gives_daily(24, 16)
}

test "a campaign's bounds are marked, and so are the days that are at one" {
  replace_in("clients.csv", "900,2027-02-01,2027-02-03", "440,2027-01-11,2027-01-17")
  replace_in("campaigns.csv", "Video,1,", "Video,1,mon-fri 9-17; sat 10-14")
  var desk = Desk.new("2027-01-07 00:00")
  capped = desk.press("{right}3c76\r")
  expect capped.contains("\n▲ Video") and capped.contains("▲ ceiling 76.00 a day\n")
  expect capped.contains("11 Jan {"▲76.00 ".repeat(5)}60.00 0.00")

  raised = desk.press("f65\r")
  expect raised.contains("\n▲▼ Video") and raised.contains("▼ floor 65.00 a day\n")
  expect raised.contains("11 Jan {"75.00 ".repeat(5)}▼65.00 0.00")

  locked = desk.press("c\rl")
  expect locked.contains("\n▼ Video") and locked.contains("ignored while it's locked")
  expect locked.contains("11 Jan {"80.00 ".repeat(5)}40.00 0.00")
}

test "the limits page gives today's part of a bound, and has room for a mark on any amount" {
  daily = Money(10.pow(each(2..=11)))
  replace_in("clients.csv", "1400", "1000000000000")
  var desk = Desk.new()
  screen = desk.press("{down}c0\r{up}3c{daily}\rf1\r")
  (whole, part) = (money.show(daily), money.show(daily.div(4, :down) * 3))
  expect screen.contains("▲ ceiling {whole} a day, and {part} today")
  expect screen.count("▲{part}") == 1 and screen.count("▲{whole}") == 6
}
