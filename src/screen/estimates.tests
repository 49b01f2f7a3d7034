// What's estimated since the newest report: money that's held for saved limits, and the level.
import ../fixtures { Account, disk_with_books, reports_of, totals_of, utc }
import ../money { Money }
import ./desk { Desk, append, saved_total }

with Fs, Disk, FileInfo, FileControl = disk_with_books()

test "the estimate grows as time passes" {
  var desk = Desk.new()
  expect desk.wait(3h).contains("since 18.75 = 731.25 left")
}

// By the 4th, S has spent 10.00 a day, and has 100.00 a day left.
fn slow_start() -> Account {
  Account { budget: 2830, reports: reports_of("S", [10, 20, 30]) }
}

test "what saved limits allowed since the newest report is held back, with no warning" {
  var desk = Desk.new("2027-01-04 00:00", [slow_start()])
  expect desk.press("s").contains("28 days: 2,800.00 in all")
  midnight = desk.wait(24h * 3)
  expect midnight.contains("~300.00 2,830.00 2,500.00") and not midnight.contains("pass the budget")
  noon = desk.wait(12h)
  expect noon.contains("~350.00 2,830.00 2,450.00") and not noon.contains("pass the budget")
}

test "it's still held after another save and a restart, until a report frees it" {
  var desk = Desk.new("2027-01-04 00:00", [slow_start()])
  expect desk.press("s").contains("28 days: 2,800.00 in all")
  _ = desk.wait(24h * 3)
  _ = desk.press("e330\rsl")
  expect saved_total("A") == 0

  var restarted = Desk.new("2027-01-07 00:00")
  expect restarted.press("").contains("~300.00 2,830.00 2,500.00")
  append("reports.csv", "A,S,2027-01-07 00:00,60\n")
  expect restarted.press("s").contains("~0.00 2,830.00 2,770.00")
}

test "limits below a campaign's usual spending don't lower its estimate" {
  account = Account { budget: 580, reports: reports_of("S", [100, 200, 300]) }
  var desk = Desk.new("2027-01-04 00:00", [account])
  expect desk.press("s").contains("28 days: 280.00 in all")
  expect desk.wait(24h).contains("~100.00 580.00 180.00")
}

test "after a budget that ran out early, the share fills in" {
  reports: List<Text> = ["S,2026-12-20 00:00,3100", "S,2026-12-27 00:00,3100"]
  var desk = Desk.new("2027-01-04 00:00", [Account { reports }])
  expect desk.press("").contains("since 300.00 = 2,800.00 left\nForecast 3,100.00\n")
  expect desk.app.review.proposed() == 2800
  expect desk.press("a").contains("A 2,800.00 28 - - 1 - none")
}

test "a campaign that's on plan stays so after a larger or a smaller budget" {
  december = reports_of("S", totals_of(List.filled(31, each(1000, 10))), utc("2026-12-01 00:00"))
  reports = december + reports_of("S", [100, 200])
  var desk = Desk.new("2027-01-08 00:00", [Account { reports }])
  expect desk.press("").contains("S on pace 200.00 5d ~500.00")
  expect desk.limits() == List.filled(24, Money(100))
}

test "the first report after a break doesn't lose the campaign's level" {
  (daily, total, balance) = each(
    (200, "2008.33", "since 391.67 = 700.00 left\nForecast 3,100.00"),
    (10, "100.42", "since 19.59 = 2,979.99 left\nForecast 240.02"),
  )
  reports = reports_of("S", totals_of(List.filled(10, daily))) + ["S,2027-01-18 01:00,{total}"]
  campaigns: List<Text> = ["S,1,,,2027-01-10", "S,1,,2027-01-18,"]
  var desk = Desk.new("2027-01-20 00:00", [Account { campaigns, reports }])
  expect desk.press("").contains(balance)
}

// S has reported up to the 14th, and has spent this much in two hours of each weekday.
fn mornings_until(last_day: Str, daily: Int, further_line: Str) -> Account {
  spent = List.filled_by(13, day => if day % 7 is 1 | 2 { 0 } else { daily })
  Account {
    campaigns: ["S,1,mon-fri 9-11,2027-01-01,{last_day}", further_line],
    reports: reports_of("S", totals_of(spent)),
  }
}

test "longer hours to come don't make the share fill in again" {
  daily = each(200, 10)
  desk = Desk.new("2027-01-18 00:00", [mornings_until("2027-01-24", daily, "S,1,,2027-01-25,")])
  expect desk.app.review.estimated() == Money(2 * daily)
}

test "a line for February or last June changes nothing in January" {
  (daily, balance) = each(
    (200, "since 400.00 = 900.00 left\nForecast 3,100.00"),
    (10, "since 20.00 = 2,990.00 left\nForecast 210.00"),
  )
  further: Text = each("S,1,,2027-02-01,", "S,1,,,2026-06-30")
  var desk = Desk.new("2027-01-18 00:00", [mornings_until("2027-01-31", daily, further)])
  screen = desk.press("2")
  expect screen.contains(balance) and screen.count("·") == 168 - 10
}
