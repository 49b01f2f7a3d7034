import io
import ./fixtures { Account, disk_with_books, reports_of, totals_of, utc }
import ./screen/desk {
  Desk, append, down, falling_to, left, pair_spending, replace_in, right, saved_total,
}

with Fs, Disk, FileInfo, FileControl = disk_with_books()

test "the screen has the client's balance and a row for each campaign" {
  var desk = Desk.new()
  expect desk.press("").lines()[..6] == [
    "Acme 1/2 7 days left, to Sun 17 Jan Mon 11 Jan 06:00 UTC",
    "Budget 1,400.00 - reported 650.00 - since 12.50 = 737.50 left",
    "Forecast 1,300.00, which is 100.00 short of the budget.",
    "Campaign Pace Reported Age Since Goal Proposed Today Forecast",
    "Search on pace 350.00 6h ~12.50 700.00 337.50 37.50 700.00",
    "Office behind 14% 300.00 6h ~0.00 700.00 400.00 80.00 600.00",
  ]
}

test "the arrows go round the clients" {
  var desk = Desk.new()
  screen = desk.press(each(left, right))
  expect screen.starts_with("Birch 2/2 starts Mon 1 Feb Mon 11 Jan 15:00 JST")
  expect screen.contains("Video not begun 0.00 - ~0.00 900.00 900.00 -")
  expect desk.press(right).starts_with("Acme")
}

test "the estimate grows as time passes" {
  var desk = Desk.new()
  expect desk.wait(3h).contains("since 18.75 = 731.25 left")
}

test "a revision appears by itself, and replaces the figure" {
  var desk = Desk.new()
  append("reports.csv", "Acme,Office,2027-01-11 00:00,350\n")
  expect desk.wait().contains("Office on pace 350.00")
}

test "the same campaign stays selected when the list changes" {
  var desk = Desk.new()
  _ = desk.press(down)
  io.save("books/campaigns.csv", "client,campaign,share,schedule\nAcme,Office,1,\nAcme,Search,1,\n")
  _ = desk.wait()
  expect desk.app.selected == 0 and desk.press(right).contains("It has no campaigns")
}

test "the figures stay while a file is broken, and move on once it's mended" {
  var desk = Desk.new()
  append("clients.csv", "Cedar")
  screen = desk.wait()
  expect screen.contains("out of date. clients.csv: line 4") and screen.contains("Search on pace")

  append("clients.csv", ",5,2027-01-01,2027-01-02,UTC\n")
  expect desk.wait().starts_with("Acme 1/3") and desk.app.trouble is none
}

test "doubtful reports are pointed out" {
  var desk = Desk.new()
  append("reports.csv", "Acne,Search,2027-01-11 01:00,1\n")
  expect desk.wait().contains("clients that aren't listed: Acne")
  append("reports.csv", "Acme,Search,2027-01-12 01:00,400\n")
  expect desk.wait().contains("Search has a report that's dated in the future")
  append("reports.csv", "Acme,Search,soon,1\nAcme\n")
  expect desk.wait().contains("reports.csv: line 6: as_of should be")
}

test "each warning is shown exactly if it applies, whatever else there is to say" {
  causes = [
    ("Acme,Office,2027-01-11 00:00,400", "would now pass the budget"),
    ("Acme,Search,2027-01-12 00:00,351", "dated in the future"),
    ("Zenith,Search,2027-01-11 00:00,1", "aren't listed: Zenith"),
    ("Acme,Search,soon,1", "as_of should be"),
  ].map(((line, warning)) => (line, warning, each(false, true)))
  is_cut = each(false, true)

  var desk = Desk.new()
  _ = desk.press(if is_cut { "e2000\rs" } else { "s" })
  for (line, _, applies) in causes {
    if applies { append("reports.csv", "{line}\n") }
  }

  // The notice of the save is still there after the first wait.
  for screen in [desk.wait(), desk.wait(10s)] {
    expect screen.contains("so they're cut") == is_cut
    for (_, warning, applies) in causes { expect screen.contains(warning) == applies }
  }
}

test "the rhythm page marks the hours off" {
  var desk = Desk.new()
  screen = desk.press("{down}2")
  expect screen.contains("Mon {"· ".repeat(9)}{"█".repeat(16)}· · · · · · · 20%")
  expect screen.contains("Sun {"· ".repeat(24)}0%")
}

test "the limits page is a calendar" {
  var desk = Desk.new()
  _ = desk.wait(24h * 3)
  expect desk.press("{down}3").contains("Sat Sun\n14 Jan 110.00 110.00 0.00 0.00\n")
}

test "the reports page shows what was revised, and scrolls" {
  var desk = Desk.new()
  for hour in 10..24 {
    append("reports.csv", "Acme,Search,2027-01-10 {hour}:00,{300 + hour}\n")
  }

  append("reports.csv", "Acme,Search,2027-01-01 00:00,9\nAcme,Search,2027-01-02 00:00,19\n")
  append("reports.csv", "Acme,Search,2027-01-11 00:00,340\n")
  _ = desk.wait()
  top = desk.press("4")
  expect top.contains("Mon 11 Jan 00:00 340.00 revised from 350.00")
    and not top.contains("Fri 1 Jan")
  expect desk.press("\x1b[6~").contains("Fri 1 Jan 00:00 9.00 outside this budget")
  expect desk.press("\x1b[5~") == top
}

test "a lists all of the clients, keeps up with the reports, and opens one" {
  var desk = Desk.new()
  expect desk.press("sa").lines()[..3] == [
    "Client Left Days Behind Ahead No report Short Limits",
    "Acme 737.50 7 1 - - 100.00 saved",
    "Birch 900.00 3 - - - - none",
  ]

  _ = desk.press(down)
  append("reports.csv", "Acme,Office,2027-01-11 00:00,2000\n")
  expect desk.wait().contains("Acme 962.51 over 7 - 1 - - too high")
  expect desk.press("\r").starts_with("Birch 2/2")
  expect desk.press("a\x1b").starts_with("Birch 2/2")
}

test "the list of clients judges each pace by the locks" {
  var desk = Desk.new()
  expect desk.press("{down}e500\ra").contains("Acme 737.50 7 1 1 - 200.00 none")
}

test "? explains the screen, and q closes that before it quits" {
  var desk = Desk.new()
  expect desk.press("?").contains("Today Its limit for the rest of today")
  expect not desk.press("q").contains("Help") and not desk.session.has_quit()
}

type Step = press(u8) | wait(hours: u8) | resize(u8, u8) | report(hour: u8, total: money.Amount)

test "whatever is done, the screen draws and the saved limits fit the budget" (steps: List<Step>) {
  keys = [
    "l",
    "+",
    "-",
    "s",
    "a",
    "z",
    "?",
    "e",
    "c",
    "f",
    "1",
    "2",
    "3",
    "4",
    "\r",
    "\x1b",
    down,
    right,
  ]
  var desk = Desk.new()
  for step in steps.first_items(20) {
    match step {
      :press(key) => _ = desk.press(keys[key % keys.size])
      :wait(hours) => _ = desk.wait(1h * hours)
      :resize(columns, rows) => desk.session.resize((columns % 100 + 1, rows % 30 + 1))
      :report(hour, total) => {
        append("reports.csv", "Acme,Search,{utc("2027-01-09 00:00") + 1h * hour},{total}\n")
      }
    }
  }

  _ = desk.wait()
  expect saved_total("Acme") <= 1100 and saved_total("Birch") <= 900
}

test "a narrow screen leaves out columns, and not names or digits" {
  var desk = Desk.new(size: (52, 24))
  expect desk.press("")
    .contains("Campaign Pace Reported Goal Proposed\nSearch on pace 350.00 700.00 337.50")
}

test "the chart's axis has room for a total that has since fallen" {
  append("reports.csv", "Acme,Search,2027-01-08 00:00,1200\nAcme,Search,2027-01-09 00:00,1200\n")
  var desk = Desk.new(size: (80, 25))
  expect desk.press("").contains("1,200.00┤")
}

test "the limits page has room for a million a day" {
  replace_in("clients.csv", "Birch,900", "Birch,3000000")
  var desk = Desk.new()
  expect desk.press("{right}3").count("1,000,000.00") == 3
}

test "amounts of every size are shown whole" {
  budget = 10.pow(each(3..=12))
  peak = min(budget * each(1, 100), 1_000_000_000_000)
  replace_in("clients.csv", "1400", "{budget}")
  for day in [8, 9] {
    append("reports.csv", "Acme,Search,2027-01-0{day} 00:00,{peak}\n")
  }

  var desk = Desk.new(size: (each(64, 80), 24))
  expect desk.press("").contains("{money.show(money.Money(peak))}┤")
  screen = desk.press("3")
  limits = screen.cut_text("←→ client").0.cut_text("4 Reports").1 else never
  expect desk.app.review.lines[0].limits.all(limit => limits.words().has(money.show(limit)))
  expect not limits.contains("…")
  expect desk.press("4").contains(money.show(money.Money(peak)))
  expect desk.press("a").contains(money.show(desk.app.review.left().abs()))
}

// By the 4th, S has spent 10.00 a day, and has 100.00 a day left.
fn slow_start() -> Account {
  Account { budget: 2830, reports: reports_of("S", [10, 20, 30]) }
}

test "what saved limits allowed since the newest report is held back, with no warning" {
  var desk = Desk.new("2027-01-04 00:00", [slow_start()])
  expect desk.press("s").contains("28 days: 2,800.00 in all")
  midnight = desk.wait(24h * 3)
  expect midnight.contains("~300.00 2,830.00 2,500.00") and not midnight.contains("pass the budget")
  noon = desk.wait(12h)
  expect noon.contains("~350.00 2,830.00 2,450.00") and not noon.contains("pass the budget")
}

test "it's still held after another save and a restart, until a report frees it" {
  var desk = Desk.new("2027-01-04 00:00", [slow_start()])
  expect desk.press("s").contains("28 days: 2,800.00 in all")
  _ = desk.wait(24h * 3)
  _ = desk.press("e330\rsl")
  expect saved_total("A") == 0

  var restarted = Desk.new("2027-01-07 00:00")
  expect restarted.press("").contains("~300.00 2,830.00 2,500.00")
  append("reports.csv", "A,S,2027-01-07 00:00,60\n")
  expect restarted.press("s").contains("~0.00 2,830.00 2,770.00")
}

test "limits below a campaign's usual spending don't lower its estimate" {
  account = Account { budget: 580, reports: reports_of("S", [100, 200, 300]) }
  var desk = Desk.new("2027-01-04 00:00", [account])
  expect desk.press("s").contains("28 days: 280.00 in all")
  expect desk.wait(24h).contains("~100.00 580.00 180.00")
}

test "one stray report changes neither the estimate nor the limits, and is marked" {
  stray = each(0, 3000)
  reports = reports_of("S", [100, 200, stray, 400, 500])
  var desk = Desk.new("2027-01-07 00:00", [Account { reports }])
  expect desk.app.review.lines[0].limits == List.filled(25, money.Money(100))
  screen = desk.press("4")
  expect screen.contains("reported 500.00 - since 100.00") and screen.count("out of line") == 1
  expect screen.contains("Mon 4 Jan 00:00 {stray.with_commas()}.00 out of line")

  append("reports.csv", "A,S,2027-01-04 00:00,300\n")
  expect not desk.wait().contains("out of line")
}

test "a report that's revised out of line says both, and still counts as reported" {
  reports = reports_of("S", [100, 200, 300, 400, 500]) + ["S,2027-01-04 00:00,3000"]
  var desk = Desk.new("2027-01-07 00:00", [Account { budget: 9000, reports }])
  screen = desk.press("4")
  expect screen.contains("3,000.00 out of line revised from 300.00")
  expect screen.contains("reported 3,000.00 - since 100.00")
}

test "a report's notes wrap, so the mark cuts off no amount" {
  totals = [(1, 100), (2, 1_000_000_000_000), (3, 300), (2, 0)]
  reports = totals.map(((day, total)) => "S,2026-12-0{day} 00:00,{total}")
  var desk = Desk.new("2027-01-07 00:00", [Account { reports }])
  expect desk.press("4")
    .replace("\n", " ")
    .contains("0.00 out of line revised from 1,000,000,000,000.00 outside this budget Tue 1 Dec")
}

// S and T have each spent 50.00 a day.
fn t_runs_to(last_day: Str) -> Account {
  Account { ..pair_spending(50, 50), campaigns: ["S,1,,,", "T,1,,,{last_day}"] }
}

test "a campaign that has ended isn't behind, and leaves the rest of its goal to the others" {
  var desk = Desk.new("2027-01-07 00:00", [t_runs_to("2027-01-06")])
  screen = desk.press(each("", "{down}e1000\r\x1b[A"))
  expect screen.contains("T ended 300.00 0m ~0.00 300.00 0.00 0.00")
  expect screen.contains("S behind 44% 300.00 0m ~0.00 2,800.00 2,500.00")

  // It's 541.935..., and what's due is rounded down.
  expect screen.contains("due at last report 541.93")
  expect desk.press("a").contains("A 2,500.00 25 1 - - 1,250.00 none")
}

test "a campaign that will run again keeps its whole share" {
  var desk = Desk.new("2027-01-07 00:00", [t_runs_to("2027-01-14")])
  screen = desk.press("")
  expect screen.contains("S on pace 300.00 0m ~0.00 1,550.00")
  expect screen.contains("T behind 54% 300.00 0m ~0.00 1,550.00")
}

test "the forecasts are shown, with how far short of the budget they are" {
  var desk = Desk.new("2027-01-07 00:00", [pair_spending(50, 5)])
  screen = desk.press("")
  expect screen.contains("Forecast 1,705.00, which is 1,395.00 short of the budget.")
  expect screen.contains("S on pace 300.00 0m ~0.00 1,550.00 1,250.00 50.00 1,550.00")
  expect screen.contains("T behind 90% 30.00 0m ~0.00 1,550.00 1,520.00 60.80 155.00")
  expect desk.press("a").contains("A 2,770.00 25 1 - - 1,395.00 none")
}

test "the forecasts push no column out of the table, and the selected one is still shown" {
  var desk = Desk.new("2027-01-07 00:00", [pair_spending(50, 5)])
  screen = desk.press("l{down}")
  expect screen.contains("Campaign Pace Reported Age Since Goal Proposed Today\n")
  expect screen.contains("Its forecast 155.00")
}

test "the list of clients has room for a name beside the largest shortfall" {
  account = Account { budget: 1_000_000_000_000, reports: reports_of("S", [0, 0]) }
  var desk = Desk.new("2027-01-07 00:00", [account])
  expect desk.press("a").lines()[1] == "A 1,000,000,000,000.00 1 - 1,000,000,000,000.00 none"
}

test "the warnings fit 80 by 24 together, and none hides that the budget would be passed" {
  var desk = Desk.new("2027-01-07 00:00", [pair_spending(50, 5)])
  _ = desk.press("sc150\re9000\r{down}c6\rf5\r")
  append("campaigns.csv", "A,U,1,,2027-01-20,\n")
  append("reports.csv", "A,T,2027-01-07 00:00,31\nA,T,2027-01-09 00:00,32\n")
  append("reports.csv", "Z,T,2027-01-07 00:00,1\nA,T,soon,1\n")
  for i in 0..6 {
    append("campaigns.csv", "A,V{i},1,,,2027-01-03\n")
    for row in reports_of("V{i}", [10, 20, 0]) { append("reports.csv", "A,{row}\n") }
  }

  _ = desk.wait()
  screen = desk.press(each("1", "2", "3", "4"))
  for text in [
    "short of the budget",
    "would now pass the budget by 1.00",
    "as_of should be",
    "V0's total has fallen",
    "so they're cut",
    "missing for the floors",
    "above a ceiling",
    "no saved limit",
    "The ceiling leaves S's lock",
    "dated in the future",
    "aren't listed: Z",
    "Campaign Pace",
    "q quit",
  ] {
    expect screen.contains(text)
  }
}

test "the help explains forecasts, bounds and the step, with no need to scroll" {
  var desk = Desk.new()
  screen = desk.press("?")
  for text in ["Choose a campaign", "ceiling ▲ or floor ▼", "Forecast Its", "Unplaced Money"] {
    expect screen.contains(text)
  }

  expect screen.contains("Step Rounds limits") and screen.contains("so its total is kept")
}

test "after a budget that ran out early, the share fills in" {
  reports: List<Text> = ["S,2026-12-20 00:00,3100", "S,2026-12-27 00:00,3100"]
  var desk = Desk.new("2027-01-04 00:00", [Account { reports }])
  expect desk.press("").contains("since 300.00 = 2,800.00 left\nForecast 3,100.00\n")
  expect desk.app.review.proposed() == 2800
  expect desk.press("a").contains("A 2,800.00 28 - - 1 - none")
}

test "a campaign that's on plan stays so after a larger or a smaller budget" {
  december = reports_of("S", totals_of(List.filled(31, each(1000, 10))), utc("2026-12-01 00:00"))
  reports = december + reports_of("S", [100, 200])
  var desk = Desk.new("2027-01-08 00:00", [Account { reports }])
  expect desk.press("").contains("S on pace 200.00 5d ~500.00")
  expect desk.limits() == List.filled(24, money.Money(100))
}

test "a total that falls is warned of while it stays down, and still counts" {
  var desk = Desk.new("2027-01-07 00:00", [falling_to(0)])
  expect desk.press("").contains("S's total has fallen by 500.00.")
  expect desk.press("s").contains("25 days: 3,100.00 in all")
  append("reports.csv", "A,S,2027-01-08 00:00,0\n")
  expect desk.wait(24h).contains("S's total has fallen by 500.00.")
}

test "the warning of a fall ends with a higher report, or a revision" {
  var desk = Desk.new("2027-01-07 00:00", [falling_to(350)])
  expect desk.press("").contains("S's total has fallen by 150.00.")
  append("reports.csv", each("A,S,2027-01-08 00:00,550\n", "A,S,2027-01-07 00:00,600\n"))
  expect not desk.wait(24h).contains("fallen")
}

test "a fall from a report that's out of line isn't warned of" {
  var desk = Desk.new("2027-01-07 00:00", [falling_to(480)])
  expect not desk.press("").contains("fallen")
}

type Hundreds = Int where 0 <= it <= 5
type DayOfWeek = Int where 1 <= it <= 7

// The last reports may be dated in the future.
test "each campaign that's below an unmarked report is named, with how far" (
  totals: [[Hundreds; 5]; 2],
  day: DayOfWeek,
) {
  names = ["S", "T"]
  reports = [0, 1].flat_map(i => {
    reports_of(names[i], totals[i].map(count => count * 100)) + ["{names[i]},2027-01-01 00:00,900"]
  })

  var desk =
    Desk.new("2027-01-0{day} 00:00", [Account { campaigns: ["S,1,,,", "T,1,,,"], reports }])
  for i, name in names {
    screen = desk.press("4")
    unmarked = screen.lines().filter_map(line => money.parse(try line.cut_text("Jan 00:00 ").1))
    fall = (unmarked.max() else never) - desk.app.review.lines[i].reported
    for shown in [screen, desk.press(down)] {
      expect shown.contains("{name}'s total has fallen") == (fall > 0)
      expect fall <= 0 or shown.contains("{name}'s total has fallen by {money.show(fall)}.")
    }
  }
}

// Each of these campaigns has fallen by 20.00, as of the 4th.
fn all_falling(names: [Text]) -> Account {
  Account {
    campaigns: names.map(name => "{name},1,,,"),
    reports: names.flat_map(name => reports_of(name, [10, 20, 0])),
  }
}

test "however many totals fall, each can be seen and the keys stay, until the budget ends" {
  names = List.filled_by(30, i => "C{i}")
  var desk = Desk.new("2027-01-31 00:00", [all_falling(names)])
  for i, name in names {
    screen = desk.press(if i == 0 { "" } else { down })
    expect screen.contains("{name}'s total has fallen by 20.00.") and screen.ends_with("q quit")
    expect screen.contains("30 totals have fallen, by 600.00 in all.")
  }

  expect not desk.wait(24h).contains("fallen")
}

test "the first report after a break doesn't lose the campaign's level" {
  (daily, total, balance) = each(
    (200, "2008.33", "since 391.67 = 700.00 left\nForecast 3,100.00"),
    (10, "100.42", "since 19.59 = 2,979.99 left\nForecast 240.02"),
  )
  reports = reports_of("S", totals_of(List.filled(10, daily))) + ["S,2027-01-18 01:00,{total}"]
  campaigns: List<Text> = ["S,1,,,2027-01-10", "S,1,,2027-01-18,"]
  var desk = Desk.new("2027-01-20 00:00", [Account { campaigns, reports }])
  expect desk.press("").contains(balance)
}

// S has reported up to the 14th, and has spent this much in two hours of each weekday.
fn mornings_until(last_day: Str, daily: Int, further_line: Str) -> Account {
  spent = List.filled_by(13, day => if day % 7 is 1 | 2 { 0 } else { daily })
  Account {
    campaigns: ["S,1,mon-fri 9-11,2027-01-01,{last_day}", further_line],
    reports: reports_of("S", totals_of(spent)),
  }
}

test "longer hours to come don't make the share fill in again" {
  daily = each(200, 10)
  desk = Desk.new("2027-01-18 00:00", [mornings_until("2027-01-24", daily, "S,1,,2027-01-25,")])
  expect desk.app.review.estimated() == money.Money(2 * daily)
}

test "a line for February or last June changes nothing in January" {
  (daily, balance) = each(
    (200, "since 400.00 = 900.00 left\nForecast 3,100.00"),
    (10, "since 20.00 = 2,990.00 left\nForecast 210.00"),
  )
  further: Text = each("S,1,,2027-02-01,", "S,1,,,2026-06-30")
  var desk = Desk.new("2027-01-18 00:00", [mornings_until("2027-01-31", daily, further)])
  screen = desk.press("2")
  expect screen.contains(balance) and screen.count("·") == 168 - 10
}

test "a campaign with no line for this budget has every hour off" {
  campaigns: List<Text> = ["S,1,mon-fri,2027-02-01,", "S,1,,,2026-06-30"]
  var desk = Desk.new("2027-01-07 00:00", [Account { campaigns }])
  screen = desk.press("2")
  expect screen.count("·") == 168 and screen.count("· 0%") == 7
}
