// What each page shows, at any size.
import ../fixtures { Account, disk_with_books, reports_of }
import ../money { Money }
import ./desk { Desk, append, down, pair_spending, replace_in, right }

with Fs, Disk, FileInfo, FileControl = disk_with_books()

test "the screen has the client's balance and a row for each campaign" {
  var desk = Desk.new()
  expect desk.press("").lines()[..6] == [
    "Acme 1/2 7 days left, to Sun 17 Jan Mon 11 Jan 06:00 UTC",
    "Budget 1,400.00 - reported 650.00 - since 12.50 = 737.50 left",
    "Forecast 1,300.00, which is 100.00 short of the budget.",
    "Campaign Pace Reported Age Since Goal Proposed Today Forecast",
    "Search on pace 350.00 6h ~12.50 700.00 337.50 37.50 700.00",
    "Office behind 14% 300.00 6h ~0.00 700.00 400.00 80.00 600.00",
  ]
}

test "a narrow screen leaves out columns, and not names or digits" {
  var desk = Desk.new(size: (52, 24))
  expect desk.press("")
    .contains("Campaign Pace Reported Goal Proposed\nSearch on pace 350.00 700.00 337.50")
}

test "the forecasts push no column out of the table, and the selected one is still shown" {
  var desk = Desk.new("2027-01-07 00:00", [pair_spending(50, 5)])
  screen = desk.press("l{down}")
  expect screen.contains("Campaign Pace Reported Age Since Goal Proposed Today\n")
  expect screen.contains("Its forecast 155.00")
}

test "the chart's axis has room for a total that has since fallen" {
  append("reports.csv", "Acme,Search,2027-01-08 00:00,1200\nAcme,Search,2027-01-09 00:00,1200\n")
  var desk = Desk.new(size: (80, 25))
  expect desk.press("").contains("1,200.00┤")
}

test "the rhythm page marks the hours off" {
  var desk = Desk.new()
  screen = desk.press("{down}2")
  expect screen.contains("Mon {"· ".repeat(9)}{"█".repeat(16)}· · · · · · · 20%")
  expect screen.contains("Sun {"· ".repeat(24)}0%")
}

test "a campaign with no line for this budget has every hour off" {
  campaigns: List<Text> = ["S,1,mon-fri,2027-02-01,", "S,1,,,2026-06-30"]
  var desk = Desk.new("2027-01-07 00:00", [Account { campaigns }])
  screen = desk.press("2")
  expect screen.count("·") == 168 and screen.count("· 0%") == 7
}

test "the limits page is a calendar" {
  var desk = Desk.new()
  _ = desk.wait(24h * 3)
  expect desk.press("{down}3").contains("Sat Sun\n14 Jan 110.00 110.00 0.00 0.00\n")
}

test "the limits page has room for a million a day" {
  replace_in("clients.csv", "Birch,900", "Birch,3000000")
  var desk = Desk.new()
  expect desk.press("{right}3").count("1,000,000.00") == 3
}

test "amounts of every size are shown whole" {
  budget = 10.pow(each(3..=12))
  peak = min(budget * each(1, 100), 1_000_000_000_000)
  replace_in("clients.csv", "1400", "{budget}")
  for day in [8, 9] {
    append("reports.csv", "Acme,Search,2027-01-0{day} 00:00,{peak}\n")
  }

  var desk = Desk.new(size: (each(64, 80), 24))
  expect desk.press("").contains("{money.show(Money(peak))}┤")
  screen = desk.press("3")
  limits = screen.cut_text("←→ client").0.cut_text("4 Reports").1 else never
  expect desk.app.review.plans[0].limits.all(limit => limits.words().has(money.show(limit)))
  expect not limits.contains("…")
  expect desk.press("4").contains(money.show(Money(peak)))
  expect desk.press("a").contains(money.show(desk.app.review.left().abs()))
}

test "the list of clients has room for a name beside the largest shortfall" {
  account = Account { budget: 1_000_000_000_000, reports: reports_of("S", [0, 0]) }
  var desk = Desk.new("2027-01-07 00:00", [account])
  expect desk.press("a").lines()[1] == "A 1,000,000,000,000.00 1 - 1,000,000,000,000.00 none"
}

test "the help explains forecasts, bounds and the step, with no need to scroll" {
  var desk = Desk.new()
  screen = desk.press("?")
  for text in ["Choose a campaign", "ceiling ▲ or floor ▼", "Forecast Its", "Unplaced Money"] {
    expect screen.contains(text)
  }

  expect screen.contains("Step Rounds limits") and screen.contains("so its total is kept")
}
