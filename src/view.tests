import io
import ./fixtures { Account, disk_with_books, reports_of, utc }
import ./screen/desk { Desk, append, down, left, pair_spending, replace_in, right, saved_total }

with Fs, Disk, FileInfo, FileControl = disk_with_books()

test "the screen has the client's balance and a row for each campaign" {
  var desk = Desk.new()
  expect desk.press("").lines()[..6] == [
    "Acme 1/2 7 days left, to Sun 17 Jan Mon 11 Jan 06:00 UTC",
    "Budget 1,400.00 - reported 650.00 - since 12.50 = 737.50 left",
    "Forecast 1,300.00, which is 100.00 short of the budget.",
    "Campaign Pace Reported Age Since Goal Proposed Today Forecast",
    "Search on pace 350.00 6h ~12.50 700.00 337.50 37.50 700.00",
    "Office behind 14% 300.00 6h ~0.00 700.00 400.00 80.00 600.00",
  ]
}

test "the arrows go round the clients" {
  var desk = Desk.new()
  screen = desk.press(each(left, right))
  expect screen.starts_with("Birch 2/2 starts Mon 1 Feb Mon 11 Jan 15:00 JST")
  expect screen.contains("Video not begun 0.00 - ~0.00 900.00 900.00 -")
  expect desk.press(right).starts_with("Acme")
}

test "the same campaign stays selected when the list changes" {
  var desk = Desk.new()
  _ = desk.press(down)
  io.save("books/campaigns.csv", "client,campaign,share,schedule\nAcme,Office,1,\nAcme,Search,1,\n")
  _ = desk.wait()
  expect desk.app.selected == 0 and desk.press(right).contains("It has no campaigns")
}

test "the figures stay while a file is broken, and move on once it's mended" {
  var desk = Desk.new()
  append("clients.csv", "Cedar")
  screen = desk.wait()
  expect screen.contains("out of date. clients.csv: line 4") and screen.contains("Search on pace")

  append("clients.csv", ",5,2027-01-01,2027-01-02,UTC\n")
  expect desk.wait().starts_with("Acme 1/3") and desk.app.trouble is none
}

test "doubtful reports are pointed out" {
  var desk = Desk.new()
  append("reports.csv", "Acne,Search,2027-01-11 01:00,1\n")
  expect desk.wait().contains("clients that aren't listed: Acne")
  append("reports.csv", "Acme,Search,2027-01-12 01:00,400\n")
  expect desk.wait().contains("Search has a report that's dated in the future")
  append("reports.csv", "Acme,Search,soon,1\nAcme\n")
  expect desk.wait().contains("reports.csv: line 6: as_of should be")
}

test "each warning is shown exactly if it applies, whatever else there is to say" {
  causes = [
    ("Acme,Office,2027-01-11 00:00,400", "would now pass the budget"),
    ("Acme,Search,2027-01-12 00:00,351", "dated in the future"),
    ("Zenith,Search,2027-01-11 00:00,1", "aren't listed: Zenith"),
    ("Acme,Search,soon,1", "as_of should be"),
  ].map(((line, warning)) => (line, warning, each(false, true)))
  is_cut = each(false, true)

  var desk = Desk.new()
  _ = desk.press(if is_cut { "e2000\rs" } else { "s" })
  for (line, _, applies) in causes {
    if applies { append("reports.csv", "{line}\n") }
  }

  // The notice of the save is still there after the first wait.
  for screen in [desk.wait(), desk.wait(10s)] {
    expect screen.contains("so they're cut") == is_cut
    for (_, warning, applies) in causes { expect screen.contains(warning) == applies }
  }
}

test "the rhythm page marks the hours off" {
  var desk = Desk.new()
  screen = desk.press("{down}2")
  expect screen.contains("Mon {"· ".repeat(9)}{"█".repeat(16)}· · · · · · · 20%")
  expect screen.contains("Sun {"· ".repeat(24)}0%")
}

test "the limits page is a calendar" {
  var desk = Desk.new()
  _ = desk.wait(24h * 3)
  expect desk.press("{down}3").contains("Sat Sun\n14 Jan 110.00 110.00 0.00 0.00\n")
}

test "a lists all of the clients, keeps up with the reports, and opens one" {
  var desk = Desk.new()
  expect desk.press("sa").lines()[..3] == [
    "Client Left Days Behind Ahead No report Short Limits",
    "Acme 737.50 7 1 - - 100.00 saved",
    "Birch 900.00 3 - - - - none",
  ]

  _ = desk.press(down)
  append("reports.csv", "Acme,Office,2027-01-11 00:00,2000\n")
  expect desk.wait().contains("Acme 962.51 over 7 - 1 - - too high")
  expect desk.press("\r").starts_with("Birch 2/2")
  expect desk.press("a\x1b").starts_with("Birch 2/2")
}

test "? explains the screen, and q closes that before it quits" {
  var desk = Desk.new()
  expect desk.press("?").contains("Today Its limit for the rest of today")
  expect not desk.press("q").contains("Help") and not desk.session.has_quit()
}

type Step = press(u8) | wait(hours: u8) | resize(u8, u8) | report(hour: u8, total: money.Amount)

test "whatever is done, the screen draws and the saved limits fit the budget" (steps: List<Step>) {
  keys = [
    "l",
    "+",
    "-",
    "s",
    "a",
    "z",
    "?",
    "e",
    "c",
    "f",
    "1",
    "2",
    "3",
    "4",
    "\r",
    "\x1b",
    down,
    right,
  ]
  var desk = Desk.new()
  for step in steps.first_items(20) {
    match step {
      :press(key) => _ = desk.press(keys[key % keys.size])
      :wait(hours) => _ = desk.wait(1h * hours)
      :resize(columns, rows) => desk.session.resize((columns % 100 + 1, rows % 30 + 1))
      :report(hour, total) => {
        append("reports.csv", "Acme,Search,{utc("2027-01-09 00:00") + 1h * hour},{total}\n")
      }
    }
  }

  _ = desk.wait()
  expect saved_total("Acme") <= 1100 and saved_total("Birch") <= 900
}

test "a narrow screen leaves out columns, and not names or digits" {
  var desk = Desk.new(size: (52, 24))
  expect desk.press("")
    .contains("Campaign Pace Reported Goal Proposed\nSearch on pace 350.00 700.00 337.50")
}

test "the chart's axis has room for a total that has since fallen" {
  append("reports.csv", "Acme,Search,2027-01-08 00:00,1200\nAcme,Search,2027-01-09 00:00,1200\n")
  var desk = Desk.new(size: (80, 25))
  expect desk.press("").contains("1,200.00┤")
}

test "the limits page has room for a million a day" {
  replace_in("clients.csv", "Birch,900", "Birch,3000000")
  var desk = Desk.new()
  expect desk.press("{right}3").count("1,000,000.00") == 3
}

test "amounts of every size are shown whole" {
  budget = 10.pow(each(3..=12))
  peak = min(budget * each(1, 100), 1_000_000_000_000)
  replace_in("clients.csv", "1400", "{budget}")
  for day in [8, 9] {
    append("reports.csv", "Acme,Search,2027-01-0{day} 00:00,{peak}\n")
  }

  var desk = Desk.new(size: (each(64, 80), 24))
  expect desk.press("").contains("{money.show(money.Money(peak))}┤")
  screen = desk.press("3")
  limits = screen.cut_text("←→ client").0.cut_text("4 Reports").1 else never
  expect desk.app.review.lines[0].limits.all(limit => limits.words().has(money.show(limit)))
  expect not limits.contains("…")
  expect desk.press("4").contains(money.show(money.Money(peak)))
  expect desk.press("a").contains(money.show(desk.app.review.left().abs()))
}

test "the forecasts push no column out of the table, and the selected one is still shown" {
  var desk = Desk.new("2027-01-07 00:00", [pair_spending(50, 5)])
  screen = desk.press("l{down}")
  expect screen.contains("Campaign Pace Reported Age Since Goal Proposed Today\n")
  expect screen.contains("Its forecast 155.00")
}

test "the list of clients has room for a name beside the largest shortfall" {
  account = Account { budget: 1_000_000_000_000, reports: reports_of("S", [0, 0]) }
  var desk = Desk.new("2027-01-07 00:00", [account])
  expect desk.press("a").lines()[1] == "A 1,000,000,000,000.00 1 - 1,000,000,000,000.00 none"
}

test "the warnings fit 80 by 24 together, and none hides that the budget would be passed" {
  var desk = Desk.new("2027-01-07 00:00", [pair_spending(50, 5)])
  _ = desk.press("sc150\re9000\r{down}c6\rf5\r")
  append("campaigns.csv", "A,U,1,,2027-01-20,\n")
  append("reports.csv", "A,T,2027-01-07 00:00,31\nA,T,2027-01-09 00:00,32\n")
  append("reports.csv", "Z,T,2027-01-07 00:00,1\nA,T,soon,1\n")
  for i in 0..6 {
    append("campaigns.csv", "A,V{i},1,,,2027-01-03\n")
    for row in reports_of("V{i}", [10, 20, 0]) { append("reports.csv", "A,{row}\n") }
  }

  _ = desk.wait()
  screen = desk.press(each("1", "2", "3", "4"))
  for text in [
    "short of the budget",
    "would now pass the budget by 1.00",
    "as_of should be",
    "V0's total has fallen",
    "so they're cut",
    "missing for the floors",
    "above a ceiling",
    "no saved limit",
    "The ceiling leaves S's lock",
    "dated in the future",
    "aren't listed: Z",
    "Campaign Pace",
    "q quit",
  ] {
    expect screen.contains(text)
  }
}

test "the help explains forecasts, bounds and the step, with no need to scroll" {
  var desk = Desk.new()
  screen = desk.press("?")
  for text in ["Choose a campaign", "ceiling ▲ or floor ▼", "Forecast Its", "Unplaced Money"] {
    expect screen.contains(text)
  }

  expect screen.contains("Step Rounds limits") and screen.contains("so its total is kept")
}

test "a campaign with no line for this budget has every hour off" {
  campaigns: List<Text> = ["S,1,mon-fri,2027-02-01,", "S,1,,,2026-06-30"]
  var desk = Desk.new("2027-01-07 00:00", [Account { campaigns }])
  screen = desk.press("2")
  expect screen.count("·") == 168 and screen.count("· 0%") == 7
}
