// Reports that are revised, that are out of line or whose totals fall.
import ../fixtures { Account, disk_with_books, reports_of }
import ../money { Money }
import ./desk { Desk, append, down, falling_to }

with Fs, Disk, FileInfo, FileControl = disk_with_books()

test "a revision appears by itself, and replaces the figure" {
  var desk = Desk.new()
  append("reports.csv", "Acme,Office,2027-01-11 00:00,350\n")
  expect desk.wait().contains("Office on pace 350.00")
}

test "the reports page shows what was revised, and scrolls" {
  var desk = Desk.new()
  for hour in 10..24 {
    append("reports.csv", "Acme,Search,2027-01-10 {hour}:00,{300 + hour}\n")
  }

  append("reports.csv", "Acme,Search,2027-01-01 00:00,9\nAcme,Search,2027-01-02 00:00,19\n")
  append("reports.csv", "Acme,Search,2027-01-11 00:00,340\n")
  _ = desk.wait()
  top = desk.press("4")
  expect top.contains("Mon 11 Jan 00:00 340.00 revised from 350.00")
    and not top.contains("Fri 1 Jan")
  expect desk.press("\x1b[6~").contains("Fri 1 Jan 00:00 9.00 outside this budget")
  expect desk.press("\x1b[5~") == top
}

test "one stray report changes neither the estimate nor the limits, and is marked" {
  stray = each(0, 3000)
  reports = reports_of("S", [100, 200, stray, 400, 500])
  var desk = Desk.new("2027-01-07 00:00", [Account { reports }])
  expect desk.app.review.plans[0].limits == List.filled(25, Money(100))
  screen = desk.press("4")
  expect screen.contains("reported 500.00 - since 100.00") and screen.count("out of line") == 1
  expect screen.contains("Mon 4 Jan 00:00 {stray.with_commas()}.00 out of line")

  append("reports.csv", "A,S,2027-01-04 00:00,300\n")
  expect not desk.wait().contains("out of line")
}

test "a report that's revised out of line says both, and still counts as reported" {
  reports = reports_of("S", [100, 200, 300, 400, 500]) + ["S,2027-01-04 00:00,3000"]
  var desk = Desk.new("2027-01-07 00:00", [Account { budget: 9000, reports }])
  screen = desk.press("4")
  expect screen.contains("3,000.00 out of line revised from 300.00")
  expect screen.contains("reported 3,000.00 - since 100.00")
}

test "a report's notes wrap, so the mark cuts off no amount" {
  totals = [(1, 100), (2, 1_000_000_000_000), (3, 300), (2, 0)]
  reports = totals.map(((day, total)) => "S,2026-12-0{day} 00:00,{total}")
  var desk = Desk.new("2027-01-07 00:00", [Account { reports }])
  expect desk.press("4")
    .replace("\n", " ")
    .contains("0.00 out of line revised from 1,000,000,000,000.00 outside this budget Tue 1 Dec")
}

test "a total that falls is warned of while it stays down, and still counts" {
  var desk = Desk.new("2027-01-07 00:00", [falling_to(0)])
  expect desk.press("").contains("S's total has fallen by 500.00.")
  expect desk.press("s").contains("25 days: 3,100.00 in all")
  append("reports.csv", "A,S,2027-01-08 00:00,0\n")
  expect desk.wait(24h).contains("S's total has fallen by 500.00.")
}

test "the warning of a fall ends with a higher report, or a revision" {
  var desk = Desk.new("2027-01-07 00:00", [falling_to(350)])
  expect desk.press("").contains("S's total has fallen by 150.00.")
  append("reports.csv", each("A,S,2027-01-08 00:00,550\n", "A,S,2027-01-07 00:00,600\n"))
  expect not desk.wait(24h).contains("fallen")
}

test "a fall from a report that's out of line isn't warned of" {
  var desk = Desk.new("2027-01-07 00:00", [falling_to(480)])
  expect not desk.press("").contains("fallen")
}

type Hundreds = Int where 0 <= it <= 5
type DayOfWeek = Int where 1 <= it <= 7

// The last reports may be dated in the future.
test "each campaign that's below an unmarked report is named, with how far" (
  totals: [[Hundreds; 5]; 2],
  day: DayOfWeek,
) {
  names = ["S", "T"]
  reports = [0, 1].flat_map(i => {
    reports_of(names[i], totals[i].map(count => count * 100)) + ["{names[i]},2027-01-01 00:00,900"]
  })

  var desk =
    Desk.new("2027-01-0{day} 00:00", [Account { campaigns: ["S,1,,,", "T,1,,,"], reports }])
  for i, name in names {
    screen = desk.press("4")
    unmarked = screen.lines().filter_map(line => money.parse(try line.cut_text("Jan 00:00 ").1))
    fall = (unmarked.max() else never) - desk.app.review.plans[i].status.reported
    for shown in [screen, desk.press(down)] {
      expect shown.contains("{name}'s total has fallen") == (fall > 0)
      expect fall <= 0 or shown.contains("{name}'s total has fallen by {money.show(fall)}.")
    }
  }
}

// Each of these campaigns has fallen by 20.00, as of the 4th.
fn all_falling(names: [Text]) -> Account {
  Account {
    campaigns: names.map(name => "{name},1,,,"),
    reports: names.flat_map(name => reports_of(name, [10, 20, 0])),
  }
}

// The campaigns that the screen names as having fallen by 20.00.
fn named_in(screen: Str) -> List<Text> {
  screen.lines()
    .filter(line => line.contains("'s total has fallen by 20.00."))
    .map(line => Text(line.cut('\'').0))
}

test "five falls are all named, and of six, four are, which follow the chosen campaign" {
  names = List.filled_by(6, i => "C{i + 1}")
  var five = Desk.new("2027-01-07 00:00", [all_falling(names[..5])])
  expect named_in(five.press("")) == names[..5] and not five.press("").contains("totals have")

  var six = Desk.new("2027-01-07 00:00", [all_falling(names)])
  screen = six.press("")
  expect named_in(screen) == names[..4]
  expect screen.contains("as a credit.\n6 totals have fallen, by 120.00 in all.")
  expect named_in(six.press(down.repeat(5))) == names[2..]
}

test "however many totals fall, each can be seen and the keys stay, until the budget ends" {
  names = List.filled_by(30, i => "C{i}")
  var desk = Desk.new("2027-01-31 00:00", [all_falling(names)])
  for i, name in names {
    screen = desk.press(if i == 0 { "" } else { down })
    expect screen.contains("{name}'s total has fallen by 20.00.") and screen.ends_with("q quit")
    expect screen.contains("30 totals have fallen, by 600.00 in all.")
  }

  expect not desk.wait(24h).contains("fallen")
}
