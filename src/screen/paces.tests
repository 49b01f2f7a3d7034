// Paces, goals and forecasts.
import ../fixtures { Account, disk_with_books }
import ./desk { Desk, down, pair_spending, up }

with Fs, Disk, FileInfo, FileControl = disk_with_books()

// S and T have each spent 50.00 a day.
fn t_runs_to(last_day: Str) -> Account {
  Account { ..pair_spending(50, 50), campaigns: ["S,1,,,", "T,1,,,{last_day}"] }
}

test "a campaign that has ended isn't behind, and leaves the rest of its goal to the others" {
  var desk = Desk.new("2027-01-07 00:00", [t_runs_to("2027-01-06")])
  screen = desk.press(each("", "{down}e1000\r{up}"))
  expect screen.contains("T ended 300.00 0m ~0.00 300.00 0.00 0.00")
  expect screen.contains("S behind 44% 300.00 0m ~0.00 2,800.00 2,500.00")

  // It's 541.935..., and what's due is rounded down.
  expect screen.contains("due at last report 541.93")
  expect desk.press("a").contains("A 2,500.00 25 1 - - 1,250.00 none")
}

test "a campaign that will run again keeps its whole share" {
  var desk = Desk.new("2027-01-07 00:00", [t_runs_to("2027-01-14")])
  screen = desk.press("")
  expect screen.contains("S on pace 300.00 0m ~0.00 1,550.00")
  expect screen.contains("T behind 54% 300.00 0m ~0.00 1,550.00")
}

test "a pace has its percentage only up to 999" {
  (total, pace) = each(("1099.99", "S ahead 999% 1,099.99"), ("1100", "S ahead 1,100.00"))
  var desk = Desk.new("2027-01-02 00:00", [Account { reports: ["S,2027-01-02 00:00,{total}"] }])
  screen = desk.press("")
  expect screen.contains(pace) and screen.contains("due at last report 100.00")
}

test "a budget that has ended says so, and what's left of it isn't called unplaced" {
  var desk = Desk.new("2027-02-02 00:00", [Account { reports: ["S,2027-02-01 00:00,3000"] }])
  screen = desk.press("")
  expect screen.starts_with("A 1/1 ended Sun 31 Jan") and screen.contains("= 100.00 left")
  expect screen.contains("S on pace") and not screen.contains("unplaced")
  expect screen.contains("This budget has ended.")
  expect desk.press("3").contains("There are no days left.")
}

test "the list of clients judges each pace by the locks" {
  var desk = Desk.new()
  expect desk.press("{down}e500\ra").contains("Acme 737.50 7 1 1 - 200.00 none")
}

test "the forecasts are shown, with how far short of the budget they are" {
  var desk = Desk.new("2027-01-07 00:00", [pair_spending(50, 5)])
  screen = desk.press("")
  expect screen.contains("Forecast 1,705.00, which is 1,395.00 short of the budget.")
  expect screen.contains("S on pace 300.00 0m ~0.00 1,550.00 1,250.00 50.00 1,550.00")
  expect screen.contains("T behind 90% 30.00 0m ~0.00 1,550.00 1,520.00 60.80 155.00")
  expect desk.press("a").contains("A 2,770.00 25 1 - - 1,395.00 none")
}
