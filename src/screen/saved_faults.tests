// What's said of saved limits that would pass the budget, are above a ceiling or miss some days.
import ../fixtures { Account, disk_with_books, reports_of }
import ../money { Money }
import ./desk {
  Desk, append, down, falling_to, five_days, pair_spending, replace_in, right, saved_total,
}

with Fs, Disk, FileInfo, FileControl = disk_with_books()

test "it warns when a revision takes the saved limits past the budget" {
  var desk = Desk.new()
  _ = desk.press("s")
  append("reports.csv", "Acme,Office,2027-01-11 00:00,300.01\n")
  expect desk.wait(10s).contains("would now pass the budget by 0.01")
  _ = desk.press("s")
  expect desk.wait(10s).contains("Limits were last saved")
}

test "it warns by just what a campaign has spent past its saved limits" {
  var desk = Desk.new()
  _ = desk.press("s")

  // Monday's limits would bring Search to 400.00, and Office to 380.00.
  (as_of, delay) = each(("2027-01-11 18:00", 12h), ("2027-01-12 00:00", 18h))
  append("reports.csv", "Acme,Search,2027-01-11 06:00,362.50\n")
  append("reports.csv", "Acme,Search,{as_of},400\nAcme,Office,{as_of},380\n")
  expect not desk.wait(delay).contains("pass the budget")
  append("reports.csv", "Acme,Search,{as_of},410\n")
  expect desk.wait().contains("would now pass the budget by 10.00")
}

test "it warns when an older report is raised past one that came after the save" {
  append("reports.csv", "Acme,Search,2027-01-09 00:00,250\nAcme,Search,2027-01-10 00:00,300\n")
  var desk = Desk.new()
  _ = desk.press("s")
  append("reports.csv", "Acme,Search,2027-01-11 12:00,375\nAcme,Search,2027-01-10 00:00,390\n")

  // It's out of line until the report before it agrees.
  alone = desk.wait(6h)
  expect alone.contains("reported 690.00") and not alone.contains("pass the budget")
  append("reports.csv", "Acme,Search,2027-01-09 00:00,360\n")
  screen = desk.wait()
  expect screen.contains("reported 690.00") and screen.contains("pass the budget by 27.50")
}

test "a lock that's cut doesn't hide that the saved limits pass the budget" {
  var desk = Desk.new()
  _ = desk.press("ls")
  append("reports.csv", "Acme,Office,2027-01-11 00:00,900\n")
  expect desk.wait(10s).contains("would now pass the budget by 600.00")
}

test "a report that's out of line doesn't hide that the saved limits pass the budget" {
  var desk = Desk.new("2027-01-03 00:00", [Account { reports: reports_of("S", [100, 200]) }])
  _ = desk.press("s")
  append("reports.csv", "A,S,2027-01-03 00:00,260\nA,S,2027-01-03 18:00,335\n")
  append("reports.csv", "A,S,2027-01-04 00:00,0\nA,S,2027-01-04 06:00,385\n")
  expect desk.wait(30h).contains("would now pass the budget by 60.")
  expect desk.press("a").lines()[1].ends_with("too high")
}

test "a report that's out of line sets off no warning" {
  var desk = Desk.new("2027-01-03 00:00", [Account { reports: reports_of("S", [100, 200]) }])
  _ = desk.press("s")
  append("reports.csv", "A,S,2027-01-04 00:00,3000\nA,S,2027-01-04 06:00,325\n")
  screen = desk.wait(30h)
  expect not screen.contains("pass the budget") and not screen.contains("fallen")
  expect desk.press("a").lines()[1].ends_with("saved")
}

test "limits that were saved after a fall are warned of once it proves to be a stray" {
  var desk = Desk.new("2027-01-07 00:00", [falling_to(0)])
  _ = desk.press("s")
  expect desk.limits() == List.filled(25, Money(124))
  append("reports.csv", "A,S,2027-01-07 06:00,625\n")
  _ = desk.wait(6h)
  screen = desk.press("4")
  expect screen.contains(" 0.00 out of line") and not screen.contains("fallen")
  expect screen.contains("would now pass the budget by 600.00")
}

test "a step alone doesn't set off the warning, though a report of 1.00 more does" {
  var desk = Desk.new("2027-01-10 00:00", [five_days("5.00")])
  _ = desk.press("s")
  expect desk.limits() == [60, 60, 60, 65, 59]
  for _ in 11..=15 {
    expect not desk.wait(24h).contains("Save again")
    expect desk.press("a").lines()[1].ends_with("saved")
    _ = desk.press("a")
  }

  append("reports.csv", "B,S,2027-01-12 00:00,61\n")
  var reported = Desk.new("2027-01-12 00:00")
  expect reported.press("").contains("would now pass the budget by 1.00")
}

test "the last budget's limits aren't taken for the next one's" {
  var desk = Desk.new()
  _ = desk.press("s")
  replace_in("clients.csv", "1400,2027-01-04,2027-01-17", "{each(1400, 100)},2027-01-18,2027-01-31")
  screen = desk.wait(10s)
  expect screen.contains("No limits are saved") and not screen.contains("pass the budget")
}

test "a ceiling changes no saved limit or held money, and is warned of until the next save" {
  var desk = Desk.new("2027-01-07 00:00", [pair_spending(50, 5)])
  _ = desk.press("s")
  _ = desk.wait(24h)
  expect desk.press("{down}c6\r").contains("saved limits are above a ceiling")
  [s, t] = copy desk.app.review.plans else panic("there are two")
  expect t.status.estimated == 60.80 and t.forecast == 155 and saved_total("A") == 2770
  expect t.limits.sum() == 144 and s.limits.sum() == 2515.20
  expect not desk.press("s").contains("above a ceiling")
}

test "a saved limit isn't warned of if it's at its ceiling, or is today's" {
  var desk = Desk.new("2027-01-07 00:00", [pair_spending(50, 5)])
  expect not desk.press("sc50\r").contains("above a ceiling")
  expect desk.press("c49.99\r").contains("above a ceiling")
  expect desk.wait(24h * 24 - 1m).contains("above a ceiling")
  expect not desk.wait(1m).contains("above a ceiling")
}

test "a client is listed as too high while its saved limits are above a ceiling" {
  var desk = Desk.new("2027-01-08 00:00", [pair_spending(50, 50, days: 7)])
  expect desk.press("sc10\ra").lines()[1].ends_with("too high")
  expect desk.press("asa").lines()[1].ends_with("saved")
}

test "a client is listed as saved only if each campaign has a limit for each day left" {
  var desk = Desk.new()
  _ = desk.press("{right}s")

  // Birch's limits are for the 1st to the 3rd.
  first = each(1..=4)
  last = each(first..=4)
  has_new_campaign = each(false, true)
  replace_in("clients.csv", "2027-02-01,2027-02-03", "2027-02-0{first},2027-02-0{last}")
  if has_new_campaign { append("campaigns.csv", "Birch,Radio,1,\n") }

  state = if first > 3 {
    "none"
  } else if last > 3 or has_new_campaign {
    "partial"
  } else {
    "saved"
  }

  screen = desk.wait(10s)
  expect desk.press("a").lines()[2].ends_with(state)
  expect screen.contains("no saved limit") == (state == "partial")
}

test "the list of clients agrees with whatever the client's screen says of its saved limits" {
  var desk = Desk.new("2027-01-07 00:00", [pair_spending(50, 5)])
  _ = desk.press("s" + each("", "c50\r", "c49.99\r"))
  if each(false, true) { append("reports.csv", "A,T,2027-01-07 00:00,31\n") }
  if each(false, true) { append("campaigns.csv", "A,U,1,,2027-01-20,\n") }

  screen = desk.wait(each(1s, 24h * 24))
  state = if screen.contains("pass the budget") or screen.contains("above a ceiling") {
    "too high"
  } else if screen.contains("Save again") {
    "partial"
  } else {
    "saved"
  }

  expect desk.press("a").lines()[1].ends_with(state)
}
