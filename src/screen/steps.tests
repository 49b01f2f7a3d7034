// Rounding limits to a client's step.
import io
import ../fixtures { Account, disk_with_books }
import ../folder
import ../money { Money }
import ./desk { Desk, down, five_days, pair_spending, replace_in, right }

with Fs, Disk, FileInfo, FileControl = disk_with_books()

test "a step rounds the limits, unless it's blank, left out or a cent" {
  expect Desk.new("2027-01-07 00:00", [five_days("1.00")]).limits() == [61, 61, 60, 61, 61]
  four_days = Account { ..five_days("1.00"), budget: 250, last_day: "2027-01-14" }
  expect Desk.new("2027-01-07 00:00", [four_days]).limits() == [63, 62, 63, 62]

  unrounded = List.filled(5, Money(60.80))
  expect Desk.new("2027-01-07 00:00", [five_days(each("", "0.01"))]).limits() == unrounded
  io.save(
    "books/clients.csv",
    "client,budget,first_day,last_day,time_zone\nB,304,2027-01-11,2027-01-15,UTC\n",
  )
  expect Desk.new("2027-01-07 00:00").limits() == unrounded
}

test "the last day with scheduled time takes the odd cents, and a day off gets none" {
  campaigns: List<Text> = ["S,1,mon-fri 9-17; sat 10-14,,"]
  week = Account { ..five_days("5.00"), budget: 445.50, last_day: "2027-01-17", campaigns }
  desk = Desk.new("2027-01-07 00:00", [week])
  expect desk.limits() == [80, 80, 85, 80, 80, 40.50, 0]
}

test "the rest of today is rounded like any other day" {
  var desk = Desk.new("2027-01-11 12:00", [five_days("1.00")])
  expect desk.limits() == [30, 61, 61, 61, 60.60]
  expect desk.press("").contains("~30.40 304.00 273.60 30.00")
}

fn five_times_over(limits: [Money]) -> List<Money> { List.filled_by(25, day => limits[day % 5]) }

test "each campaign is rounded within its own total, even if it's locked" {
  var desk = Desk.new("2027-01-07 00:00", [Account { ..pair_spending(50, 5), step: "1.00" }])
  expect desk.limits(0) == List.filled(25, Money(50))
  expect desk.limits(1) == five_times_over([61, 61, 60, 61, 61])

  _ = desk.press("{down}e1,000.10\r")
  (s, t) = (desk.limits(0), desk.limits(1))
  expect s.sum() == 1799.90 and t.sum() == 970.10 and s[24] == 71.90 and t[24] == 39.10
  expect (s[..24] + t[..24]).all(limit => limit.units % 100 == 0)
}

test "rounded limits are saved and held back, even once the step is removed" {
  var desk = Desk.new("2027-01-07 00:00", [Account { ..pair_spending(50, 5), step: "1.00" }])
  _ = desk.press("s")
  saved = io.read_text("books/limits.csv")
  expect saved.starts_with("client,campaign,date,limit,counts_from,saved_at\n")
  expect folder.read_limits("books").map(row => Money(row.limit))
    == List.filled(25, Money(50)) + five_times_over([61, 61, 60, 61, 61])
  expect desk.wait(24h).contains("~61.00")

  replace_in("clients.csv", "UTC,1.00", "UTC,")
  desk.app.follow(desk.now)
  expect desk.app.review.client.step is none and io.read_text("books/limits.csv") == saved
  expect desk.app.review.plans[1].status.estimated == 61
}

test "a change of step is followed, for that client alone" {
  var desk = Desk.new("2027-01-07 00:00", [five_days("1.00"), five_days("", "E")])
  expect desk.press("3").contains("11 Jan 61.00 61.00 60.00 61.00 61.00")
  replace_in("clients.csv", "1.00", "5.00")
  expect desk.wait().contains("11 Jan 60.00 60.00 60.00 65.00 59.00")
  expect desk.press(right).contains("11 Jan 60.80 60.80 60.80 60.80 60.80")
}

test "a mistaken step leaves the last figures, and nothing is saved" {
  var desk = Desk.new("2027-01-07 00:00", [five_days("1.00")])
  replace_in("clients.csv", "1.00", each("0", "-1.00", "0.005", "five"))
  expect desk.wait().contains("out of date. clients.csv: line 2: step: must be")
  expect desk.press("s").contains("Not saved.") and not io.exists("books/limits.csv")
  expect desk.limits() == [61, 61, 60, 61, 61]
}

test "the limits page names the step, if the client has one" {
  var desk = Desk.new("2027-01-07 00:00", [five_days("5.00"), five_days("", "E")])
  expect desk.press("3").contains("Rounded to a step of 5.00. Its last day takes the rest.")
  capped = desk.press("c62\r")
  expect capped.contains("11 Jan 60.00 60.00 60.00 ▲62.00 ▲62.00")
  expect capped.contains("a step of 5.00 if its bounds allow.")
  expect not desk.press(right).contains("step")
}
