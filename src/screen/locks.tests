// Locking a campaign at a total.
import io
import ../fixtures { Account, disk_with_books }
import ../folder
import ../money { Amount, Money }
import ./desk { Desk, append, down, replace_in }

with Fs, Disk, FileInfo, FileControl = disk_with_books()

test "l locks a campaign where it is, and unlocks it again" {
  var desk = Desk.new()
  expect desk.press("l").contains("Search on pace 350.00 6h ~12.50 lock 700.00 337.50")

  // The other campaign takes all of a change in the budget. The second's wait costs a cent.
  io.save("books/clients.csv", io.read_text("books/clients.csv").replace("1400", "1500"))
  screen = desk.wait()
  expect screen.contains("lock 700.00 337.49") and screen.contains("800.00 500.00 100.00")
  expect desk.press("l").contains("750.00 387.49")
}

test "e locks at a typed total, which is still there after a restart" {
  var desk = Desk.new()
  expect desk.press("{down}e12,50\r").contains("Type an amount")
  _ = desk.press("\x15500\r")

  var restarted = Desk.new()
  screen = restarted.press("")
  expect screen.contains("lock 500.00 200.00 40.00") and screen.contains("900.00 537.50")
}

test "Escape drops a typed total" {
  var desk = Desk.new()
  expect not desk.press("e500\x1b").contains("Lock Search") and not io.exists("books/locks.json")
}

test "a total that's being typed can't land on another campaign" {
  var desk = Desk.new()
  _ = desk.press("e500")
  io.save("books/campaigns.csv", "client,campaign,share,schedule\nAcme,Office,1,\n")
  expect desk.wait().contains("no longer listed")
  _ = desk.press("\r")
  expect not io.exists("books/locks.json")
}

test "+ and - move a total by 1% of the budget" {
  var desk = Desk.new()
  expect desk.press("++").contains("lock 728.00") and desk.press("---").contains("lock 686.00")
  expect desk.press("e5\r-").contains("lock 0.00 0.00 0.00")
}

test "= does what + does" {
  var desk = Desk.new("2026-12-28 00:00", [Account { campaigns: ["S,1,,,", "T,1,,,"] }])
  screen = desk.press(each("=", "+"))
  expect screen.contains("S not begun 0.00 - ~0.00 lock 1,581.00 1,581.00")
  expect screen.contains("T not begun 0.00 - ~0.00 1,519.00 1,519.00")
}

test "it says when the locks ask for too much, or leave money over" {
  var desk = Desk.new()
  screen = desk.press("e2000\r")
  expect screen.contains("lock 2,000.00 737.50")
    and screen.contains("need 900.00 more than is left")
  expect desk.press("e600\r{down}e600\r").contains("200.00 is unplaced")
}

// Moves A's first day, and returns S's lock, its ceiling and what's proposed.
fn Desk.begin_on(edit self, first_day: Str) -> (Amount?, Amount?, Money) {
  replace_in("clients.csv", "{@app.review.client.first_day}", first_day)
  _ = @wait()
  plan = @app.review.plans[0]
  (plan.status.lock, plan.status.bounds.ceiling, @app.review.proposed())
}

test "a lock and a bound come back with their first day, unless they were set for another" {
  var desk = Desk.new("2026-12-28 00:00", [Account {}])
  _ = desk.press("e400\rc20\r")
  expect desk.begin_on("2027-01-02") == (none, none, 3100)
  expect desk.begin_on("2027-01-01") == (some(400), some(20), 400)

  _ = desk.begin_on("2027-01-02")
  _ = desk.press("e500\r")
  expect desk.begin_on("2027-01-01") == (none, some(20), 620)
}

test "a lock that would pass the largest amount stays as it was" {
  var desk = Desk.new()
  expect desk.press("e1000000000000\r+").contains("That total is too large.")
  expect folder.read_controls("books").locks.map(lock => lock.total) == [1_000_000_000_000]
}

test "a lock that can't be saved isn't shown as set" {
  var desk = Desk.new()
  Fs.free_bytes = 0
  screen = desk.press("l")
  expect screen.contains("may not be saved") and not screen.contains("lock 700.00")
}

test "a damaged locks.json isn't written over" {
  var desk = Desk.new()
  io.save("books/locks.json", "[oops")
  expect desk.press("l").contains("locks.json") and io.read_text("books/locks.json") == "[oops"
}

test "no lock is changed while a file is broken" {
  var desk = Desk.new()
  append("clients.csv", "Cedar")
  _ = desk.wait()
  expect desk.press("l").contains("Nothing was changed.") and not io.exists("books/locks.json")
}
