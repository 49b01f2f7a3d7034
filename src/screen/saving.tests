// What `s` saves, and when it refuses to.
import io
import ../fixtures { disk_with_books }
import ./desk { Desk, append, down, right, saved_total }

with Fs, Disk, FileInfo, FileControl = disk_with_books()

test "s saves a limit for each campaign and day" {
  var desk = Desk.new()
  expect desk.press("s").contains("Saved Acme's limits for 7 days: 737.50 in all.")
  saved = io.read_text("books/limits.csv")
  expect saved.lines().size == 15
    and saved.lines()[..3] == [
      "client,campaign,date,limit,counts_from,saved_at",
      "Acme,Search,2027-01-11,37.50,2027-01-11T06:00:00.000Z,2027-01-11T06:00:00.000Z",
      "Acme,Search,2027-01-12,50.00,2027-01-12T00:00:00.000Z,2027-01-11T06:00:00.000Z",
    ]
  expect desk.wait(1h).contains("Limits were last saved on Mon 11 Jan 06:00.")
}

test "saving again replaces that client's limits, and keeps the others" {
  var desk = Desk.new()
  _ = desk.press("s{right}s{right}e600\r{down}e600\rs")
  expect saved_total("Acme") == 537.50 and saved_total("Birch") == 900
}

test "a report that arrives just before s is counted" {
  var desk = Desk.new()
  append("reports.csv", "Acme,Office,2027-01-11 00:00,400\n")
  expect desk.press("s").contains("637.50 left") and saved_total("Acme") == 637.50
}

test "nothing is saved while a file is in doubt" {
  var desk = Desk.new()
  append(each("reports.csv", "clients.csv", "campaigns.csv"), "Acme,Office,2027-01-11 01:00,9")
  expect desk.press("s").contains("Not saved.") and not io.exists("books/limits.csv")
}

test "nothing is saved while a report names its client in capitals, or not at all" {
  var desk = Desk.new()
  append("reports.csv", "{each("ACME", "")},Office,2027-01-11 01:00,900\n")
  expect desk.press("s").contains("Not saved.") and not io.exists("books/limits.csv")
}

test "nothing is saved for a client that has gone, or a budget that has ended" {
  var desk = Desk.new()
  for file in ["clients.csv", "campaigns.csv"] {
    io.save("books/{file}", io.read_text("books/{file}").replace("Acme", "Apex"))
  }

  expect desk.press("s").contains("Acme is no longer listed")
  _ = desk.wait(24h * 7)
  expect desk.press("s").contains("no days left") and not io.exists("books/limits.csv")
}

test "an empty campaigns.csv doesn't wipe out the saved limits" {
  io.save("books/reports.csv", "client,campaign,as_of,spent\n")
  var desk = Desk.new()
  _ = desk.press("{right}s")
  io.save("books/campaigns.csv", "")
  expect desk.press("s").contains("Not saved. campaigns.csv") and saved_total("Birch") == 900
}

test "a damaged limits.csv isn't written over" {
  var desk = Desk.new()
  io.save("books/limits.csv", "a,b\n1,2\n")
  expect desk.press("s").contains("Not saved. limits.csv")
  expect io.read_text("books/limits.csv") == "a,b\n1,2\n"
}

test "a damaged replaced_limits.csv isn't written over, or taken for no limits" {
  var desk = Desk.new()
  damaged = each("", "a,b\n1,2\n")
  io.save("books/replaced_limits.csv", damaged)
  expect desk.wait().contains("out of date. replaced_limits.csv")
  expect desk.press("s").contains("Not saved. replaced_limits.csv")
  expect io.read_text("books/replaced_limits.csv") == damaged and not io.exists("books/limits.csv")
}

test "limits that can't be written aren't called saved, and the earlier ones stay" {
  var desk = Desk.new()
  _ = desk.press("s")
  append("reports.csv", "Acme,Office,2027-01-11 00:00,400\n")
  Fs.free_bytes = 0
  expect desk.press("s").contains("The limits may not be saved.") and saved_total("Acme") == 737.50
  expect desk.wait(10s).contains("would now pass the budget by 100.00")
}
