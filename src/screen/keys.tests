// Moving among the clients, the campaigns, the zooms and the help.
import io
import ../fixtures { Account, disk_with_books, utc }
import ../money { Amount }
import ./desk { Desk, append, down, left, right, saved_total }

with Fs, Disk, FileInfo, FileControl = disk_with_books()

test "the arrows go round the clients" {
  var desk = Desk.new()
  screen = desk.press(each(left, right))
  expect screen.starts_with("Birch 2/2 starts Mon 1 Feb Mon 11 Jan 15:00 JST")
  expect screen.contains("Video not begun 0.00 - ~0.00 900.00 900.00 -")
  expect desk.press(right).starts_with("Acme")
}

test "the same campaign stays selected when the list changes" {
  var desk = Desk.new()
  _ = desk.press(down)
  io.save("books/campaigns.csv", "client,campaign,share,schedule\nAcme,Office,1,\nAcme,Search,1,\n")
  _ = desk.wait()
  expect desk.app.selected == 0 and desk.press(right).contains("It has no campaigns")
}

// The dates that are marked along the bottom of the chart.
fn dates_in(screen: Str) -> Text {
  marks = screen.lines().first_where(line => line.contains("╵")) else panic("there's no chart")
  marks.replace("╵", "")
}

test "z goes round the curve's three zooms, and does nothing on the rhythm page" {
  var desk = Desk.new("2027-01-08 00:00", [Account {}])
  whole = desk.press("")
  expect dates_in(whole) == "Fri 1 Jan Thu 7 Jan Wed 13 Jan Tue 19 Jan Mon 25 Jan"
  week = desk.press("z")
  expect dates_in(week) == "Fri 1 Jan Sun 3 Jan Tue 5 Jan Thu 7 Jan"

  rhythm = desk.press("2")
  expect desk.press("z") == rhythm and desk.press("1") == week

  expect dates_in(desk.press("z")) == "Wed 6 Jan Thu 7 Jan Fri 8 Jan"
  expect desk.press("z") == whole
}

test "a lists all of the clients, keeps up with the reports, and opens one" {
  var desk = Desk.new()
  expect desk.press("sa").lines()[..3] == [
    "Client Left Days Behind Ahead No report Short Limits",
    "Acme 737.50 7 1 - - 100.00 saved",
    "Birch 900.00 3 - - - - none",
  ]

  _ = desk.press(down)
  append("reports.csv", "Acme,Office,2027-01-11 00:00,2000\n")
  expect desk.wait().contains("Acme 962.51 over 7 - 1 - - too high")
  expect desk.press("\r").starts_with("Birch 2/2")
  expect desk.press("a\x1b").starts_with("Birch 2/2")
}

test "? explains the screen, and q closes that before it quits" {
  var desk = Desk.new()
  expect desk.press("?").contains("Today Its limit for the rest of today")
  expect not desk.press("q").contains("Help") and not desk.session.has_quit()
}

type Step = press(u8) | wait(hours: u8) | resize(u8, u8) | report(hour: u8, total: Amount)

test "whatever is done, the screen draws and the saved limits fit the budget" (steps: List<Step>) {
  keys = [
    "l",
    "+",
    "-",
    "s",
    "a",
    "z",
    "?",
    "e",
    "c",
    "f",
    "1",
    "2",
    "3",
    "4",
    "\r",
    "\x1b",
    down,
    right,
  ]
  var desk = Desk.new()
  for step in steps.first_items(20) {
    match step {
      :press(key) => _ = desk.press(keys[key % keys.size])
      :wait(hours) => _ = desk.wait(1h * hours)
      :resize(columns, rows) => desk.session.resize((columns % 100 + 1, rows % 30 + 1))
      :report(hour, total) => {
        append("reports.csv", "Acme,Search,{utc("2027-01-09 00:00") + 1h * hour},{total}\n")
      }
    }
  }

  _ = desk.wait()
  expect saved_total("Acme") <= 1100 and saved_total("Birch") <= 900
}
