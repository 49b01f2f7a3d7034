// Warnings about the files, and how all of the warnings share the screen.
import ../fixtures { disk_with_books, reports_of }
import ../folder
import ./desk { Desk, append, down, pair_spending }

with Fs, Disk, FileInfo, FileControl = disk_with_books()

test "the figures stay while a file is broken, and move on once it's mended" {
  var desk = Desk.new()
  append("clients.csv", "Cedar")
  screen = desk.wait()
  expect screen.contains("out of date. clients.csv: line 4") and screen.contains("Search on pace")

  append("clients.csv", ",5,2027-01-01,2027-01-02,UTC\n")
  expect desk.wait().starts_with("Acme 1/3") and desk.app.trouble is none
}

test "doubtful reports are pointed out" {
  var desk = Desk.new()
  append("reports.csv", "Acne,Search,2027-01-11 01:00,1\n")
  expect desk.wait().contains("clients that aren't listed: Acne")
  append("reports.csv", "Acme,Search,2027-01-12 01:00,400\n")
  expect desk.wait().contains("Search has a report that's dated in the future")
  append("reports.csv", "Acme,Search,soon,1\nAcme\n")
  expect desk.wait().contains("reports.csv: line 6: as_of should be")
}

test "each warning is shown exactly if it applies, whatever else there is to say" {
  causes = [
    ("Acme,Office,2027-01-11 00:00,400", "would now pass the budget"),
    ("Acme,Search,2027-01-12 00:00,351", "dated in the future"),
    ("Zenith,Search,2027-01-11 00:00,1", "aren't listed: Zenith"),
    ("Acme,Search,soon,1", "as_of should be"),
  ].map(((line, warning)) => (line, warning, each(false, true)))
  is_cut = each(false, true)

  var desk = Desk.new()
  _ = desk.press(if is_cut { "e2000\rs" } else { "s" })
  for (line, _, applies) in causes {
    if applies { append("reports.csv", "{line}\n") }
  }

  // The notice of the save is still there after the first wait.
  for screen in [desk.wait(), desk.wait(10s)] {
    expect screen.contains("so they're cut") == is_cut
    for (_, warning, applies) in causes { expect screen.contains(warning) == applies }
  }
}

test "the warnings come in order, with the costliest first" {
  var desk = Desk.new("2027-01-08 00:00", [pair_spending(50, 50, days: 7)], (150, 40))
  _ = desk.press("s")
  expect folder.read_limits("books").all(row => row.limit == 50)

  _ = desk.press("e9000\r{down}c6\rf5\r")
  append("campaigns.csv", "A,U,1,,2027-01-20,\n")
  append("reports.csv", "A,S,2027-01-08 00:00,500\nA,T,2027-01-08 00:00,240\n")
  append("reports.csv", "A,S,2027-01-10 00:00,501\nA,S,soon,1\nA,T,soon,1\n")
  append("reports.csv", "Y,S,2027-01-08 00:00,1\nZ,S,2027-01-08 00:00,1\n")
  expect desk.wait().lines().last_items(11)[..9] == [
    "The saved limits would now pass the budget by 40.00. Save again.",
    "reports.csv: line 19: as_of should be a date and a time, such as 2027-01-04 09:00 (and 1 more)",
    "T's total has fallen by 60.00. It counts as a credit.",
    "The locks need 6,140.01 more than is left, so they're cut.",
    "119.99 is missing for the floors, which are cut.",
    "Some saved limits are above a ceiling. Save again.",
    "Some campaigns or days have no saved limit. Save again.",
    "S has a report that's dated in the future. It counts as spent.",
    "Reports are ignored for clients that aren't listed: Y and others",
  ]
}

test "the warnings fit 80 by 24 together, and none hides that the budget would be passed" {
  var desk = Desk.new("2027-01-07 00:00", [pair_spending(50, 5)])
  _ = desk.press("sc150\re9000\r{down}c6\rf5\r")
  append("campaigns.csv", "A,U,1,,2027-01-20,\n")
  append("reports.csv", "A,T,2027-01-07 00:00,31\nA,T,2027-01-09 00:00,32\n")
  append("reports.csv", "Z,T,2027-01-07 00:00,1\nA,T,soon,1\n")
  for i in 0..6 {
    append("campaigns.csv", "A,V{i},1,,,2027-01-03\n")
    for row in reports_of("V{i}", [10, 20, 0]) { append("reports.csv", "A,{row}\n") }
  }

  _ = desk.wait()
  screen = desk.press(each("1", "2", "3", "4"))
  for text in [
    "short of the budget",
    "would now pass the budget by 1.00",
    "as_of should be",
    "V0's total has fallen",
    "so they're cut",
    "missing for the floors",
    "above a ceiling",
    "no saved limit",
    "The ceiling leaves S's lock",
    "dated in the future",
    "aren't listed: Z",
    "Campaign Pace",
    "q quit",
  ] {
    expect screen.contains(text)
  }
}
