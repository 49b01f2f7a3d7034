import ./fixtures { utc }

const header = "client,campaign,as_of,spent\n"

fn feed_of(contents: [u8]) -> Feed {
  listed = clients.parse(
    "client,budget,first_day,last_day,time_zone\nAcme,1000,2027-01-04,2027-01-17,Europe/Berlin\n",
    "client,campaign,share,schedule\nAcme,Search,1,\nAcme,Video,1,\n",
  )
  Feed.parse(contents, listed)
}

fn totals(feed: Feed) -> List<(Moment, Amount)> {
  feed.history("Acme", "Search").map(report => (report.as_of, report.total))
}

test "reports are put in order, and a revision is known however its time is written" {
  feed = feed_of(
    header
      + "Acme,Search,2027-01-04 12:00,30\r\nAcme,Search,2027-01-04 09:00,10\n\n"
      + "Acme,Video,2027-01-04 12:00,7\nAcme, Search, 2027-01-04T11:00:00Z, 25.5\n"
  )
  expect totals(feed) == [(utc("2027-01-04 08:00"), 10), (utc("2027-01-04 11:00"), 25.50)]
  expect feed.problems.is_empty()
}

test "a bad line is named, and the lines after it are read" {
  bad = each(
    "Acme,Search,2027-01-04 09:00,-1",
    "Acme,Search,2027-01-04 09:00,1,200.00",
    "Acme,Search,2027-01-04 09:00,",
    "Acme,Search,2027-01-04,1",
    "Acme,Search,2027-10-31 02:30,1",
    "Acme,Radio,2027-01-04 09:00,1",
    "Acme,\"Search,2027-01-04 09:00,1",
  )
  feed = feed_of("{header}{bad}\nAcme,Search,2027-01-04 12:00,30\n")
  expect feed.problems.size == 1 and feed.problems[0].message.starts_with("line 2: ")
  expect totals(feed) == [(utc("2027-01-04 11:00"), 30)]
}

test "a line that's half written isn't taken for a smaller total" {
  feed = feed_of("{header}Acme,Search,2027-01-04 09:00,100\nAcme,Search,2027-01-04 10:00,12")
  expect totals(feed) == [(utc("2027-01-04 08:00"), 100)] and feed.problems.size == 1
}

test "reports for other clients are set aside" {
  feed = feed_of("{header}Zenith,Search,2027-01-04 09:00,100\n")
  expect feed.unlisted.keys() == ["Zenith"] and feed.problems.is_empty()
}

test "however a client's name is written, its report is either counted or a problem" {
  var client = fixtures.acme(["Search,1,,,"])
  client.name = "Café"
  word = each("Café", "café", "CAFÉ", "Cafe\u{301}", "CAFE\u{301}", "")
  padding = each("", " ", "\t", "\u{a0}")
  feed = Feed.parse("{header}{padding}{word}{padding},Search,2027-01-04 09:00,100\n", Map.of_pairs([
    ("Café", client),
  ]))
  expect feed.history("Café", "Search").size + feed.problems.size == 1
}

test "a file with no header doesn't pass for an empty one" {
  expect not feed_of("Acme,Search,2027-01-04 09:00,100\n").problems.is_empty()
}

test "a file needs its header even if there are no reports" {
  expect feed_of("").problems.size == 1 and feed_of("\u{feff}{header}").problems.is_empty()
}

test "a retired campaign's old reports are no problem" {
  expect feed_of("{header}Acme,Radio,2027-01-04 00:00,100\n").problems.is_empty()
}

test "a campaign that only starts with the next budget is no problem" {
  expect feed_of("{header}Acme,Radio,2027-01-18 00:01,100\n").problems.is_empty()
  expect feed_of("{header}Acme,Radio,2027-01-18 00:00,100\n").problems.size == 1
}

test "a damaged byte costs at most its own two lines" (position: u8, byte: u8) {
  var lines = copy "Acme,Search,2027-01-04 09:00,10\nAcme,Search,2027-01-04 10:00,20\n".bytes
  lines[position % lines.size] = byte
  feed = feed_of(concat([header, lines, "\nAcme,Search,2099-01-04 12:00,30\n"]))
  expect totals(feed).has((utc("2099-01-04 11:00"), 30))
}
