// Values that several modules' tests need.
import io
import system { FakeDisk }
import time
import tzdata
import zone { Zone }
import ./allowances { Allowance }
import ./bounds { Bounds }
import ./clients { Client }
import ./feed { Feed }
import ./money { Amount }
import ./review { Review }

// A time in UTC, such as "2027-01-04 09:00". That day is a Monday.
pub fn utc(text: Str) -> Moment {
  time.parse("{text.replace(" ", "T")}:00Z") else panic("that isn't a time")
}

pub fn date(text: Str) -> time.Date { time.date(utc("{text} 00:00")) }

pub fn zone_named(name: Str) -> Zone { tzdata.load(name) else panic("that isn't a zone") }

// A client in UTC, with 1,400.00 to spend in the two weeks from Monday the 4th. Each row describes
// a campaign as campaigns.csv does, from its name to its last day.
pub fn acme(campaign_rows: [Str]) -> Client {
  listed = clients.parse(
    "client,budget,first_day,last_day,time_zone\nAcme,1400,2027-01-04,2027-01-17,UTC\n",
    "client,campaign,share,schedule,first_day,last_day\n"
      + campaign_rows.map(row => "Acme,{row}\n").join(""),
  )
  listed["Acme"]
}

pub fn pair() -> Client { acme(["Search,1,,,", "Office,1,mon-fri 9-17,,"]) }

// Each of `reports` is a line of reports.csv without its client.
pub fn review_of(
  client: Client,
  reports: [Text],
  now: Moment,
  locks: [(Text, Amount)] = [],
  bounded: [(Text, Bounds)] = [],
  allowed: [Allowance] = [],
) -> Review {
  contents = "client,campaign,as_of,spent\n" + reports.map(row => "{client.name},{row}\n").join("")
  read = Feed.parse(contents, Map.of_pairs([(client.name, client)]))
  expect read.problems.is_empty()
  Review.of(client, read, Map.of_pairs(locks), Map.of_pairs(bounded), allowed, now)
}

// A folder called "books", as it stands at the end of the first of Acme's two weeks.
pub fn disk_with_books() -> FakeDisk {
  var disk = FakeDisk.new()
  for (name, text) in books { disk.files["books/{name}"] = copy text.bytes }
  disk
}

// One client's lines in the three files, on UTC. Its campaigns and reports are given without the
// client's name.
pub data Account {
  name: Text = "A",
  budget: Amount = 3100,
  first_day: Text = "2027-01-01",
  last_day: Text = "2027-01-31",
  step: Text = "",
  campaigns: List<Text> = ["S,1,,,"],
  reports: List<Text> = [],
}

// Puts these clients in "books", in place of those that it had.
pub fn write_books(accounts: [Account]) {
  var listed = "client,budget,first_day,last_day,time_zone,step\n"
  var campaigns = "client,campaign,share,schedule,first_day,last_day\n"
  var reports = "client,campaign,as_of,spent\n"
  for account in accounts {
    Account { name, budget, first_day, last_day, step, .. } = account
    listed.add("{name},{budget},{first_day},{last_day},UTC,{step}\n")
    for row in account.campaigns { campaigns.add("{name},{row}\n") }
    for row in account.reports { reports.add("{name},{row}\n") }
  }

  io.save("books/clients.csv", listed)
  io.save("books/campaigns.csv", campaigns)
  io.save("books/reports.csv", reports)
}

// A campaign's reports of these totals, one after each `gap` from `start` on. Unless they're given,
// that's at each midnight from the 2nd of January.
pub fn reports_of(
  campaign: Str,
  totals: [Int],
  start: Moment = utc("2027-01-01 00:00"),
  gap: Duration = 24h,
) -> List<Text> {
  List.filled_by(totals.size, i => "{campaign},{start + gap * (i + 1)},{totals[i]}")
}

// The totals of a campaign that spends these amounts in turn.
pub fn totals_of(amounts: [Int]) -> List<Int> {
  List.filled_by(amounts.size, i => amounts[..i + 1].sum())
}

pub const books: List<(Text, Text)> = [
  (
    "clients.csv",
    """
      client,budget,first_day,last_day,time_zone
      Acme,1400,2027-01-04,2027-01-17,UTC
      Birch,900,2027-02-01,2027-02-03,Asia/Tokyo

      """,
  ),
  (
    "campaigns.csv",
    """
      client,campaign,share,schedule
      Acme,Search,1,
      Acme,Office,1,mon-fri 9-17
      Birch,Video,1,

      """,
  ),
  (
    "reports.csv",
    """
      client,campaign,as_of,spent
      Acme,Search,2027-01-11 00:00,350
      Acme,Office,2027-01-11 00:00,300

      """,
  ),
]
