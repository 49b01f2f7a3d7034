// Reads reports.csv, which another program keeps adding to. Its lines are in the order that they
// arrived, so of two for the same campaign and moment, the later is a revision.
import csv
import unicode
import zone { Zone }
import ./clients { Client, Problem, clients_file }
import ./ledger { Ledger, Report }
import ./money { Amount }

pub const reports_file: Str = "reports.csv"

pub type Feed {
  // The keys are a client's name, and then a campaign's.
  ledgers: Map<Text, Map<Text, Ledger>> = Map(),
  // Each line that can't be used. It may hide some spending.
  pub readonly problems: List<Problem> = [],
  // The clients that have reports, but aren't in clients.csv.
  pub readonly unlisted: Set<Text> = Set(),
}

data Row is csv.Csv { client: Text, campaign: Text, as_of: Text, spent: Amount }

type BadLine { message: Text }

// A bad line doesn't stop the others from being read.
pub fn Feed.parse(contents: [u8], clients: Map<Text, Client>) -> Feed {
  var feed = Feed {}, reader = csv.named_line_reader(','), rest = contents, line_number = 0
  while not rest.is_empty() {
    line_number += 1

    // Half of a line that's being written can look like a whole one with a smaller total.
    end = rest.find('\n') else {
      feed.add_problem(line_number, "it isn't finished, since it has no line break")
      break
    }

    feed.add_line(edit reader, rest[..end + 1], line_number, clients) catch bad {
      feed.add_problem(line_number, bad.message)
    }

    rest = rest[end + 1..]
  }

  // The file may be about to be written again, so it doesn't mean that nothing was spent.
  if reader.names.is_empty() and feed.problems.is_empty() {
    feed.add_problem(1, "it's empty, and should name the columns")
  }

  feed
}

// A campaign's reports, from the oldest to the newest.
pub fn Feed.history(self, client: Str, campaign: Str) -> List<Report> {
  claim @is_history(result, client, campaign)

  ledgers = @ledgers.get(client) else return []
  ledger = ledgers.get(campaign) else return []
  ledger.history()
}

// The reports are all of this campaign's current figures, and none of another's.
pub spec fn Feed.is_history(self, reports: [Report], client: Str, campaign: Str) -> Bool {
  reports.all(report => @report_for(client, campaign, report.as_of) == report)
    and every as_of: Moment {
      if @report_for(client, campaign, as_of) is some(report) { reports.has(report) }
    }
}

pub spec fn Feed.report_for(self, client: Str, campaign: Str, as_of: Moment) -> Report? {
  ledgers = try @ledgers.get(client)
  (try ledgers.get(campaign)).reports.get(as_of)
}

fn Feed.add_problem(edit self, line_number: Int, message: Str) {
  @problems.push(Problem { file: reports_file, message: "line {line_number}: {message}" })
}

fn Feed.add_line(
  edit self,
  edit reader: csv.LineReader,
  line: [u8],
  line_number: Size,
  clients: Map<Text, Client>,
) {
  had_header = not reader.names.is_empty()
  var outcome = reader.add_line(line)
  if reader.is_mid_row() { outcome = reader.end() }
  match outcome {
    :row => {}
    :need_input if had_header or reader.names.is_empty() => return
    :need_input => return check_header(reader.names)
    :invalid(reason) => fail BadLine { message: "{reason.message()}" }
  }

  row = reader.decode<Row>(csv.RecordOptions { trim_cells: true }) catch e {
    fail BadLine { message: "{e.column}: {e.message}" }
  }

  @add_row(row, line_number, clients)
}

fn Feed.add_row(edit self, row: Row, line_number: Size, clients: Map<Text, Client>) {
  // A listed campaign's row becomes its figure for that time and no other, if the time can be read.
  claim if clients.get(row.client) is some(listed)
      and listed.campaigns.any(campaign => campaign.name == row.campaign)
      and parse_as_of(row.as_of, listed.clocks) returns moment {
    succeeds
      and @report_for(row.client, row.campaign, moment) is some(report)
      and report.total == row.spent
      and report.arrival == line_number
      and every other: Moment {
        other == moment
          or @report_for(row.client, row.campaign, other)
            == (old self).report_for(row.client, row.campaign, other)
      }
  }

  // An unlisted campaign's row is refused exactly if it's spending from the client's budget.
  claim if clients.get(row.client) is some(listed)
      and listed.campaigns.all(campaign => campaign.name != row.campaign)
      and parse_as_of(row.as_of, listed.clocks) returns moment {
    fails == (listed.start() < moment <= listed.end())
  }

  // No other campaign's figures change.
  claim every name: Text {
    every campaign: Text {
      every moment: Moment {
        (name == row.client and campaign == row.campaign)
          or @report_for(name, campaign, moment) == (old self).report_for(name, campaign, moment)
      }
    }
  }

  client = clients.get(row.client) else {
    is_new = @unlisted.add(row.client)
    if is_new { check_unlisted(row.client, clients) }
    return
  }

  as_of = parse_as_of(row.as_of, client.clocks)
  if not client.campaigns.any(campaign => campaign.name == row.campaign) {
    // A campaign of an earlier or a later budget can't have spent any of this one.
    if not client.period().has(as_of) { return }
    fail BadLine { message: "{row.campaign} isn't one of {row.client}'s campaigns" }
  }

  edit ledgers = @ledgers.get_or_insert(row.client, Map())
  ledgers.get_or_insert(row.campaign, Ledger.new()).record(as_of, row.spent, line_number)
}

// Fails if a name that isn't listed may still mean a client that is.
fn check_unlisted(name: Str, clients: Map<Text, Client>) {
  key = unicode.name_key(name)
  if key.is_empty() { fail BadLine { message: "client can't be blank" } }
  if clients.keys().first_where(listed => unicode.name_key(listed) == key) is some(listed) {
    fail BadLine {
      message: "\"{name}\" should be written just as \"{listed}\" is in {clients_file}",
    }
  }
}

fn check_header(names: [Text]) {
  needed = csv.column_names<Row>()
  if not needed.all(column => names.any(name => name.trim() == column)) {
    fail BadLine { message: "it should name the columns {needed.join(",")}" }
  }
}

// A time with no offset is on the client's clocks.
fn parse_as_of(text: Str, clocks: Zone) -> Moment {
  // A date alone could mean either end of that day.
  parsed = (if text.has(':') { zone.parse_iso8601(text) } else { none })
    else fail BadLine { message: "as_of should be a date and a time, such as 2027-01-04 09:00" }

  :unique(moment) = parsed.moment_in(clocks)
    else fail BadLine { message: "the clocks change at that time, so as_of needs an offset" }
  moment
}
