// Clients and their campaigns, as clients.csv and campaigns.csv list them.
import csv
import time { Date }
import tzdata
import zone { Zone }
import ./money { Amount }
import ./schedule { Schedule }
import ./week { Span }

pub const clients_file: Str = "clients.csv"
pub const campaigns_file: Str = "campaigns.csv"

// A client has `budget` to spend from the start of `first_day` to the end of `last_day`.
pub data Client {
  name: Text,
  budget: Amount,
  first_day: Date,
  last_day: Date,
  clocks: Zone,
  campaigns: List<Campaign> = [],
}

// `share` is its part of the budget, in proportion to the other campaigns' shares.
pub data Campaign {
  name: Text,
  share: Amount,
  schedule: Schedule,
  first_day: Date? = none,
  last_day: Date? = none,
}

// Something in a file that can't be used.
pub data Problem { file: Text, message: Text }

pub Problem is Shown {
  fn text(self) -> Text { "{@file}: {@message}" }
}

pub fn Client.start(self) -> Moment { @clocks.start_of_day(@first_day) }

pub fn Client.end(self) -> Moment { @end_of(@last_day) }

pub fn Client.end_of(self, day: Date) -> Moment {
  // The calendar has no day after the last one in 9999.
  next = day.plus_days(1) else return @clocks.start_of_day(day) + 24h
  @clocks.start_of_day(next)
}

pub fn Client.day_of(self, moment: Moment) -> Date { @clocks.to_local(moment).date }

// The time from `start` to `end` that's within the campaign's own dates.
pub fn Client.spans(self, campaign: Campaign, start: Moment, end: Moment) -> List<Span> {
  from = if campaign.first_day is some(day) { max(start, @clocks.start_of_day(day)) } else { start }
  to = if campaign.last_day is some(day) { min(end, @end_of(day)) } else { end }
  week.spans_between(@clocks, from, to)
}

// Whether the campaign is scheduled for any of this time.
pub fn Client.runs_between(self, campaign: Campaign, start: Moment, end: Moment) -> Bool {
  @spans(campaign, start, end).any(span => campaign.schedule.has(span.hour))
}

type Name = Text where not it.is_blank(), "can't be blank"

data ClientRow is csv.Csv {
  client: Name,
  budget: Amount,
  first_day: Date,
  last_day: Date,
  time_zone: Text,
}

data CampaignRow is csv.Csv {
  client: Name,
  campaign: Name,
  share: Amount,
  schedule: Text,
  first_day: Date?,
  last_day: Date?,
}

type BadRow { message: Text }

// Reads the two files' text. The clients and their campaigns stay in the files' order.
pub fn parse(clients_text: Str, campaigns_text: Str) -> Map<Text, Client> {
  var clients = Map<Text, Client>()
  each_row<ClientRow>(clients_file, clients_text, [], row => add_client(edit clients, row))
  each_row<CampaignRow>(campaigns_file, campaigns_text, ["first_day", "last_day"], row => {
    add_campaign(edit clients, row)
  })

  if clients.is_empty() {
    fail Problem { file: clients_file, message: "it lists no clients" }
  }

  clients
}

fn each_row<T: csv.Csv + Owned>(file: Str, text: Str, optional: [Str], add: fn(T) fails BadRow) {
  {
    var reader = csv.named_reader(text, ',')
    reader.rename_columns(name => name.trim().lower_ascii())

    // A misspelled optional column would otherwise be ignored.
    known = csv.column_names<T>()
    if reader.names.first_where(name => not known.has(name)) is some(name) {
      fail BadRow { message: "\"{name}\" isn't one of its columns, which are {known.join(", ")}" }
    }

    while reader.next() {
      row = reader.decode<T>(csv.RecordOptions { allow_missing: optional, trim_cells: true })
      add(row) catch bad { fail BadRow { message: "line {reader.line}: {bad.message}" } }
    }
  } catch e {
    fail Problem {
      file,
      message: match e {
        csv.ParseError(reason) => "line {reason.line}: {reason.kind.message()}"
        csv.RecordError(reason) => "line {reason.line}: {reason.column}: {reason.message}"
        BadRow(bad) => bad.message
      },
    }
  }
}

fn add_client(edit clients: Map<Text, Client>, row: ClientRow) {
  if clients.has(row.client) { fail BadRow { message: "{row.client} is listed twice" } }
  if row.last_day < row.first_day { fail BadRow { message: "last_day is before first_day" } }
  clocks = tzdata.load(row.time_zone)
    else fail BadRow { message: "time_zone should be a name such as Europe/Berlin or UTC" }

  clients[row.client] = Client {
    name: row.client,
    budget: row.budget,
    first_day: row.first_day,
    last_day: row.last_day,
    clocks,
  }
}

fn add_campaign(edit clients: Map<Text, Client>, row: CampaignRow) {
  edit client = clients.get(row.client)
    else fail BadRow { message: "{row.client} isn't in {clients_file}" }
  if client.campaigns.any(campaign => campaign.name == row.campaign) {
    fail BadRow { message: "{row.campaign} is listed twice" }
  }

  if row.share == 0 { fail BadRow { message: "share has to be above 0" } }
  if row.first_day is some(first) and row.last_day is some(last) and last < first {
    fail BadRow { message: "last_day is before first_day" }
  }

  schedule = Schedule.parse(row.schedule)
    else fail BadRow { message: "schedule should be blank, or like mon-fri 9-17; sat 10-14" }

  client.campaigns.push(Campaign {
    name: row.campaign,
    share: row.share,
    schedule,
    first_day: row.first_day,
    last_day: row.last_day,
  })
}
