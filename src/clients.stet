// Clients and their campaigns, as clients.csv and campaigns.csv list them.
import csv
import time { Date }
import tzdata
import zone { Zone }
import ./money { Amount, Money, Step }
import ./period { Period }
import ./schedule { Schedule }
import ./week { Hour, Span, hour_at, hours_in_week, seconds_between, seconds_in }

part proofs/clients

pub const clients_file: Str = "clients.csv"
pub const campaigns_file: Str = "campaigns.csv"

// The longest that a budget may run, counting both its first day and its last.
const most_days = 1096

// A client has `budget` to spend from the start of `first_day` to the end of `last_day`.
pub type Client {
  pub name: Text,
  pub budget: Amount,
  pub first_day: Date,
  pub last_day: Date,
  pub clocks: Zone,
  // What its daily limits are rounded to, if they are.
  pub step: Step? = none,
  pub readonly campaigns: List<Campaign> = [],
}
  // Reports, locks and saved limits all know a campaign by its name.
  claim @campaigns.all_distinct(campaign => campaign.name)

pub type Campaign {
  pub readonly name: Text,
  // Its part of the budget, in proportion to the other campaigns' shares.
  pub readonly share: Amount,
  pub readonly schedule: Schedule,
  pub readonly flights: List<Flight>,
}
  // `schedule` has every hour of the week that any of its flights has.
  claim every hour in 0..hours_in_week {
    @schedule.is_on[hour] == @flights.any(flight => flight.schedule.is_on[hour])
  }
  // No time is in two flights, or it would be counted twice.
  claim every second: Int { @flights.count(flight => flight.covers(second)) <= 1 }

// One line of campaigns.csv: a stretch of time in which a campaign has one schedule. An end that's
// none is open.
pub data Flight { schedule: Schedule, start: Moment?, end: Moment? }

// Something in a file that can't be used.
pub data Problem { file: Text, message: Text }

pub Problem is Shown {
  fn text(self) -> Text { "{@file}: {@message}" }
}

pub fn Client.start(self) -> Moment {
  claim @is_start_of(result, @first_day)

  @clocks.start_of_day(@first_day)
}

pub fn Client.end(self) -> Moment {
  claim @is_end_of(result, @last_day)

  @end_of(@last_day)
}

pub fn Client.period(self) -> Period { Period { start: @start(), end: @end() } }

pub fn Client.end_of(self, day: Date) -> Moment {
  claim @is_end_of(result, day)

  // The calendar has no day after the last one in 9999.
  next = day.plus_days(1) else return @clocks.start_of_day(day) + 24h
  @clocks.start_of_day(next)
}

pub fn Client.day_of(self, moment: Moment) -> Date { @clocks.to_local(moment).date }

// Each campaign's part of the budget, going by the shares alone.
pub fn Client.shares(self) -> List<Money> {
  money.divide(@budget, @campaigns.map(campaign => @weight_in_budget(campaign)))
}

// A campaign that's never scheduled in the period has no share.
pub fn Client.weight_in_budget(self, campaign: Campaign) -> Int {
  if @runs_between(campaign, @start(), @end()) { campaign.share.units } else { 0 }
}

// The campaign with only the flights that meet the budget, or the time from `from` to `to`.
pub fn Client.narrow(self, campaign: Campaign, from: Moment, to: Moment) -> Campaign {
  claim @is_same_in_budget(result, campaign)

  (start, end) = (@start(), @end())
  flights = campaign.flights.filter(flight => flight.meets(start, end) or flight.meets(from, to))
  var schedule = Schedule { is_on: [false; hours_in_week] }
  for done, flight in flights {
    invariant every hour in 0..hours_in_week {
      schedule.is_on[hour] == flights[..done].any(each => each.schedule.is_on[hour])
    }

    schedule.add(flight.schedule)
  }

  Campaign { ..campaign, schedule, flights }
}

pub spec fn Client.is_same_in_budget(self, campaign: Campaign, listed: Campaign) -> Bool {
  campaign.name == listed.name
    and campaign.share == listed.share
    and every second in @start().seconds()..@end().seconds() {
      @is_scheduled(campaign.flights, second) == @is_scheduled(listed.flights, second)
    }
}

// The time from `start` to `end` in which the campaign is scheduled to run.
pub fn Client.spans(self, campaign: Campaign, start: Moment, end: Moment) -> List<Span> {
  claim result.all(span => span.seconds > 0 and campaign.schedule.is_on[span.hour])
  claim every hour: Hour {
    seconds_in(result, hour)
      == @scheduled_seconds(campaign.flights, hour, start.seconds(), end.seconds())
  }

  claim result.is_empty() != @has_time(campaign, start, end)

  var spans = List<Span>()
  for done, flight in campaign.flights {
    // Flights never share a second, so each one adds just its own.
    invariant every hour: Hour {
      seconds_in(spans, hour)
        == @scheduled_seconds(campaign.flights[..done], hour, start.seconds(), end.seconds())
    }

    from = max(start, flight.start else start)
    var within = week.spans_between(@clocks, from, min(end, flight.end else end))
    within.retain(span => flight.schedule.has(span.hour))

    prove every hour: Hour {
      seconds_in(within, hour) == @scheduled_seconds([flight], hour, start.seconds(), end.seconds())
    } by {
      seconds_of_one_flight(self, flight, hour, start.seconds(), end.seconds())
    }

    prove every hour: Hour {
      @scheduled_seconds(campaign.flights[..done + 1], hour, start.seconds(), end.seconds())
        == @scheduled_seconds(campaign.flights[..done], hour, start.seconds(), end.seconds())
          + seconds_in(within, hour)
    } by {
      flights_add_up(self, campaign, done, hour, start.seconds(), end.seconds())
    }

    spans.append(within)
  }

  proof spans_show_any_time(self, campaign, spans, start.seconds(), end.seconds())
  spans
}

pub fn Client.runs_between(self, campaign: Campaign, start: Moment, end: Moment) -> Bool {
  claim result == @has_time(campaign, start, end)

  not @spans(campaign, start, end).is_empty()
}

pub fn Client.seconds_on(self, campaign: Campaign, start: Moment, end: Moment) -> Int {
  @spans(campaign, start, end).sum(span => span.seconds)
}

// The time from `start` to `end`, less its breaks. Hours off within a flight count.
pub fn Campaign.time_in_flights(self, start: Moment, end: Moment) -> Duration {
  @flights.sum(flight => flight.time_between(start, end))
}

// It's the first moment at which the clocks have reached that date. The zone library says nothing
// of the calendar's first and last years.
spec fn Client.is_start_of(self, moment: Moment, day: Date) -> Bool {
  if day.year is not 1..=9998 { return true }
  day <= @clocks.to_local(moment).date
    and every earlier: Moment { earlier >= moment or @clocks.to_local(earlier).date < day }
}

// It's the first moment at which the clocks show a later date.
spec fn Client.is_end_of(self, moment: Moment, day: Date) -> Bool {
  if day.year is not 1..=9997 { return true }
  day < @clocks.to_local(moment).date
    and every earlier: Moment { earlier >= moment or @clocks.to_local(earlier).date <= day }
}

// Whether this second is within the dates of one of the flights, and in that flight's own hours.
pub spec fn Client.is_scheduled(self, flights: [Flight], second: Int) -> Bool {
  flights.any(flight => flight.covers(second) and flight.schedule.is_on[hour_at(@clocks, second)])
}

pub spec fn Client.has_time(self, campaign: Campaign, start: Moment, end: Moment) -> Bool {
  any second in start.seconds()..end.seconds() { @is_scheduled(campaign.flights, second) }
}

// How many of the scheduled seconds in `from..to` are in this hour of the week.
pub spec fn Client.scheduled_seconds(
  self,
  flights: [Flight],
  hour: Int,
  from: Int,
  to: Int,
) -> Int {
  range_list(from, to)
    .count(second => hour_at(@clocks, second) == hour and @is_scheduled(flights, second))
}

spec fn Flight.covers(self, second: Int) -> Bool {
  (if @start is some(start) { start.seconds() <= second } else { true })
    and (if @end is some(end) { second < end.seconds() } else { true })
}

fn Flight.time_between(self, start: Moment, end: Moment) -> Duration {
  max(min(end, @end else end) - max(start, @start else start), 0s)
}

fn Flight.meets(self, start: Moment, end: Moment) -> Bool { @time_between(start, end) > 0s }

fn Flight.overlaps(self, other: Flight) -> Bool {
  not @ends_before(other) and not other.ends_before(self)
}

fn Flight.ends_before(self, other: Flight) -> Bool {
  @end is some(end) and other.start is some(start) and end <= start
}

type Name = Text where not it.is_blank(), "can't be blank"

data ClientRow is csv.Csv {
  client: Name,
  budget: Amount,
  first_day: Date,
  last_day: Date,
  time_zone: Text,
  step: Step?,
}

data CampaignRow is csv.Csv {
  client: Name,
  campaign: Name,
  share: Amount,
  schedule: Text,
  first_day: Date?,
  last_day: Date?,
}

type BadRow { message: Text }

// Reads the two files' text. The clients and their campaigns stay in the files' order.
pub fn parse(clients_text: Str, campaigns_text: Str) -> Map<Text, Client> {
  var clients = Map<Text, Client>()
  each_row<ClientRow>(clients_file, clients_text, ["step"], row => add_client(edit clients, row))
  each_row<CampaignRow>(campaigns_file, campaigns_text, ["first_day", "last_day"], row => {
    add_campaign(edit clients, row)
  })

  if clients.is_empty() {
    fail Problem { file: clients_file, message: "it lists no clients" }
  }

  clients
}

fn each_row<T: csv.Csv + Owned>(file: Str, text: Str, optional: [Str], add: fn(T) fails BadRow) {
  {
    var reader = csv.named_reader(text, ',')
    reader.rename_columns(name => name.trim().lower_ascii())

    // A misspelled optional column would otherwise be ignored.
    known = csv.column_names<T>()
    if reader.names.first_where(name => not known.has(name)) is some(name) {
      fail BadRow { message: "\"{name}\" isn't one of its columns, which are {known.join(", ")}" }
    }

    needed = known.filter(name => not optional.has(name))
    if not needed.all(name => reader.names.has(name)) {
      fail BadRow { message: "it should name the columns {needed.join(",")}" }
    }

    while reader.next() {
      row = reader.decode<T>(csv.RecordOptions { allow_missing: optional, trim_cells: true })
      add(row) catch bad { fail BadRow { message: "line {reader.line}: {bad.message}" } }
    }
  } catch e {
    fail Problem {
      file,
      message: match e {
        csv.ParseError(reason) => "line {reason.line}: {reason.kind.message()}"
        csv.RecordError(reason) => "line {reason.line}: {reason.column}: {reason.message}"
        BadRow(bad) => bad.message
      },
    }
  }
}

fn add_client(edit clients: Map<Text, Client>, row: ClientRow) {
  if clients.has(row.client) { fail BadRow { message: "{row.client} is listed twice" } }
  if row.last_day < row.first_day { fail BadRow { message: "last_day is before first_day" } }
  if row.last_day.day_number() - row.first_day.day_number() + 1 > most_days {
    fail BadRow {
      message: "{row.client}'s budget can run for at most {most_days.with_commas()} days",
    }
  }

  clocks = tzdata.load(row.time_zone)
    else fail BadRow { message: "time_zone should be a name such as Europe/Berlin or UTC" }

  clients[row.client] = Client {
    name: row.client,
    budget: row.budget,
    first_day: row.first_day,
    last_day: row.last_day,
    clocks,
    step: row.step,
  }
}

// A campaign that's listed again gets another flight. That's how its schedule changes without
// rewriting the past, and how it takes a break.
fn add_campaign(edit clients: Map<Text, Client>, row: CampaignRow) {
  edit client = clients.get(row.client)
    else fail BadRow { message: "{row.client} isn't in {clients_file}" }
  if row.share == 0 { fail BadRow { message: "share has to be above 0" } }

  flight = flight_of(client, row)
  edit campaign = client.campaigns.first_where(each => each.name == row.campaign)
    else return client.campaigns.push(Campaign {
      name: row.campaign,
      share: row.share,
      schedule: flight.schedule,
      flights: [flight],
    })

  if campaign.flights.any(other => other.overlaps(flight)) {
    fail BadRow { message: "{row.campaign} is listed twice for the same days" }
  }

  if campaign.share != row.share {
    fail BadRow { message: "{row.campaign} needs the same share on each of its lines" }
  }

  campaign.schedule.add(flight.schedule)
  campaign.flights.push(flight)
}

fn flight_of(client: Client, row: CampaignRow) -> Flight {
  // Both of its dates are included whole.
  claim if succeeds {
    result.start == row.first_day.map(day => client.clocks.start_of_day(day))
      and result.end == row.last_day.map(day => client.end_of(day))
  }

  if row.first_day is some(first) and row.last_day is some(last) and last < first {
    fail BadRow { message: "last_day is before first_day" }
  }

  schedule = Schedule.parse(row.schedule)
    else fail BadRow { message: "schedule should be blank, or like mon-fri 9-17; sat 10-14" }

  Flight {
    schedule,
    start: row.first_day.map(day => client.clocks.start_of_day(day)),
    end: row.last_day.map(day => client.end_of(day)),
  }
}
