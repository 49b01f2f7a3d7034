import ./fixtures { date, utc }

const client_header = "client,budget,first_day,last_day,time_zone\n"
const campaign_header = "client,campaign,share,schedule,first_day,last_day\n"
const acme = "Acme,1000.50,2027-01-04,2027-01-17,Europe/Berlin\n"

fn refusal(client_rows: Str, campaign_rows: Str) -> Text {
  _ = parse(client_header + client_rows, campaign_header + campaign_rows) catch e { return "{e}" }
  "accepted"
}

test "a budget runs from midnight to midnight on the client's clocks" {
  clients = parse(client_header + acme, "Client, Campaign, Share, Schedule\nAcme, Search, 2,\n")
  client = clients["Acme"]
  expect client.budget == 1000.50 and client.campaigns.map(each => each.name) == ["Search"]
  expect client.start() == utc("2027-01-03 23:00") and client.end() == utc("2027-01-17 23:00")
}

test "a campaign's time is limited to its own dates" {
  clients = parse(client_header + acme, campaign_header + "Acme,Sale,1,,2027-01-05,2027-01-06\n")
  client = clients["Acme"]
  spans = client.spans(client.campaigns[0], client.start(), client.end())
  expect spans.size == 48 and spans[0].hour == 24
}

test "a mistake in clients.csv is named with its line" {
  expect refusal("", "") == "clients.csv: it lists no clients"
  expect refusal(acme + acme, "") == "clients.csv: line 3: Acme is listed twice"
  expect refusal(acme.replace("01-17", "01-03"), "").ends_with("last_day is before first_day")
  expect refusal(acme.replace("Berlin", "Bern"), "").contains("line 2: time_zone should be")
  expect refusal(acme.replace("1000.50", each("-1", "0.001", "1e13", "")), "").contains("budget")
}

fn step_read_from(cell: Str) -> Step? {
  listed = client_header.replace("\n", ",step\n") + acme.replace("\n", ",{cell}\n")
  parse(listed, campaign_header)["Acme"].step
}

test "a step is an amount, and may be blank or left out" {
  expect step_read_from("0.01") == 0.01 and step_read_from(" 5 ") == 5
  expect step_read_from(each("", " ")) is none
  expect parse(client_header + acme, campaign_header)["Acme"].step is none
}

test "the columns may come in any order" {
  reordered = "client,budget,last_day,step,first_day,time_zone\nB,304,2027-01-15,5,2027-01-11,UTC\n"
  client = parse(reordered, campaign_header)["B"]
  expect client.first_day == date("2027-01-11") and client.last_day == date("2027-01-15")
  expect client.budget == 304 and client.step == 5
}

test "a budget runs for at most 1,096 days, counting both ends" {
  expect refusal("A,1,2027-01-01,2029-12-31,UTC\n", "") == "accepted"
  expect refusal("A,1,2027-01-01,{each("2030-01-01", "9999-12-31")},UTC\n", "")
    == "clients.csv: line 2: A's budget can run for at most 1,096 days"
}

test "a mistake in campaigns.csv is named with its line" {
  expect refusal(acme, "Acne,A,1,,,\n") == "campaigns.csv: line 2: Acne isn't in clients.csv"
  expect refusal(acme, "Acme,A,1,,,\nAcme,A,2,,,\n")
    .ends_with("line 3: A is listed twice for the same days")
  expect refusal(acme, "Acme,A,1,,,2027-01-05\nAcme,A,1,,2027-01-05,\n").ends_with("the same days")
  expect refusal(acme, "Acme,A,1,,,2027-01-05\nAcme,A,2,,2027-01-06,\n").contains("the same share")
  expect refusal(acme, "Acme,A,0,,,\n").ends_with("share has to be above 0")
  expect refusal(acme, "Acme,A,1,often,,\n").contains("line 2: schedule should be")
  expect refusal(acme, "Acme,A,1,,2027-01-06,2027-01-05\n").ends_with("is before first_day")
  expect refusal(acme, "Acme,A\n").starts_with("campaigns.csv: line 2")
}

test "a misspelled column is refused" {
  expect parse(client_header + acme, "client,campaign,share,schedule,lastday\n") fails Problem {
    file: "campaigns.csv",
    ..,
  }
}

test "hours that run past midnight stop at the edges of their line's dates" {
  client = fixtures.acme(["Night,1,22-2,2027-01-05,2027-01-05"])
  spans = client.spans(client.campaigns[0], client.start(), client.end())
  expect spans.map(span => span.hour) == [24, 25, 46, 47]
}

test "a campaign can run to the end of the calendar" {
  client = fixtures.acme(["Search,1,,2027-01-17,9999-12-31"])
  expect client.spans(client.campaigns[0], client.start(), client.end()).size == 24
}

type Few = Int where 0 <= it < 7
type HourOfDay = Int where 0 <= it < 24

// A line of campaigns.csv, which begins `days_off` after the campaign's line before has ended.
data Stint { days_off: Few, more_days: Few, weekday: Few, hour: HourOfDay, is_listed_first: Bool }

// The clocks change in each of these: by half an hour on Lord Howe, and at midnight in the others.
const changing_clocks: List<(Text, Text)> = [
  ("Australia/Lord_Howe", "2027-04-01"),
  ("America/Santiago", "2027-04-01"),
  ("America/Havana", "2027-03-11"),
  ("America/Havana", "2027-11-04"),
]

test "a campaign runs just when the clocks show a date and an hour of one of its lines" (
  stints: [Stint; 3],
) {
  (zone_name, first_day) = changing_clocks[each(0..changing_clocks.size)]
  days = List.filled_by(40, i => date(first_day).plus_days(i) else never)
  var rows = "Acme,Other,1,,,\n", by_day = Map<Date, Stint>(), next = 0
  for stint in stints {
    first = next + stint.days_off
    next = first + stint.more_days + 1
    for day in days[first..next] { by_day[day] = stint }

    hours = "{week.day_names[stint.weekday]}; {stint.hour}-{stint.hour + 1}"
    row = "Acme,Sale,1,{hours},{days[first]},{days[next - 1]}\n"
    rows = if stint.is_listed_first { row + rows } else { rows + row }
  }

  listed = parse("{client_header}Acme,1,{days[0]},{days[39]},{zone_name}\n", campaign_header + rows)
  client = listed["Acme"]
  sale = client.campaigns.first_where(campaign => campaign.name == "Sale") else never
  var at = client.start()
  while at < client.end() {
    local = client.clocks.to_local(at)
    is_on = by_day.get(local.date) is some(stint)
      and (local.date.weekday() - 1 == stint.weekday or local.time.hour == stint.hour)
    expect client.runs_between(sale, at, at + 30m) == is_on
    at += 30m
  }
}
