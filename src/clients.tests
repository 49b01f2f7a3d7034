import ./fixtures { utc }

const client_header = "client,budget,first_day,last_day,time_zone\n"
const campaign_header = "client,campaign,share,schedule,first_day,last_day\n"
const acme = "Acme,1000.50,2027-01-04,2027-01-17,Europe/Berlin\n"

fn refusal(client_rows: Str, campaign_rows: Str) -> Text {
  _ = parse(client_header + client_rows, campaign_header + campaign_rows) catch e { return "{e}" }
  "accepted"
}

test "a budget runs from midnight to midnight on the client's clocks" {
  clients = parse(client_header + acme, "Client, Campaign, Share, Schedule\nAcme, Search, 2,\n")
  client = clients["Acme"]
  expect client.budget == 1000.50 and client.campaigns.map(each => each.name) == ["Search"]
  expect client.start() == utc("2027-01-03 23:00") and client.end() == utc("2027-01-17 23:00")
}

test "a campaign's time is limited to its own dates" {
  clients = parse(client_header + acme, campaign_header + "Acme,Sale,1,,2027-01-05,2027-01-06\n")
  client = clients["Acme"]
  spans = client.spans(client.campaigns[0], client.start(), client.end())
  expect spans.size == 48 and spans[0].hour == 24
}

test "a mistake in clients.csv is named with its line" {
  expect refusal("", "") == "clients.csv: it lists no clients"
  expect refusal(acme + acme, "") == "clients.csv: line 3: Acme is listed twice"
  expect refusal(acme.replace("01-17", "01-03"), "").ends_with("last_day is before first_day")
  expect refusal(acme.replace("Berlin", "Bern"), "").contains("line 2: time_zone should be")
  expect refusal(acme.replace("1000.50", each("-1", "0.001", "1e13", "")), "").contains("budget")
}

test "a mistake in campaigns.csv is named with its line" {
  expect refusal(acme, "Acne,A,1,,,\n") == "campaigns.csv: line 2: Acne isn't in clients.csv"
  expect refusal(acme, "Acme,A,1,,,\nAcme,A,2,,,\n")
    .ends_with("line 3: A is listed twice for the same days")
  expect refusal(acme, "Acme,A,1,,,2027-01-05\nAcme,A,1,,2027-01-05,\n").ends_with("the same days")
  expect refusal(acme, "Acme,A,1,,,2027-01-05\nAcme,A,2,,2027-01-06,\n").contains("the same share")
  expect refusal(acme, "Acme,A,0,,,\n").ends_with("share has to be above 0")
  expect refusal(acme, "Acme,A,1,often,,\n").contains("line 2: schedule should be")
  expect refusal(acme, "Acme,A,1,,2027-01-06,2027-01-05\n").ends_with("is before first_day")
  expect refusal(acme, "Acme,A\n").starts_with("campaigns.csv: line 2")
}

test "a misspelled column is refused" {
  expect parse(client_header + acme, "client,campaign,share,schedule,lastday\n") fails Problem {
    file: "campaigns.csv",
    ..,
  }
}
