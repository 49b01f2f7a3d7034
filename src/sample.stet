// Makes up a folder of clients and reports, for trying the program out.
import io
import random
import time { Date }
import ./clients { Campaign, Client, campaigns_file, clients_file }
import ./feed { reports_file }
import ./money { Money }

// Each budget runs for four weeks, of which this many days have gone.
const days_gone = 11
const period_days = 28

// How costly each hour of the day is, from midnight.
const daytime = [1, 1, 1, 1, 1, 2, 3, 6, 10, 14, 16, 15, 12, 13, 15, 14, 11, 8, 6, 5, 4, 3, 2, 1]
const evening = [4, 2, 1, 1, 1, 1, 2, 3, 4, 4, 5, 6, 8, 7, 6, 6, 8, 11, 15, 19, 21, 18, 13, 8]

// `weekend` is the cost of a weekend day, as a percentage of a weekday's. `pace` is the percentage
// of its share that it's heading for, and `delay` is how many hours late its reports are.
data Story {
  client: Str,
  campaign: Str,
  share: Int,
  schedule: Str = "",
  hours: [Int; 24] = daytime,
  weekend: Int = 100,
  pace: Int = 100,
  delay: Int = 2,
}

const bikes: Str = "Alder Bikes"
const bakery: Str = "Brandt Bakery"

const stories = [
  Story { client: bikes, campaign: "Brand search", share: 30, weekend: 45 },
  Story {
    client: bikes,
    campaign: "Evening video",
    share: 30,
    hours: evening,
    weekend: 190,
    pace: 122,
    delay: 27,
  },
  Story { client: bikes, campaign: "Fleet sales", share: 25, schedule: "mon-fri 8-18", pace: 81 },
  Story {
    client: bikes,
    campaign: "Weekend rides",
    share: 15,
    schedule: "fri 17-24; sat-sun 7-22",
    delay: 5,
  },
  Story { client: bakery, campaign: "Breakfast", share: 2, schedule: "5-11", weekend: 160 },
  Story { client: bakery, campaign: "Wedding cakes", share: 1, hours: evening, pace: 88, delay: 9 },
]

// It fails if the folder has anything in it, so it can't mix made-up figures with real ones.
pub fn write(folder: Path, now: Moment) {
  io.make_folders(folder)
  if not io.list_names(folder).is_empty() { fail io.error(folder, :not_empty) }
  for (name, text) in files(now) { io.save_new("{folder}/{name}", text) }
}

fn files(now: Moment) -> List<(Text, Text)> {
  dates = "{days_from(now, -days_gone)},{days_from(now, period_days - days_gone - 1)}"
  clients_text = "client,budget,first_day,last_day,time_zone\n"
    + "{bikes},24000.00,{dates},America/New_York\n{bakery},3150.00,{dates},Europe/Berlin\n"

  var campaigns_text = "client,campaign,share,schedule\n"
  for story in stories {
    campaigns_text.add("{story.client},{story.campaign},{story.share},{story.schedule}\n")
  }

  listed = clients.parse(clients_text, campaigns_text) catch _ { panic("the sample is valid") }
  var reports_text = "client,campaign,as_of,spent\n", rng = random.new(1)
  for story in stories {
    reports_text.add(reports(story, listed[story.client], now, edit rng))
  }

  [(clients_file, clients_text), (campaigns_file, campaigns_text), (reports_file, reports_text)]
}

fn days_from(now: Moment, days: Int) -> Date { time.date(now + 24h * days) }

// Hourly reports for this period and the one before. About one a day is low at first, and revised.
fn reports(story: Story, client: Client, now: Moment, edit rng: random.Rng) -> Text {
  campaign = client.campaigns.first_where(each => each.name == story.campaign)
    else panic("each story has a campaign")
  start = client.start()
  usual = List.filled_by(period_days * 24, hour => cost(story, client, campaign, start + 1h * hour))
  goal = F64(client.budget.units * story.share)
    / F64(client.campaigns.sum(each => each.share.units) / 100)
  scale = goal * F64(story.pace) / 100.0 / F64(usual.sum())

  var text = "", cents = 0, at = start - 24h * period_days
  while at + 1h * (story.delay + 1) <= now {
    if at == start { cents = 0 }
    spent = F64(cost(story, client, campaign, at)) * scale * (0.7 + 0.6 * rng.float())
    added = spent.to_int() else panic("the sample's amounts are small")
    cents += added
    at += 1h

    label = "{story.client},{story.campaign},{client.clocks.format("%FT%H:%M%z", at)}"
    if rng.below(24) == 0 { text.add("{label},{Money.units(cents - added / 2)}\n") }
    text.add("{label},{Money.units(cents)}\n")
  }

  text
}

// The relative cost of the hour that begins at this moment.
fn cost(story: Story, client: Client, campaign: Campaign, at: Moment) -> Int {
  if not client.runs_between(campaign, at, at + 1h) { return 0 }

  local = client.clocks.to_local(at)
  story.hours[local.time.hour] * if local.date.weekday() >= 6 { story.weekend } else { 100 }
}
