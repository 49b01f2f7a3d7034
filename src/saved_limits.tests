// These go from the text of the files that are read to the text of limits.csv, so they cover the
// parsing and writing on each side of the proofs.
import ./controls { Controls }
import ./fixtures { acme, review_of, utc }

type Name = search | office | sale

// Few times and amounts, so that reports are often revised or repeated.
type Day = Int where -1 <= it <= 15
type Fifties = Int where 0 <= it <= 12
type Hour = Int where -24 <= it < 14 * 24

// A report as of midnight, `day` days into Acme's two weeks.
data Sent { name: Name, day: Day, fifties: Fifties }

pub const campaign_rows: [Str; 4] = [
  "search,3,,,2027-01-15",
  "sale,2,sat-sun,2027-01-13,",
  "office,1,mon-fri 9-17,,",
  "sale,2,,2027-01-06,2027-01-08",
]

// The same schedules, by the hours since Monday the 4th began.
fn is_on(name: Name, hour: Int) -> Bool {
  day = hour / 24
  match name {
    :search => day <= 11
    :office => day % 7 < 5 and 9 <= hour % 24 < 17
    :sale => day is 2..=4 | 12 | 13
  }
}

fn runs_in(name: Name, from: Int, to: Int) -> Bool {
  any hour in max(from, 0)..to { is_on(name, hour) }
}

// What README.md says has been reported, going by the lines as they came.
fn reported_by(sent: [Sent], name: Name, hour: Int) -> Money {
  own = sent.filter(report => report.name == name and 1 <= report.day <= 14)
  newest_day = own.map(report => Int(report.day)).filter(day => day * 24 <= hour).max()
  var highest = 0, raised_days = Set<Day>()
  for i, report in own {
    (earlier, later) = (own[..i], own[i + 1..])
    is_raise = earlier.last_where(other => other.day == report.day) is some(was)
      and was.fifties < report.fifties
    is_overtaken = later.any(other => Int(other.day) == newest_day)
    if is_raise and not is_overtaken { _ = raised_days.add(report.day) }
    if later.any(other => other.day == report.day) { continue }

    if report.day >= (newest_day else 0) or raised_days.has(report.day) {
      highest = max(highest, report.fifties)
    }
  }

  Money(50) * highest
}

fn Sent.line(self) -> Text {
  "{@name.name},{utc("2027-01-04 00:00") + 24h * @day},{50 * @fifties}"
}

// The locks as they're read back from their file, once each of these has been set in turn.
fn locks_after(changes: [(Name, Amount?)], client: Client) -> List<(Text, Amount)> {
  var saved = Controls {}
  for (name, total) in changes { saved.set_lock(client, name.name, total) }
  Controls.parse(saved.text()).locks_of(client).map((campaign, total) => (campaign, total))
}

// Only the estimates are taken from the program.
fn check_saved_file(sent: [Sent], locked: [(Name, Amount?)], hour: Int) {
  client = acme(campaign_rows)
  now = client.start() + 1h * hour
  review = review_of(client, sent.map(report => report.line()), now, locks_after(locked, client))
  rows = parse(text(replace_client([], review)))
  var left = Money(1400), needs = Map<Name, Money>(), is_any_open = false
  for name in Name.all {
    plan = review.plans.first_where(each => each.status.campaign.name == name.name) else never
    expect plan.status.reported == reported_by(sent, name, hour)
    used = plan.status.reported + plan.status.estimated
    left -= used

    can_run = runs_in(name, hour, 14 * 24)
    match locked.last_where(change => change.0 == name)?.1 {
      some(total) => needs[name] = if can_run { max(total - used, 0) } else { 0 }
      none => is_any_open = is_any_open or can_run
    }

    own = rows.filter(row => row.campaign == name.name)
    today = max(hour, 0) / 24
    expect own.map(row => Int(row.date.day)) == List.filled_by(14 - today, i => 4 + today + i)
    for i, row in own {
      from = max((today + i) * 24, hour)
      expect row.counts_from == utc("2027-01-04 00:00") + 1h * from
      expect row.limit == 0 or runs_in(name, from, (today + i + 1) * 24)
    }
  }

  left = max(left, 0)
  needed = needs.values().sum()
  expect rows.sum(row => Money(row.limit)) == if is_any_open { left } else { min(left, needed) }
  for name, need in needs {
    given = rows.filter(row => row.campaign == name.name).sum(row => Money(row.limit))
    expect if needed <= left { given == need } else { given <= need }
  }
}

test "the saved file agrees with a plain reading of the rules" (
  sent: List<Sent>,
  changes: List<(Name, Fifties?)>,
  hour: Hour,
) {
  locked = changes.map(((name, fifties)) => (name, fifties.map(count => Amount(Money(50) * count))))
  check_saved_file(sent, locked, hour)
}

test "it agrees for every order of four reports, of two times and two figures" {
  sent = List.filled_by(4, _ => Sent { name: :search, day: each(1, 2), fifties: each(1, 2) })
  check_saved_file(sent, [(:office, some(300))], 60)
}

test "awkward names come back as they were, so another client's save can't change them" {
  var client = acme(["Search,1,,,"])
  client.name = each("Smith, \"Jr\" & Co", "=Equals", "+Plus", "@Home", "'Tis", "Café")
  rows = replace_client([], review_of(client, [], client.start()))
  both = replace_client(parse(text(rows)), review_of(acme(campaign_rows), [], client.start()))
  expect rows.size == 14 and parse(text(both)).filter(row => row.client != "Acme") == rows
}
