// These go from the text of the files that are read to the text of limits.csv, so they cover the
// parsing and writing on each side of the proofs.
import ./fixtures { acme, reports_of, review_of, totals_of, utc }
import ./ledger
import ./limit_history { History }
import ./locks { Locks }
import ./saved_faults { Summary }

type Name = search | office | sale

// Few times and amounts, so that reports are often revised or repeated.
type Day = Int where -1 <= it <= 15
type Fifties = Int where 0 <= it <= 12
type Hour = Int where -24 <= it < 14 * 24

// A report as of midnight, `day` days into Acme's two weeks.
data Sent { name: Name, day: Day, fifties: Fifties }

const campaign_rows: [Str; 4] = [
  "search,3,,,2027-01-15",
  "sale,2,sat-sun,2027-01-13,",
  "office,1,mon-fri 9-17,,",
  "sale,2,,2027-01-06,2027-01-08",
]

// The same schedules, by the hours since Monday the 4th began.
fn is_on(name: Name, hour: Int) -> Bool {
  day = hour / 24
  match name {
    :search => day <= 11
    :office => day % 7 < 5 and 9 <= hour % 24 < 17
    :sale => day is 2..=4 | 12 | 13
  }
}

fn runs_in(name: Name, from: Int, to: Int) -> Bool {
  any hour in max(from, 0)..to { is_on(name, hour) }
}

// What NOTES.md says has been reported, going by the lines as they came.
fn reported_by(sent: [Sent], name: Name, hour: Int) -> Money {
  own = sent.filter(report => report.name == name and 1 <= report.day <= 14)
  newest_day = own.map(report => Int(report.day)).filter(day => day * 24 <= hour).max()
  var highest = 0, raised_days = Set<Day>()
  for i, report in own {
    (earlier, later) = (own[..i], own[i + 1..])
    is_raise = earlier.last_where(other => other.day == report.day) is some(was)
      and was.fifties < report.fifties
    is_overtaken = later.any(other => Int(other.day) == newest_day)
    if is_raise and not is_overtaken { _ = raised_days.add(report.day) }
    if later.any(other => other.day == report.day) { continue }

    if report.day >= (newest_day else 0) or raised_days.has(report.day) {
      highest = max(highest, report.fifties)
    }
  }

  Money(50) * highest
}

fn Sent.line(self) -> Text {
  "{@name.name},{utc("2027-01-04 00:00") + 24h * @day},{50 * @fifties}"
}

// The locks as they're read back from their file, once each of these has been set in turn.
fn locks_after(changes: [(Name, Amount?)], client: Client) -> List<(Text, Amount)> {
  var saved = Locks {}
  for (name, total) in changes { saved.set(client, name.name, total) }
  Locks.parse(saved.text()).of(client).map((campaign, total) => (campaign, total))
}

// Only the estimates are taken from the program.
fn check_saved_file(sent: [Sent], locked: [(Name, Amount?)], hour: Int) {
  client = acme(campaign_rows)
  now = client.start() + 1h * hour
  review = review_of(client, sent.map(report => report.line()), now, locks_after(locked, client))
  rows = parse(text(replace_client([], review)))
  var left = Money(1400), needs = Map<Name, Money>(), is_any_open = false
  for name in Name.all {
    line = review.lines.first_where(each => each.campaign.name == name.name) else never
    expect line.reported == reported_by(sent, name, hour)
    used = line.reported + line.estimated
    left -= used

    can_run = runs_in(name, hour, 14 * 24)
    match locked.last_where(change => change.0 == name)?.1 {
      some(total) => needs[name] = if can_run { max(total - used, 0) } else { 0 }
      none => is_any_open = is_any_open or can_run
    }

    own = rows.filter(row => row.campaign == name.name)
    today = max(hour, 0) / 24
    expect own.map(row => Int(row.date.day)) == List.filled_by(14 - today, i => 4 + today + i)
    for i, row in own {
      from = max((today + i) * 24, hour)
      expect row.counts_from == utc("2027-01-04 00:00") + 1h * from
      expect row.limit == 0 or runs_in(name, from, (today + i + 1) * 24)
    }
  }

  left = max(left, 0)
  needed = needs.values().sum()
  expect rows.sum(row => Money(row.limit)) == if is_any_open { left } else { min(left, needed) }
  for name, need in needs {
    given = rows.filter(row => row.campaign == name.name).sum(row => Money(row.limit))
    expect if needed <= left { given == need } else { given <= need }
  }
}

test "the saved file agrees with a plain reading of the rules" (
  sent: List<Sent>,
  changes: List<(Name, Fifties?)>,
  hour: Hour,
) {
  locked = changes.map(((name, fifties)) => (name, fifties.map(count => Amount(Money(50) * count))))
  check_saved_file(sent, locked, hour)
}

test "it agrees for every order of four reports, of two times and two figures" {
  sent = List.filled_by(4, _ => Sent { name: :search, day: each(1, 2), fifties: each(1, 2) })
  check_saved_file(sent, [(:office, some(300))], 60)
}

fn excess_in(rows: [Row], review: Review) -> Money {
  summary = Summary.of(rows, review) else panic("nothing is saved")
  if summary.faults.first() is some(:past_budget(excess)) { excess } else { 0 }
}

test "a raise to a report from before the save counts in the excess, unless it's out of line" {
  sent = List.filled_by(3, i => Sent { name: :search, day: Day(i + 1), fifties: Fifties(i + 1) })
  reports = (sent + idle_until(3)).map(report => report.line())
  client = acme(campaign_rows)
  rows = replace_client([], review_of(client, reports, client.start() + 24h * 3))

  // The newest report is from the moment of the save, or from later that day.
  now = client.start() + 24h * 3 + each(0h, 1h, 12h)
  (first, fifties) = (each(0..3), each(4, 5, 12))
  raised = sent[first..each(first + 1..=3)].map(report => Sent { ..report, fifties })
  later = ["search,{now},150"] + raised.map(report => report.line())
  review = review_of(client, reports + later, now)
  is_out_of_line = raised.size == 1 and client.start() + 24h * raised[0].day < now
  expect excess_in(rows, review) == Money(50) * if is_out_of_line { 0 } else { fifties - 3 }
}

fn idle_until(day: Day) -> List<Sent> {
  [Name.office, :sale].map(name => Sent { name, day, fifties: 0 })
}

test "awkward names come back as they were, so another client's save can't change them" {
  var client = acme(["Search,1,,,"])
  client.name = each("Smith, \"Jr\" & Co", "=Equals", "+Plus", "@Home", "'Tis", "Café")
  rows = replace_client([], review_of(client, [], client.start()))
  both = replace_client(parse(text(rows)), review_of(acme(campaign_rows), [], client.start()))
  expect rows.size == 14 and parse(text(both)).filter(row => row.client != "Acme") == rows
}

// A client with one campaign, S, and what has been saved for it.
data Account { client: Client, history: History = History { rows: [], replaced: [] } }

// Each report is a line of reports.csv without its client.
fn Account.review(self, reports: [Text], hour: Int) -> Review {
  allowed = @history.of("Acme").allowances(@client)
  review_of(@client, reports, @client.start() + 1h * hour, allowed: allowed)
}

fn Account.save(edit self, reports: [Text], hour: Int) {
  review = @review(reports, hour)
  @history = History {
    rows: replace_client(@history.rows, review),
    replaced: @history.replaced_by(review),
  }
}

fn Account.excess(self, reports: [Text], hour: Int) -> Money {
  excess_in(@history.rows, @review(reports, hour))
}

fn Account.times_out_of_line(self, reports: [Text]) -> List<Moment> {
  listed = @review(reports, 0).lines[0].spending.reports
  List
    .filled_by(listed.size, i => i)
    .filter(i => ledger.is_out_of_line(listed, i, @client.period()))
    .map(i => listed[i].as_of)
}

type EarlyHour = Int where 1 <= it < 100

// The stray may come as a revision, and it or the report after it may be dated in the future.
test "the excess is the same with a report that's out of line as without it" (
  spent: [u8; 5],
  stray_hour: EarlyHour,
  stray_totals: [u16; 2],
  saved_hour: EarlyHour,
  hours_later: EarlyHour,
) {
  var account = Account { client: acme(["S,1,,,"]) }
  start = account.client.start()
  reports = reports_of("S", totals_of(spent.map(amount => Int(amount) + 1)), start, 20h)
  account.save(reports[..saved_hour / 20], saved_hour)

  stray_at = start + 1h * stray_hour
  with_stray = reports + stray_totals.map(total => "S,{stray_at},{total}")
  if stray_hour % 20 == 0 or account.times_out_of_line(with_stray) != [stray_at] { return }

  hour = saved_hour + 23 + hours_later
  expect account.excess(with_stray, hour) == account.excess(reports, hour)
}

test "saving always clears the excess, whichever reports are out of line" (
  totals: [u8; 5],
  hour: Hour,
) {
  var account = Account { client: acme(["S,1,,,"]) }
  reports = List.filled_by(5, i => "S,{account.client.start() + 20h * (i + 1)},{totals[i]}")
  account.save(reports, hour)
  expect account.excess(reports, hour) == 0
}

type Cents = Int where 1 <= it <= 10_000

// Each hour's share is a whole number of cents, so only the step rounds anything.
test "no step gives an excess by itself, however often the limits are saved" (
  hourly: Cents,
  step: Cents,
  gaps: [EarlyHour; 3],
) {
  var account = Account { client: acme(["S,1,,,"]) }, hour = -24
  account.client.budget = Money.units(hourly * 14 * 24)
  account.client.step = Money.units(step)
  for gap in gaps {
    hour += gap
    account.save([], hour)
    for later in hour..14 * 24 by 24 { expect account.excess([], later) == 0 }
  }
}

test "a step excuses only an estimate, and only one that's less than a step over the limits" (
  cents: Cents,
) {
  var account = Account { client: acme(["S,1,,,"]) }
  account.client.step = 5
  account.save([], 0)

  // Its limits are 100.00 a day, and it goes on as its first day began.
  over = each(Money.units(cents), 0.01, 4.99, 5)
  reports: List<Text> = ["S,2027-01-05 00:00,{over + 100}"]
  for days in 0..4 {
    estimated = over * days
    expect account.excess(reports, 24 * (days + 1))
      == if estimated < 5 { over } else { over + estimated }
  }
}
