import io
import sim
import tasks
import ./fixtures { Account, disk_with_books, reports_of, utc, write_books }
import ./saved_limits

with Fs, Disk, FileInfo, FileControl = disk_with_books()

test "whenever a revision arrives during a save, the user is told what the file holds" {
  now = utc("2027-01-11 06:00")
  var app = App.open("books", now)
  revised = io.read_text("books/reports.csv") + "Acme,Office,2027-01-11 00:00,400\n"
  _ = simulate(
    only: [],
    () => tasks.all(() => app.save(now), () => io.save("books/reports.csv", revised)),
  )

  app.follow(now)
  total = folder.read_limits("books").sum(row => Money(row.limit))
  expect app.notice?.text == "Saved Acme's limits for 7 days: {money.show(total)} in all."
  expect total == 637.50 or total == 737.50
  expect app.saved?.faults == if total == 737.50 { [:past_budget(100)] } else { [] }
}

type Hours = Int where 0 <= it <= 60
type Hundreds = Int where 0 <= it <= 40
type DaysLate = Int where 0 <= it <= 3

table Name | opens: Int | closes: Int {
  always   | 0          | 24
  office   | 9          | 17
}

type Action = save | restart | lock(Name, Hundreds?) | report(Name, DaysLate)

// One of two managers acts, some hours after the step before.
data Step { after: Hours, is_second: Bool, action: Action }

// An ad platform that follows limits.csv. It knows how many cents each campaign may spend in each
// hour of January, and a new file can't change the hours that have gone.
type Platform { allowed: Map<(Name, Int), F64> = Map() }

fn Platform.load(edit self, now: Int) {
  for row in saved_limits.parse(io.read("books/limits.csv")) {
    name = Name.from_name(row.campaign) else panic("it's one of the two")
    midnight = (row.date.day - 1) * 24
    (from, to) = (max(midnight + name.opens, now), midnight + name.closes)
    for hour in from..to {
      @allowed[(name, hour)] = F64(row.limit.units) / F64(to - from)
    }
  }
}

// In cents. A campaign usually spends 10.00 a day, and its share of 100.00 stands in until it
// reports.
fn Platform.estimate(self, name: Name, reported_days: Int, now: Int) -> F64 {
  hourly = (if reported_days > 0 { 1000.0 } else { 10_000.0 }) / F64(name.closes - name.opens)
  var allowed = 0.0, covered = 0.0, other = 0.0
  for hour in reported_days * 24..now {
    if not (name.opens <= hour % 24 < name.closes) { continue }
    if @allowed.get((name, hour)) is some(cents) {
      allowed += cents
      covered += hourly
    } else {
      other += hourly
    }
  }

  max(allowed, covered) + other
}

test "whoever saves and however often, each screen holds back what the platform allowed" (
  steps: [Step; 10],
) {
  run_as_written()
  campaigns = Name.all.map(name => "{name.name},1,{name.opens}-{name.closes},,")
  write_books([Account { budget: 6200, campaigns }])
  start = utc("2027-01-01 00:00")
  var managers = [App.open("books", start), App.open("books", start)]
  var platform = Platform {}, reported_days = Map<Name, Int>(), hour = 0, saves = 0
  for step in steps {
    hour += step.after
    now = start + 1h * hour
    edit acting = managers[if step.is_second { 1 } else { 0 }]
    match step.action {
      :save => {
        acting.save(now)
        platform.load(hour)
        saves += 1
      }
      :restart => acting = App.open("books", now)
      :lock(name, total) => acting.set_lock(name.name, total.map(count => Money(100) * count), now)
      :report(name, late) => {
        days = max(hour / 24 - late, 0)
        line = "A,{name.name},{start + 24h * days},{10 * days}\n"
        io.save("books/reports.csv", io.read_text("books/reports.csv") + line)
        reported_days[name] = max(reported_days.get(name) else 0, days)
      }
    }

    for edit manager in managers {
      manager.follow(now)
      for i, name in Name.all {
        exact = platform.estimate(name, reported_days.get(name) else 0, hour)

        // Each part of a day is rounded up: one for each save, and one for the time before them.
        expect -0.001 < F64(manager.review.plans[i].status.estimated.units) - exact < F64(saves + 1)
      }
    }
  }
}

// S has spent 10.00 a day. On the 4th it's given 100.00 a day, and on the 7th it's locked at less
// than it may have spent, so the next save will stop it.
fn app_about_to_stop() -> App {
  write_books([Account { budget: 2830, reports: reports_of("S", [10, 20, 30]) }])
  var app = App.open("books", utc("2027-01-04 00:00"))
  app.save(utc("2027-01-04 00:00"))
  app.set_lock("S", 330, utc("2027-01-07 00:00"))
  app
}

fn estimate_on_opening(at: Str) -> Money { App.open("books", utc(at)).review.estimated() }

test "a save that's cut short forgets no limit, and counts none twice" {
  var app = app_about_to_stop()
  simulate(() => sim.with_crashes(() => {
    var running = copy app
    running.save(utc("2027-01-07 12:00"))
  }))

  Disk.restart(Sim.below(9))
  is_stopped = folder.read_limits("books").all(row => row.limit == 0)
  allowed = Money(if is_stopped { 350 } else { 500 })
  expect estimate_on_opening("2027-01-09 00:00") == allowed

  app.save(utc("2027-01-09 00:00"))
  expect estimate_on_opening("2027-01-10 00:00") == allowed
}

test "managers who save one client at once don't offer what each other's limits allowed" {
  write_books([Account { budget: 2830, reports: reports_of("S", [10, 20, 30]) }])

  // Their clocks are far apart, so that the first one's limits allow more than a few cents.
  times = [utc("2027-01-04 00:00"), utc("2027-01-04 12:00")]
  opened = App.open("books", times[0])
  _ = simulate(only: [], () => tasks.map(times, now => {
    var app = copy opened
    app.save(now)
  }))

  expect estimate_on_opening("2027-01-04 12:00") == 50
  expect estimate_on_opening("2027-02-01 00:00") == 2800
}

test "a save keeps what other clients' replaced limits allowed" {
  run_as_written()
  var app = app_about_to_stop()
  app.save(utc("2027-01-07 00:00"))
  io.append_lines("books/clients.csv", "B,310,2027-01-01,2027-01-31,UTC,\n")
  io.append_lines("books/campaigns.csv", "B,S,1,,,\n")
  app.follow(utc("2027-01-08 00:00"))
  app.turn_client(1, utc("2027-01-08 00:00"))
  for at in ["2027-01-08 00:00", "2027-01-09 00:00"] { app.save(utc(at)) }
  expect app.review.estimated() == 80 and estimate_on_opening("2027-01-09 00:00") == 300
}

test "replaced limits are dropped only if they're before the budget, and a report covers them" {
  run_as_written()
  var app = app_about_to_stop()
  listed = io.read_text("books/clients.csv")
  io.save("books/clients.csv", listed.replace("2027-01-01", "2027-01-06"))
  app.save(utc("2027-01-07 00:00"))
  expect folder.read_history("books").replaced.map(earlier => Int(earlier.date.day)) == [4, 5, 6]

  io.append_lines("books/reports.csv", "A,S,2027-01-07 00:00,10\n")
  app.save(utc("2027-01-07 00:00"))
  expect io.read_text("books/replaced_limits.csv").lines() == [
    "client,campaign,date,limit,counts_from,replaced_at",
    "A,S,2027-01-06,100.00,2027-01-06T00:00:00.000Z,2027-01-07T00:00:00.000Z",
  ]
}
