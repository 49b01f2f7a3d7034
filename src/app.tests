import io
import tasks
import ./fixtures { disk_with_books, utc, write_january }

with Fs, Disk, FileInfo, FileControl = disk_with_books()

test "whenever a revision arrives during a save, the user is told what the file holds" {
  now = utc("2027-01-11 06:00")
  var app = App.open("books", now)
  revised = io.read_text("books/reports.csv") + "Acme,Office,2027-01-11 00:00,400\n"
  _ = simulate(
    only: [],
    () => tasks.all(() => app.save(now), () => io.save("books/reports.csv", revised)),
  )

  app.follow(now)
  total = folder.read_limits("books").sum(row => Money(row.limit))
  expect app.notice?.text == "Saved Acme's limits for 7 days: {money.show(total)} in all."
  expect app.saved?.excess == total - 637.50
}

type Hours = Int where 0 <= it <= 60
type Hundreds = Int where 0 <= it <= 40
type DaysLate = Int where 0 <= it <= 3

table Name | opens: Int | closes: Int {
  always   | 0          | 24
  office   | 9          | 17
}

type Action = save | restart | lock(Name, Hundreds?) | report(Name, DaysLate)

// One of two managers acts, some hours after the step before.
data Step { after: Hours, is_second: Bool, action: Action }

// An ad platform that follows limits.csv. It knows how many cents each campaign may spend in each
// hour of January, and a new file can't change the hours that have gone.
type Platform { allowed: Map<(Name, Int), F64> = Map() }

fn Platform.load(edit self, now: Int) {
  for row in saved_limits.parse(io.read("books/limits.csv")) {
    name = Name.from_name(row.campaign) else panic("it's one of the two")
    midnight = (row.date.day - 1) * 24
    (from, to) = (max(midnight + name.opens, now), midnight + name.closes)
    for hour in from..to {
      @allowed[(name, hour)] = F64(row.limit.units) / F64(to - from)
    }
  }
}

// In cents. A campaign usually spends 10.00 a day, and its plan of 100.00 stands in until it
// reports.
fn Platform.estimate(self, name: Name, reported_days: Int, now: Int) -> F64 {
  hourly = (if reported_days > 0 { 1000.0 } else { 10_000.0 }) / F64(name.closes - name.opens)
  var allowed = 0.0, covered = 0.0, other = 0.0
  for hour in reported_days * 24..now {
    if not (name.opens <= hour % 24 < name.closes) { continue }
    if @allowed.get((name, hour)) is some(cents) {
      allowed += cents
      covered += hourly
    } else {
      other += hourly
    }
  }

  max(allowed, covered) + other
}

test "whoever saves and however often, each screen holds back what the platform allowed" (
  steps: [Step; 10],
) {
  run_as_written()
  write_january(6200, Name.all.map(name => "{name.name},1,{name.opens}-{name.closes},,"), [])
  start = utc("2027-01-01 00:00")
  var managers = [App.open("books", start), App.open("books", start)]
  var platform = Platform {}, reported_days = Map<Name, Int>(), hour = 0, saves = 0
  for step in steps {
    hour += step.after
    now = start + 1h * hour
    edit acting = managers[if step.is_second { 1 } else { 0 }]
    match step.action {
      :save => {
        acting.save(now)
        platform.load(hour)
        saves += 1
      }
      :restart => acting = App.open("books", now)
      :lock(name, total) => acting.set_lock(name.name, total.map(count => Money(100) * count), now)
      :report(name, late) => {
        days = max(hour / 24 - late, 0)
        line = "A,{name.name},{start + 24h * days},{10 * days}\n"
        io.save("books/reports.csv", io.read_text("books/reports.csv") + line)
        reported_days[name] = max(reported_days.get(name) else 0, days)
      }
    }

    for edit manager in managers {
      manager.follow(now)
      for i, name in Name.all {
        exact = platform.estimate(name, reported_days.get(name) else 0, hour)

        // Each part of a day is rounded up: one for each save, and one for the time before them.
        expect -0.001 < F64(manager.review.lines[i].estimated.units) - exact < F64(saves + 1)
      }
    }
  }
}
