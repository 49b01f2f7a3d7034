// What the tests in this folder share. A Desk runs the view with no terminal, on a disk in memory.
import io
import extra/term_ui as ui
import ../app { App }
import ../fixtures { Account, reports_of, totals_of, utc, write_books }
import ../folder
import ../money { Money }
import ../view

pub const up = "\x1b[A"
pub const down = "\x1b[B"
pub const right = "\x1b[C"
pub const left = "\x1b[D"

pub type Desk { pub app: App, pub session: ui.Session, pub now: Moment }

// Opens the folder at that time. If any accounts are given, they first replace what it holds.
pub fn Desk.new(
  at: Str = "2027-01-11 06:00",
  accounts: [Account] = [],
  size: (Int, Int) = (80, 24),
) -> Desk {
  run_as_written()
  if not accounts.is_empty() { write_books(accounts) }

  now = utc(at)
  var desk = Desk { app: App.open("books", now), session: ui.Session.new(size), now }
  _ = desk.press("")
  desk
}

// Types the keys, and returns the screen with each run of spaces cut to one.
pub fn Desk.press(edit self, keys: Str) -> Text {
  @session.send_keys(keys)
  frame =
    @session.render((edit provider) => with ui.View = edit provider { view.show(edit @app, @now) })
  frame.text().lines().map(line => line.words().list().join(" ")).join("\n")
}

pub fn Desk.wait(edit self, time: Duration = 1s) -> Text {
  @now += time
  @session.advance(time)
  @press("")
}

pub fn Desk.limits(self, campaign: Size = 0) -> List<Money> { @app.review.plans[campaign].limits }

pub fn append(file: Str, text: Str) { io.save("books/{file}", io.read_text("books/{file}") + text) }

pub fn replace_in(file: Str, was: Str, now: Str) {
  io.save("books/{file}", io.read_text("books/{file}").replace(was, now))
}

pub fn saved_total(client: Str) -> Money {
  folder.read_limits("books").filter(row => row.client == client).sum(row => Money(row.limit))
}

// S and T have spent this much a day, and have reported at each of the first `days` midnights.
pub fn pair_spending(s: Int, t: Int, days: Size = 6) -> Account {
  reports = [("S", s), ("T", t)].flat_map(
    ((name, daily)) => reports_of(name, totals_of(List.filled(days, daily)))
  )
  Account { campaigns: ["S,1,,,", "T,1,,,"], reports }
}

// B has 304.00 for the five days from Monday the 11th.
pub fn five_days(step: Str, name: Str = "B") -> Account {
  Account { name, budget: 304, first_day: "2027-01-11", last_day: "2027-01-15", step }
}

// S had reported 500.00 by the 6th, and its report as of the 7th has this total.
pub fn falling_to(total: Int) -> Account {
  Account { reports: reports_of("S", [100, 200, 300, 400, 500, total]) }
}
