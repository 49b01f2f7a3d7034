import sim
import tasks
import ./bounds { Bound }
import ./fixtures { disk_with_books, utc }

with Fs, Disk, FileInfo, FileControl = disk_with_books()

fn reviews() -> List<Review> {
  books = read_books("books")
  books.clients.values()
    .map(client => Review.of(client, books.feed, Map(), Map(), [], utc("2027-01-11 06:00")))
}

fn rows_for(client: Str) -> Size { read_limits("books").count(row => row.client == client) }

test "managers who save at the same time don't lose each other's limits or locks" {
  shown = reviews()
  var outcomes = List<(Bool, Bool)>()
  simulate(() => {
    outcomes = tasks.map(shown, review => {
      has_limits = {
        save_limits(take_turn("books"), review)
        true
      } catch _ {
        false
      }

      has_lock = {
        save_control("books", review.client, "Search", :lock, 5)
        true
      } catch _ {
        false
      }

      (has_limits, has_lock)
    })
  })

  for i, review in shown {
    (has_limits, has_lock) = outcomes[i]
    if has_limits {
      expect rows_for(review.client.name) == review.plans.size * review.days_left.size
    }

    if has_lock {
      expect read_controls("books").locks_of(review.client).get("Search") == 5
    }
  }
}

test "if nothing fails, managers who save at the same time both succeed" {
  run_as_written()
  shown = reviews()
  _ = tasks.map(shown, review => {
    save_limits(take_turn("books"), review)
    save_control("books", review.client, "Search", :lock, 5)
  })

  expect rows_for("Acme") == 14
    and rows_for("Birch") == 3
    and read_controls("books").locks.size == 2
}

test "a save that's cut short leaves all of the client's limits or none, and keeps the others" {
  shown = reviews()
  io.save("books/limits.csv", saved_limits.text(saved_limits.replace_client([], shown[1])))
  simulate(() => sim.with_crashes(() => {
    save_limits(take_turn("books"), shown[0]) catch _ {}
  }))

  Disk.restart(Sim.below(9))
  expect rows_for("Acme") is 0 | 14 and rows_for("Birch") == 3
}

test "a save keeps every row of a large agency's other clients" {
  run_as_written()
  shown = reviews()
  rows = saved_limits.replace_client([], shown[0])
  others = List.filled_by(1400, i => Row { ..rows[i % 14], client: "Client {i / 14}" })
  io.save("books/limits.csv", saved_limits.text(others))
  save_limits(take_turn("books"), shown[0])
  expect read_limits("books") == others + rows
}

test "a file with no rows is trusted only if it names its columns" {
  run_as_written()
  io.save("books/reports.csv", "client,campaign,as_of,spent\n")
  file = each(campaigns_file, reports_file)
  header = Text(io.read_text("books/{file}").lines()[0])
  first_line = each(header, "", " ", ",,,", "client,campaign")
  io.save("books/{file}", "{each("", "\u{feff}")}{first_line}{each("\n", "\r\n", "\n\n")}")

  is_trusted = read_books("books").feed.problems.is_empty() catch _ { false }
  expect is_trusted == (first_line == header)
}

test "managers who set bounds at once lose nothing, and can't put a floor above a ceiling" {
  client = reviews()[0].client
  changes: List<(Text, Bound, Amount)> = [
    ("Search", :ceiling, 6),
    ("Search", :floor, 7),
    ("Office", :floor, 1),
  ]

  accepted = simulate(only: [], () => tasks.map(changes, ((campaign, bound, amount)) => {
    save_control("books", client, campaign, :daily(bound), amount) catch bounds.Crossed(_) {
      return false
    }

    save_control("books", client, campaign, :lock, 5)
    true
  }))

  saved = read_controls("books")
  search = saved.bounds_of(client)["Search"]
  expect accepted[0] != accepted[1]
  expect (search.ceiling == 6) == accepted[0] and (search.floor == 7) == accepted[1]
  expect saved.bounds_of(client)["Office"].floor == 1 and saved.locks.size == 2
}
