import io
import tasks
import ./fixtures { disk_with_books, utc }

with Fs, Disk, FileInfo, FileControl = disk_with_books()

test "whenever a revision arrives during a save, the user is told what the file holds" {
  now = utc("2027-01-11 06:00")
  var app = App.open("books", now)
  revised = io.read_text("books/reports.csv") + "Acme,Office,2027-01-11 00:00,400\n"
  _ = simulate(
    only: [],
    () => tasks.all(() => app.save(now), () => io.save("books/reports.csv", revised)),
  )

  app.follow(now)
  total = folder.read_limits("books").sum(row => Money(row.limit))
  expect app.notice?.text == "Saved Acme's limits for 7 days: {money.show(total)} in all."
  expect app.saved?.excess == total - 637.50
}
