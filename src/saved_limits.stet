// The daily limits that managers have saved, as limits.csv holds them for all of the clients.
import csv
import time { Date }
import ./clients { Problem }
import ./money { Amount, Money }
import ./review { Line, Review }

pub const limits_file: Str = "limits.csv"

// The campaign may spend `limit` from `counts_from` to the end of `date`. That's from midnight,
// except on the day when it was saved.
pub data Row {
  client: Text,
  campaign: Text,
  date: Date,
  limit: Amount,
  counts_from: Moment,
  saved_at: Moment,
}

Row is csv.Csv { is_saved = true }

// `contents` is none if there's no file yet.
pub fn parse(contents: [u8]?) -> List<Row> {
  saved = contents else return []
  text = saved.utf8() else fail Problem { file: limits_file, message: "it isn't UTF-8" }
  csv.decode<Row>(text, ',') catch e { fail Problem { file: limits_file, message: "{e}" } }
}

pub fn text(rows: [Row]) -> Text {
  var writer = csv.Writer.for_programs(',', line_ending: :lf)
  writer.write_header<Row>()
  for row in rows {
    writer.write_record(row) catch _ { panic("a Row fits its own header") }
  }

  writer.take_text()
}

// Puts the review's limits in place of its client's.
pub fn replace_client(rows: [Row], review: Review) -> List<Row> {
  // **Never over.** The client's rows add up to no more than what's left of its budget.
  claim result.filter(row => row.client == review.client.name).sum(row => Money(row.limit))
    <= max(review.client.budget - review.lines.sum(line => line.reported + line.estimated), 0)

  // The other clients' rows are kept as they are.
  claim result.filter(row => row.client != review.client.name)
    == rows.filter(row => row.client != review.client.name)

  rows.filter(row => row.client != review.client.name) + rows_of(review)
}

fn rows_of(review: Review) -> List<Row> {
  claim result.all(row => row.client == review.client.name)
  claim result.sum(row => Money(row.limit)) == review.lines.sum(line => line.limits.sum())

  var rows = List<Row>()
  for line in review.lines { rows.append(rows_of_line(review, line)) }
  rows
}

fn rows_of_line(review: Review, line: Line) -> List<Row> {
  claim result.all(row => row.client == review.client.name)
  claim result.sum(row => Money(row.limit)) == line.limits.sum()

  saved_at = review.now.round_down(1s)
  List.filled_by(line.limits.size, day => Row {
    client: review.client.name,
    campaign: line.campaign.name,
    date: review.days_left[day],
    limit: line.limits[day],
    counts_from: max(review.client.clocks.start_of_day(review.days_left[day]), saved_at),
    saved_at,
  })
}

// `excess` is how far past its budget the saved limits would take the client, going by what has
// been learned since they were saved.
pub data Summary { saved_at: Moment, excess: Money }

// It's none if the client has no limits saved for today or later.
pub fn summarize(rows: [Row], review: Review) -> Summary? {
  client = review.client
  today = client.day_of(review.now)
  current = rows.filter(row => row.client == client.name and row.date >= today)
  first = try current.min_by(row => row.counts_from)

  var total = current.filter(row => row.date > today).sum(row => Money(row.limit))
  for line in review.lines {
    before = line.spending.total_at(client, line.campaign, min(first.counts_from, review.now))
    todays = current.filter(row => row.date == today and row.campaign == line.campaign.name)
    total += max(before + todays.sum(row => Money(row.limit)), line.reported)
  }

  // Limits of nothing can't be lowered, even if the budget has been passed.
  excess = if current.all(row => row.limit == 0) { Money(0) } else { max(total - client.budget, 0) }
  Summary { saved_at: first.saved_at, excess }
}
