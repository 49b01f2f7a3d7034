// The limits that have been in force. limits.csv has only each client's last save, so a save first
// copies the rows that it replaces to another file, if they had begun to count.
import csv
import time { Date }
import ./allowances { Allowance }
import ./money { Amount }
import ./review { Review }
import ./saved_limits { Row }

pub const replaced_file: Str = "replaced_limits.csv"

pub data Replaced {
  client: Text,
  campaign: Text,
  date: Date,
  limit: Amount,
  counts_from: Moment,
  replaced_at: Moment,
}

pub Replaced is csv.Csv { is_saved = true }

// What the two files hold, for all of the clients.
pub data History { rows: List<Row>, replaced: List<Replaced> }

pub fn History.allowances(self, client: Str) -> List<Allowance> {
  @replaced_for(client).map(earlier => earlier.allowance())
    + @rows.filter(row => row.client == client).map(row => row.allowance())
}

// What `replaced_file` has to hold before the review's limits are saved.
pub fn History.replaced_by(self, review: Review) -> List<Replaced> {
  client = review.client
  saved_at = review.now.round_down(1s)
  begun = @rows.filter(row => row.client == client.name and row.counts_from < saved_at)
  own = @replaced_for(client.name) + begun.map(row => Replaced.of(row, saved_at))

  // The file would grow forever, so an earlier budget's limits go once a report has come after
  // them.
  reported = Set.of(
    review.lines.filter(line => line.spending.standing is not none).map(line => line.campaign.name)
  )
  @replaced.filter(earlier => earlier.client != client.name)
    + own.filter(earlier => earlier.date >= client.first_day or not reported.has(earlier.campaign))
}

// Nothing that was replaced counts past the save that limits.csv holds. So if a save was cut short
// between the two files, the rows that it copied aren't counted twice.
fn History.replaced_for(self, client: Str) -> List<Replaced> {
  own = @replaced.filter(earlier => earlier.client == client)
  saved_at =
    @rows.filter(row => row.client == client).map(row => row.saved_at).max() else return own
  own
    .filter(earlier => earlier.counts_from < saved_at)
    .map(earlier => Replaced { ..earlier, replaced_at: min(earlier.replaced_at, saved_at) })
}

fn Replaced.of(row: Row, replaced_at: Moment) -> Replaced {
  Row { client, campaign, date, limit, counts_from, .. } = row
  Replaced { client, campaign, date, limit, counts_from, replaced_at }
}

fn Replaced.allowance(self) -> Allowance {
  Replaced { campaign, date, limit, counts_from, replaced_at, .. } = self
  Allowance { campaign, date, limit, counts_from, replaced_at }
}
