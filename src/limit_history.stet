// The limits that have been in force. limits.csv has only each client's last save, so a save first
// copies the rows that it replaces to another file, if they had begun to count.
import csv
import time { Date }
import ./allowances { Allowance }
import ./clients { Client }
import ./money { Amount }
import ./review { Review }
import ./saved_limits { Row }

pub const replaced_file: Str = "replaced_limits.csv"

pub data Replaced {
  client: Text,
  campaign: Text,
  date: Date,
  limit: Amount,
  counts_from: Moment,
  replaced_at: Moment,
}

pub Replaced is csv.Csv { is_saved = true }

// What the two files hold, for all of the clients.
pub data History { rows: List<Row>, replaced: List<Replaced> }

// One client's part of that.
pub type ClientHistory { pub readonly rows: List<Row>, replaced: List<Replaced> }

pub fn History.of(self, client: Str) -> ClientHistory {
  rows = @rows.filter(row => row.client == client)
  own = @replaced.filter(earlier => earlier.client == client)
  saved_at = rows.map(row => row.saved_at).max() else return ClientHistory { rows, replaced: own }

  // Nothing that was replaced counts past the save that limits.csv holds. So if a save was cut
  // short between the two files, the rows that it copied aren't counted twice.
  replaced =
    own.filter(earlier => earlier.counts_from < saved_at).map(earlier => earlier.cut_at(saved_at))
  ClientHistory { rows, replaced }
}

pub fn ClientHistory.allowances(self, client: Client) -> List<Allowance> {
  @replaced.map(earlier => earlier.allowance(client)) + @rows.map(row => row.allowance(client))
}

// What `replaced_file` has to hold before the review's limits are saved.
pub fn History.replaced_by(self, review: Review) -> List<Replaced> {
  claim every limit in @of(review.client.name).replaced {
    limit.date < review.client.first_day or result.has(limit)
  }

  claim every row in @of(review.client.name).rows {
    if row.date >= review.client.first_day and row.counts_from < review.now.round_down(1s) {
      result.has(Replaced.of(row, review.now.round_down(1s)))
    }
  }

  // The other clients' rows are kept as they are.
  claim result.filter(earlier => earlier.client != review.client.name)
    == @replaced.filter(earlier => earlier.client != review.client.name)

  client = review.client
  saved_at = review.now.round_down(1s)
  so_far = @of(client.name)
  begun = so_far.rows.filter(row => row.counts_from < saved_at)
  own = so_far.replaced + begun.map(row => Replaced.of(row, saved_at))

  // The file would grow forever, so an earlier budget's limits go once a report has come after
  // them.
  reported = Set.of(
    review.plans
      .filter(plan => plan.status.spending.standing is not none)
      .map(plan => plan.status.campaign.name)
  )
  @replaced.filter(earlier => earlier.client != client.name)
    + own.filter(earlier => earlier.date >= client.first_day or not reported.has(earlier.campaign))
}

fn Replaced.of(row: Row, replaced_at: Moment) -> Replaced {
  Row { client, campaign, date, limit, counts_from, .. } = row
  Replaced { client, campaign, date, limit, counts_from, replaced_at }
}

fn Replaced.cut_at(self, moment: Moment) -> Replaced {
  Replaced { ..self, replaced_at: min(@replaced_at, moment) }
}

fn Replaced.allowance(self, client: Client) -> Allowance {
  Replaced { campaign, date, limit, counts_from, replaced_at, .. } = self
  Allowance { campaign, limit, counts_from, day_end: client.end_of(date), replaced_at }
}

// **A save forgets no limit** of this budget that had begun to count. Each one stays, up to the
// save or to when it was replaced before that.
pub proof fn a_save_forgets_no_limit(before: History, review: Review, after: History) {
  require after.replaced == before.replaced_by(review)
  require after.rows == saved_limits.replace_client(before.rows, review)

  spec name = review.client.name
  spec saved_at = review.now.round_down(1s)
  spec limits =
    before.of(name).replaced + before.of(name).rows.map(row => Replaced.of(row, saved_at))

  claim every limit in limits {
    if limit.counts_from < saved_at and limit.date >= review.client.first_day {
      after.of(name).replaced.has(limit) or after.of(name).replaced.has(limit.cut_at(saved_at))
    }
  }

  prove every row in after.rows.filter(row => row.client == name) { row.saved_at == saved_at }
  prove every limit in limits {
    limit.client == name
      and if limit.counts_from < saved_at and limit.date >= review.client.first_day {
        after.replaced.has(limit)
      }
  }
}
