// The daily limits that managers have saved, as limits.csv holds them for all of the clients.
import csv
import time { Date }
import ./allowances { Allowance }
import ./clients { Client, Problem }
import ./days { runs_on }
import ./money { Amount, Money }
import ./plan { Plan }
import ./review { Review, is_unlimited, no_ceiling_leaves_nothing_unplaced, unspent }

pub const limits_file: Str = "limits.csv"

// The campaign may spend `limit` from `counts_from` to the end of `date`. That's from midnight,
// except on the day when it was saved.
pub data Row {
  client: Text,
  campaign: Text,
  date: Date,
  limit: Amount,
  counts_from: Moment,
  saved_at: Moment,
}

pub Row is csv.Csv { is_saved = true }

pub fn Row.allowance(self, client: Client) -> Allowance {
  Row { campaign, date, limit, counts_from, .. } = self
  Allowance { campaign, limit, counts_from, day_end: client.end_of(date), replaced_at: none }
}

// `contents` is none if there's no file yet.
pub fn parse(contents: [u8]?) -> List<Row> { parse_as<Row>(limits_file, contents) }

pub fn parse_as<T: csv.Csv + Owned>(file: Str, contents: [u8]?) -> List<T> {
  saved = contents else return []
  text = saved.utf8() else fail Problem { file, message: "it isn't UTF-8" }
  csv.decode<T>(text, ',') catch e { fail Problem { file, message: "{e}" } }
}

pub fn text<T: csv.Csv>(rows: [T]) -> Text {
  var writer = csv.Writer.for_programs(',', line_ending: :lf)
  writer.write_header<T>()
  for row in rows {
    writer.write_record(row) catch _ { panic("a row fits its own header") }
  }

  writer.take_text()
}

// Puts the review's limits in place of its client's.
pub fn replace_client(rows: [Row], review: Review) -> List<Row> {
  // **Never over.** The client's rows add up to what's proposed, which is no more than what's left.
  claim result.filter(row => row.client == review.client.name).sum(row => Money(row.limit))
    == review.plans.sum(plan => plan.limits.sum())
  claim result.filter(row => row.client == review.client.name).sum(row => Money(row.limit)) <= max(
    review.client.budget - review.plans.sum(plan => plan.status.reported + plan.status.estimated),
    0,
  )

  // Each campaign has one row for each of the days left, with its own limit for that date.
  claim are_rows_of(result.filter(row => row.client == review.client.name), review)

  // The other clients' rows are kept as they are.
  claim result.filter(row => row.client != review.client.name)
    == rows.filter(row => row.client != review.client.name)

  others = rows.filter(row => row.client != review.client.name)
  own = rows_of(review)

  // Without this step, the first claim takes a long search.
  prove (others + own).filter(row => row.client == review.client.name) == own
  others + own
}

fn rows_of(review: Review) -> List<Row> {
  claim result.all(row => row.client == review.client.name)
  claim result.sum(row => Money(row.limit)) == review.plans.sum(plan => plan.limits.sum())
  claim are_rows_of(result, review)

  var rows = List<Row>()
  for done, plan in review.plans {
    invariant every row in rows {
      review.plans[..done].any(each => each.status.campaign.name == row.campaign)
    }

    invariant every i in 0..done {
      are_rows_of_plan(rows_for(rows, review.plans[i]), review, review.plans[i])
    }

    added = rows_of_plan(review, plan)
    prove rows_for(rows, plan) == [] and rows_for(added, plan) == added
    prove every i in 0..done { rows_for(added, review.plans[i]) == [] }
    rows.append(added)
  }

  rows
}

fn rows_of_plan(review: Review, plan: Plan) -> List<Row> {
  claim result.all(row => row.client == review.client.name)
  claim result.sum(row => Money(row.limit)) == plan.limits.sum()
  claim if plan.limits.size == review.days_left.size { are_rows_of_plan(result, review, plan) }

  saved_at = review.now.round_down(1s)
  List.filled_by(plan.limits.size, day => Row {
    client: review.client.name,
    campaign: plan.status.campaign.name,
    date: review.days_left[day],
    limit: plan.limits[day],
    counts_from: max(review.client.clocks.start_of_day(review.days_left[day]), saved_at),
    saved_at,
  })
}

spec fn are_rows_of(rows: [Row], review: Review) -> Bool {
  rows.all(row => review.plans.any(plan => plan.status.campaign.name == row.campaign))
    and every plan in review.plans { are_rows_of_plan(rows_for(rows, plan), review, plan) }
}

spec fn rows_for(rows: [Row], plan: Plan) -> List<Row> {
  rows.filter(row => row.campaign == plan.status.campaign.name)
}

spec fn are_rows_of_plan(rows: [Row], review: Review, plan: Plan) -> Bool {
  rows.size == review.days_left.size and rows.size == plan.limits.size and every i, row in rows {
    row.campaign == plan.status.campaign.name
      and row.date == review.days_left[i]
      and row.limit == plan.limits[i]
      and row.saved_at == review.now.round_down(1s)
      and row.counts_from == max(review.client.clocks.start_of_day(row.date), row.saved_at)
  }
}

// The rules for sharing, as they'd be seen by someone who has only a client's saved rows.
pub proof fn saved_rows_keep_the_rules(rows: [Row], review: Review) {
  spec saved = replace_client(rows, review).filter(row => row.client == review.client.name)
  spec left = unspent(review.client, review.plans)

  // **Nothing is stranded** while an unlocked campaign has room.
  claim if review.plans.any(plan => plan.status.lock is none and plan.has_room()) {
    saved.sum(row => Money(row.limit)) == left
  }

  // One that can run has room for anything, if it has no ceiling.
  claim every i in 0..review.plans.size {
    if is_unlimited(review.plans[i], review) { saved.sum(row => Money(row.limit)) == left }
  } by {
    no_ceiling_leaves_nothing_unplaced(review, i)
  }

  // **No ceiling is passed.**
  claim every plan in review.plans {
    if plan.status.bounds.ceiling is some(ceiling) {
      every i, row in rows_for(saved, plan) { row.limit <= plan.status.days[i].most <= ceiling }
    }
  }

  // **Floors hold** if the locks leave enough for all of them.
  claim every plan in review.plans {
    if review.plans.sum(each => each.held) + review.plans.sum(each => each.floor_total) <= left
        and plan.status.lock is none {
      every i, row in rows_for(saved, plan) { row.limit >= plan.status.days[i].least }
    }
  }

  // **Locks hold** if there's enough for all of them.
  claim every plan in review.plans {
    if review.plans.sum(each => each.held) <= left
        and plan.status.lock is some(total)
        and plan.status.can_run(review.client, review.days_left, review.now) {
      rows_for(saved, plan).sum(row => Money(row.limit)) == min(
        max(total - plan.status.reported - plan.status.estimated, 0),
        plan.status.days.sum(day => day.most),
      )
    }
  }

  // **A day off gets nothing.**
  claim every plan in review.plans {
    every row in rows_for(saved, plan) {
      row.limit == 0 or runs_on(review.client, plan.status.campaign, row.date, review.now)
    }
  }
}
