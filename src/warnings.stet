// The warnings at the foot of the screen: their order, and their words.
import extra/tui { Run }
import ./app { App }
import ./feed { Feed }
import ./money
import ./review { Review }
import ./saved_faults { Fault }
import ./shortfall
import ./wording { alarm, caution, muted }

// With more, the other warnings and the keys could be pushed off a screen of 24 rows.
const most_falls_named = 4

// All that needs saying, with the costliest first.
pub fn all(app: App) -> List<Run> {
  review = app.review.value
  faults = app.saved?.faults else []
  about_budget = faults.filter(fault => fault is :past_budget(_))
  lesser = faults.filter(fault => fault is not :past_budget(_))
  about_budget.map(saved_limits)
    + present([file_trouble(app)])
    + falls(review, app.selected).map(text => Run { text, style: alarm })
    + present([cut_locks(review), cut_floors(review)])
    + lesser.map(saved_limits)
    + present([locks_above_ceilings(review), unplaced_money(review)])
    + present([postdated_report(review), unlisted_clients(app.books.feed)])
}

fn present(warnings: [Run?]) -> List<Run> { warnings.filter_map(warning => warning) }

fn saved_limits(fault: Fault) -> Run {
  (text, style) = match fault {
    :past_budget(excess) =>
      ("The saved limits would now pass the budget by {money.show(excess)}.", alarm)
    :above_ceiling => ("Some saved limits are above a ceiling.", caution)
    :incomplete => ("Some campaigns or days have no saved limit.", caution)
  }

  Run { text: "{text} Save again.", style }
}

pub fn file_trouble(app: App) -> Run? {
  feed = app.books.feed
  if app.trouble is some(problem) {
    return Run { text: "These figures are out of date. {problem}", style: alarm }
  }

  problem = try feed.problems.first()
  more = if feed.problems.size > 1 { " (and {feed.problems.size - 1} more)" } else { "" }
  Run { text: "{problem}{more}", style: alarm }
}

// If there are too many to name, the ones that are named follow the selected campaign.
fn falls(review: Review, selected: Size) -> List<Text> {
  amounts = review.plans.map(plan => plan.status.fall(review.client, review.now))
  fallen = List.filled_by(amounts.size, i => i).filter(i => amounts[i] > 0)
  texts = fallen.map(i => {
    name = review.plans[i].status.campaign.name
    "{name}'s total has fallen by {money.show(amounts[i])}. It counts as a credit."
  })

  if texts.size <= most_falls_named + 1 { return texts }

  first = min(fallen.count(i => i < selected), texts.size - most_falls_named)
  total = money.show(amounts.sum())
  texts[first..first + most_falls_named]
    + ["{texts.size} totals have fallen, by {total} in all. ↑↓ shows the others."]
}

fn cut_locks(review: Review) -> Run? {
  missing = shortfall.of_locks(review)
  if missing <= 0 { return none }
  text = "The locks need {money.show(missing)} more than is left, so they're cut."
  Run { text, style: alarm }
}

fn cut_floors(review: Review) -> Run? {
  cents = shortfall.of_floors(review)
  if cents <= 0 { return none }
  Run { text: "{money.show_cents(cents)} is missing for the floors, which are cut.", style: alarm }
}

// It takes one line, however many locks there are.
fn locks_above_ceilings(review: Review) -> Run? {
  first = try review.plans.first_where(plan => shortfall.under_ceiling(plan) > 0)
  short = money.show(review.plans.sum(plan => shortfall.under_ceiling(plan)))
  count = review.plans.count(plan => shortfall.under_ceiling(plan) > 0)
  text = if count > 1 {
    "Ceilings leave {count} locks {short} short in all."
  } else {
    "The ceiling leaves {first.status.campaign.name}'s lock {short} short."
  }

  Run { text, style: caution }
}

fn unplaced_money(review: Review) -> Run? {
  unplaced = review.unplaced()
  if unplaced == 0 or review.days_left.is_empty() { return none }
  text = "{money.show(unplaced)} is unplaced, since no unlocked campaign has room."
  Run { text, style: caution }
}

fn postdated_report(review: Review) -> Run? {
  plan = try review.plans.first_where(each => each.status.spending.postdated is not none)
  text = "{plan.status.campaign.name} has a report that's dated in the future. It counts as spent."
  Run { text, style: caution }
}

fn unlisted_clients(feed: Feed) -> Run? {
  name = try feed.unlisted.keys().first()
  others = if feed.unlisted.size > 1 { " and others" } else { "" }
  Run { text: "Reports are ignored for clients that aren't listed: {name}{others}", style: muted }
}
