// The words and colors that the screen uses for figures.
import time { Date }
import extra/tui { Run, Style }
import ./plan { Plan }
import ./review { Review }
import ./week { day_names }

pub const muted = Style { dim: true }
pub const strong = Style { bold: true }
pub const chosen = Style { bold: true, underline: true }
pub const good = Style { color: :green }
pub const locked = Style { color: :magenta }
pub const caution = Style { color: :yellow }
pub const alarm = Style { color: :red, bold: true }

// As in "Mon 4 Jan".
pub fn day(date: Date) -> Text {
  "{day_names[date.weekday() - 1]} {date.day} {time.month_names[date.month - 1].first_bytes(3)}"
}

// As in "Mon 4 Jan 09:00", on the client's clocks.
pub fn moment(review: Review, at: Moment) -> Text {
  review.client.clocks.format("%a %-d %b %H:%M", at)
}

pub fn age(elapsed: Duration) -> Text {
  if elapsed < 1h {
    "{elapsed / 1m}m"
  } else if elapsed < 48h {
    "{elapsed / 1h}h"
  } else {
    "{elapsed / 24h}d"
  }
}

pub fn period(review: Review) -> Text {
  client = review.client
  if review.days_left.is_empty() { return "ended {day(client.last_day)}" }
  if review.now < client.start() { return "starts {day(client.first_day)}" }
  "{review.days_left.size.with_noun("day", "days")} left, to {day(client.last_day)}"
}

// The verdict, with how far the campaign is from what's due.
pub fn pace(review: Review, plan: Plan) -> Run {
  status = plan.status
  if status.has_ended { return Run { text: "ended", style: muted } }

  client = review.client
  until = min(review.now, client.end())
  if status.reported == 0 and not client.runs_between(status.campaign, client.start(), until) {
    return Run { text: "not begun", style: muted }
  }

  judged = plan.pace else return Run { text: "no report", style: muted }
  gap = ((status.spending.standing?.total else 0) - judged.due).abs()
  percent = if gap < judged.due * 10 { " {gap.units * 100 / judged.due.units}%" } else { "" }
  match judged.verdict {
    :behind => Run { text: "behind{percent}", style: caution }
    :on_pace => Run { text: "on pace", style: good }
    :ahead => Run { text: "ahead{percent}", style: alarm }
  }
}

expect age(59m) == "59m" and age(47h) == "47h" and age(50h) == "2d"
