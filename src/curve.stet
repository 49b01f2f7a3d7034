// The chart of a campaign's spending, against the curve that its rhythm would take to its goal.
import extra/term_ui as ui
import extra/tui { Frame, Run, Style }
import ./axis
import ./money { Money }
import ./plan { Plan }
import ./plot { Plot, dots_across }
import ./review { Review }
import ./wording { muted }

// How far back the chart looks. It looks a quarter as far ahead.
pub table Zoom | reach: Duration? | next: Zoom {
  period       | none             | :week
  week         | 168h             | :two_days
  two_days     | 48h              | :period
}

// They're drawn in this order, so what's known covers what's only planned.
table Series | style: Style             | mark: Str {
  normal     | Style { dim: true }      | "⠂⠂"
  proposed   | Style { color: :green }  | "⠂⠂"
  reported   | Style { color: :cyan }   | "⠒⠒"
  estimated  | Style { color: :yellow } | "⠒⠒"
}

// The columns between one date on the axis and the next.
const columns_per_date = 13

pub fn show(review: Review, plan: Plan, zoom: Zoom) {
  ui.canvas((edit frame) => draw(edit frame, review, plan, zoom))
  ui.styled_text(
    Series.all.map(series => Run { text: "{series.mark} {series.name}  ", style: series.style })
      + [Run { text: summary(plan) }],
    wraps: false,
  )
}

fn summary(plan: Plan) -> Text {
  judged = plan.pace else return ""
  "due at last report {money.show(judged.due)}"
}

// The first and last moments that the chart shows.
fn window(review: Review, zoom: Zoom) -> (Moment, Moment) {
  (start, end) = (review.client.start(), review.client.end())
  reach = zoom.reach else return (start, end)
  from = max(min(review.now + reach / 4, end) - reach - reach / 4, start)
  (from, min(from + reach + reach / 4, end))
}

// The series at each of these moments, which are in order. It's none outside the time that it
// covers.
fn values_at(review: Review, plan: Plan, series: Series, moments: [Moment]) -> List<Money?> {
  client = review.client
  known_until = plan.status.spending.reported_until(client)
  match series {
    :normal => along_rhythm(review, plan, moments)
    :proposed => moments.map(at => proposed_total_at(review, plan, at))
    :reported => moments.map(at => total_if(at <= known_until, review, plan, at))
    :estimated => moments.map(at => total_if(known_until < at <= review.now, review, plan, at))
  }
}

fn total_if(is_covered: Bool, review: Review, plan: Plan, at: Moment) -> Money? {
  if is_covered {
    plan.status.spending.total_for_proposal(review.client, plan.status.campaign, at)
  } else {
    none
  }
}

// The total at a moment to come, if each limit is spent. It goes a day at a time, since bounds can
// take the days away from the rhythm.
fn proposed_total_at(review: Review, plan: Plan, at: Moment) -> Money? {
  client = review.client
  if at < max(review.now, client.start()) { return none }

  date = client.day_of(at)
  position = review.days_left.partition_point(day => day < date)
  before = plan.status.used() + plan.limits[..position].sum()
  if position == plan.status.days.size or plan.status.days[position].weight == 0 { return before }

  from = max(client.clocks.start_of_day(date), review.now)
  gone = plan.status.spending.rhythm.weigh(client.spans(plan.status.campaign, from, at))
  part = plan.limits[position].mul_div(gone, plan.status.days[position].weight, :down)
  before + (part else panic("it's only a part"))
}

// How much of the goal the rhythm has spent by each moment.
fn along_rhythm(review: Review, plan: Plan, moments: [Moment]) -> List<Money?> {
  (client, rhythm) = (review.client, plan.status.spending.rhythm)
  whole = rhythm.weigh(client.spans(plan.status.campaign, client.start(), client.end()))
  var amounts = List<Money?>(), weight = 0, reached = client.start()
  for at in moments {
    weight += rhythm.weigh(client.spans(plan.status.campaign, reached, at))
    reached = at
    amounts.push(if whole == 0 { Money(0) } else { Money(plan.goal).mul_div(weight, whole, :down) })
  }

  amounts
}

// No line goes higher. An earlier report may be the highest point, since a total can fall.
fn highest_total(review: Review, plan: Plan) -> Money {
  period = review.client.period()
  reports = plan.status.spending.reports.filter(report => period.has(report.as_of))
  peak = reports.max_by(report => report.total)?.total else 0
  max(max(plan.goal, peak), plan.planned_total())
}

fn draw(edit frame: Frame, review: Review, plan: Plan, zoom: Zoom) {
  label_width = axis.label_width(highest_total(review, plan))
  left = label_width + 1
  (columns, rows) = (frame.columns - left, frame.rows - 1)
  if columns < columns_per_date or rows < 2 { return frame.put(0, 0, "No room for a chart", muted) }

  (from, to) = window(review, zoom)
  last_dot = columns * dots_across - 1
  moments = List.filled_by(
    last_dot + 1,
    x => from + Duration.from_seconds((to - from).seconds() * x / last_dot),
  )
  lines = Series.all.map(series => values_at(review, plan, series, moments))

  amounts = lines.flat_map(values => values.filter_map(value => value))
  low = amounts.min() else panic("the normal curve covers the whole period")

  // Labels have a row between them, unless the chart is so low that it would be left mostly empty.
  most_steps = max((rows - 1) / 2, min(rows - 1, 4))
  labels = axis.labels(low, amounts.max() else low, most_steps)
  var plot = Plot.new(columns, rows, F64(labels[0]), F64(labels[labels.size - 1]))
  for index, series in Series.all {
    values = lines[index].map(value => value.map(amount => F64(amount)))
    plot.add_line(values, series.style, is_dotted: series is :normal | :proposed)
  }

  for row in 0..rows { frame.put(label_width, row, "│", muted) }
  for level in labels {
    frame.put(0, plot.row_of(F64(level)), "{money.show(level).pad_start(label_width)}┤", muted)
  }

  draw_dates(edit frame, review, moments, left, rows)
  plot.draw(edit frame, left, 0)
}

// Marks midnights along the bottom row, as many as there's room for, and rules a line at now.
fn draw_dates(edit frame: Frame, review: Review, moments: [Moment], left: Int, row: Int) {
  client = review.client
  var free_from = 0
  for x, at in moments {
    column = left + x / dots_across
    before = if x > 0 { moments[x - 1] } else { at - 1s }
    if before <= review.now < at and x > 0 {
      for above in 0..row { frame.put(column, above, "┊", muted) }
    }

    label = "╵{wording.day(client.day_of(at))}"
    is_new_day = client.day_of(at) != client.day_of(before)
    if is_new_day and column >= free_from and column + label.char_count() <= frame.columns {
      frame.put(column, row, label, muted)
      free_from = column + columns_per_date
    }
  }
}
