// The pages below the table, other than the chart: a campaign's rhythm, its limits and its reports.
import extra/term_ui as ui
import extra/tui { Frame, Run, Style }
import ./bounds { Bound, Bounds }
import ./ledger
import ./money
import ./plan { Plan }
import ./review { Review }
import ./rhythm { Weight, top_weight }
import ./status { Status }
import ./week { day_names }
import ./wording { caution, muted, strong }

// The list on whichever page is showing.
pub const list_name: Str = "page"

// Of the date that begins each row of the calendar.
const title_width = 6

const bars: [Str; 8] = ["▁", "▂", "▃", "▄", "▅", "▆", "▇", "█"]

// A bar for each hour of the week, and each day's part of the week's spending.
pub fn rhythm_page(review: Review, status: Status) {
  ui.canvas((edit frame) => draw_rhythm(edit frame, review, status))
  ui.label("A taller bar is a costlier hour, and a dot is an hour off.", style: muted)
}

fn draw_rhythm(edit frame: Frame, review: Review, status: Status) {
  weights = status.spending.rhythm.weights
  left = 4
  hour_width = ((frame.columns - left - 5) / 24).clamp(1, 4)
  row_height = if frame.rows >= 15 { 2 } else { 1 }
  today = review.client.day_of(review.now).weekday() - 1
  for hour in 0..24 by 3 {
    frame.put(left + hour * hour_width, 0, hour.zero_pad(2), muted)
  }

  for day, name in day_names {
    row = (day + 1) * row_height
    hours = weights[day * 24..(day + 1) * 24]
    frame.put(0, row, name, if day == today { strong } else { muted })
    for hour, weight in hours {
      frame.put(left + hour * hour_width, row, bar(weight, hour_width), heat(weight))
    }

    percent = if weights.sum() == 0 { 0 } else { (hours.sum() * 200 / weights.sum() + 1) / 2 }
    frame.put(left + 24 * hour_width, row, "{percent}%".pad_start(5), Style {})
  }
}

fn bar(weight: Weight, width: Size) -> Text {
  if weight == 0 { return "·" }
  bars[(weight * bars.size - 1) / top_weight].repeat(width)
}

fn heat(weight: Weight) -> Style {
  if weight == 0 { return muted }
  Style { color: if weight * 3 > top_weight * 2 { :yellow } else { :cyan } }
}

// The limits as a calendar, or as a list if there's no room for a week of them in a row.
pub fn limits_page(review: Review, plan: Plan) {
  widest = plan.limits.max() else return ui.label("There are no days left.")
  mark_width = if plan.status.bounds == Bounds {} { 0 } else { 1 }
  amount_width = mark_width + money.show(widest).size
  ui.with_size((columns, _) => {
    has_room = title_width + 7 * (amount_width + 1) <= columns
    if has_room { calendar(review, plan) } else { day_list(review, plan, amount_width) }
  })

  rest = if review.now >= review.client.start() { " Today's is for the rest of today." } else { "" }
  ui.label("{money.show(plan.limits.sum())} in all.{rest}", style: muted)
  if review.client.step is some(step) {
    proviso = if plan.status.bounds == Bounds {} { "" } else { " if its bounds allow" }
    text = "Rounded to a step of {money.show(step)}{proviso}. Its last day takes the rest."
    ui.text(text, style: muted)
  }

  for bound in Bound.all {
    if describe_bound(plan.status, bound) is some(text) { ui.text(text, style: muted) }
  }
}

fn describe_bound(status: Status, bound: Bound) -> Text? {
  daily = try status.bounds.get(bound)
  text = "{bound.mark} {bound.name} {money.show(daily)} a day"
  if bound is :floor and status.lock is not none { return "{text}, ignored while it's locked" }

  first = status.days[0]
  today = match bound {
    :ceiling => first.most
    :floor => first.least
  }

  if first.weight > 0 and today < daily { "{text}, and {money.show(today)} today" } else { text }
}

fn marked_limit(plan: Plan, position: Size) -> Text {
  "{plan.bound_reached(position)?.mark else ""}{money.show(plan.limits[position])}"
}

fn day_list(review: Review, plan: Plan, amount_width: Size) {
  ui.scroll_list(
    list_name,
    plan.limits.size,
    takes_focus: false,
    item: row => ui.row(gap: 2, () => {
      ui.label(wording.day(review.days_left[row]), style: muted, width: :fixed(10))
      ui.label(marked_limit(plan, row), align: :right, width: :fixed(amount_width))
    }),
  )
}

fn calendar(review: Review, plan: Plan) {
  blanks = review.days_left[0].weekday() - 1
  calendar_row("From", weekday => Run { text: day_names[weekday], style: muted })
  weeks = (blanks + plan.limits.size).ceil_div(7)
  ui.scroll_list(list_name, weeks, takes_focus: false, item: row => {
    from = review.days_left[max(row * 7 - blanks, 0)]
    calendar_row(wording.day(from)[4..], weekday => {
      position = row * 7 + weekday - blanks
      limit = plan.limits.get(position) else return Run { text: "" }
      Run { text: marked_limit(plan, position), style: if limit == 0 { muted } else { Style {} } }
    })
  })
}

fn calendar_row(title: Str, day: fn(Size) -> Run) {
  ui.row(gap: 1, () => {
    ui.label(title, style: muted, width: :fixed(title_width))
    for weekday in 0..7 {
      content = day(weekday)
      ui.label(content.text, style: content.style, align: :right, width: :fill)
    }
  })
}

// The newest comes first.
pub fn reports_page(review: Review, status: Status) {
  reports = status.spending.reports
  if reports.is_empty() { return ui.label("It has no reports yet.") }

  period = review.client.period()
  ui.scroll_list(list_name, reports.size, takes_focus: false, item: row => {
    position = reports.size - 1 - row
    report = reports[position]
    is_in_period = period.has(report.as_of)
    var notes = List<Run>()
    if ledger.is_out_of_line(reports, position, period) {
      notes.push(Run { text: "out of line  ", style: caution })
    }

    if report.replaced is some(earlier) {
      notes.push(Run { text: "revised from {money.show(earlier)}  ", style: caution })
    }

    if not is_in_period {
      notes.push(Run { text: "outside this budget", style: muted })
    }

    ui.row(gap: 2, style: if is_in_period { Style {} } else { muted }, children: () => {
      ui.label(wording.moment(review, report.as_of), width: :fixed(16))
      ui.label(money.show(report.total), align: :right, width: :fixed(20))
      ui.styled_text(notes, width: :fill)
    })
  })
}
