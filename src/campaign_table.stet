// The table of one client's campaigns.
import extra/term_ui as ui
import extra/tui { Run }
import ./bounds { Bound }
import ./money
import ./plan { Plan }
import ./review { Review }
import ./status { Status }
import ./table_layout { columns_that_fit, narrowest_name }
import ./wording { locked }

table Column | title: Str {
  campaign   | "Campaign"
  pace       | "Pace"
  reported   | "Reported"
  age        | "Age"
  estimated  | "Since"
  goal       | "Goal"
  proposed   | "Proposed"
  today      | "Today"
  forecast   | "Forecast"
}

// If the screen is too narrow, these are left out in turn.
const optional_columns: [Column; 6] = [:forecast, :age, :estimated, :today, :reported, :proposed]

// Returns the position of the campaign that's selected.
pub fn show(review: Review, selected: Size, width: Size, most_rows: Size) -> Size {
  widths = Column.all.map(column => (column, width_of(review, column)))
  shown = columns_that_fit(widths, optional_columns, width)
  columns = shown.map(((column, needed)) => ui.TableColumn {
    title: column.title,
    width: if column is :campaign { :fill } else { :fixed(needed) },
    align: if column is :campaign | :pace { :left } else { :right },
  })

  ui.table_list(
    "campaigns of {review.client.name}",
    columns,
    review.plans.size,
    selected,
    height: :at_most(most_rows),
    cell: (row, column) => {
      content = cell(review, review.plans[row], shown[column].0)
      ui.label(content.text, style: content.style, align: columns[column].align)
    },
  )
}

fn width_of(review: Review, column: Column) -> Size {
  if column is :campaign { return narrowest_name }

  widths = review.plans.map(plan => tui.display_width(cell(review, plan, column).text))
  max(widths.max() else 0, column.title.size)
}

fn cell(review: Review, plan: Plan, column: Column) -> Run {
  status = plan.status
  match column {
    :campaign => Run { text: marked_name(status) }
    :pace => wording.pace(review, plan)
    :reported => Run { text: money.show(status.reported) }
    :age => match status.spending.standing {
      some(known) => Run { text: wording.age(review.now - known.as_of) }
      none => Run { text: "-" }
    }
    :estimated => Run { text: "~{money.show(status.estimated)}" }
    :goal if status.lock is none => Run { text: money.show(plan.goal) }
    // Its goal isn't the total that it's locked at.
    :goal if status.has_ended or status.lock != plan.goal => Run {
      text: money.show(plan.goal),
      style: locked,
    }
    :goal => Run { text: "lock {money.show(plan.goal)}", style: locked }
    :proposed => Run { text: money.show(plan.limits.sum()) }
    :today => if review.now >= review.client.start() and plan.limits.first() is some(limit) {
      Run { text: money.show(limit) }
    } else {
      Run { text: "-" }
    }
    :forecast => Run { text: money.show(plan.forecast) }
  }
}

// The marks come first, since a long name is cut.
fn marked_name(status: Status) -> Text {
  marks = Bound.all.filter(bound => status.bounds.get(bound) is not none).map(bound => bound.mark)
  if marks.is_empty() { status.campaign.name } else { "{marks.join("")} {status.campaign.name}" }
}
