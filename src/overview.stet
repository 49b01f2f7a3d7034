// A table of all of the clients, to show which of them need attention.
import extra/term_ui as ui
import extra/tui { Run }
import ./money { Money }
import ./review { Review }
import ./saved_faults { Summary }
import ./shortfall
import ./table_layout { columns_that_fit, narrowest_name }
import ./wording { alarm, caution, good, muted }

// The little that's kept of each client's review.
pub data Entry {
  name: Text,
  left: Money,
  days_left: Size,
  behind: Size,
  ahead: Size,
  unreported: Size,
  shortfall: Money?,
  saved: Summary?,
}

pub fn Entry.of(review: Review, saved: Summary?) -> Entry {
  Entry {
    name: review.client.name,
    left: review.left(),
    days_left: review.days_left.size,
    behind: review.plans.count(plan => plan.pace?.verdict == :behind),
    ahead: review.plans.count(plan => plan.pace?.verdict == :ahead),
    unreported: review.plans.count(
      plan => plan.status.spending.standing is none and plan.status.estimated > 0
    ),
    shortfall: shortfall.of_forecast(review),
    saved,
  }
}

table Column | title: Str {
  client     | "Client"
  left       | "Left"
  days       | "Days"
  behind     | "Behind"
  ahead      | "Ahead"
  unreported | "No report"
  short      | "Short"
  limits     | "Limits"
}

// If the screen is too narrow, these are left out in turn.
const optional_columns: [Column; 5] = [:days, :unreported, :ahead, :behind, :short]

// Returns the position of the client that's selected.
pub fn show(entries: [Entry], selected: Size, width: Size) -> Size {
  widths = Column.all.map(column => (column, width_of(entries, column)))
  shown = columns_that_fit(widths, optional_columns, width)
  columns = shown.map(((column, needed)) => match column {
    :client => ui.TableColumn { title: column.title }
    else => ui.TableColumn { title: column.title, width: :fixed(needed), align: :right }
  })

  ui.table_list("clients", columns, entries.size, selected, (row, column) => {
    content = cell(entries[row], shown[column].0)
    ui.label(content.text, style: content.style, align: columns[column].align)
  })
}

fn width_of(entries: [Entry], column: Column) -> Size {
  if column is :client { return narrowest_name }
  max(entries.map(entry => cell(entry, column).text.size).max() else 0, column.title.size)
}

fn cell(entry: Entry, column: Column) -> Run {
  match column {
    :client => Run { text: entry.name }
    :left if entry.left < 0 => Run { text: "{money.show(-entry.left)} over", style: alarm }
    :left => Run { text: money.show(entry.left) }
    :days => Run { text: "{entry.days_left}" }
    :behind => count(entry.behind, caution)
    :ahead => count(entry.ahead, alarm)
    :unreported => count(entry.unreported, caution)
    :short => match entry.shortfall {
      some(short) => Run { text: money.show(short), style: caution }
      none => Run { text: "-", style: muted }
    }
    :limits => saved_state(entry.saved)
  }
}

fn saved_state(saved: Summary?) -> Run {
  summary = saved else return Run { text: "none", style: muted }
  worst = summary.faults.first() else return Run { text: "saved", style: good }
  match worst {
    :past_budget(_) | :above_ceiling => Run { text: "too high", style: alarm }
    :incomplete => Run { text: "partial", style: caution }
  }
}

fn count(campaigns: Size, style: tui.Style) -> Run {
  if campaigns == 0 { Run { text: "-", style: muted } } else { Run { text: "{campaigns}", style } }
}
