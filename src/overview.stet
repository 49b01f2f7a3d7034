// A table of all of the clients, to show which of them need attention.
import extra/term_ui as ui
import extra/tui { Run }
import ./money { Money }
import ./review { Review }
import ./saved_limits { Summary }
import ./wording { alarm, caution, good, muted }

// The little that's kept of each client's review.
pub data Entry {
  name: Text,
  left: Money,
  days_left: Size,
  behind: Size,
  ahead: Size,
  unreported: Size,
  saved: Summary?,
}

pub fn Entry.of(review: Review, saved: Summary?) -> Entry {
  Entry {
    name: review.client.name,
    left: review.left(),
    days_left: review.days_left.size,
    behind: review.lines.count(line => line.pace?.verdict == :behind),
    ahead: review.lines.count(line => line.pace?.verdict == :ahead),
    unreported: review.lines.count(line => line.spending.standing is none and line.estimated > 0),
    saved,
  }
}

table Column | title: Str {
  client     | "Client"
  left       | "Left"
  days       | "Days"
  behind     | "Behind"
  ahead      | "Ahead"
  unreported | "No report"
  limits     | "Limits"
}

// Returns the position of the client that's selected.
pub fn show(entries: [Entry], selected: Size) -> Size {
  columns = Column.all.map(column => match column {
    :client => ui.TableColumn { title: column.title }
    else => ui.TableColumn { title: column.title, width: :fit, align: :right }
  })

  ui.table_list("clients", columns, entries.size, selected, (row, column) => {
    content = cell(entries[row], Column.all[column])
    ui.label(content.text, style: content.style, align: columns[column].align)
  })
}

fn cell(entry: Entry, column: Column) -> Run {
  match column {
    :client => Run { text: entry.name }
    :left if entry.left < 0 => Run { text: "{money.show(-entry.left)} over", style: alarm }
    :left => Run { text: money.show(entry.left) }
    :days => Run { text: "{entry.days_left}" }
    :behind => count(entry.behind, caution)
    :ahead => count(entry.ahead, alarm)
    :unreported => count(entry.unreported, caution)
    :limits => match entry.saved {
      some(saved) if saved.excess > 0 => Run { text: "too high", style: alarm }
      some(saved) if not saved.is_complete => Run { text: "partial", style: caution }
      some(_) => Run { text: "saved", style: good }
      none => Run { text: "none", style: muted }
    }
  }
}

fn count(campaigns: Size, style: tui.Style) -> Run {
  if campaigns == 0 { Run { text: "-", style: muted } } else { Run { text: "{campaigns}", style } }
}
