// The keys, and what the table's columns mean.
import extra/term_ui as ui
import extra/tui { Run }
import ./wording { muted, strong }

pub const client_keys: List<(Text, Text)> = [
  ("←→", "client"),
  ("l", "lock"),
  ("e+-", "total"),
  ("c", "ceiling"),
  ("f", "floor"),
  ("s", "save"),
  ("a", "all"),
  ("?", "help"),
  ("q", "quit"),
]

pub const overview_keys: List<(Text, Text)> = [("enter", "open"), ("esc", "back"), ("q", "quit")]

const topics: List<(Text, Text)> = [
  ("↑↓ ←→ a", "Choose a campaign or a client, or list all of the clients"),
  ("1-4", "Choose a page. z zooms the curve, and PgUp and PgDn scroll"),
  ("l", "Lock the campaign at its proposed total, or unlock it"),
  ("e", "Lock it at a total that you type"),
  ("+ -", "Lock it higher or lower, by 1% of the client's budget"),
  ("c f", "Set its daily ceiling ▲ or floor ▼. A blank removes it"),
  ("s", "Save this client's daily limits to limits.csv"),
  ("", ""),
  ("Pace", "Its last report, against what its rhythm made due by then"),
  ("Age", "How old that report is"),
  ("Since", "Its usual spending since, or more if saved limits allowed it"),
  ("Goal", "Its spending once ended, its lock, or a share of the rest,"),
  ("", "but no more than its ceiling lets it reach"),
  ("Proposed", "Its limits for all of the days left, added up"),
  ("Today", "Its limit for the rest of today"),
  ("Forecast", "Its final total, spending as lately but within its limits"),
  ("Short", "How far the forecasts are below the budget, if over 5%"),
  ("Sharing", "No ceiling is passed. Locks are paid first, then unlocked"),
  ("", "campaigns' floors, and the rest goes by their shares"),
  ("Unplaced", "Money that no unlocked campaign has room for"),
  ("Step", "Rounds limits, within their bounds. Set it in clients.csv."),
  ("", "A campaign's last day takes the rest, so its total is kept"),
]

pub fn key_line(keys: [(Text, Text)]) {
  runs = keys.flat_map(((key, action)) => {
    gap = if key == keys[0].0 { "" } else { "  " }
    [Run { text: "{gap}{key}", style: strong }, Run { text: " {action}", style: muted }]
  })

  ui.styled_text(runs, wraps: false)
}

pub fn dialog(edit is_open: Bool) {
  ui.dialog("help", "Help", width: :fixed(74), children: () => {
    for (term, meaning) in topics {
      ui.styled_text([Run { text: term.pad_end(10), style: strong }, Run { text: meaning }])
    }

    if [tui.Key.escape, :enter, :char('?'), :char('q')].any(key => ui.is_pressed(key)) {
      is_open = false
    }
  })
}
