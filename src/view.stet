// What the screen shows, and what each key does.
import extra/term_ui as ui
import extra/tui { Run }
import ./app { App, Draft, Page }
import ./campaign_table
import ./curve
import ./details
import ./help
import ./money
import ./overview
import ./review { Review }
import ./shortfall
import ./warnings
import ./wording { alarm, caution, chosen, muted, strong }

const follow_interval = 1s
const notice_time = 8s

// This runs again after every key or timer, so it changes the state only inside a handler.
pub fn show(edit app: App, now: Moment) {
  if ui.every("follow", follow_interval) { app.follow(now) }

  if app.overview is none { client_screen(edit app, now) } else { overview_screen(edit app, now) }
  if ui.is_pressed(:char('q')) { ui.quit() }
}

fn overview_screen(edit app: App, now: Moment) {
  edit listed = app.overview else return
  ui.with_size((columns, _) => {
    listed.selected = overview.show(listed.entries, listed.selected, columns)
  })

  if warnings.file_trouble(app) is some(warning) { ui.styled_text([warning]) }
  help.key_line(help.overview_keys)

  if ui.is_pressed(:enter) { app.open_listed_client(now) }
  if ui.is_pressed(:escape) or ui.is_pressed(:char('a')) { app.overview = none }
}

fn client_screen(edit app: App, now: Moment) {
  heading(app)
  balance(app.review.value)
  forecast(app.review.value)
  ui.with_size((columns, rows) => {
    if app.review.plans.is_empty() { return ui.label("It has no campaigns in campaigns.csv.") }
    app.selected =
      campaign_table.show(app.review.value, app.selected, columns, max(rows * 2 / 5, 2))
    page_tabs(edit app, columns)
    page(edit app)
  })

  for warning in warnings.all(app) { ui.styled_text([warning]) }
  status_line(edit app)
  help.key_line(help.client_keys)

  if ui.is_pressed(:char('l')) { app.toggle_lock(now) }
  if ui.is_pressed(:char('e')) { app.begin_draft(:lock) }
  if ui.is_pressed(:char('c')) { app.begin_draft(:daily(:ceiling)) }
  if ui.is_pressed(:char('f')) { app.begin_draft(:daily(:floor)) }
  if ui.is_pressed(:char('+')) or ui.is_pressed(:char('=')) { app.nudge(1, now) }
  if ui.is_pressed(:char('-')) { app.nudge(-1, now) }
  if ui.is_pressed(:char('s')) { app.save(now) }
  if ui.is_pressed(:left) { app.turn_client(-1, now) }
  if ui.is_pressed(:right) { app.turn_client(1, now) }
  if ui.is_pressed(:char('a')) { app.open_overview(now) }
  if ui.is_pressed(:char('?')) { app.shows_help = true }
  if app.shows_help { help.dialog(edit app.shows_help) }
  draft_dialog(edit app, now)
}

fn heading(app: App) {
  review = app.review.value
  ui.row(gap: 2, () => {
    ui.styled_text(
      [
        Run { text: review.client.name, style: strong },
        Run { text: "  {app.position() + 1}/{app.books.clients.size}  ", style: muted },
        Run { text: wording.period(review) },
      ],
      wraps: false,
      width: :fill,
    )
    ui.label(review.client.clocks.format("%a %-d %b %H:%M %Z", review.now), style: muted)
  })
}

fn balance(review: Review) {
  left = review.left()
  ui.styled_text([
    Run { text: "Budget {money.show(review.client.budget)}" },
    Run { text: " - reported {money.show(review.reported())}" },
    Run { text: " - since {money.show(review.estimated())} = " },
    if left < 0 {
      Run { text: "{money.show(-left)} over", style: alarm }
    } else {
      Run { text: "{money.show(left)} left", style: strong }
    },
  ])
}

fn forecast(review: Review) {
  total = "Forecast {money.show(review.forecast())}"
  short = shortfall.of_forecast(review) else return ui.text(total)
  ui.text("{total}, which is {money.show(short)} short of the budget.", style: caution)
}

// The selected campaign's forecast is here too, since the table may have no room for it.
fn page_tabs(edit app: App, columns: Size) {
  tabs_width = Page.all.sum(each => "─ 1 {each.title} ".char_count())
  ui.row(() => {
    for index, each in Page.all {
      ui.label("─", style: muted)
      ui.row(() => {
        ui.label(" {index + 1} {each.title} ", style: if each == app.page { chosen } else { muted })
        if ui.is_clicked() { app.page = each }
      })

      if ui.is_pressed(:char(Char(u8('1' + index)))) { app.page = each }
    }

    ui.column(width: :fill, children: () => ui.separator())
    own = " Its forecast {money.show(app.review.plans[app.selected].forecast)}"
    if tabs_width + own.size <= columns { ui.label(own) }
  })
}

fn page(edit app: App) {
  (review, plan) = (app.review.value, app.review.plans[app.selected])
  ui.component("{review.client.name} {plan.status.campaign.name} {app.page}", () => match app.page {
    :curve => curve.show(review, plan, app.zoom)
    :rhythm => details.rhythm_page(review, plan.status)
    :limits => details.limits_page(review, plan)
    :reports => details.reports_page(review, plan.status)
  })

  // The table has the focus, and would otherwise take these keys.
  if app.page is :limits | :reports {
    ui.intercept_keys(event => {
      :key(key, :plain) = event else return false
      (first, end) = ui.visible_items(details.list_name)
      if key is :page_down { ui.scroll_by(details.list_name, end - first) }
      if key is :page_up { ui.scroll_by(details.list_name, first - end) }
      key is :page_down | :page_up
    })
  }

  if app.page is :curve and ui.is_pressed(:char('z')) { app.zoom = app.zoom.next }
}

fn draft_dialog(edit app: App, now: Moment) {
  Draft { campaign, control, .. } = copy app.draft else return
  (title, prompt, action) = match control {
    :lock =>
      ("Lock {campaign}", "Its total for the whole period, including what it has spent:", "lock")
    :daily(bound) => (
      "Daily {bound.name} for {campaign}",
      "An amount for each day that it runs, or nothing to remove it:",
      "set",
    )
  }

  ui.dialog("draft", title, () => {
    edit draft = app.draft else return
    ui.text(prompt)
    is_entered = ui.text_input("amount", edit draft.typed)
    if draft.refusal is some(reason) { ui.text(reason, style: alarm) }
    ui.label("enter {action}  esc cancel", style: muted)
    if is_entered { app.finish_draft(now) }
    if ui.is_pressed(:escape) { app.draft = none }
  })
}

fn status_line(edit app: App) {
  notice = app.notice else return ui.text(status(app), style: muted)
  ui.text(notice.text, style: if notice.is_failure { alarm } else { wording.good })

  // The timer is named after the notice, so a new one gets its full time.
  if ui.after(notice.text, notice_time) { app.notice = none }
}

fn status(app: App) -> Text {
  if app.review.days_left.is_empty() { return "This budget has ended." }

  saved = app.saved else return "No limits are saved for the days left."
  "Limits were last saved on {wording.moment(app.review.value, saved.saved_at)}."
}
