// The state of the interface, and what the user can do to it. The caller says what time it is.
import ./clients { Client, Problem }
import ./controls { Control, Controls }
import ./curve { Zoom }
import ./feed { Feed }
import ./folder { Books, Stamps }
import ./limit_history { History }
import ./money { Amount, Money }
import ./overview { Entry }
import ./plan { Plan }
import ./review { Review }
import ./saved_faults { Summary }

// What's shown of the selected campaign.
pub table Page | title: Str {
  curve        | "Curve"
  rhythm       | "Rhythm"
  limits       | "Limits"
  reports      | "Reports"
}

// What came of the user's last action.
pub data Notice { text: Text, is_failure: Bool = false }

// An amount that's being typed. It names its campaign, since the list may change meanwhile.
pub data Draft {
  client: Text,
  campaign: Text,
  control: Control,
  typed: Text = "",
  refusal: Text? = none,
}

pub data Overview { entries: List<Entry>, selected: Size }

// The state is copied for each key, so its large parts are shared.
pub type App {
  path: Path,
  stamps: Stamps,
  pub readonly books: Frozen<Books>,
  controls: Frozen<Controls>,
  history: Frozen<History>,
  // Why the files couldn't be read the last time. The screen then keeps the figures that it had.
  pub readonly trouble: Problem? = none,
  // The client that's on the screen.
  pub readonly review: Frozen<Review>,
  pub readonly saved: Summary?,
  // A campaign's position in the review.
  pub selected: Size = 0,
  pub page: Page = :curve,
  pub zoom: Zoom = :period,
  // Every client, while they're being listed in place of the one.
  pub overview: Overview? = none,
  pub shows_help: Bool = false,
  pub draft: Draft? = none,
  pub notice: Notice? = none,
}

pub fn App.open(path: Path, now: Moment) -> App {
  stamps = folder.read_stamps(path)
  books = folder.read_books(path)
  controls = folder.read_controls(path)
  history = folder.read_history(path)
  (review, saved) = look_at(books.clients.values()[0], books.feed, controls, history, now)
  App {
    path,
    stamps,
    saved,
    books: Frozen.of(books),
    controls: Frozen.of(controls),
    history: Frozen.of(history),
    review: Frozen.of(review),
  }
}

// Takes in any files that have changed, and keeps the estimates up to the minute.
pub fn App.follow(edit self, now: Moment) {
  has_changed = @read_changes()
  if not has_changed and now.round_down(1m) == @review.now.round_down(1m) { return }

  @show(@position(), now)
  if @overview is some(listed) {
    @list_clients(copy listed.entries[listed.selected].name, now)
  }
}

// Where the client on the screen is in clients.csv, or 0 if it's no longer there.
pub fn App.position(self) -> Size { @books.clients.keys().find(@review.client.name) else 0 }

pub fn App.turn_client(edit self, step: Int, now: Moment) {
  @show((@position() + step).floor_mod(@books.clients.size), now)
}

pub fn App.open_overview(edit self, now: Moment) { @list_clients(copy @review.client.name, now) }

pub fn App.open_listed_client(edit self, now: Moment) {
  if @overview.take() is some(listed) { @show(listed.selected, now) }
}

fn App.list_clients(edit self, selected_name: Str, now: Moment) {
  entries = @books.clients.map((_, client) => {
    (review, saved) = look_at(client, @books.feed, @controls.value, @history.value, now)
    Entry.of(review, saved)
  })

  selected = entries.find_where(entry => entry.name == selected_name) else 0
  @overview = Overview { entries, selected }
}

pub fn App.plan(self) -> Plan? { @review.plans.get(@selected) }

// Locking a campaign holds it at the total that's proposed for it now.
pub fn App.toggle_lock(edit self, now: Moment) {
  plan = @plan() else return
  total = if plan.status.lock is none { some(plan.planned_total()) } else { none }
  @set_lock(plan.status.campaign.name, total, now)
}

// Moves a campaign's total by this many hundredths of the client's budget, and locks it there.
pub fn App.nudge(edit self, percent: Int, now: Moment) {
  plan = @plan() else return
  step = Money(@review.client.budget).div(100, :up) * percent
  @set_lock(
    plan.status.campaign.name,
    max((plan.status.lock else plan.planned_total()) + step, 0),
    now,
  )
}

pub fn App.begin_draft(edit self, control: Control) {
  plan = @plan() else return
  @draft = Draft { client: @review.client.name, campaign: plan.status.campaign.name, control }
}

// A draft that's refused stays open.
pub fn App.finish_draft(edit self, now: Moment) {
  draft = @draft.take() else return
  amount = money.parse(draft.typed)
  removes_bound = draft.control is :daily(_) and draft.typed.is_blank()
  if amount is none and not removes_bound {
    return @refuse(draft, "Type an amount such as 1,250.00")
  }

  @set_control(draft.campaign, draft.control, amount, now) catch crossed {
    (floor, ceiling) = (money.show(crossed.floor), money.show(crossed.ceiling))
    @refuse(draft, "A floor of {floor} can't be above a ceiling of {ceiling}.")
  }
}

fn App.refuse(edit self, draft: Draft, reason: Str) { @draft = Draft { ..draft, refusal: reason } }

// Saves the limits for the client on the screen, once they've been worked out again from the files
// as they are now.
pub fn App.save(edit self, now: Moment) {
  // What's saved is the review that has just been found fit to save.
  claim before folder.save_limits(_, review) {
    last App.refusal_to_save(checked, _) returned none and identical(checked.review.value, review)
  }

  name = copy @review.client.name
  @stamps.books.clear()
  @follow(now)

  // The reports can be slow to read, so other managers are kept waiting only from here.
  turn = folder.take_turn(@path) catch problem { return @report_failure("Not saved. {problem}") }
  @history = turn.history
  @show(@position(), now)
  if @refusal_to_save(name) is some(reason) { return @report_failure("Not saved. {reason}") }

  folder.save_limits(turn, @review.value) catch problem {
    return @report_failure("The limits may not be saved. {problem}")
  }

  days = @review.days_left.size.with_noun("day", "days")
  @notice = Notice {
    text: "Saved {name}'s limits for {days}: {money.show(@review.proposed())} in all.",
  }

  // This comes last, since it may bring in figures that are newer than what was saved.
  @follow(now)
}

// A line that can't be read may be spending, and limits that left it out could pass the budget.
fn App.refusal_to_save(self, name: Str) -> Text? {
  claim (result is none)
    == (@trouble is none
      and @books.feed.problems.is_empty()
      and @review.client.name == name
      and @review.days_left.size > 0)

  if (@trouble else @books.feed.problems.first()) is some(problem) { return "{problem}" }
  if @review.client.name != name { return "{name} is no longer listed." }
  if @review.days_left.is_empty() { return "There are no days left." }
  none
}

// A lock or a bound is saved at once, and the screen then shows what the file holds. It fails with
// Crossed if a floor would be above a ceiling.
fn App.set_control(edit self, campaign: Str, control: Control, wanted: Money?, now: Moment) {
  if @trouble is some(problem) { return @report_failure("Nothing was changed. {problem}") }

  amount: Amount? = if wanted is some(total) {
    Amount.of(total) else return @report_failure("That total is too large.")
  } else {
    none
  }

  folder.save_control(@path, @review.client, campaign, control, amount) catch Problem(problem) {
    return @report_failure("The {control.title()} may not be saved. {problem}")
  }

  @notice = none
  @follow(now)
}

fn App.set_lock(edit self, campaign: Str, total: Money?, now: Moment) {
  @set_control(campaign, :lock, total, now) catch _ { panic("only a bound can cross another") }
}

fn App.report_failure(edit self, text: Str) { @notice = Notice { text, is_failure: true } }

// The same campaign stays selected, even if the list has changed around it.
fn App.show(edit self, position: Size, now: Moment) {
  books = copy @books
  client = books.clients[books.clients.keys()[position]]
  was_selected = if client.name == @review.client.name {
    @plan()?.status.campaign.name
  } else {
    none
  }

  @selected = client.campaigns.find_where(campaign => campaign.name == was_selected) else 0
  if @draft is some(draft)
      and not (draft.client == client.name
        and client.campaigns.any(each => each.name == draft.campaign)) {
    @draft = none
    @report_failure("That campaign is no longer listed.")
  }

  (review, saved) = look_at(client, @books.feed, @controls.value, @history.value, now)
  (@review, @saved) = (Frozen.of(review), saved)
}

// Returns whether there's anything new. Nothing is taken in unless every file can be read.
fn App.read_changes(edit self) -> Bool {
  {
    // The stamps come first, so that a change during the read is noticed the next time.
    stamps = folder.read_stamps(@path)
    controls = folder.read_controls(@path)
    has_changed = stamps != @stamps or controls != @controls.value
    history = if stamps.limits == @stamps.limits {
      copy @history
    } else {
      Frozen.of(folder.read_history(@path))
    }

    if stamps.books != @stamps.books { @books = Frozen.of(folder.read_books(@path)) }
    (@stamps, @controls, @history, @trouble) = (stamps, Frozen.of(controls), history, none)
    has_changed
  } catch problem {
    @trouble = problem
    false
  }
}

fn look_at(
  client: Client,
  reports: Feed,
  controls: Controls,
  history: History,
  now: Moment,
) -> (Review, Summary?) {
  own = history.of(client.name)
  (locks, bounded) = (controls.locks_of(client), controls.bounds_of(client))
  review = Review.of(client, reports, locks, bounded, own.allowances(client), now)
  saved = Summary.of(own.rows, review)
  (review, saved)
}
