// The state of the interface, and what the user can do to it. The caller says what time it is.
import io
import ./clients { Client, Problem }
import ./curve { Zoom }
import ./folder { Books }
import ./review { Review }

// The state is copied for each key, so its large parts are shared.
pub type App {
  path: Path,
  stamps: List<io.Stat?>,
  pub readonly books: Frozen<Books>,
  // Why the files couldn't be read the last time. The screen then keeps the figures that it had.
  pub readonly trouble: Problem? = none,
  // The client that's on the screen.
  pub readonly review: Frozen<Review>,
  // A campaign's position in the review.
  pub selected: Size = 0,
  pub zoom: Zoom = :period,
}

pub fn App.open(path: Path, now: Moment) -> App {
  stamps = folder.stamps_of_books(path)
  books = folder.read_books(path)
  review = Review.of(books.clients.values()[0], books.feed, Map(), now)
  App { path, stamps, books: Frozen.of(books), review: Frozen.of(review) }
}

// Takes in any files that have changed, and keeps the estimates up to the minute.
pub fn App.follow(edit self, now: Moment) {
  has_changed = @read_changes()
  if has_changed or now.round_down(1m) != @review.now.round_down(1m) { @show(@position(), now) }
}

// Where the client on the screen is in clients.csv, or 0 if it's no longer there.
pub fn App.position(self) -> Size { @books.clients.keys().find(@review.client.name) else 0 }

pub fn App.turn_client(edit self, step: Int, now: Moment) {
  @show((@position() + step).floor_mod(@books.clients.size), now)
}

// The same campaign stays selected, even if the list has changed around it.
fn App.show(edit self, position: Size, now: Moment) {
  client = @books.clients[@books.clients.keys()[position]]
  was_selected = if client.name == @review.client.name {
    @review.lines.get(@selected)?.campaign.name
  } else {
    none
  }

  @selected = client.campaigns.find_where(campaign => campaign.name == was_selected) else 0
  @review = Frozen.of(Review.of(client, @books.feed, Map(), now))
}

// Returns whether there's anything new.
fn App.read_changes(edit self) -> Bool {
  {
    // The stamps come first, so that a change during the read is noticed the next time.
    stamps = folder.stamps_of_books(@path)
    if stamps == @stamps and @trouble is none { return false }

    @books = Frozen.of(folder.read_books(@path))
    (@stamps, @trouble) = (stamps, none)
  } catch problem {
    @trouble = problem
    return false
  }

  true
}
