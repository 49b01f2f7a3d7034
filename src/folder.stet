// Reads and writes the files in the folder that the program was started on.
import io
import ./clients { Client, Problem, campaigns_file, clients_file }
import ./controls { Control, Controls, locks_file }
import ./feed { Feed, reports_file }
import ./limit_history { History, Replaced, replaced_file }
import ./money { Amount }
import ./review { Review }
import ./saved_limits { Row, limits_file }

// How long to wait for another manager who is saving the same file.
const longest_wait = 2s

// What the program is given, and never changes.
pub data Books { clients: Map<Text, Client>, feed: Feed }

pub fn read_books(folder: Path) -> Books {
  listed = clients.parse(read_text(folder, clients_file), read_text(folder, campaigns_file))
  reports = io.read("{folder}/{reports_file}") catch e { fail problem_with(reports_file, e) }
  Books { feed: Feed.parse(reports, listed), clients: listed }
}

// These change whenever their files do, and are much quicker to read.
pub data Stamps { books: List<io.Stat?>, limits: List<io.Stat?> }

pub fn read_stamps(folder: Path) -> Stamps {
  Stamps {
    books: [clients_file, campaigns_file, reports_file].map(file => stat(folder, file)),
    limits: [limits_file, replaced_file].map(file => stat(folder, file)),
  }
}

pub fn read_controls(folder: Path) -> Controls { Controls.parse(read_if_there(folder, locks_file)) }

// Sets a lock or a bound, or removes it if `amount` is none. It changes the file as it is now, so
// it keeps and heeds what others have set meanwhile.
pub fn save_control(
  folder: Path,
  client: Client,
  campaign: Str,
  control: Control,
  amount: Amount?,
) {
  io.update("{folder}/{locks_file}", wait: longest_wait, f: contents => {
    var saved = Controls.parse(contents)
    match control {
      :lock => saved.set_lock(client, campaign, amount)
      :daily(bound) => saved.set_bound(client, campaign, bound, amount)
    }

    saved.text().into_bytes()
  }) catch io.Error(e) {
    fail problem_with(locks_file, e)
  }
}

pub fn read_limits(folder: Path) -> List<Row> {
  saved_limits.parse(read_if_there(folder, limits_file))
}

// This reads the files in the opposite order to a save, so it misses no row that's being moved.
pub fn read_history(folder: Path) -> History {
  rows = read_limits(folder)
  replaced = saved_limits.parse_as<Replaced>(replaced_file, read_if_there(folder, replaced_file))
  History { rows, replaced }
}

// No other manager can save limits until this is dropped, so `history` is what a save will replace.
pub type Turn { folder: Path, lock: io.Lock, pub readonly history: Frozen<History> }

pub fn take_turn(folder: Path) -> Turn {
  claim never uses files except [files.read, io.lock]

  lock = io.lock("{folder}/", longest_wait) catch e { fail problem_with(limits_file, e) }
  Turn { folder, lock, history: Frozen.of(read_history(folder)) }
}

// The rows that it replaces are copied first, so a save that's cut short can't forget them.
pub fn save_limits(take turn: Turn, review: Review) {
  folder = turn.folder
  replaced = turn.history.replaced_by(review)
  if replaced != turn.history.replaced {
    io.save("{folder}/{replaced_file}", saved_limits.text(replaced)) catch e {
      fail problem_with(replaced_file, e)
    }
  }

  // This changes the file as it is now, so it keeps what another program has changed meanwhile.
  io.update("{folder}/{limits_file}", wait: longest_wait, f: contents => {
    rows = saved_limits.replace_client(saved_limits.parse(contents), review)
    saved_limits.text(rows).into_bytes()
  }) catch io.Error(e) {
    fail problem_with(limits_file, e)
  }
}

fn stat(folder: Path, file: Str) -> io.Stat? {
  io.stat("{folder}/{file}") catch e { fail problem_with(file, e) }
}

fn read_if_there(folder: Path, file: Str) -> List<u8>? {
  io.read("{folder}/{file}") catch e {
    if e.reason is :missing { return none }
    fail problem_with(file, e)
  }
}

fn read_text(folder: Path, file: Str) -> Text {
  io.read_text("{folder}/{file}") catch e { fail problem_with(file, e) }
}

fn problem_with(file: Str, error: io.Error) -> Problem {
  Problem { file, message: "{error.reason.text()}" }
}
