// Reads and writes the files in the folder that the program was started on.
import io
import ./clients { Client, Problem, campaigns_file, clients_file }
import ./feed { Feed, reports_file }
import ./locks { Locks, locks_file }
import ./money { Amount }
import ./review { Review }
import ./saved_limits { Row, limits_file }

// How long to wait for another manager who is saving the same file.
const longest_wait = 2s

// What the program is given, and never changes.
pub data Books { clients: Map<Text, Client>, feed: Feed }

pub fn read_books(folder: Path) -> Books {
  listed = clients.parse(read_text(folder, clients_file), read_text(folder, campaigns_file))
  reports = io.read("{folder}/{reports_file}") catch e { fail problem_with(reports_file, e) }
  Books { feed: Feed.parse(reports, listed), clients: listed }
}

// These change whenever their files do, and are much quicker to read.
pub data Stamps { books: List<io.Stat?>, limits: io.Stat? }

pub fn read_stamps(folder: Path) -> Stamps {
  Stamps {
    books: [clients_file, campaigns_file, reports_file].map(file => stat(folder, file)),
    limits: stat(folder, limits_file),
  }
}

pub fn read_locks(folder: Path) -> Locks { Locks.parse(read_if_there(folder, locks_file)) }

// It changes the file as it is now, so it keeps the locks that others have set meanwhile.
pub fn save_lock(folder: Path, client: Client, campaign: Str, total: Amount?) {
  io.update("{folder}/{locks_file}", wait: longest_wait, f: contents => {
    var saved = Locks.parse(contents)
    saved.set(client, campaign, total)
    saved.text().into_bytes()
  }) catch io.Error(e) {
    fail problem_with(locks_file, e)
  }
}

pub fn read_limits(folder: Path) -> List<Row> {
  saved_limits.parse(read_if_there(folder, limits_file))
}

// It changes the file as it is now, so it keeps the limits that others have saved meanwhile.
pub fn save_limits(folder: Path, review: Review) {
  io.update("{folder}/{limits_file}", wait: longest_wait, f: contents => {
    rows = saved_limits.replace_client(saved_limits.parse(contents), review)
    saved_limits.text(rows).into_bytes()
  }) catch io.Error(e) {
    fail problem_with(limits_file, e)
  }
}

fn stat(folder: Path, file: Str) -> io.Stat? {
  io.stat("{folder}/{file}") catch e { fail problem_with(file, e) }
}

fn read_if_there(folder: Path, file: Str) -> List<u8>? {
  io.read("{folder}/{file}") catch e {
    if e.reason is :missing { return none }
    fail problem_with(file, e)
  }
}

fn read_text(folder: Path, file: Str) -> Text {
  io.read_text("{folder}/{file}") catch e { fail problem_with(file, e) }
}

fn problem_with(file: Str, error: io.Error) -> Problem {
  Problem { file, message: "{error.reason.text()}" }
}
