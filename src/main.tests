// These tests run the real main on a fake terminal. Time is simulated, so waiting takes no time.
import sockets { FakeSignals }
import system { FakeEnv, FakeLog, FakeStdin, FakeStdout }
import unix { FakeTerminal }
import ./fixtures { disk_with_books }

with Env = FakeEnv { vars: Map(), arguments: ["books"] },
  Fs, Disk, FileInfo, FileControl = disk_with_books(),
  Log = FakeLog.new(),
  Signals = FakeSignals.new(),
  Stdin = FakeStdin { input: [], stays_open: true },
  Stdout, Console = FakeStdout.new(),
  Terminal = FakeTerminal.new()

test "q quits, and the terminal is put back" {
  // If the q were lost, the program would rightly keep running.
  run_as_written()
  Stdin.after(2s, "q")
  expect main() == 0 and Terminal.mode is :normal
  expect Stdout.out.contains("Acme")
}

test "Ctrl-C isn't a success" {
  run_as_written()
  Stdin.after(1s, "\x03")
  expect main() == 130
}

test "the terminal is put back after SIGTERM" {
  run_as_written()  // If the signal were lost, the program would rightly keep running.
  Signals.after(1s, :term)
  _ = main()
  expect Terminal.mode is :normal and Signals.exit_signal == :term
}

test "it says so if there's no terminal" {
  Terminal.attached = false
  expect main() == 1 and Log.lines.any(line => line.contains("can't use the terminal"))
}

test "it names a file that's missing" {
  run_as_written()
  io.remove("books/reports.csv")
  expect main() == 1 and Log.lines == ["pace: reports.csv: no such file or folder"]
}

test "it doesn't start with a step that isn't an amount above 0.00, and says why" {
  run_as_written()
  (step, reason) = each(
    ("0", "0.01 to 1000000000000"),
    ("-1.00", "0.01 to 1000000000000"),
    ("0.005", "a number with at most 2 decimal places"),
    ("five", "a number with at most 2 decimal places"),
  )

  io.save(
    "books/clients.csv",
    "client,budget,first_day,last_day,time_zone,step\nB,304,2027-01-11,2027-01-15,UTC,{step}\n",
  )
  expect main() == 1 and Log.lines == ["pace: clients.csv: line 2: step: must be {reason}"]
}

test "the sample isn't written over real files" {
  run_as_written()
  Env.arguments = ["--sample", "books"]
  expect main() == 1 and Log.lines.any(line => line.contains("can't write the sample"))
  expect io.read_text("books/clients.csv").contains("Acme")
}
