// These tests run the real main on a fake terminal. Time is simulated, so waiting takes no time.
import sockets { FakeSignals }
import system { FakeDisk, FakeEnv, FakeLog, FakeStdin, FakeStdout }
import tasks
import unix { FakeTerminal }
import extra/tui
import ./record { Record }
import ./samples { editor, lines, make, quiet_server, slowdown, snapshot }
import ./screens { ctrl_c_key, end_key }

const log = "ps.jsonl"

fn disk_with_log() -> FakeDisk {
  var disk = FakeDisk.new()
  disk.files[log] = concat([lines([snapshot(100, [(make, 0)])])[0], "\n"])
  disk
}

with Env = FakeEnv { vars: Map(), arguments: [log] },
  Fs, Disk, FileInfo, FileControl = disk_with_log(),
  Log = FakeLog.new(),
  Signals = FakeSignals.new(),
  Stdin = FakeStdin { input: [], stays_open: true },
  Stdout, Console = FakeStdout.new(),
  Terminal = FakeTerminal.new()

test "q quits, and the terminal is put back" {
  // If the q were lost, the program would rightly keep running.
  run_as_written()
  Stdin.after(2s, "q")
  expect main() == 0 and Terminal.mode is :normal
  expect Stdout.out.contains("make")
}

fn screen_a_second_later() -> Text {
  _ = tasks.sleep(1s)
  var pane = tui.Pane.new(80, 24, 0)
  _ = pane.push(Stdout.out)
  pane.frame(0).text()
}

fn change_the_file() {
  line = lines([snapshot(200, [(make, 75)])])[0]
  Fs.files[log].extend(line[..40])
  expect not screen_a_second_later().contains("Skipped")
  Fs.files[log].extend(concat([line[40..], "\r\n"]))
  expect screen_a_second_later().contains("75.0")

  Fs.files.swap_remove(log)
  missing = screen_a_second_later()
  expect missing.contains("Can't read") and missing.contains("75.0")

  Fs.files[log] = concat([lines([snapshot(50, [(editor, 0)])])[0], "\n"])
  replaced = screen_a_second_later()
  expect replaced.contains("editor") and not replaced.contains("make")
  expect not replaced.contains("Can't read")
}

test "the screen follows a file that grows, goes missing and is replaced" {
  run_as_written()  // If the q were lost, the program would rightly keep running.
  Stdin.after(10s, "q")
  (code, _) = tasks.all(() => main(), () => change_the_file())
  expect code == 0
}

fn text_of(records: [Record]) -> List<u8> { lines(records).flat_map(line => line + ['\n']) }

fn take_the_file_away() {
  expect screen_a_second_later().contains("200.0")
  Fs.files.swap_remove(log)
  _ = tasks.sleep(2s)
  held = screen_a_second_later()
  expect held.contains("Snapshot 3 of 5, at 300") and held.contains("Can't read")

  Fs.files[log] = text_of(slowdown[..2])
  replaced = screen_a_second_later()
  expect not replaced.contains("Snapshot")
  expect replaced.lines().any(line => line.contains("job") and line.contains(" 10.0 "))
}

test "looking back doesn't need the file, and a replaced file is live" {
  run_as_written()  // If the q were lost, the program would rightly keep running.
  Fs.files[log] = text_of(slowdown)
  Stdin.after(2s, "b")
  Stdin.after(10s, "q")
  (code, _) = tasks.all(() => main(), () => take_the_file_away())
  expect code == 0
}

fn fill_and_replace_the_file() {
  _ = tasks.sleep(2s)
  Fs.files[log].extend(text_of(quiet_server))
  hiding = screen_a_second_later()
  expect hiding.contains("All 6 running, 4 hidden") and hiding.contains("└─▾ db")

  _ = tasks.sleep(2s)
  expect screen_a_second_later().contains("db (8): started at 3")

  Fs.files[log] = text_of(quiet_server[..2])
  replaced = screen_a_second_later()
  expect ["init", "cron", "sshd", "bash", "db", "logger"].all(name => replaced.contains(name))
  expect not replaced.contains("hidden")
}

test "hiding can start on an empty file, and ends when the file is replaced" {
  run_as_written()  // If the q were lost, the program would rightly keep running.
  Fs.files[log] = []
  Stdin.after(1s, "i")
  Stdin.after(4s, end_key)
  Stdin.after(10s, "q")
  (code, _) = tasks.all(() => main(), () => fill_and_replace_the_file())
  expect code == 0
}

test "a file that isn't there at the start gives a message and exit code 1" {
  Fs.files.clear()
  expect main() == 1 and Log.lines.any(line => line.contains("no such file"))
}

test "Ctrl-C isn't a success" {
  run_as_written()
  Stdin.after(1s, ctrl_c_key)
  expect main() == 130
}

test "the terminal is put back after SIGTERM" {
  run_as_written()  // If the signal were lost, the program would rightly keep running.
  Signals.after(1s, :term)
  _ = main()
  expect Terminal.mode is :normal and Signals.exit_signal == :term
}

test "having no terminal gives a message and exit code 1" {
  Terminal.attached = false
  expect main() == 1 and Log.lines.any(line => line.contains("can't use the terminal"))
}
