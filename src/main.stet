// famtop FILE
//
// Follows a file of process snapshots and exit records, and shows what each family is using.
import cli
import io
import screen_io { ScreenIo }
import terminal
import extra/term_ui as ui
import ./app { App }
import ./follower { Follower, chunk_size }
import ./view { Progress }

// Follows the process snapshots and exit records in FILE, and charges processor use to families.
data Options { file: cli.File }

Options is cli.Cli { file as "FILE" }

const poll_interval = 200ms

// How long the program has to finish after a signal such as SIGTERM.
const time_to_stop = 5s

// Reading this many bytes takes about as long as adding up and laying out one process.
const bytes_per_process = 200

fn read_more(edit file: Follower, edit app: App) -> Progress {
  // A family may grow all through the file. If the batches didn't grow with it, loading would take
  // time in the square of the file's length.
  match file.poll(max(chunk_size, app.upkeep() * bytes_per_process)) {
    :lines(lines) => app.read_lines(lines)
    // The new file may be from another machine or another boot, where ids mean other processes.
    :replaced => app = App.new()
  }

  if file.is_behind { :loading } else { :following }
}

fn follow(edit file: Follower, edit app: App, edit progress: Progress) {
  if ui.every("follow", if progress is :loading { 1ms } else { poll_interval }) {
    app.arrive()
    progress = read_more(edit file, edit app) catch e { :unreadable("{e}") }
  }
}

// Takes over the terminal, runs the view until it ends, and then puts the terminal back.
fn run_on_screen(edit file: Follower, edit app: App, edit progress: Progress) -> ui.Ending {
  (ending, received) = terminal.full_screen(time_to_stop, screen => with ScreenIo = screen.io() {
    // `ui.run` would copy the record of every process at each key.
    ui.run_without_undo(
      ui.Options { uses_mouse: false },
      (edit provider) => with ui.View = edit provider {
        follow(edit file, edit app, edit progress)
        view.show(edit app, progress)
      },
    )
  })

  // If a signal stopped the program, it exits by that signal once main has returned.
  if received is some(signal) { Signals.exit_with_signal(signal) }
  ending
}

fn main() -> u8 {
  options = cli.read<Options>("famtop") catch e { return cli.report(e) }
  var file = Follower.new(options.file.path()), app = App.new()
  var progress = read_more(edit file, edit app) catch e { return io.report(1, "famtop: {e}") }
  ending = run_on_screen(edit file, edit app, edit progress) catch e {
    return io.report(1, "famtop: can't use the terminal: {e}")
  }

  match ending {
    :quit => 0
    :interrupted => 130  // as a shell reports Ctrl-C
  }
}
