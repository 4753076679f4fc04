// Short ways for tests to press keys and read the screen. A Session runs the view with no terminal.
import extra/term_ui as ui
import extra/tui
import ./app { App }
import ./record { Record }
import ./samples { lines }
import ./view { show }

// What a terminal sends for these keys.
pub const left_key = "\x1b[D"
pub const right_key = "\x1b[C"
pub const home_key = "\x1b[H"
pub const end_key = "\x1b[F"
pub const page_up_key = "\x1b[5~"
pub const page_down_key = "\x1b[6~"
pub const enter_key = "\r"
pub const ctrl_c_key = "\x03"

pub fn app_after(records: [Record]) -> App {
  var app = App.new()
  app.read_lines(lines(records))
  app
}

pub fn press(edit app: App, keys: Str, size: (Int, Int) = (80, 12)) -> tui.Frame {
  var session = ui.Session.new(size)
  _ = session.render((edit provider) => with ui.View = edit provider { show(edit app, :following) })
  session.send_keys(keys)
  _ = session.render((edit provider) => with ui.View = edit provider { show(edit app, :following) })
  session.advance(1ms)
  session.render((edit provider) => with ui.View = edit provider { show(edit app, :following) })
}

// The screen's lines after these keys, with one space between words.
pub fn screen(edit app: App, keys: Str) -> List<Text> {
  press(edit app, keys).text().lines().map(line => line.words().list().join(" "))
}

// The highlighted row, after these keys.
pub fn selected(edit app: App, keys: Str, size: (Int, Int) = (80, 12)) -> Text {
  ui.highlighted_text(press(edit app, keys, size))
}

// What the screen says about the snapshot that it's held on.
pub fn place(edit app: App, keys: Str) -> Text {
  footer = press(edit app, keys).text().lines().last() else ""
  if footer.starts_with("Snapshot") { footer.cut_text("  ").0 } else { "live" }
}

pub fn pinned_line(frame: tui.Frame) -> (Int, Text)? {
  text = frame.text()
  at = try text.lines().find_where(line => line.contains("◆"))
  (at, text.lines()[at])
}
