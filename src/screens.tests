// Short ways for tests to press keys and read the screen. A Session runs the view with no terminal.
import extra/term_ui as ui
import extra/tui
import ./app { App }
import ./record { Record }
import ./samples { lines }
import ./view { show }

pub fn app_after(records: [Record]) -> App {
  var app = App.new()
  app.read_lines(lines(records))
  app
}

pub fn press(edit app: App, keys: Str, size: (Int, Int) = (80, 12)) -> tui.Frame {
  var session = ui.Session.new(size)
  _ = session.render((edit provider) => with ui.View = edit provider { show(edit app, :following) })
  session.send_keys(keys)
  _ = session.render((edit provider) => with ui.View = edit provider { show(edit app, :following) })
  session.advance(1ms)
  session.render((edit provider) => with ui.View = edit provider { show(edit app, :following) })
}

// The screen's lines after these keys, with one space between words.
pub fn screen(edit app: App, keys: Str) -> List<Text> {
  press(edit app, keys).text().lines().map(line => line.words().list().join(" "))
}

// What the screen says about the snapshot that it's held on.
pub fn place(edit app: App, keys: Str) -> Text {
  footer = press(edit app, keys).text().lines().last() else ""
  if footer.starts_with("Snapshot") { footer.cut_text("  ").0 } else { "live" }
}

pub fn pinned_line(frame: tui.Frame) -> (Int, Text)? {
  text = frame.text()
  at = try text.lines().find_where(line => line.contains("◆"))
  (at, text.lines()[at])
}
