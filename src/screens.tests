// Short ways for tests to press keys and read the screen. A Session runs the view with no terminal.
import extra/term_ui as ui
import extra/tui
import ./app { App }
import ./view { show }

pub fn press(edit app: App, keys: Str, size: (Int, Int) = (80, 12)) -> tui.Frame {
  var session = ui.Session.new(size)
  _ = session.render((edit provider) => with ui.View = edit provider { show(edit app, :following) })
  session.send_keys(keys)
  session.render((edit provider) => with ui.View = edit provider { show(edit app, :following) })
}

pub fn pinned_line(frame: tui.Frame) -> (Int, Text)? {
  text = frame.text()
  at = try text.lines().find_where(line => line.contains("◆"))
  (at, text.lines()[at])
}
