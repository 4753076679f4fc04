// What the screen shows, and what each key does.
import extra/term_ui as ui
import extra/tui { Run, Style }
import ./app { App }
import ./columns
import ./outline { Exits }

const warning = Style { color: :red, bold: true }

// How the reading of the file is going.
pub type Progress = loading | following | unreadable(reason: Text)

// This runs again after every key or timer.
pub fn show(edit app: App, progress: Progress) {
  ui.with_size((width, height) => process_table(app, width, height))
  warnings(app, progress)
  if ui.is_pressed(:char('q')) { ui.quit() }
}

fn process_table(app: App, width: Size, height: Size) {
  table_line(
    [Run { text: "All {app.monitor.running.size} running" }, exits_note(app.outline.stray_exits)],
    columns.machine_cells(app.monitor.ledger, width),
    Style { bold: true },
  )
  table_line([Run { text: "PROCESS" }], columns.headings(width), Style { color: :cyan })
  if app.monitor.span is none { ui.label("Waiting for the first snapshot.") }
  for at in 0..min(height - 2, app.outline.rows.size) { process_line(app, at, width) }
}

fn process_line(app: App, at: Size, width: Size) {
  row = app.outline.rows[at]
  is_running = app.monitor.running.has(row.id)
  runs = [
    Run { text: columns.tree_lines(app.outline.rows, at, width / 10), style: Style { dim: true } },
    Run { text: " {app.monitor.name(row.id)}", style: Style { dim: not is_running } },
    Run { text: if is_running { "" } else { " (exited)" }, style: Style { dim: true } },
    exits_note(row.exits),
  ]
  table_line(runs, columns.cells(app.monitor.ledger, row.id, width), Style {})
}

fn table_line(left: [Run], cells: Str, style: Style) {
  ui.row(style: style, () => {
    ui.styled_text(left, wraps: false, width: :fill)
    ui.label(cells, width: :fixed(cells.char_count()))
  })
}

// Says how many have just exited, and which name among them used the most.
fn exits_note(exits: Exits) -> Run {
  names = exits.ticks_by_name.entry_list()
  busiest = names.max_by(entry => entry.value) else return Run { text: "" }
  Run { text: " +{exits.count} exited: {busiest.key}", style: Style { color: :yellow } }
}

fn warnings(app: App, progress: Progress) {
  if app.skipped is some(skipped) {
    others = if skipped.count > 1 { " and {skipped.count - 1} earlier" } else { "" }
    ui.label("Skipped line {skipped.line_number}{others}: {skipped.reason}", style: warning)
  }

  match progress {
    :following => {}
    :loading => ui.label("Still reading the file…", style: Style { color: :yellow })
    :unreadable(reason) => ui.label("Can't read {reason}", style: warning)
  }
}
