// The text of the table: the tree on the left, and the figures to the right of it.
import ./figures
import ./history { Position, history_size }
import ./ledger { Ledger }
import ./outline { Row, Shape }
import ./record { Id }

// A narrow screen leaves columns out, so that there's still room for names.
table Column  | title: Str | width: Size | min_screen_width: Size {
  pid         | "PID"      | 7           | 62
  own         | "OWN%"     | 6           | 40
  descendants | "DESC%"    | 6           | 40
  total       | "TOTAL%"   | 6           | 0
  ticks       | "TICKS"    | 6           | 76
}

table history_width(screen_width: Size) -> Size {
  0..=51  => 0
  52..=99 => 10
  else    => history_size
}

fn join_cells(screen_width: Size, history: Str, cell: fn(Column) -> Text) -> Text {
  var line = ""
  for column in Column.all {
    if screen_width >= column.min_screen_width {
      line += " " + cell(column).pad_start(column.width)
    }
  }

  width = history_width(screen_width)
  if width > 0 { line += " " + history.pad_start(width) }
  line
}

pub fn headings(screen_width: Size) -> Text {
  join_cells(screen_width, "HISTORY", column => column.title)
}

pub fn cells(ledger: Ledger, id: Id, screen_width: Size) -> Text {
  history = chart(ledger, screen_width, at => ledger.use_in(at, id).branch())
  join_cells(screen_width, history, column => match column {
    :pid => "{id.pid}"
    :own => share(ledger, at => ledger.use_in(at, id).own)
    :descendants => share(ledger, at => ledger.use_in(at, id).below)
    :total => share(ledger, at => ledger.use_in(at, id).branch())
    :ticks => figures.compact(ledger.lifetime.use_of(id).branch())
  })
}

// The cells of a process that hasn't been seen yet.
pub fn unseen_cells(id: Id, screen_width: Size) -> Text {
  join_cells(screen_width, "", column => if column is :pid { "{id.pid}" } else { "-" })
}

pub fn machine_cells(ledger: Ledger, screen_width: Size) -> Text {
  history = chart(ledger, screen_width, at => ledger.total_in(at))
  join_cells(screen_width, history, column => match column {
    :pid | :own | :descendants => ""
    :total => share(ledger, at => ledger.total_in(at))
    :ticks => figures.compact(ledger.lifetime.total)
  })
}

// Current use isn't known until there have been two snapshots.
fn share(ledger: Ledger, ticks: fn(Position) -> i128) -> Text {
  latest = ledger.history.last() else return "-"
  figures.percent(ticks(ledger.history.size - 1), latest.length)
}

fn chart(ledger: Ledger, screen_width: Size, ticks: fn(Position) -> i128) -> Text {
  uses = List.filled_by(ledger.history.size, at => (ticks(at), ledger.history[at].length))
  figures.sparkline(uses.last_items(history_width(screen_width)))
}

table shape_mark(shape: Shape) -> Str {
  :leaf   => "─"
  :open   => "▾"
  :folded => "▸"
}

// The lines that join a row to its ancestors. A row that's deeper than `max_levels` gives its depth
// in their place, since part of the lines would show it as a sibling of its parent.
pub fn tree_lines(rows: [Row], at: Size, max_levels: Size) -> Text {
  row = rows[at]
  var lines: Text = shape_mark(row.shape), current = at
  if row.depth > max_levels {
    return "depth {row.depth} ".pad_start(2 * max_levels + 2) + lines
  }

  while rows[current].parent_row is some(parent) {
    lines = tree_line(current == at, rows[current].is_last_sibling) + lines
    current = parent
  }

  lines
}

table tree_line(is_own_level: Bool, is_last_sibling: Bool) -> Str {
  true  | false => "├─"
  true  | true  => "└─"
  false | false => "│ "
  false | true  => "  "
}
