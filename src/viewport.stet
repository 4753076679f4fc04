// Chooses which row goes on each line of the screen.

// How far the table is scrolled.
pub type Viewport {
  // How many rows fit.
  pub readonly height: Size = 0,
  // The first row that's on the screen while nothing is pinned.
  pub readonly top: Size = 0,
  // What `top` was before travelling began.
  resting_top: Size = 0,
}

pub fn Viewport.new() -> Viewport { Viewport {} }

pub fn Viewport.resize(edit self, height: Size) { @height = height }

// Starts at `top`, scrolls as far as it takes to show the cursor's row, and rests there.
pub fn Viewport.scroll_from(edit self, top: Size, count: Size, cursor: Size) {
  @top = scrolled(top, count, @height, cursor)
  @resting_top = @top
}

// Shows the cursor's row at a snapshot that's been travelled to. Each stop scrolls from where the
// rows last rested, so none depends on the one before, and the stops on the way can be skipped.
pub fn Viewport.scroll_for_stop(edit self, count: Size, cursor: Size) {
  @top = scrolled(@resting_top, count, @height, cursor)
}

// Scrolls no further from `top` than it takes to show the cursor's row.
fn scrolled(top: Size, count: Size, height: Size, cursor: Size) -> Size {
  require cursor < count
  claim if height > 0 { result <= cursor < result + height }
  claim result == 0 or result + height <= count
  claim if top <= cursor < top + height <= count { result == top }

  lowest = max(cursor - height + 1, 0)
  highest = min(cursor, max(count - height, 0))
  min(max(top, lowest), highest)
}

test scrolled {
  0, 50, 10, 9  => 0
  0, 50, 10, 10 => 1
  20, 50, 10, 5 => 5
  20, 8, 10, 7  => 0
}

// Returns each line's row, if it has one, with the pinned row on its line. The rest are scrolled to
// keep their order around it. If that would hide the cursor, they slide past it as far as they
// must.
pub fn around_pin(
  count: Size,
  height: Size,
  cursor: Size,
  pin_row: Size,
  pin_line: Size,
) -> List<Size?> {
  require cursor < count, pin_row < count, pin_line < height
  claim result.size == height and result[pin_line] == pin_row
  claim height == 1 or result.has(cursor)
  claim every line in result {
    if line is some(row) { row < count }
  }

  // These are positions among the other rows and the other lines, which leave out the pinned one.
  var top = pin_row - pin_line
  target = if cursor > pin_row { cursor - 1 } else { cursor }
  if cursor != pin_row { top = min(max(top, target - (height - 2)), target) }

  lines: List<Size?> = List.filled_by(height, line => {
    if line == pin_line { return pin_row }
    position = top + if line > pin_line { line - 1 } else { line }
    existing_row(if position >= pin_row { position + 1 } else { position }, count)
  })

  spec cursor_line = if target - top >= pin_line { target - top + 1 } else { target - top }
  prove height == 1 or cursor == pin_row or lines[cursor_line] == cursor
  lines
}

// Returns each line's row, if it has one, when nothing is pinned.
pub fn in_order(count: Size, height: Size, cursor: Size, top: Size) -> List<Size?> {
  require cursor < count
  claim height == 0 or result.has(cursor)

  first = scrolled(top, count, height, cursor)
  lines = List.filled_by(height, line => existing_row(first + line, count))
  prove height == 0 or lines[cursor - first] == cursor
  lines
}

fn existing_row(row: Int, count: Size) -> Size? {
  if 0 <= row < count { row } else { none }
}

test around_pin {
  9, 4, 5, 5, 2 => [3, 4, 5, 6]
  9, 4, 0, 0, 2 => [none, none, 0, 1]
  9, 4, 8, 2, 1 => [6, 2, 7, 8]
  9, 4, 0, 7, 1 => [0, 7, 1, 2]
  9, 1, 0, 7, 0 => [7]
}
