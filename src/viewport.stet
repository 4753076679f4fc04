// Chooses which row goes on each line of the screen.

// Scrolls no further from `top` than it takes to show the cursor's row.
pub fn scrolled(top: Size, count: Size, height: Size, cursor: Size) -> Size {
  require cursor < count
  claim if height > 0 { result <= cursor < result + height }
  claim result == 0 or result + height <= count
  claim if top <= cursor < top + height <= count { result == top }

  lowest = max(cursor - height + 1, 0)
  highest = min(cursor, max(count - height, 0))
  min(max(top, lowest), highest)
}

test scrolled {
  0, 50, 10, 9  => 0
  0, 50, 10, 10 => 1
  20, 50, 10, 5 => 5
  20, 8, 10, 7  => 0
}
