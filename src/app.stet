// The rows of the live or the held view, and what the user has chosen of them: the selection, the
// pin, the folds and the order.
import ./monitor { Monitor }
import ./outline { Order, Outline, SortKey, has_row }
import ./record { Id }
import ./recording { Recording }
import ./travel { Stop, Travel, Trip }
import ./viewport { Viewport }

// A process, and the line of the table that it's held on.
pub data Pin { id: Id, line: Size }

pub type App {
  pub readonly recording: Recording = Recording.new(),
  pub readonly travel: Travel = Travel.new(),
  pub readonly outline: Outline = Outline {},
  pub readonly order: Order = Order {},
  folded: Set<Id> = Set(),
  pub readonly hides_idle: Bool = false,
  // This is a process and not a row, so that it holds when rows move. It's none until there's a
  // row.
  pub readonly selected: Id? = none,
  pub readonly pin: Pin? = none,
  viewport: Viewport = Viewport.new(),
}
  claim @travel.is_true_to(@recording.timeline)

  // The selected and the pinned process have rows.
  claim if @selected is some(id) { has_row(@outline.rows, id) }
  claim if @pin is some(pin) { @selected is not none and has_row(@outline.rows, pin.id) }

  // The branches add up whenever the screen can look, and no line changes the past.
  claim every pub method { @recording.continues(old @recording) }

  // No key changes a number, past or present.
  claim every pub method except [read_lines] { identical(@recording, old @recording) }

  // Only the keys that travel change a held view, or leave the live one, and they do so on arrival.
  claim every pub method except [set_out] { @travel.leads_where(old @travel) }
  claim every pub method except [arrive] { identical(@travel.held, old @travel.held) }

  // Only a move changes the selection, only p the pin, and only a fold key what's folded.
  claim every pub method except [move_by, page_up, page_down, step_in, step_out] {
    old @selected is none or @selected == old @selected
  }
  claim every pub method except [toggle_pin] { @pin == old @pin }
  claim every pub method except [toggle_fold, step_in, step_out] { @folded == old @folded }

  // Only i turns hiding on or off.
  claim every pub method except [toggle_hiding] { @hides_idle == old @hides_idle }

pub fn App.new() -> App {
  claim result.recording.monitor.ledger.adds_up() and not result.hides_idle

  App {}
}

// The monitor that the screen shows.
pub fn App.shown(self) -> read Monitor {
  if @travel.held is some(held) { held.monitor } else { @recording.monitor }
}

// The name on a process's row.
pub fn App.name(self, id: Id) -> Str {
  if @travel.held is some(held) and not held.monitor.has_seen(id) { return held.kept_names[id] }
  @shown().name(id)
}

pub fn App.read_lines(edit self, lines: [List<u8>]) {
  claim Recording.read_lines.calls.size == 1
  claim before Recording.read_lines(_, given) { given == lines }
  claim never fails

  // Lines that aren't valid records change nothing on the screen but the warning.
  claim if not (old @recording).finds_record_in(lines) {
    @recording.has_only_skipped(old @recording)
      and identical(self, App { ..old self, recording: @recording })
  }

  times = @recording.monitor.times
  @recording.read_lines(lines)

  // Only a snapshot changes the rows.
  if @travel.held is none and @recording.monitor.times != times { @arrange() }
}

// About how many processes `read_lines` goes through, however few lines it's given.
pub fn App.upkeep(self) -> Size {
  max(@outline.family_size, @recording.monitor.ledger.descendants.count())
}

// The processes that have rows whatever happens.
fn App.kept(self) -> List<Id> {
  claim every id: Id { result.has(id) == (id == @selected or id == @pin?.id) }

  [@selected, @pin?.id].filter_map(id => id)
}

// Brings the rows up to date, and scrolls to keep the selection on the screen.
fn App.arrange(edit self) {
  @lay_out()
  @scroll_from(@viewport.top)
}

fn App.lay_out(edit self) {
  claim outline.are_right(@outline.rows, @shown(), @folded, (old self).kept(), @hides_idle)

  // The old rows are freed before the new are made, so no method can be called in between.
  kept = @kept()
  @outline = Outline {}
  shown = if @travel.held is some(held) { held.monitor } else { @recording.monitor }
  @outline = outline.build(shown, @order, @folded, kept, @hides_idle)
  proof outline.kept_have_rows(@outline.rows, shown, @folded, kept, @hides_idle)
  if @selected is none { @selected = @outline.rows.first()?.id }
}

fn App.scroll_from(edit self, top: Size) {
  cursor = @cursor() else return
  @viewport.scroll_from(top, @outline.rows.size, cursor)
}

pub fn App.resize(edit self, height: Size) {
  if height == @viewport.height { return }
  @viewport.resize(height)
  @scroll_from(@viewport.top)
}

fn App.row_of(self, id: Id) -> Size {
  proved require has_row(@outline.rows, id)
  claim never panics

  @outline.rows.find_where(row => row.id == id) else panic("a process that's kept has a row")
}

// The selected process's row.
pub fn App.cursor(self) -> Size? {
  claim never panics

  @row_of(try @selected)
}

// The row on each line of the table.
pub fn App.lines(self) -> List<Size?> {
  claim never panics

  // A pinned process is on its line, unless the screen has become too short to have that line.
  claim if @pin is some(pin) and pin.line < @viewport.height {
    result[pin.line] is some(row) and @outline.rows[row].id == pin.id
  }

  // The selected process is on the screen.
  claim if @selected is some(id) and @viewport.height >= 2 {
    any line in result { line is some(row) and @outline.rows[row].id == id }
  }

  cursor = @cursor() else return []
  (count, height) = (@outline.rows.size, @viewport.height)
  if @pin is some(pin) and height > 0 {
    viewport.around_pin(count, height, cursor, @row_of(pin.id), min(pin.line, height - 1))
  } else {
    viewport.in_order(count, height, cursor, @viewport.top)
  }
}

// Pins the selected process where it is, in place of any other, or lets it go if it's pinned.
pub fn App.toggle_pin(edit self) {
  claim @pin?.id == if (old @pin)?.id == old @selected { none } else { old @selected }

  id = @selected else return
  cursor = @row_of(id)

  // On a table of one line, the selection may be hidden behind the old pin.
  line = @lines().find(cursor) else 0
  @pin = if @pin?.id == id { none } else { Pin { id, line } }
  @lay_out()
  @scroll_from(max(cursor - line, 0))
}

fn App.select(edit self, row: Size) {
  @selected = @outline.rows[row].id
  @arrange()  // The row that was left may have been there only because it was selected.
}

pub fn App.move_by(edit self, rows: Int) {
  cursor = @cursor() else return
  @select((cursor + rows).clamp(0, @outline.rows.size - 1))
}

// How many rows scroll past in a screenful. A pinned row's line isn't one of them.
fn App.page_size(self) -> Size {
  if @pin is none { @viewport.height } else { max(@viewport.height - 1, 1) }
}

pub fn App.page_up(edit self) { @move_by(-@page_size()) }

// Rows that were only there for the old selection go with it, and those below them move up. So this
// scrolls back if the first row that was below the screen would otherwise be on neither page.
pub fn App.page_down(edit self) {
  first_below = @outline.rows.get(@viewport.top + @viewport.height)?.id
  @move_by(@page_size())
  if @outline.rows.find_where(row => row.id == first_below) is some(at) {
    @scroll_from(min(@viewport.top, at))
  }
}

pub fn App.sort_by_next_key(edit self) {
  @order = Order { key: SortKey.all[(Int(@order.key) + 1) % SortKey.all.size] }
  @arrange()
}

pub fn App.reverse_order(edit self) {
  @order.is_reversed = not @order.is_reversed
  @arrange()
}

pub fn App.toggle_hiding(edit self) {
  claim @hides_idle != old @hides_idle

  @hides_idle = not @hides_idle
  @arrange()
}

pub fn App.toggle_fold(edit self) {
  row = @outline.rows[@cursor() else return]
  match row.shape {
    :leaf => return
    :open => @folded.add(row.id)
    :folded => @folded.swap_remove(row.id)
  }

  @arrange()
}

// Folds the selected branch, or if there's nothing to fold, goes to its parent.
pub fn App.step_out(edit self) {
  row = @outline.rows[@cursor() else return]
  if row.shape is :open { return @toggle_fold() }
  if row.parent_row is some(parent) { @select(parent) }
}

// Opens the selected branch, or if it's open, goes to its first child.
pub fn App.step_in(edit self) {
  cursor = @cursor() else return
  match @outline.rows[cursor].shape {
    :leaf => {}
    // A fold further up may hide all of its children.
    :open => if @outline.rows.get(cursor + 1)?.parent_row == cursor { @move_by(1) }
    :folded => @toggle_fold()
  }
}

// Notes where a key that travels leads. The screen doesn't change until `arrive`.
pub fn App.set_out(edit self, trip: Trip) {
  claim @travel.has_set_out(old @travel, trip, @recording.timeline)
  claim identical(self, App { ..old self, travel: @travel })

  @travel.set_out(trip, @recording.timeline)
}

// Shows the end of the route, just as if each stop on it had been shown. Call this before anything
// else that changes the rows.
pub fn App.arrive(edit self) {
  claim @travel.held?.number == (old @travel).destination() and not @travel.is_on_the_way()

  route = @travel.take_route()
  if route.is_empty() { return }
  for at, stop in route[..route.size - 1] {
    invariant old @selected is none or @selected == old @selected

    if @leaves_a_trace(stop, route[at + 1..]) { @visit(stop) }
  }

  @visit(route[route.size - 1])
}

// Whether showing `stop` could matter after the `later` ones. It may have the first row to select,
// or be the last to have a name for a process that's kept.
fn App.leaves_a_trace(self, stop: Stop, later: [Stop]) -> Bool {
  @selected is none or @kept().any(id => travel.is_last_to_see(@recording, id, stop, later))
}

fn App.visit(edit self, stop: Stop) {
  claim @travel.held?.number == stop

  kept_names: Map<Id, Text> = Map.of(@kept(), id => (id, @name(id)))
  @travel.stop_at(stop, @recording.timeline, kept_names)
  @lay_out()
  if @cursor() is some(cursor) { @viewport.scroll_for_stop(@outline.rows.size, cursor) }
}
