// The state of the interface, and what the engineer can do to it. There are no ports here.
import ./document { Document }
import ./grid { Direction, Place, Tile }
import ./picture { Cell }
import ./plan { Plan }
import ./review { Review }

pub data App {
  work: Document,
  cursor: Place,
  // The cell at the top left of the drawing's part of the screen.
  origin: Cell,
  // The finding that was last jumped to.
  finding: Size? = none,
  // The answer to the last key, if it needs one.
  notice: Text = "",
}

pub fn App.new(take drawing: Plan) -> App {
  first = drawing.floor.keys().min_by(tile => (tile.y, tile.x)) else Tile(0, 0)
  cursor = Place.tile(first)
  App { work: Document(drawing), cursor, origin: picture.center_of(cursor) }
}

pub fn App.drawing(self) -> read Plan { @work.drawing.value }
pub fn App.report(self) -> read Review { @work.report.value }

pub fn App.move(edit self, direction: Direction) {
  next = @cursor.step(direction)
  if next.near_tile().is_on_sheet() { @cursor = next }
}

// Moves the cursor to the next finding, or with a `step` of -1 to the one before.
pub fn App.jump(edit self, step: Int) {
  count = @report().findings.size
  if count == 0 { return @notice.add("Nothing is flagged.") }
  from = @finding else if step > 0 { -1 } else { 0 }
  next = (from + step).floor_mod(count)
  @finding = next
  @cursor = @report().findings[next].place
}

// Scrolls by as little as keeps the cursor and the walls around it in view.
pub fn App.follow_cursor(edit self, columns: Size, rows: Size) {
  center = picture.center_of(@cursor)
  @origin.column = scrolled(@origin.column, center.column, columns, margin: 3)
  @origin.row = scrolled(@origin.row, center.row, rows, margin: 3)
}

fn scrolled(start: Int, target: Int, size: Size, margin: Size) -> Int {
  if size <= 2 * margin { return target - size / 2 }
  start.clamp(target + margin + 1 - size, target - margin)
}
