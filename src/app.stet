// The state of the interface, and what the engineer can do to it. There are no ports here.
part editing, tracing

import unicode
import ./airlock_site
import ./airlocks
import ./dials { Dial }
import ./document { Document }
import ./grid { Direction, Edge, Place, Tile }
import ./picture { Cell }
import ./plan { Door, Plan, Purpose, Room, Route, Traffic }
import ./plant { AirlockKind, Flow, Grade, Opening, Pascals, outside }
import ./review { Review }
import ./routes
import ./schedule

pub type Outline = new_room | extension | cut
pub type Question = name | fixed_pressure

pub type Mode =
  | moving
  | outlining(corner: Tile, Outline)
  | asking(Question, room: Size)
  | tracing(Route)
  | adjusting(Dial)
  | help

pub table Refusal     | message: Str {
  needs_room          | "Move the cursor into a room first."
  needs_airlock       | "Only an airlock has a kind. Move into one, or press k to make a room one."
  needs_wall          | "Move the cursor onto a wall first."
  needs_door          | "Move the cursor onto a door or a hatch first."
  needs_step          | "Walk at least one step first, or press Esc."
  needs_route         | "Press v to show the route first."
  needs_pressures     | "No pressures work, so no schedule was written."
  no_routes           | "There are no routes yet. Press s or m to trace one."
  wall_in_the_way     | "There's no door that way."
  hatch_too_small     | "Staff can't pass through a hatch."
  off_the_sheet       | "That's the end of the sheet."
  bad_pressure        | "Type a whole number from -100000 to 100000."
  out_of_range        | "That rule can't go so far."
  no_room_for_airlock | "Neither side has a tile to spare. Move the door, or enlarge a room."
  nothing_flagged     | "Nothing is flagged."
  nothing_to_erase    | "There's no room or door here to erase."
  nothing_to_undo     | "There's nothing to undo."
  nothing_to_redo     | "There's nothing to redo."
}

pub data App {
  work: Document,
  cursor: Place,
  mode: Mode = :moving,
  // What has been typed into a dialog.
  typed: Text = "",
  // The cell at the top left of the drawing's part of the screen.
  origin: Cell,
  // The finding that was last jumped to.
  finding: Size? = none,
  shown_route: Size? = none,
  // The answer to the last key, if it needs one.
  notice: Text = "",
  // A schedule that the last key asked for, until main writes it.
  unwritten_schedule: Text? = none,
}

pub fn App.new(take drawing: Plan) -> App {
  first = drawing.floor.keys().min_by(tile => (tile.y, tile.x)) else Tile(0, 0)
  cursor = Place.tile(first)
  App { work: Document(drawing), cursor, origin: picture.center_of(cursor) }
}

pub fn App.drawing(self) -> read Plan { @work.drawing.value }
pub fn App.report(self) -> read Review { @work.report.value }

// The cursor stops on edges too, except while it's drawing something.
pub fn App.move(edit self, direction: Direction) {
  half = @cursor.step(direction)
  next = if @mode is :moving { half } else { half.step(direction) }
  if not next.near_tile().is_on_sheet() { fail Refusal.off_the_sheet }
  @cursor = next
}

// Moves the cursor to the next finding, or with a `step` of -1 to the one before.
pub fn App.jump(edit self, step: Int) {
  count = @report().findings.size
  if count == 0 { fail Refusal.nothing_flagged }
  from = @finding else if step > 0 { -1 } else { 0 }
  next = (from + step).floor_mod(count)
  @finding = next
  @cursor = @report().findings[next].place
}

pub fn App.ask_for_schedule(edit self) {
  // The schedule comes from the review that's on the screen.
  claim if @work.report.verdict is :assigned(levels) {
    succeeds and @unwritten_schedule == schedule.encode(@work.drawing.value, levels)
  } else {
    fails and @unwritten_schedule == old @unwritten_schedule
  }

  claim identical(@work, old @work)

  :assigned(levels) = @report().verdict else fail Refusal.needs_pressures
  @unwritten_schedule = schedule.encode(@drawing(), levels)
}

// Scrolls by as little as keeps the cursor and the walls around it in view.
pub fn App.follow_cursor(edit self, columns: Size, rows: Size) {
  center = picture.center_of(@cursor)
  @origin.column = scrolled(@origin.column, center.column, columns, margin: 3)
  @origin.row = scrolled(@origin.row, center.row, rows, margin: 3)
}

fn scrolled(start: Int, target: Int, size: Size, margin: Size) -> Int {
  if size <= 2 * margin { return target - size / 2 }
  start.clamp(target + margin + 1 - size, target - margin)
}
