// Paints a plan and its review in the cells of a terminal.
import extra/tui { Color, Frame, Run, Style }
import ./grid { Edge, Place, Side, Tile }
import ./plan { Plan, Route }
import ./plant { AirlockKind, Grade, Opening, outside }
import ./review { Topic, Review }
import ./routes

// A tile's first column and row are its left and top edges.
const tile_width = 6
const tile_height = 3

pub const route_color = Color.numbered(214)
const faint = Style { dim: true }
const air = Style { color: :cyan, bold: true }

// Indexed by the walls that meet: 1 for left, 2 for right, 4 for up and 8 for down.
const corners = [" ", "╴", "╶", "─", "╵", "┘", "└", "┴", "╷", "┐", "┌", "┬", "│", "┤", "├", "┼"]

// A terminal cell, counted from the top left corner of tile 0, 0.
pub data Cell { column: Int, row: Int }

fn corner_of(tile: Tile) -> Cell {
  Cell { column: tile.x * tile_width, row: tile.y * tile_height }
}

fn Cell.moved(self, columns: Int, rows: Int) -> Cell {
  Cell { column: @column + columns, row: @row + rows }
}

pub fn center_of(place: Place) -> Cell {
  match place {
    :tile(tile) => corner_of(tile).moved(3, 2)
    :edge(Edge { tile, side: :right }) => corner_of(tile).moved(tile_width, 2)
    :edge(Edge { tile, side: :bottom }) => corner_of(tile).moved(3, tile_height)
  }
}

table floor_color(grade: Grade) -> Color {
  :unclassified => :numbered(237)
  :d            => :numbered(58)
  :c            => :numbered(22)
  :b            => :numbered(24)
  :a            => :numbered(54)
}

// Three letters fit between the marks that a room of one tile may have at each side.
table kind_tag(kind: AirlockKind) -> Str? {
  :plain   => none
  :cascade => "CAS"
  :bubble  => "BUB"
  :sink    => "SNK"
}

// `sign` is 1 if the air goes right or down, and 0 if it's still.
table door_symbol(opening: Opening, side: Side, sign: Int) -> Str {
  :door  | :right  | 1  => "►"
  :door  | :right  | -1 => "◄"
  :door  | :bottom | 1  => "▼"
  :door  | :bottom | -1 => "▲"
  :door  | _       | _  => "■"
  :hatch | :right  | 1  => "▷"
  :hatch | :right  | -1 => "◁"
  :hatch | :bottom | 1  => "▽"
  :hatch | :bottom | -1 => "△"
  :hatch | _       | _  => "□"
}

// Returns the mark for a finding, which is the same on the drawing and in the list beside it.
pub fn mark(topic: Topic) -> Run {
  (text, color): (Text, Color) = match topic {
    :chain_door(number) => (if number <= 9 { "{number}" } else { "+" }, :red)
    :chain_limit => ("#", :red)
    :needs_airlock(_, _) => ("◆", :green)
    :needs_removal => ("✗", :red)
    :route_fault(_) => ("!", :yellow)
    :warning(_) => ("?", :magenta)
  }

  Run { text, style: Style { color, bold: true, reverse: true } }
}

// The part of the sheet that starts at `origin` and fills `frame`.
pub type Picture { pub readonly frame: Frame, origin: Cell }

pub fn Picture.new(
  size: (Int, Int),
  origin: Cell,
  drawing: Plan,
  report: Review,
  route: Route?,
) -> Picture {
  var picture = Picture { frame: Frame.new(size), origin }
  tiles = picture.visible_tiles()
  for tile in tiles { picture.paint_tile(drawing, tile) }
  if route is some(shown) { picture.paint_route(drawing, shown) }
  picture.paint_labels(drawing, report, tiles)
  for edge, door in drawing.doors {
    sign = if report.drop_across(drawing, edge) is some(drop) { drop.sign() } else { 0 }
    picture.put(center_of(:edge(edge)), door_symbol(door.opening, edge.side, sign), air)
  }

  // Where two marks fall on one cell, the earlier finding matters more.
  for finding in reverse report.findings { picture.paint_mark(finding.topic, finding.place) }

  // A route that's still being traced isn't in the review yet.
  if route is some(shown) {
    for flag in routes.flags(drawing, shown) {
      picture.paint_mark(:route_fault(flag.fault), :edge(flag.edge()))
    }
  }

  picture
}

fn Picture.put(edit self, cell: Cell, text: Str, style: Style) {
  @frame.put(cell.column - @origin.column, cell.row - @origin.row, text, style)
}

fn tile_under(cell: Cell) -> Tile {
  Tile(cell.column.floor_div(tile_width), cell.row.floor_div(tile_height))
}

fn Picture.visible_tiles(self) -> List<Tile> {
  grid.rectangle(
    tile_under(@origin),
    tile_under(@origin.moved(@frame.columns - 1, @frame.rows - 1)),
  )
}

fn floor_style(drawing: Plan, room: Size) -> Style {
  if room == outside { return Style {} }
  Style { color: :numbered(255), background: floor_color(drawing.rooms[room].grade) }
}

fn Picture.paint_tile(edit self, drawing: Plan, tile: Tile) {
  corner = corner_of(tile)
  room = drawing.room_at(tile)
  fill = if drawing.rooms[room].purpose is :dusty { "░" } else { " " }
  for row in 0..tile_height {
    @put(corner.moved(0, row), fill.repeat(tile_width), Style {
      ..floor_style(drawing, room),
      dim: true,
    })
  }

  diagonal = tile.step(:left).step(:up)
  left = drawing.is_wall(Edge { tile: diagonal, side: :bottom })
  up = drawing.is_wall(Edge { tile: diagonal, side: :right })
  right = drawing.is_wall(Edge.between(tile, tile.step(:up)))
  down = drawing.is_wall(Edge.between(tile, tile.step(:left)))
  if right { @put(corner, "─".repeat(tile_width), Style {}) }
  if down {
    for row in 0..tile_height { @put(corner.moved(0, row), "│", Style {}) }
  }

  walls = Int(left) + 2 * Int(right) + 4 * Int(up) + 8 * Int(down)
  if walls > 0 {
    @put(corner, corners[walls], Style {})
  } else if room == outside {
    @put(corner, "·", faint)
  }
}

fn Picture.paint_route(edit self, drawing: Plan, route: Route) {
  for at, tile in route.path {
    next = route.path.get(at + 1) else tile
    for dot in 0..3 {
      cell = center_of(:tile(tile)).moved(2 * dot * (next.x - tile.x), dot * (next.y - tile.y))
      style = floor_style(drawing, drawing.room_at(tile_under(cell)))
      @put(cell, if route.traffic is :staff { "•" } else { "▪" }, Style {
        ..style,
        color: route_color,
      })
    }
  }
}

// Each room's label goes on its widest stretch of floor in view. So a large room keeps it as it
// scrolls, and the edge of the screen can't make -25 read as -2.
fn Picture.paint_labels(edit self, drawing: Plan, report: Review, tiles: [Tile]) {
  var widest = Map<Size, (Cell, Size)>()
  for run in tiles.chunks_by(tile => (tile.y, drawing.room_at(tile))) {
    space = @label_space(run) else continue
    edit best = widest.get_or_insert(drawing.room_at(run[0]), space)
    if space.1 > best.1 { best = space }
  }

  for at, (start, width) in widest {
    if at == outside { continue }
    pascals: Int? = if report.verdict is :assigned(levels) { levels[at] } else { none }
    for row, line in label(drawing.rooms[at], pascals, width) {
      text = tui.truncate(line, width)
      cell = start.moved((width - tui.display_width(text)) / 2, row)
      @put(cell, text, Style { ..floor_style(drawing, at), bold: row == 1 })
    }
  }
}

// Returns where the floor of a row of tiles starts and how wide it is, as far as both its lines are
// in view.
fn Picture.label_space(self, run: [Tile]) -> (Cell, Size)? {
  corner = corner_of(run[0])
  if corner.row + 1 < @origin.row or corner.row + tile_height > @origin.row + @frame.rows {
    return none
  }

  left = max(corner.column + 1, @origin.column)
  right = min(corner.column + run.size * tile_width, @origin.column + @frame.columns)
  if right <= left { return none }
  (Cell { column: left, row: corner.row + 1 }, right - left)
}

// Returns a room's two lines, such as "Gowning" over "CAS D +10", and decides all that gives way
// where they don't fit. `pascals` is none while no pressures work.
fn label(room: plan.Room, pascals: Int?, width: Int) -> [Text; 2] {
  is_airlock = room.purpose is :airlock
  grade = room.grade.letter

  // An airlock is usually one tile wide, where "Lock" says more than the stump "Airl…" would.
  name: Text = if is_airlock { first_that_fits([room.name, "Lock"], width) } else { room.name }

  // The pressure matters more than the grade, which the color also shows. But an airlock's grade is
  // part of the advice, so there the space between the two goes first.
  reading: Text = match pascals.map(level => signed(level)) {
    none => grade
    some(level) if is_airlock =>
      first_that_fits(["{grade} {level}", "{grade}{level}", level], width)
    some(level) => first_that_fits(["{grade} {level}", level], width)
  }

  // The kind matters more than the name. In a room of one tile even "CAS D" would reach the wall,
  // where a door's mark could cover it.
  tag = kind_tag(room.kind) else return [name, reading]
  tagged = "{tag} {reading}"
  is_wider_than_a_tile = width >= tile_width
  if is_wider_than_a_tile and tagged.size <= width { [name, tagged] } else { [tag, reading] }
}

// If none fits, this returns the last, which is cut off where it's painted.
fn first_that_fits(choices: [Text], width: Int) -> Text {
  choices.first_where(choice => tui.display_width(choice) <= width) else choices[choices.size - 1]
}

pub fn signed(pascals: Int) -> Text {
  if pascals > 0 { "+{pascals}" } else { "{pascals}" }
}

// A route's flag, an airlock and a place in the chain each have their own cell at a door, so none
// of them hides another.
fn Picture.paint_mark(edit self, topic: Topic, place: Place) {
  is_upright = place is :edge(Edge { side: :right, .. })
  (columns, rows) = match topic {
    :chain_door(_) => (0, 0)
    :route_fault(_) => if is_upright { (0, -1) } else { (-1, 0) }
    :needs_airlock(_, _) | :needs_removal => (1, 0)
    :chain_limit | :warning(_) if place is :tile(_) => (2, -1)
    :chain_limit | :warning(_) => if is_upright { (1, -1) } else { (2, 0) }
  }

  run = mark(topic)
  @put(center_of(place).moved(columns, rows), run.text, run.style)
}

pub fn Picture.highlight_tiles(edit self, a: Tile, b: Tile) {
  first = corner_of(Tile(min(a.x, b.x), min(a.y, b.y)))
  last = corner_of(Tile(max(a.x, b.x) + 1, max(a.y, b.y) + 1))
  @invert(first.moved(1, 1), last.moved(-1, -1))
}

pub fn Picture.highlight(edit self, place: Place) {
  center = center_of(place)
  match place {
    :tile(tile) => @highlight_tiles(tile, tile)
    :edge(Edge { side: :right, .. }) => @invert(center.moved(-1, -1), center.moved(1, 0))
    :edge(Edge { side: :bottom, .. }) => @invert(center.moved(-2, 0), center.moved(2, 0))
  }
}

fn Picture.invert(edit self, first: Cell, last: Cell) {
  left = max(first.column - @origin.column, 0)
  width = min(last.column - @origin.column + 1, @frame.columns) - left
  if width <= 0 { return }
  for row, runs in @frame.runs() {
    if not first.row <= @origin.row + row <= last.row { continue }
    var strip = Frame.new((width, 1))
    strip.put_row(-left, 0, runs.map(run => Run {
      text: run.text,
      style: Style { ..run.style, reverse: not run.style.reverse, dim: false },
    }))

    @frame.put_frame(left, row, strip)
  }
}
