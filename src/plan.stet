// The engineer's drawing, and the ways to change it.
import ./grid { Edge, Tile }
import ./plant { AirlockKind, Flow, Grade, Link, Opening, Pascals, Plant, Rules, Space, outside }

pub type Purpose = ordinary | dusty | airlock

pub data Room {
  name: Text,
  grade: Grade,
  purpose: Purpose = :ordinary,
  fixed: Pascals? = none,
  kind: AirlockKind = :plain,
} where purpose is :airlock or kind is :plain, "only an airlock has a kind"

// A door or a hatch. A forward flow goes right or down.
pub data Door { opening: Opening = :door, flow: Flow? = none }

pub type Traffic = staff | materials

pub data Route { traffic: Traffic, path: List<Tile> }
  where path.size > 0
      and path.all(tile => tile.is_on_sheet())
      and every at in 1..path.size { path[at - 1].touches(path[at]) },
    "a route has to move one tile at a time"

// Turning back is a step like any other, since people leave as they came.
pub fn Route.step_to(edit self, tile: Tile) {
  @path.push(tile)  // allow(slow-guard): it runs once for each key
}

// Rooms are known by their position, which can change whenever tiles do. The first is the outside,
// which has every tile that's not in `floor`. Each other room is one piece, and each door is in a
// wall.
pub type Plan {
  pub readonly rooms: List<Room>,
  pub readonly floor: Map<Tile, Size> = Map(),
  pub readonly doors: Map<Edge, Door> = Map(),
  pub routes: List<Route> = [],
  pub rules: Rules = Rules {},
}
  claim @rooms.size > outside and is_open_air(@rooms[outside])
  claim every tile, room in @floor { tile.is_on_sheet() and room < @rooms.size }
  claim every edge, _ in @doors {
    edge.is_on_sheet()
      and (@floor.get(edge.tile) else outside) != (@floor.get(edge.far_tile()) else outside)
  }

spec fn is_open_air(room: Room) -> Bool {
  room.grade is :unclassified and room.purpose is :ordinary and room.fixed is none
}

pub fn Plan.new() -> Plan {
  Plan { rooms: [Room { name: "Outside", grade: :unclassified }] }
}

pub table Flaw      | message: LogLine {
  off_the_sheet     | "a room is off the sheet"
  rooms_overlap     | "a tile is listed twice"
  not_one_piece     | "a room isn't in one piece"
  door_without_wall | "a door isn't in a wall"
  doors_overlap     | "two doors are in one place"
}

pub Flaw is Shown {
  fn text(self) -> LogLine { @message }
}

pub fn Plan.of_rooms(rooms: [(Room, List<Tile>)]) -> Plan {
  var drawing = Plan()
  for (room, tiles) in rooms {
    for tile in tiles {
      if not tile.is_on_sheet() { fail Flaw.off_the_sheet }
      if drawing.floor.has(tile) { fail Flaw.rooms_overlap }
      drawing.floor[tile] = drawing.rooms.size
    }

    if grid.pieces(tiles).size != 1 { fail Flaw.not_one_piece }
    drawing.rooms.push(room)
  }

  drawing
}

pub fn Plan.room_at(self, tile: Tile) -> Size { @floor.get(tile) else outside }

// Returns the room to the left of an edge or above it, and then the other.
pub fn Plan.rooms_beside(self, edge: Edge) -> (Size, Size) {
  (@room_at(edge.tile), @room_at(edge.far_tile()))
}

pub fn Plan.is_wall(self, edge: Edge) -> Bool {
  (near, far) = @rooms_beside(edge)
  near != far
}

// The room is an airlock with rooms on all sides.
pub spec fn Plan.is_inner_airlock(self, room: Size) -> Bool {
  @rooms.get(room)?.purpose == :airlock and every tile, owner in @floor {
    owner != room or every next in tile.neighbors() { @room_at(next) != outside }
  }
}

pub fn Plan.tiles_by_room(self) -> List<List<Tile>> { tiles_of_each(@rooms.size, @floor) }

fn tiles_of_each(room_count: Size, floor: Map<Tile, Size>) -> List<List<Tile>> {
  claim result.size == room_count
  claim every room, tiles in result {
    every tile in tiles { floor.get(tile) == room }
  }

  claim every tile, room in floor { room < room_count and result[room].has(tile) }

  var tiles = List.filled(room_count, List<Tile>())
  for tile, room in floor { tiles[room].push(tile) }
  tiles
}

// Draws a room over whatever was there.
pub fn Plan.add_room(edit self, take room: Room, tiles: [Tile]) {
  @rooms.push(room)
  @give_tiles(@rooms.size - 1, tiles)
}

// Makes a new last room of one tile, and keeps the others' positions. Returns false, and changes
// nothing, if that would take a whole room or cut one in two.
pub fn Plan.split_off(edit self, take room: Room, tile: Tile) -> Bool {
  require tile.is_on_sheet()

  owner = @room_at(tile)
  rest = @tiles_by_room()[owner].filter(other => other != tile)
  if owner != outside and grid.pieces(rest).size != 1 { return false }
  @floor[tile] = @rooms.size
  @rooms.push(room)
  true
}

// Moves tiles into a room. Giving them to the outside erases them. A door goes when its wall does.
pub fn Plan.give_tiles(edit self, room: Size, tiles: [Tile]) {
  require room < @rooms.size and tiles.all(tile => tile.is_on_sheet())
  claim every tile in tiles { room == outside or @room_at(tile) != outside }

  for at, tile in tiles {
    invariant every done in tiles[..at] { @floor.get(done) == room }

    @floor[tile] = room
  }

  (rooms, floor) = one_room_per_piece(@rooms, @floor)
  @doors.retain((edge, _) => floor.get(edge.tile) != floor.get(edge.far_tile()))
  (@rooms, @floor) = (rooms, floor)
}

// An airlock's floor goes to a neighbor, since a hole would give the rooms beside it a door to the
// outside, and so hide their conflict.
pub fn Plan.erase_room(edit self, room: Size) {
  require outside < room < @rooms.size
  claim if (old self).is_inner_airlock(room) {
    every tile, owner in old @floor { owner != room or @room_at(tile) != outside }
  }

  tiles = @tiles_by_room()[room]
  heir = if @rooms[room].purpose is :airlock { @main_neighbor(tiles) } else { outside }
  @give_tiles(heir, tiles)
}

// Returns the neighbor that shares the most wall with a room's tiles. In a tie, a room beats the
// outside, and then the one whose wall comes first wins.
fn Plan.main_neighbor(self, tiles: [Tile]) -> Size {
  claim any tile in tiles {
    any next in tile.neighbors() { @room_at(next) == result }
  }

  var walls = List<(Tile, Tile)>(), lengths = Map<Size, Int>()
  for tile in tiles {
    invariant every wall in walls { tiles.has(wall.0) and wall.0.neighbors().has(wall.1) }

    for next in tile.neighbors() {
      invariant every wall in walls { tiles.has(wall.0) and wall.0.neighbors().has(wall.1) }

      if @room_at(next) == @room_at(tile) { continue }
      walls.push((tile, next))
      lengths.increment(@room_at(next))
    }
  }

  (_, beyond) = walls.min_by(
    ((tile, next)) => (
      -lengths[@room_at(next)],
      @room_at(next) == outside,
      Edge.between(tile, next).reading_order(),
    )
  ) else panic("a room has walls")
  @room_at(beyond)
}

// A joined part of a room's floor.
data Piece { room: Size, tiles: List<Tile>, is_largest: Bool }

// Returns the rooms and the floor, numbered afresh. A room that has been cut in two becomes two
// rooms, since the halves no longer share their air. A room with no tiles has no piece, so it goes.
fn one_room_per_piece(
  old_rooms: [Room],
  old_floor: Map<Tile, Size>,
) -> (List<Room>, Map<Tile, Size>) {
  claim result.0.size > outside and result.0[outside] == old_rooms[outside]
  claim every tile, room in result.1 { old_floor.has(tile) and outside < room < result.0.size }
  claim every tile, room in old_floor { room == outside or result.1.has(tile) }

  pieces = pieces_of_rooms(old_rooms.size, old_floor)
  ([old_rooms[outside]] + named_rooms(pieces, old_rooms), numbered_floor(pieces))
}

// Returns the pieces of each room but the outside, in the rooms' order.
fn pieces_of_rooms(room_count: Size, floor: Map<Tile, Size>) -> List<Piece> {
  claim every piece in result {
    every tile in piece.tiles { floor.has(tile) }
  }

  claim every tile, room in floor {
    room == outside or any piece in result { piece.tiles.has(tile) }
  }

  var pieces = List<Piece>()
  for room, room_tiles in tiles_of_each(room_count, floor) {
    if room == outside { continue }
    groups = grid.pieces(room_tiles)
    for rank, tiles in groups {
      invariant every tile, owner in floor {
        owner == outside or owner >= room or any piece in pieces { piece.tiles.has(tile) }
      }

      invariant every done in groups[..rank] {
        any piece in pieces { piece.tiles == done }
      }

      pieces.push(Piece { room, tiles, is_largest: rank == 0 })
    }
  }

  pieces
}

// Returns a room for each piece. The largest of a room's pieces keeps its name, and each other gets
// the first of "Hall (2)", "Hall (3)" and so on that's free.
fn named_rooms(pieces: [Piece], old_rooms: [Room]) -> List<Room> {
  claim result.size == pieces.size

  var rooms = pieces.map(piece => old_rooms[piece.room])
  var taken = Set.of(rooms.map(room => room.name))
  for at, piece in pieces {
    if piece.is_largest { continue }
    name = first_free_name(taken, from: 2, number => "{old_rooms[piece.room].name} ({number})")
    taken.add(name)
    rooms[at].name = name
  }

  rooms
}

// Gives each piece's tiles its position among the rooms, which start with the outside.
fn numbered_floor(pieces: [Piece]) -> Map<Tile, Size> {
  claim every tile, room in result {
    outside < room <= pieces.size and pieces[room - 1].tiles.has(tile)
  }

  claim every piece in pieces {
    every tile in piece.tiles { result.has(tile) }
  }

  var floor = Map<Tile, Size>()
  for at, piece in pieces {
    for tile in piece.tiles { floor[tile] = at + 1 }
  }

  floor
}

fn first_free_name(taken: Set<Text>, from: Int, name_with: fn(Int) -> Text) -> Text {
  var number = from
  while taken.has(name_with(number)) { number += 1 }
  name_with(number)
}

pub fn Plan.change_room(edit self, room: Size, change: fn(edit Room)) {
  require outside < room < @rooms.size

  change(edit @rooms[room])
}

pub fn Plan.put_door(edit self, edge: Edge, door: Door) {
  require @is_wall(edge)

  @doors[edge] = door
}

pub fn Plan.remove_door(edit self, edge: Edge) { @doors.retain((each, _) => each != edge) }

fn Plan.link_at(self, edge: Edge, door: Door) -> Link {
  (first, second) = @rooms_beside(edge)
  Link { first, second, opening: door.opening, flow: door.flow }
}

// The plant's spaces are in the order of `rooms`, and its links in the order of `doors`.
pub fn Plan.plant(self) -> Plant {
  claim result.rules == @rules
  claim result.spaces.size == @rooms.size and every at, room in @rooms {
    space = result.spaces[at]
    space.grade == room.grade
      and space.is_dusty == (room.purpose is :dusty)
      and space.fixed == room.fixed
      and space.airlock == if room.purpose is :airlock { room.kind } else { none }
  }

  // Each door has a link, from the room to its left or above it, so forward means the same in both.
  claim result.links.size == @doors.size and every at, edge in @doors.keys() {
    link = result.links[at]
    link.first == @room_at(edge.tile)
      and link.second == @room_at(edge.far_tile())
      and link.opening == @doors[edge].opening
      and link.flow == @doors[edge].flow
  }

  Plant {
    spaces: @rooms.map(room => Space {
      grade: room.grade,
      is_dusty: room.purpose is :dusty,
      fixed: room.fixed,
      airlock: if room.purpose is :airlock { room.kind } else { none },
    }),
    links: @doors.map((edge, door) => @link_at(edge, door)),
    rules: @rules,
  }
}

pub fn Plan.route_name(self, route: Size) -> Text { "Route {route + 1} ({@routes[route].traffic})" }

// Names a door, as in "the hatch between Store and Lab".
pub fn Plan.door_name(self, link: Link) -> Text {
  "the {link.opening} between {@rooms[link.first].name} and {@rooms[link.second].name}"
}

// Returns the first of "Room 1", "Room 2" and so on that no room has.
pub fn Plan.unused_name(self, stem: Str) -> Text {
  first_free_name(Set.of(@rooms.map(room => room.name)), from: 1, number => "{stem} {number}")
}
