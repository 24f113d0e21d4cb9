// A small tablet factory to start from. It has two conflicts, and a route that skips grades.
import ./grid { Edge, Side, Tile }
import ./plan { Door, Plan, Purpose, Room, Route }
import ./plant { Grade, Opening }

// Each has its top left and bottom right tiles.
const rooms: List<(Text, Grade, Purpose, Tile, Tile)> = [
  ("Warehouse", :unclassified, :ordinary, Tile(0, 0), Tile(1, 2)),
  ("Test lab", :b, :ordinary, Tile(2, 0), Tile(3, 1)),
  ("Lab prep", :c, :ordinary, Tile(4, 0), Tile(5, 1)),
  ("Packing", :d, :ordinary, Tile(6, 0), Tile(7, 1)),
  ("Corridor", :d, :ordinary, Tile(2, 2), Tile(7, 2)),
  ("Lobby", :unclassified, :ordinary, Tile(0, 3), Tile(1, 4)),
  ("Gowning", :d, :ordinary, Tile(2, 3), Tile(3, 4)),
  ("Milling", :d, :dusty, Tile(4, 3), Tile(5, 4)),
  ("Press", :d, :dusty, Tile(6, 3), Tile(7, 4)),
]

const doors: List<(Tile, Side, Opening)> = [
  (Tile(0, -1), :bottom, :door),
  (Tile(0, 4), :bottom, :door),
  (Tile(1, 2), :right, :door),
  (Tile(5, 1), :bottom, :door),
  (Tile(3, 1), :right, :door),
  (Tile(1, 0), :right, :hatch),
  (Tile(7, 1), :bottom, :door),
  (Tile(1, 4), :right, :door),
  (Tile(3, 2), :bottom, :door),
  (Tile(4, 2), :bottom, :door),
  (Tile(7, 2), :bottom, :door),
  (Tile(5, 4), :right, :door),
]

const to_the_lab = [
  (0, 5),
  (0, 4),
  (1, 4),
  (2, 4),
  (3, 4),
  (3, 3),
  (3, 2),
  (4, 2),
  (5, 2),
  (5, 1),
  (4, 1),
  (3, 1),
]

const samples = [(0, -1), (0, 0), (1, 0), (2, 0)]

pub fn tablet_factory() -> Plan {
  var drawing = Plan()
  for (name, grade, purpose, from, to) in rooms {
    drawing.add_room(Room { name, grade, purpose }, grid.rectangle(from, to))
  }

  for (tile, side, opening) in doors { drawing.put_door(Edge { tile, side }, Door { opening }) }
  drawing.routes.push(Route { traffic: :staff, path: to_the_lab.map(((x, y)) => Tile(x, y)) })
  drawing.routes.push(Route { traffic: :materials, path: samples.map(((x, y)) => Tile(x, y)) })
  drawing
}
