// The squared sheet that a plan is drawn on. Rooms cover tiles, and doors are on the edges between.

// The sheet reaches this many tiles each way, so that no arithmetic on a tile can overflow.
const reach = 1_000_000

pub table Direction | dx: Int | dy: Int {
  left              | -1      | 0
  right             | 1       | 0
  up                | 0       | -1
  down              | 0       | 1
}

pub data Tile { x: Int, y: Int }

pub fn Tile.new(x: Int, y: Int) -> Tile { Tile { x, y } }

pub fn Tile.is_on_sheet(self) -> Bool { -reach <= @x <= reach and -reach <= @y <= reach }

pub fn Tile.step(self, direction: Direction) -> Tile { Tile(@x + direction.dx, @y + direction.dy) }

pub fn Tile.neighbors(self) -> [Tile; 4] { [@step(:left), @step(:right), @step(:up), @step(:down)] }

pub fn Tile.touches(self, other: Tile) -> Bool { (@x - other.x).abs() + (@y - other.y).abs() == 1 }

pub type Side = right | bottom

// An edge is named by the tile to its left or above it, so it has only one name.
pub data Edge { tile: Tile, side: Side }

// The two tiles are the ones on the edge's two sides, in either order.
pub spec fn Edge.separates(self, a: Tile, b: Tile) -> Bool {
  (dx, dy) = (Int(@side is :right), Int(@side is :bottom))
  (a == @tile and b.x == a.x + dx and b.y == a.y + dy)
    or (b == @tile and a.x == b.x + dx and a.y == b.y + dy)
}

pub fn Edge.between(a: Tile, b: Tile) -> Edge {
  require a.touches(b)
  claim (result.tile == a and result.far_tile() == b)
    or (result.tile == b and result.far_tile() == a)

  Edge { tile: Tile(min(a.x, b.x), min(a.y, b.y)), side: if a.y == b.y { :right } else { :bottom } }
}

// This includes the sheet's own left and top edges, which are named by tiles beyond it.
pub fn Edge.is_on_sheet(self) -> Bool {
  -reach - 1 <= @tile.x <= reach and -reach - 1 <= @tile.y <= reach
}

// Sorts edges top to bottom, and then left to right. A tile's side is above its bottom.
pub fn Edge.reading_order(self) -> (Int, Bool, Int) { (@tile.y, @side is :bottom, @tile.x) }

pub fn Edge.far_tile(self) -> Tile {
  claim result.x == @tile.x + Int(@side is :right) and result.y == @tile.y + Int(@side is :bottom)

  match @side {
    :right => @tile.step(:right)
    :bottom => @tile.step(:down)
  }
}

pub type Place = tile(Tile) | edge(Edge)

pub fn Place.near_tile(self) -> Tile {
  match self {
    :tile(tile) => tile
    :edge(edge) => edge.tile
  }
}

// Steps from a tile to its edge, from an edge to the tile beside it, or along to the next edge.
pub fn Place.step(self, direction: Direction) -> Place {
  match self {
    :tile(tile) => :edge(Edge.between(tile, tile.step(direction)))
    :edge(edge) => match (edge.side, direction) {
      (:right, :left) | (:bottom, :up) => :tile(edge.tile)
      (:right, :right) | (:bottom, :down) => :tile(edge.far_tile())
      else => :edge(Edge { ..edge, tile: edge.tile.step(direction) })
    }
  }
}

// Returns the tiles of the rectangle that has these opposite corners.
pub fn rectangle(a: Tile, b: Tile) -> List<Tile> {
  var tiles = List<Tile>()
  for y in min(a.y, b.y)..=max(a.y, b.y) {
    for x in min(a.x, b.x)..=max(a.x, b.x) { tiles.push(Tile(x, y)) }
  }

  tiles
}

// Splits tiles into the groups that are joined edge to edge, largest first, each in reading order.
pub fn pieces(tiles: [Tile]) -> List<List<Tile>> {
  claim every piece in result {
    every tile in piece { tiles.has(tile) }
  }

  claim every tile in tiles {
    any piece in result { piece.has(tile) }
  }

  var unvisited = Set.of(tiles), found = List<List<Tile>>()
  for seed in tiles {
    var piece = List<Tile>(), waiting: List<Tile> = [seed]
    while waiting.pop() is some(tile) {
      invariant waiting == [seed] or not unvisited.has(seed)
      invariant every each in tiles {
        unvisited.has(each) or piece.has(each) or any done in found { done.has(each) }
      }

      if not unvisited.has(tile) { continue }
      _ = unvisited.swap_remove(tile)
      piece.push(tile)
      waiting.extend(tile.neighbors())
    }

    if not piece.is_empty() { found.push(piece.sorted_by(tile => (tile.y, tile.x))) }
  }

  found.sorted_by(piece => -piece.size)
}

expect rectangle(Tile(1, 0), Tile(0, -1)) == [Tile(0, -1), Tile(1, -1), Tile(0, 0), Tile(1, 0)]
expect pieces([]).is_empty()

test "tiles that only share a corner are separate pieces" {
  expect pieces([Tile(0, 0), Tile(2, 1), Tile(1, 1)]) == [[Tile(1, 1), Tile(2, 1)], [Tile(0, 0)]]
}
