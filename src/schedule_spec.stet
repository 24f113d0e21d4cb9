// What a schedule has to say, in terms of the drawing.
part of schedule

// Top to bottom, and then left to right. A tile's side is above its bottom.
spec fn is_in_order(first: Edge, second: Edge) -> Bool {
  if first.tile.y != second.tile.y { return first.tile.y < second.tile.y }
  if first.side != second.side { return first.side is :right }
  first.tile.x <= second.tile.x
}

spec fn is_end_at(end: End, drawing: Plan, levels: [Int], tile: Tile) -> Bool {
  room = drawing.room_at(tile)
  end.name == drawing.rooms[room].name
    and end.grade == drawing.rooms[room].grade
    and levels.get(room) == end.pascals
}

// The line goes from the room on the left or above, unless the air comes the other way.
spec fn describes(line: Line, drawing: Plan, levels: [Int], edge: Edge) -> Bool {
  is_forward = is_end_at(line.from, drawing, levels, edge.tile)
    and is_end_at(line.to, drawing, levels, edge.far_tile())
    and line.from.pascals >= line.to.pascals
  is_backward = is_end_at(line.from, drawing, levels, edge.far_tile())
    and is_end_at(line.to, drawing, levels, edge.tile)
    and line.from.pascals > line.to.pascals
  drawing.doors.get(edge)?.opening == line.opening and (is_forward or is_backward)
}

// The cell is a whole number in the form that a schedule gives it, with no plus or leading zero.
spec fn number_in(cell: Str) -> Int? {
  if cell.to_int() is some(number) and cell == "{number}" { number } else { none }
}

spec fn is_a_letter(cell: Str) -> Bool {
  cell == "U" or cell == "D" or cell == "C" or cell == "B" or cell == "A"
}

// Nothing in the row shows that someone has typed into it.
spec fn could_be_written(row: [Text]) -> Bool {
  row.size == 8
    and (row[0] == "door" or row[0] == "hatch")
    and is_a_letter(row[2])
    and is_a_letter(row[5])
    and number_in(row[3]) is some(from)
    and number_in(row[6]) is some(to)
    and number_in(row[7]) is some(drop)
    and drop == from - to
    and drop >= 0
}
