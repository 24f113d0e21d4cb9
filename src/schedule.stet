// The door schedule: each door and hatch of a plan with its pressures, as CSV.
part schedule_spec

import csv
import ./grid { Edge, Tile }
import ./plan { Plan }
import ./plant { Grade, Opening, Pascals }

const heading = "Opening,From,From grade,From Pa,To,To grade,To Pa,Drop Pa\n"

// The room on one side of a door.
data End { name: Text, grade: Grade, pascals: Int }

data Line { opening: Opening, from: End, to: End }

// `levels` has each room's pressure.
pub fn encode(drawing: Plan, levels: [Int]) -> Text {
  text_of(lines(drawing, levels).map(line => line.cells()))
}

fn text_of(rows: [List<Text>]) -> Text {
  var text: Text = heading
  for row in rows { csv.add_exact_row(edit text, row, ',', :lf) }
  text
}

// Returns true if `encode` could have written a file, byte for byte.
pub fn is_schedule(contents: [u8]) -> Bool {
  claim if result { contents.starts_with(heading) }
  claim if result {
    contents.strip_prefix(heading)?.utf8() is some(text)
      and csv.rows(text, ',') returns found
      and every row in found { could_be_written(row) }
  }

  body = contents.strip_prefix(heading)?.utf8() else return false
  rows = csv.rows(body, ',') catch csv.ParseError(_) { return false }
  rows.all(row => Line.parse(row)?.cells() == row) and text_of(rows) == contents
}

// The drop isn't read, since a line works it out.
fn Line.parse(cells: [Text]) -> Line? {
  [opening, from_name, from_grade, from_pascals, to_name, to_grade, to_pascals, _] =
    cells else return none
  from = try End.parse(from_name, from_grade, from_pascals)
  to = try End.parse(to_name, to_grade, to_pascals)
  if from.pascals < to.pascals { return none }
  Line { opening: try Opening.from_name(opening), from, to }
}

fn End.parse(name: Str, letter: Str, pascals: Str) -> End? {
  End {
    name,
    grade: try Grade.all.first_where(grade => grade.letter == letter),
    pascals: try Pascals.of(try pascals.to_int()),
  }
}

fn lines(drawing: Plan, levels: [Int]) -> List<Line> {
  claim result.size == drawing.doors.size
  claim every at, edge in doors_in_order(drawing) { describes(result[at], drawing, levels, edge) }

  // Nobody is sent to balance a door the wrong way round.
  claim every line in result { line.from.pascals >= line.to.pascals }

  doors_in_order(drawing).map(edge => line_at(drawing, levels, edge))
}

fn doors_in_order(drawing: Plan) -> List<Edge> {
  claim is_permutation(result, drawing.doors.keys())
  claim every at in 1..result.size { is_in_order(result[at - 1], result[at]) }

  drawing.doors.keys().sorted_by(edge => edge.reading_order())
}

fn line_at(drawing: Plan, levels: [Int], edge: Edge) -> Line {
  (near, far) = drawing.rooms_beside(edge)
  (from, to) = if levels[near] >= levels[far] { (near, far) } else { (far, near) }
  Line {
    opening: drawing.doors[edge].opening,
    from: end_in(drawing, levels, from),
    to: end_in(drawing, levels, to),
  }
}

fn end_in(drawing: Plan, levels: [Int], room: Size) -> End {
  End { name: drawing.rooms[room].name, grade: drawing.rooms[room].grade, pascals: levels[room] }
}

fn Line.cells(self) -> List<Text> {
  ["{@opening}"] + @from.cells() + @to.cells() + ["{@from.pascals - @to.pascals}"]
}

fn End.cells(self) -> List<Text> { [@name, @grade.letter, "{@pascals}"] }
