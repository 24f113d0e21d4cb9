// The door schedule: each door and hatch of a plan with its pressures, as CSV.
part schedule_spec

import csv
import ./grid { Edge, Tile }
import ./plan { Plan }
import ./plant { Grade, Opening }

const heading = "Opening,From,From grade,From Pa,To,To grade,To Pa,Drop Pa\n"
const column_count = 8

// The room on one side of a door.
data End { name: Text, grade: Grade, pascals: Int }

data Line { opening: Opening, from: End, to: End }

// `levels` has each room's pressure.
pub fn encode(drawing: Plan, levels: [Int]) -> Text {
  var text: Text = heading
  for line in lines(drawing, levels) { csv.add_exact_row(edit text, line.cells(), ',', :lf) }
  text
}

// Returns true if a file has the form that `encode` gives, with no notes or columns added.
pub fn is_schedule(contents: [u8]) -> Bool {
  claim if result { contents.starts_with(heading) }
  claim if result {
    contents.strip_prefix(heading)?.utf8() is some(text)
      and csv.rows(text, ',') returns found
      and every row in found { could_be_written(row) }
  }

  body = contents.strip_prefix(heading)?.utf8() else return false
  rows = csv.rows(body, ',') catch csv.ParseError(_) { return false }
  rows.all(row => row.size == column_count and Opening.from_name(row[0]) is not none)
}

fn lines(drawing: Plan, levels: [Int]) -> List<Line> {
  claim result.size == drawing.doors.size
  claim every at, edge in doors_in_order(drawing) { describes(result[at], drawing, levels, edge) }

  // Nobody is sent to balance a door the wrong way round.
  claim every line in result { line.from.pascals >= line.to.pascals }

  doors_in_order(drawing).map(edge => line_at(drawing, levels, edge))
}

fn doors_in_order(drawing: Plan) -> List<Edge> {
  claim is_permutation(result, drawing.doors.keys())
  claim every at in 1..result.size { is_in_order(result[at - 1], result[at]) }

  drawing.doors.keys().sorted_by(edge => edge.reading_order())
}

fn line_at(drawing: Plan, levels: [Int], edge: Edge) -> Line {
  (near, far) = drawing.rooms_beside(edge)
  (from, to) = if levels[near] >= levels[far] { (near, far) } else { (far, near) }
  Line {
    opening: drawing.doors[edge].opening,
    from: end_in(drawing, levels, from),
    to: end_in(drawing, levels, to),
  }
}

fn end_in(drawing: Plan, levels: [Int], room: Size) -> End {
  End { name: drawing.rooms[room].name, grade: drawing.rooms[room].grade, pascals: levels[room] }
}

fn Line.cells(self) -> List<Text> {
  ["{@opening}"] + @from.cells() + @to.cells() + ["{@from.pascals - @to.pascals}"]
}

fn End.cells(self) -> List<Text> { [@name, @grade.letter, "{@pascals}"] }
