// The door schedule: each door and hatch of a plan with its pressures, as CSV.
import csv
import ./grid { Edge }
import ./picture
import ./plan { Plan }
import ./plant { Grade, Opening }

const heading = "Opening,From,From grade,From Pa,To,To grade,To Pa,Drop Pa\n"
const column_count = 8

// The room on one side of a door.
data End { name: Text, grade: Grade, pascals: Int }

data Line { opening: Opening, from: End, to: End }

// `levels` has each room's pressure.
pub fn encode(drawing: Plan, levels: [Int]) -> Text {
  var text: Text = heading
  for line in lines(drawing, levels) { csv.add_exact_row(edit text, line.cells(), ',', :lf) }
  text
}

// Returns true if a file has the form that `encode` gives, with no notes or columns added.
pub fn is_schedule(contents: [u8]) -> Bool {
  body = contents.strip_prefix(heading)?.utf8() else return false
  rows = csv.rows(body, ',') catch csv.ParseError(_) { return false }
  rows.all(row => row.size == column_count and Opening.from_name(row[0]) is not none)
}

fn lines(drawing: Plan, levels: [Int]) -> List<Line> {
  doors_in_order(drawing).map(edge => line_at(drawing, levels, edge))
}

fn doors_in_order(drawing: Plan) -> List<Edge> {
  drawing.doors.keys().sorted_by(edge => {
    cell = picture.center_of(:edge(edge))
    (cell.row, cell.column)
  })
}

fn line_at(drawing: Plan, levels: [Int], edge: Edge) -> Line {
  (near, far) = drawing.rooms_beside(edge)
  (from, to) = if levels[near] >= levels[far] { (near, far) } else { (far, near) }
  Line {
    opening: drawing.doors[edge].opening,
    from: end_in(drawing, levels, from),
    to: end_in(drawing, levels, to),
  }
}

fn end_in(drawing: Plan, levels: [Int], room: Size) -> End {
  End { name: drawing.rooms[room].name, grade: drawing.rooms[room].grade, pascals: levels[room] }
}

fn Line.cells(self) -> List<Text> {
  ["{@opening}"] + @from.cells() + @to.cells() + ["{@from.pascals - @to.pascals}"]
}

fn End.cells(self) -> List<Text> { [@name, @grade.letter, "{@pascals}"] }
