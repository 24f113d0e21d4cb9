// Puts the routes' flags into words.
part of review

fn route_findings(drawing: Plan) -> List<Finding> {
  claim every route in drawing.routes { flags_skips_of(result, drawing, route) }
  claim every finding in result {
    finding.topic is :route_fault(_) and is_no_false_skip(finding, drawing)
  }

  var findings = List<Finding>()
  for at, route in drawing.routes {
    for flag in routes.flags(drawing, route) {
      from = drawing.rooms[drawing.room_at(flag.from)]
      to = drawing.rooms[drawing.room_at(flag.to)]
      fault = match flag.fault {
        :skips_grade =>
          "skips from {from.grade.letter} in {from.name} to {to.grade.letter} in {to.name}"
        :no_door => "has no door from {from.name} to {to.name}"
        :staff_through_hatch => "climbs through a hatch from {from.name} to {to.name}"
      }

      text = "{drawing.route_name(at)} {fault}."
      findings.push(Finding { topic: :route_fault(flag.fault), place: :edge(flag.edge()), text })
    }
  }

  findings
}
