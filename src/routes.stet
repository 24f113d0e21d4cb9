// Traces routes, and flags the steps that break a rule.
import ./grid { Edge, Tile }
import ./plan { Plan, Route }

pub type Fault = skips_grade | no_door | staff_through_hatch

pub data Flag { fault: Fault, from: Tile, to: Tile }

pub fn Flag.edge(self) -> Edge { Edge.between(@from, @to) }

// Returns what stops this traffic from crossing an edge.
pub fn obstacle(drawing: Plan, traffic: plan.Traffic, edge: Edge) -> Fault? {
  if not drawing.is_wall(edge) { return none }
  door = drawing.doors.get(edge) else return :no_door
  if door.opening is :hatch and traffic is :staff { :staff_through_hatch } else { none }
}

// Some grade lies between those of the two tiles.
pub spec fn is_skip(drawing: Plan, from: Tile, to: Tile) -> Bool {
  before = Int(drawing.rooms[drawing.room_at(from)].grade)
  after = Int(drawing.rooms[drawing.room_at(to)].grade)
  before + 1 < after or after + 1 < before
}

// The plan may have changed since the route was traced, so it may now cross a wall.
pub fn flags(drawing: Plan, route: Route) -> List<Flag> {
  // Every skip is flagged, at the step where it happens.
  claim every at in 1..route.path.size {
    if is_skip(drawing, route.path[at - 1], route.path[at]) {
      result.has(Flag { fault: :skips_grade, from: route.path[at - 1], to: route.path[at] })
    }
  }

  // Nothing else is called a skip.
  claim every flag in result {
    if flag.fault is :skips_grade { is_skip(drawing, flag.from, flag.to) }
  }

  claim every flag in result {
    any at in 1..route.path.size {
      flag.from == route.path[at - 1] and flag.to == route.path[at]
    }
  }

  var found = List<Flag>()
  for at in 1..route.path.size {
    (from, to) = (route.path[at - 1], route.path[at])
    before = drawing.rooms[drawing.room_at(from)].grade
    after = drawing.rooms[drawing.room_at(to)].grade
    if (before.cleanliness - after.cleanliness).abs() > 1 {
      found.push(Flag { fault: :skips_grade, from, to })
    }

    if obstacle(drawing, route.traffic, Edge.between(from, to)) is some(fault) {
      found.push(Flag { fault, from, to })
    }
  }

  found
}
