// What a review has to say, in terms of the drawing and the marks that the engineer sees.
part of review

spec fn highlights(finding: Finding, drawing: Plan, demand: Demand) -> Bool {
  match demand {
    :drop(link, _) => finding.kind is :chain_door(_)
      and finding.place is :edge(edge)
      and drawing.doors.keys().get(link) == edge
    :at_least(room) | :at_most(room) => finding.kind is :chain_limit
      and finding.place is :tile(tile)
      and drawing.floor.get(tile) == room
  }
}

// Whatever the pressures, they break a rule at a highlighted door, or a highlighted room's limit.
spec fn highlights_a_conflict(findings: [Finding], drawing: Plan, site: Plant) -> Bool {
  every levels: List<Int> {
    any demand: Demand {
      pressures.belongs(site, demand)
        and not pressures.meets(site, demand, levels)
        and any finding in findings { highlights(finding, drawing, demand) }
    }
  }
}

spec fn shows_remedy(finding: Finding, edge: Edge, remedy: Remedy) -> Bool {
  finding.place == :edge(edge) and match remedy {
    :leave => false
    :airlock(grade, kind) => finding.kind == :needs_airlock(grade, kind)
    :shut => finding.kind is :beyond_airlock
  }
}

// Each door that has a remedy is marked with it, and there's no other advice.
spec fn shows_advice(findings: [Finding], edges: [Edge], remedies: [Remedy]) -> Bool {
  remedies.size == edges.size
    and (every at, remedy in remedies {
      remedy is :leave or any finding in findings { shows_remedy(finding, edges[at], remedy) }
    })
    and every finding in findings {
      finding.kind is not :needs_airlock(_, _) | :beyond_airlock
        or any at, remedy in remedies { shows_remedy(finding, edges[at], remedy) }
    }
}

spec fn is_about_a_conflict(kind: Kind) -> Bool {
  kind is :chain_door(_) | :chain_limit | :needs_airlock(_, _) | :beyond_airlock
}

spec fn flags_skip(finding: Finding, from: Tile, to: Tile) -> Bool {
  finding.kind is :route_fault(:skips_grade)
    and finding.place is :edge(edge)
    and edge.separates(from, to)
}

spec fn flags_skips_of(findings: [Finding], drawing: Plan, route: Route) -> Bool {
  every at in 1..route.path.size {
    (from, to) = (route.path[at - 1], route.path[at])
    not routes.is_skip(drawing, from, to)
      or any finding in findings { flags_skip(finding, from, to) }
  }
}

// A flag for a skip is at a door where some route does skip a grade.
spec fn is_no_false_skip(finding: Finding, drawing: Plan) -> Bool {
  finding.kind is not :route_fault(:skips_grade) or any route in drawing.routes {
    any at in 1..route.path.size {
      (from, to) = (route.path[at - 1], route.path[at])
      routes.is_skip(drawing, from, to) and flags_skip(finding, from, to)
    }
  }
}

// The way that a door's flow has to be set, for air to go from one tile to the next.
spec fn heading(from: Tile, to: Tile) -> Flow {
  if to.x > from.x or to.y > from.y { :forward } else { :backward }
}

// Step through any door of the drawing, either way. Pressures that work for its plant, as a
// review's do, meet each rule between the rooms on the door's two sides.
pub proof fn each_door_is_safe(drawing: Plan, levels: [Int], from: Tile, to: Tile) {
  require from.touches(to) and drawing.doors.has(Edge.between(from, to))
  require pressures.works(drawing.plant(), levels)

  spec door = drawing.doors[Edge.between(from, to)]
  spec source = drawing.rooms[drawing.room_at(from)]
  spec target = drawing.rooms[drawing.room_at(to)]
  spec drop = levels[drawing.room_at(from)] - levels[drawing.room_at(to)]
  spec rules = drawing.rules
  spec is_excused = source.purpose is :dusty and rules.dusty_may_draw_dirt
  claim if Int(source.grade) > Int(target.grade) and not is_excused { drop >= rules.grade_drop }
  claim if target.purpose is :dusty { drop >= rules.dust_drop }
  claim if door.flow == heading(from, to) { drop >= rules.set_flow_drop }
  claim drop <= if door.opening is :door { rules.max_across_door } else { rules.max_across_hatch }

  // No powder gets out and no dirt gets in, even where the air is still.
  claim if drop >= 0 {
    source.purpose is not :dusty
      and (Int(source.grade) >= Int(target.grade) or target.purpose is :dusty)
  }

  if drawing.doors.keys().find(Edge.between(from, to)) is some(at) {
    prove pressures.meets(drawing.plant(), :drop(at, :forward), levels)
    prove pressures.meets(drawing.plant(), :drop(at, :backward), levels)
  }
}
