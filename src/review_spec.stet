// What a review has to say, in terms of the drawing and the marks that the engineer sees.
part of review

spec fn highlights(finding: Finding, drawing: Plan, demand: Demand) -> Bool {
  match demand {
    :drop(link, _) => finding.topic is :chain_door(_)
      and finding.place is :edge(edge)
      and drawing.doors.keys().get(link) == edge
    :at_least(room) | :at_most(room) => finding.topic is :chain_limit
      and finding.place is :tile(tile)
      and drawing.floor.get(tile) == room
  }
}

// Whatever the pressures, they break a rule at a highlighted door, or a highlighted room's limit.
spec fn highlights_a_conflict(findings: [Finding], drawing: Plan, site: Plant) -> Bool {
  every levels: List<Int> {
    any demand: Demand {
      pressures.belongs(site, demand)
        and not pressures.meets(site, demand, levels)
        and any finding in findings { highlights(finding, drawing, demand) }
    }
  }
}

spec fn shows_remedy(finding: Finding, edge: Edge, remedy: Remedy) -> Bool {
  finding.place == :edge(edge) and match remedy {
    :leave => false
    :airlock(grade, kind) => finding.topic == :needs_airlock(grade, kind)
    :remove => finding.topic is :needs_removal
  }
}

// Each door that has a remedy is marked with it, and there's no other advice.
spec fn shows_advice(findings: [Finding], edges: [Edge], remedies: [Remedy]) -> Bool {
  remedies.size == edges.size
    and (every at, remedy in remedies {
      remedy is :leave or any finding in findings { shows_remedy(finding, edges[at], remedy) }
    })
    and every finding in findings {
      finding.topic is not :needs_airlock(_, _) | :needs_removal
        or any at, remedy in remedies { shows_remedy(finding, edges[at], remedy) }
    }
}

spec fn is_about_a_conflict(topic: Topic) -> Bool {
  topic is :chain_door(_) | :chain_limit | :needs_airlock(_, _) | :needs_removal
}

spec fn flags_skip(finding: Finding, from: Tile, to: Tile) -> Bool {
  finding.topic is :route_fault(:skips_grade)
    and finding.place is :edge(edge)
    and edge.separates(from, to)
}

spec fn flags_skips_of(findings: [Finding], drawing: Plan, route: Route) -> Bool {
  every at in 1..route.path.size {
    (from, to) = (route.path[at - 1], route.path[at])
    not routes.is_skip(drawing, from, to)
      or any finding in findings { flags_skip(finding, from, to) }
  }
}

// A flag for a skip is at a door where some route does skip a grade.
spec fn is_no_false_skip(finding: Finding, drawing: Plan) -> Bool {
  finding.topic is not :route_fault(:skips_grade) or any route in drawing.routes {
    any at in 1..route.path.size {
      (from, to) = (route.path[at - 1], route.path[at])
      routes.is_skip(drawing, from, to) and flags_skip(finding, from, to)
    }
  }
}

// Each door of an airlock has the airlock drop across it, or a warning at it.
spec fn warns_of_weak_doors(findings: [Finding], drawing: Plan, levels: [Int]) -> Bool {
  levels.size == drawing.rooms.size and every edge in drawing.doors.keys() {
    (near, far) = (drawing.room_at(edge.tile), drawing.room_at(edge.far_tile()))
    (drawing.rooms[near].purpose is not :airlock and drawing.rooms[far].purpose is not :airlock)
      or (levels[near] - levels[far]).abs() >= drawing.rules.airlock_drop
      or any finding in findings {
        finding.topic is :warning(:weak_door) and finding.place == :edge(edge)
      }
  }
}

spec fn warns_of_cascade(finding: Finding, drawing: Plan, room: Size) -> Bool {
  finding.topic is :warning(:no_way_through)
    and finding.place is :tile(tile)
    and drawing.floor.get(tile) == room
}

// Air passes through each cascade, or there's a warning in it.
spec fn warns_of_cascades(findings: [Finding], drawing: Plan, site: Plant, levels: [Int]) -> Bool {
  every at, room in drawing.rooms {
    room.kind is not :cascade
      or pressures.flows_through(site, at, levels)
      or any finding in findings { warns_of_cascade(finding, drawing, at) }
  }
}

// The way that a door's flow has to be set, for air to go from one tile to the next.
spec fn heading(from: Tile, to: Tile) -> Flow {
  if to.x > from.x or to.y > from.y { :forward } else { :backward }
}

// Step through any door of the drawing, either way. Pressures that work for its plant, as a
// review's do, meet each rule between the rooms on the door's two sides.
pub proof fn each_door_is_safe(drawing: Plan, levels: [Int], from: Tile, to: Tile) {
  require from.touches(to) and drawing.doors.has(Edge.between(from, to))
  require pressures.works(drawing.plant(), levels)

  spec door = drawing.doors[Edge.between(from, to)]
  spec source = drawing.rooms[drawing.room_at(from)]
  spec target = drawing.rooms[drawing.room_at(to)]
  spec drop = levels[drawing.room_at(from)] - levels[drawing.room_at(to)]
  spec rules = drawing.rules
  spec is_excused = source.purpose is :dusty and rules.dusty_may_draw_dirt
  claim if Int(source.grade) > Int(target.grade) and not is_excused { drop >= rules.grade_drop }
  claim if target.purpose is :dusty { drop >= rules.dust_drop }
  claim if door.flow == heading(from, to) { drop >= rules.set_flow_drop }
  claim if source.kind is :bubble or target.kind is :sink { drop >= rules.airlock_drop }

  // A cascade adds its drop to a way that's required. With none, it draws from any room that's not
  // an airlock.
  spec is_required = (Int(source.grade) > Int(target.grade) and not is_excused)
    or target.purpose is :dusty
    or door.flow == heading(from, to)
  spec is_free = source.grade == target.grade and source.purpose is :ordinary and door.flow is none
  claim if source.kind is :cascade and is_required { drop >= rules.airlock_drop }
  claim if target.kind is :cascade and (is_required or is_free) { drop >= rules.airlock_drop }
  claim drop <= if door.opening is :door { rules.max_across_door } else { rules.max_across_hatch }

  // No powder gets out and no dirt gets in, even where the air is still.
  claim if drop >= 0 {
    source.purpose is not :dusty
      and (Int(source.grade) >= Int(target.grade) or target.purpose is :dusty)
  }

  if drawing.doors.keys().find(Edge.between(from, to)) is some(at) {
    prove pressures.meets(drawing.plant(), :drop(at, :forward), levels)
    prove pressures.meets(drawing.plant(), :drop(at, :backward), levels)
  }
}
