// The four warnings: one of dirty air in a dusty room, and three about airlocks. None of them stops
// the pressures from working.
part of review

// The exception for dusty rooms lets dirt in, so the engineer is told wherever it's used.
fn dirt_warnings(drawing: Plan, site: Plant) -> List<Finding> {
  claim every finding in result { finding.topic is :warning(_) }

  if not site.rules.dusty_may_draw_dirt { return [] }
  edges = drawing.doors.keys()
  var findings = List<Finding>()
  for at, link in site.links {
    for (from, to) in [(link.first, link.second), (link.second, link.first)] {
      (source, target) = (drawing.rooms[from], drawing.rooms[to])
      if target.purpose is :dusty and target.grade.cleanliness > source.grade.cleanliness {
        text = "To hold its powder in, {target.name} draws dirtier air from {source.name}."
        findings.push(Finding { topic: :warning(:dirty_air), place: :edge(edges[at]), text })
      }
    }
  }

  findings
}

fn door_count_warnings(drawing: Plan, site: Plant) -> List<Finding> {
  claim every finding in result { finding.topic is :warning(_) }

  var findings = List<Finding>()
  for at, room in drawing.rooms {
    if room.purpose is not :airlock { continue }
    count = site.links.count(link => link.first == at or link.second == at)
    if count == 2 { continue }
    text = "An airlock has two doors, but {room.name} has {count}."
    findings.push(Finding { topic: :warning(:door_count), place: place_of_room(drawing, at), text })
  }

  findings
}

fn cascade_warnings(drawing: Plan, site: Plant) -> List<Finding> {
  proved require identical(site, drawing.plant())
  claim every levels: List<Int> {
    if pressures.works(site, levels) { warns_of_cascades(result, drawing, site, levels) }
  }

  claim every finding in result { finding.topic is :warning(_) }

  var findings = List<Finding>()
  for at, room in drawing.rooms {
    if room.kind is not :cascade or pressures.passes_through(site, at) { continue }
    text =
      "The rules don't send air through {room.name}, a cascade. Set a flow, or choose another kind."
    findings.push(Finding {
      topic: :warning(:no_way_through),
      place: place_of_room(drawing, at),
      text,
    })
  }

  findings
}

fn weak_door_warnings(drawing: Plan, site: Plant, levels: [Int]) -> List<Finding> {
  proved require identical(site, drawing.plant()) and levels.size == drawing.rooms.size
  claim warns_of_weak_doors(result, drawing, levels)
  claim every finding in result { finding.topic is :warning(_) }

  edges = drawing.doors.keys()
  least = site.rules.airlock_drop
  var findings = List<Finding>()
  for at, link in site.links {
    if site.spaces[link.first].airlock is none and site.spaces[link.second].airlock is none {
      continue
    }

    drop = (levels[link.first] - levels[link.second]).abs()
    if drop >= least { continue }
    text = "An airlock needs {least} Pa at each door, but {drawing.door_name(link)} has {drop}."
    findings.push(Finding { topic: :warning(:weak_door), place: :edge(edges[at]), text })
  }

  findings
}
