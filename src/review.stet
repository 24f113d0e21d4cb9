// Everything that the program has to say about a plan: its pressures, and what's wrong with it.
part review_spec

import ./airlocks { Advice, Remedy }
import ./grid { Edge, Place, Tile }
import ./plan { Plan, Room, Route }
import ./plant { AirlockKind, Flow, Grade, Plant }
import ./pressures { Demand }
import ./routes

pub type Concern = dirty_air | door_count | no_way_through | weak_door

// What a finding is about.
pub type Topic =
  | needs_airlock(Grade, AirlockKind)
  | needs_removal
  | chain_door(number: Size)  // Its place in the chain, from 1.
  | chain_limit
  | route_fault(routes.Fault)
  | warning(Concern)

pub data Finding { topic: Topic, place: Place, text: Text }

// `shortfall` is how many pascals the demands of the chain are from fitting.
pub type Verdict = assigned(List<Int>) | impossible(shortfall: Int)

// The advice is empty unless there's a conflict. The findings put it into words, with all the rest.
pub data Review { verdict: Verdict, advice: Advice = Advice {}, findings: List<Finding> }

// `standing` is the advice to keep if it still helps, as standing_advice.stet decides.
pub fn Review.of(drawing: Plan, standing: Advice = Advice {}) -> Review {
  claim if result.verdict is :assigned(levels) { pressures.works(drawing.plant(), levels) }
  claim if result.verdict is :impossible(_) {
    every levels: List<Int> { not pressures.works(drawing.plant(), levels) }
  }

  claim if result.verdict is :impossible(_) {
    highlights_a_conflict(result.findings, drawing, drawing.plant())
  } else {
    every finding in result.findings { not is_about_a_conflict(finding.topic) }
  }

  claim if result.verdict is :impossible(_) {
    result.advice == airlocks.advise(drawing.plant(), standing)
      and shows_advice(result.findings, drawing.doors.keys(), result.advice.remedies)
  } else {
    result.advice == Advice {}
  }

  claim if result.verdict is :assigned(levels) {
    warns_of_weak_doors(result.findings, drawing, levels)
      and warns_of_cascades(result.findings, drawing, drawing.plant(), levels)
  }

  claim every route in drawing.routes { flags_skips_of(result.findings, drawing, route) }
  claim every finding in result.findings { is_no_false_skip(finding, drawing) }

  site = drawing.plant()
  others = route_findings(drawing)
    + dirt_warnings(drawing, site)
    + door_count_warnings(drawing, site)
    + cascade_warnings(drawing, site)
  match pressures.assign(site) {
    :assigned(levels) => Review {
      verdict: :assigned(levels),
      findings: others + weak_door_warnings(drawing, site, levels),
    }
    :conflict(chain) => {
      advice = airlocks.advise(site, standing)
      Review {
        verdict: :impossible(chain.sum(demand => pressures.gap_of(site, demand).size)),
        findings: chain_findings(drawing, site, chain)
          + remedy_findings(drawing, site, advice.remedies)
          + others,
        advice,
      }
    }
  }
}

// Returns how much lower the pressure is beyond an edge, going right or down.
pub fn Review.drop_across(self, drawing: Plan, edge: Edge) -> Int? {
  :assigned(levels) = @verdict else return none
  (near, far) = drawing.rooms_beside(edge)
  levels[near] - levels[far]
}

pub fn Review.advised_airlock(self, edge: Edge) -> (Grade, AirlockKind)? {
  claim if result is some((grade, kind)) {
    any finding in @findings { shows_remedy(finding, edge, :airlock(grade, kind)) }
  } else {
    every finding in @findings {
      finding.topic is not :needs_airlock(_, _) or finding.place != :edge(edge)
    }
  }

  for finding in @findings {
    if finding.topic is :needs_airlock(grade, kind) and finding.place == :edge(edge) {
      return (grade, kind)
    }
  }

  none
}

fn place_of_room(drawing: Plan, room: Size) -> Place { :tile(drawing.tiles_by_room()[room][0]) }

fn explain(drawing: Plan, site: Plant, demand: Demand) -> Text {
  gap = pressures.gap_of(site, demand)
  (high, low) = (drawing.rooms[gap.high], drawing.rooms[gap.low])
  match demand {
    :drop(at, flow) => {
      link = site.links[at]
      must = "{high.name} must be {gap.size} Pa above {low.name}"
      kinds = [gap.high, gap.low]
        .filter(
          end => gap.size == site.rules.airlock_drop and pressures.kind_asks(site, link, flow, end)
        )
        .map(end => "{drawing.rooms[end].name} is a {drawing.rooms[end].kind}")
        .join(" and ")
      tie: Text = if kinds.is_empty() { "" } else { ", and because {kinds}" }
      match pressures.least_drop(site, link, flow).1 {
        :keep_dirt_out => "{must} to keep dirt out{tie}."
        :hold_powder_in => "{must} to hold its powder in{tie}."
        :set_by_hand => "{must} for the flow you set{tie}."
        :airlock_kind => "{must} because {kinds}."
        :still_opens => "{low.name} can be only {-gap.size} Pa above {high.name}, or the {link.opening} won't open."
      }
    }
    :at_least(_) if high.fixed is some(fixed) => "{high.name} is fixed at {fixed} Pa."
    :at_most(_) if low.fixed is some(fixed) => "{low.name} is fixed at {fixed} Pa."
    :at_least(_) => "{high.name} can't go below {gap.size} Pa."
    :at_most(_) => "{low.name} can't go above {-gap.size} Pa."
  }
}

// A chain is a loop, so it can start anywhere. It reads best if it ends with the limit that the
// drops run into.
fn chain_findings(drawing: Plan, site: Plant, chain: [Demand]) -> List<Finding> {
  claim every demand in chain {
    any finding in result { highlights(finding, drawing, demand) }
  }

  claim every finding in result { finding.topic is :chain_door(_) | :chain_limit }

  last = chain.find_min_by(demand => pressures.gap_of(site, demand).size)
    else panic("a conflict has a demand")
  edges = drawing.doors.keys()
  told = chain[last + 1..] + chain[..last + 1]
  links = pressures.links_in(told)
  told.map(demand => {
    text = explain(drawing, site, demand)
    match demand {
      :drop(link, _) => {
        position = links.find(link) else panic("the links come from this chain")
        Finding { topic: :chain_door(position + 1), place: :edge(edges[link]), text }
      }
      :at_least(room) | :at_most(room) => Finding {
        topic: :chain_limit,
        place: place_of_room(drawing, room),
        text,
      }
    }
  })
}

fn remedy_findings(drawing: Plan, site: Plant, remedies: [Remedy]) -> List<Finding> {
  proved require site.links.size == drawing.doors.size and remedies.size == site.links.size
  claim shows_advice(result, drawing.doors.keys(), remedies)
  claim every finding in result { finding.topic is :needs_airlock(_, _) | :needs_removal }

  edges = drawing.doors.keys()
  var findings = List<Finding>()
  for at, remedy in remedies {
    door = drawing.door_name(site.links[at])
    (topic, text) = match remedy {
      :leave => continue
      :airlock(grade, kind) =>
        (Topic.needs_airlock(grade, kind), "Put a grade {grade.letter} {kind} airlock at {door}.")
      :remove => (
        Topic.needs_removal,
        "No single airlock was found to settle {door}. Remove it, ease a rule, or try two in a row.",
      )
    }

    findings.push(Finding { topic, place: :edge(edges[at]), text })
  }

  findings
}

fn route_findings(drawing: Plan) -> List<Finding> {
  claim every route in drawing.routes { flags_skips_of(result, drawing, route) }
  claim every finding in result {
    finding.topic is :route_fault(_) and is_no_false_skip(finding, drawing)
  }

  var findings = List<Finding>()
  for at, route in drawing.routes {
    for flag in routes.flags(drawing, route) {
      from = drawing.rooms[drawing.room_at(flag.from)]
      to = drawing.rooms[drawing.room_at(flag.to)]
      fault = match flag.fault {
        :skips_grade =>
          "skips from {from.grade.letter} in {from.name} to {to.grade.letter} in {to.name}"
        :no_door => "has no door from {from.name} to {to.name}"
        :staff_through_hatch => "climbs through a hatch from {from.name} to {to.name}"
      }

      text = "{drawing.route_name(at)} {fault}."
      findings.push(Finding { topic: :route_fault(flag.fault), place: :edge(flag.edge()), text })
    }
  }

  findings
}

// The exception for dusty rooms lets dirt in, so the engineer is told wherever it's used.
fn dirt_warnings(drawing: Plan, site: Plant) -> List<Finding> {
  claim every finding in result { finding.topic is :warning(_) }

  if not site.rules.dusty_may_draw_dirt { return [] }
  edges = drawing.doors.keys()
  var findings = List<Finding>()
  for at, link in site.links {
    for (from, to) in [(link.first, link.second), (link.second, link.first)] {
      (source, target) = (drawing.rooms[from], drawing.rooms[to])
      if target.purpose is :dusty and target.grade.cleanliness > source.grade.cleanliness {
        text = "To hold its powder in, {target.name} draws dirtier air from {source.name}."
        findings.push(Finding { topic: :warning(:dirty_air), place: :edge(edges[at]), text })
      }
    }
  }

  findings
}

fn door_count_warnings(drawing: Plan, site: Plant) -> List<Finding> {
  claim every finding in result { finding.topic is :warning(_) }

  var findings = List<Finding>()
  for at, room in drawing.rooms {
    if room.purpose is not :airlock { continue }
    count = site.links.count(link => link.first == at or link.second == at)
    if count == 2 { continue }
    text = "An airlock has two doors, but {room.name} has {count}."
    findings.push(Finding { topic: :warning(:door_count), place: place_of_room(drawing, at), text })
  }

  findings
}

fn cascade_warnings(drawing: Plan, site: Plant) -> List<Finding> {
  proved require identical(site, drawing.plant())
  claim every levels: List<Int> {
    if pressures.works(site, levels) { warns_of_cascades(result, drawing, site, levels) }
  }

  claim every finding in result { finding.topic is :warning(_) }

  var findings = List<Finding>()
  for at, room in drawing.rooms {
    if room.kind is not :cascade or pressures.passes_through(site, at) { continue }
    text =
      "The rules don't send air through {room.name}, a cascade. Set a flow, or choose another kind."
    findings.push(Finding {
      topic: :warning(:no_way_through),
      place: place_of_room(drawing, at),
      text,
    })
  }

  findings
}

fn weak_door_warnings(drawing: Plan, site: Plant, levels: [Int]) -> List<Finding> {
  proved require identical(site, drawing.plant()) and levels.size == drawing.rooms.size
  claim warns_of_weak_doors(result, drawing, levels)
  claim every finding in result { finding.topic is :warning(_) }

  edges = drawing.doors.keys()
  least = site.rules.airlock_drop
  var findings = List<Finding>()
  for at, link in site.links {
    if site.spaces[link.first].airlock is none and site.spaces[link.second].airlock is none {
      continue
    }

    drop = (levels[link.first] - levels[link.second]).abs()
    if drop >= least { continue }
    text = "An airlock needs {least} Pa at each door, but {drawing.door_name(link)} has {drop}."
    findings.push(Finding { topic: :warning(:weak_door), place: :edge(edges[at]), text })
  }

  findings
}
