// Puts a conflict's chain and its advice into words, each at its place on the drawing.
part of review

fn explain(drawing: Plan, site: Plant, demand: Demand) -> Text {
  gap = pressures.gap_of(site, demand)
  (high, low) = (drawing.rooms[gap.high], drawing.rooms[gap.low])
  match demand {
    :drop(at, flow) => {
      link = site.links[at]
      must = "{high.name} must be {gap.size} Pa above {low.name}"
      kinds = [gap.high, gap.low]
        .filter(
          end => gap.size == site.rules.airlock_drop and pressures.kind_asks(site, link, flow, end)
        )
        .map(end => "{drawing.rooms[end].name} is a {drawing.rooms[end].kind}")
        .join(" and ")
      tie: Text = if kinds.is_empty() { "" } else { ", and because {kinds}" }
      match pressures.least_drop(site, link, flow).1 {
        :keep_dirt_out => "{must} to keep dirt out{tie}."
        :hold_powder_in => "{must} to hold its powder in{tie}."
        :set_by_hand => "{must} for the flow you set{tie}."
        :airlock_kind => "{must} because {kinds}."
        :still_opens => "{low.name} can be only {-gap.size} Pa above {high.name}, or the {link.opening} won't open."
      }
    }
    :at_least(_) if high.fixed is some(fixed) => "{high.name} is fixed at {fixed} Pa."
    :at_most(_) if low.fixed is some(fixed) => "{low.name} is fixed at {fixed} Pa."
    :at_least(_) => "{high.name} can't go below {gap.size} Pa."
    :at_most(_) => "{low.name} can't go above {-gap.size} Pa."
  }
}

// A chain is a loop, so it can start anywhere. It reads best if it ends with the limit that the
// drops run into.
fn chain_findings(drawing: Plan, site: Plant, chain: [Demand]) -> List<Finding> {
  claim every demand in chain {
    any finding in result { highlights(finding, drawing, demand) }
  }

  claim every finding in result { finding.topic is :chain_door(_) | :chain_limit }

  last = chain.find_min_by(demand => pressures.gap_of(site, demand).size)
    else panic("a conflict has a demand")
  edges = drawing.doors.keys()
  told = chain[last + 1..] + chain[..last + 1]
  links = pressures.links_in(told)
  told.map(demand => {
    text = explain(drawing, site, demand)
    match demand {
      :drop(link, _) => {
        position = links.find(link) else panic("the links come from this chain")
        Finding { topic: :chain_door(position + 1), place: :edge(edges[link]), text }
      }
      :at_least(room) | :at_most(room) => Finding {
        topic: :chain_limit,
        place: place_of_room(drawing, room),
        text,
      }
    }
  })
}

fn remedy_findings(drawing: Plan, site: Plant, remedies: [Remedy]) -> List<Finding> {
  proved require site.links.size == drawing.doors.size and remedies.size == site.links.size
  claim shows_advice(result, drawing.doors.keys(), remedies)
  claim every finding in result { finding.topic is :needs_airlock(_, _) | :needs_removal }

  edges = drawing.doors.keys()
  var findings = List<Finding>()
  for at, remedy in remedies {
    door = drawing.door_name(site.links[at])
    (topic, text) = match remedy {
      :leave => continue
      :airlock(grade, kind) =>
        (Topic.needs_airlock(grade, kind), "Put a grade {grade.letter} {kind} airlock at {door}.")
      :remove => (
        Topic.needs_removal,
        "No single airlock was found to settle {door}. Remove it, ease a rule, or try two in a row.",
      )
    }

    findings.push(Finding { topic, place: :edge(edges[at]), text })
  }

  findings
}
