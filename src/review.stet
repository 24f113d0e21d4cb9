// Everything that the program has to say about a plan: its pressures, and what's wrong with it.
// This file gives the verdict, and gathers the findings from the other parts.
part review_spec, conflict_findings, route_findings, warnings

import ./airlocks { Advice, Remedy }
import ./grid { Edge, Place, Tile }
import ./plan { Plan, Route }
import ./plant { AirlockKind, Flow, Grade, Plant }
import ./pressures { Demand }
import ./routes

pub type Concern = dirty_air | door_count | no_way_through | weak_door

// What a finding is about.
pub type Topic =
  | needs_airlock(Grade, AirlockKind)
  | needs_removal
  | chain_door(number: Size)  // Its place in the chain, from 1.
  | chain_limit
  | route_fault(routes.Fault)
  | warning(Concern)

pub data Finding { topic: Topic, place: Place, text: Text }

// `shortfall` is how many pascals the demands of the chain are from fitting.
pub type Verdict = assigned(List<Int>) | impossible(shortfall: Int)

// The advice is empty unless there's a conflict. The findings put it into words, with all the rest.
pub data Review { verdict: Verdict, advice: Advice = Advice {}, findings: List<Finding> }

// `standing` is the advice to keep if it still helps, as standing_advice.stet decides.
pub fn Review.of(drawing: Plan, standing: Advice = Advice {}) -> Review {
  claim if result.verdict is :assigned(levels) { pressures.works(drawing.plant(), levels) }
  claim if result.verdict is :impossible(_) {
    every levels: List<Int> { not pressures.works(drawing.plant(), levels) }
  }

  claim if result.verdict is :impossible(_) {
    highlights_a_conflict(result.findings, drawing, drawing.plant())
  } else {
    every finding in result.findings { not is_about_a_conflict(finding.topic) }
  }

  claim if result.verdict is :impossible(_) {
    result.advice == airlocks.advise(drawing.plant(), standing)
      and shows_advice(result.findings, drawing.doors.keys(), result.advice.remedies)
  } else {
    result.advice == Advice {}
  }

  claim if result.verdict is :assigned(levels) {
    warns_of_weak_doors(result.findings, drawing, levels)
      and warns_of_cascades(result.findings, drawing, drawing.plant(), levels)
  }

  claim every route in drawing.routes { flags_skips_of(result.findings, drawing, route) }
  claim every finding in result.findings { is_no_false_skip(finding, drawing) }

  site = drawing.plant()
  others = route_findings(drawing)
    + dirt_warnings(drawing, site)
    + door_count_warnings(drawing, site)
    + cascade_warnings(drawing, site)
  match pressures.assign(site) {
    :assigned(levels) => Review {
      verdict: :assigned(levels),
      findings: others + weak_door_warnings(drawing, site, levels),
    }
    :conflict(chain) => {
      advice = airlocks.advise(site, standing)
      Review {
        verdict: :impossible(chain.sum(demand => pressures.gap_of(site, demand).size)),
        findings: chain_findings(drawing, site, chain)
          + remedy_findings(drawing, site, advice.remedies)
          + others,
        advice,
      }
    }
  }
}

// Returns how much lower the pressure is beyond an edge, going right or down.
pub fn Review.drop_across(self, drawing: Plan, edge: Edge) -> Int? {
  :assigned(levels) = @verdict else return none
  (near, far) = drawing.rooms_beside(edge)
  levels[near] - levels[far]
}

pub fn Review.advised_airlock(self, edge: Edge) -> (Grade, AirlockKind)? {
  claim if result is some((grade, kind)) {
    any finding in @findings { shows_remedy(finding, edge, :airlock(grade, kind)) }
  } else {
    every finding in @findings {
      finding.topic is not :needs_airlock(_, _) or finding.place != :edge(edge)
    }
  }

  for finding in @findings {
    if finding.topic is :needs_airlock(grade, kind) and finding.place == :edge(edge) {
      return (grade, kind)
    }
  }

  none
}

fn place_of_room(drawing: Plan, room: Size) -> Place { :tile(drawing.tiles_by_room()[room][0]) }
