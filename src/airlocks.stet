// Works out which doors need an airlock to settle a plant's conflicts.
//
// An airlock is an ordinary room that isn't dusty, and follows the ordinary rules. It helps because
// it can be above both its neighbors, below both, or share a large drop between its two doors. A
// kind only adds to the rules, so the search uses plain airlocks, and they get their kinds last.
//
// `advise`, at the end, takes these steps:
// 1. `search` adds remedies until they're enough, unless the advice that stands already is.
// 2. `drop_needless` drops each remedy that changing the others can make up for.
// 3. `choose_kinds` gives the airlocks their kinds, and `ease` makes sure that each is needed.
part airlock_spec, rearranging

import ./allowance { Allowance, max_door_checks }
import ./plant { AirlockKind, Grade, Link, Pascals, Plant, Space, outside }
import ./pressures { Demand, can_work }

// What to do about a link. It's removed only where no airlock was found to help.
pub type Remedy = leave | airlock(Grade, AirlockKind) | remove

// A remedy for each link. If the search for it was cut short, there may be better advice.
pub data Advice { remedies: List<Remedy> = [], is_cut_short: Bool = false }

// Returns the grades that an airlock between two rooms may have, best first. A grade in between
// also mends a route's skip, and otherwise an airlock is usually as clean as its cleaner side.
pub fn grades_between(first: Grade, second: Grade) -> List<Grade> {
  low = min(first.cleanliness, second.cleanliness)
  high = max(first.cleanliness, second.cleanliness)
  Grade.all
    .filter(grade => low <= grade.cleanliness <= high)
    .sorted_by(grade => (grade == first or grade == second, -grade.cleanliness))
}

// Returns the plant as it would be with a remedy for each link. A flow that was set by hand stays
// on the door by which the air leaves the airlock.
pub fn apply(site: Plant, remedies: [Remedy]) -> Plant {
  require remedies.size == site.links.size
  claim result.rules == site.rules and site.spaces.is_prefix_of(result.spaces)
  claim result.spaces.size == site.spaces.size + airlock_count(remedies)
  claim result.links.size == link_count(remedies)
  claim every at, link in site.links {
    lock = site.spaces.size + airlock_count(remedies[..at])
    is_followed(result, link, remedies[at], link_count(remedies[..at]), lock)
  }

  var spaces = copy site.spaces, links = List<Link>()
  for at, link in site.links {
    match remedies[at] {
      :leave => links.push(link)
      :remove => {}
      :airlock(grade, kind) => {
        links.push(Link {
          ..link,
          second: spaces.size,
          flow: if link.flow == :backward { link.flow } else { none },
        })

        links.push(Link {
          ..link,
          first: spaces.size,
          flow: if link.flow == :forward { link.flow } else { none },
        })

        spaces.push(Space { grade, airlock: kind })
      }
    }
  }

  Plant { spaces, links, rules: site.rules }
}

fn settles(site: Plant, remedies: [Remedy]) -> Bool {
  claim result == is_enough(site, remedies)

  not pressures.has_conflict(apply(site, remedies))
}

// Returns the plant without its other links.
fn with_only(site: Plant, at: Size) -> Plant {
  Plant { spaces: site.spaces, links: [site.links[at]], rules: site.rules }
}

// Returns which link of the original plant each link of the remedied one comes from.
fn link_origins(remedies: [Remedy]) -> List<Size> {
  var origins = List<Size>()
  for at, remedy in remedies {
    match remedy {
      :leave => origins.push(at)
      :remove => {}
      :airlock(_, _) => origins.extend([at, at])
    }
  }

  origins
}

// Returns the links of the original plant that a conflict of the remedied one passes through.
fn original_links(remedies: [Remedy], chain: [Demand]) -> List<Size> {
  origins = link_origins(remedies)
  Set.of(pressures.links_in(chain).map(at => origins[at])).keys()
}

fn airlocks_for(site: Plant, at: Size) -> List<Remedy> {
  link = site.links[at]
  grades_between(site.spaces[link.first].grade, site.spaces[link.second].grade)
    .map(grade => Remedy.airlock(grade, :plain))
}

fn changed(remedies: [Remedy], at: Size, remedy: Remedy) -> List<Remedy> {
  var next = copy remedies
  next[at] = remedy
  next
}

// An airlock does the most good where the grades are far apart, or there's powder.
fn priority(site: Plant, link: Link) -> (Int, Bool) {
  (first, second) = (site.spaces[link.first], site.spaces[link.second])
  (
    -(first.grade.cleanliness - second.grade.cleanliness).abs(),
    not (first.is_dusty or second.is_dusty),
  )
}

// Chooses what to do about one chain. The best airlock settles the whole plant, and the next best
// settles this chain. Failing those, the chain may need several, or be beyond any.
fn next_remedy(site: Plant, remedies: [Remedy], chain: [Size]) -> (Size, Remedy) {
  ranked = chain.sorted_by(at => priority(site, site.links[at]))
  choices = ranked
    .filter(at => remedies[at] is :leave)
    .flat_map(at => airlocks_for(site, at).map(remedy => (at, remedy)))

  alone = Plant { spaces: site.spaces, links: chain.map(at => site.links[at]), rules: site.rules }
  helpful = choices.filter(((at, remedy)) => settles(alone, chain.map(each => if each == at {
    remedy
  } else {
    remedies[each]
  })))

  for (at, remedy) in helpful {
    if settles(site, changed(remedies, at, remedy)) { return (at, remedy) }
  }

  helpful.first() else choices.first() else (ranked[0], Remedy.remove)
}

// Returns the remedies that ask less of the engineer than `remedy`, least first.
fn milder_than(site: Plant, at: Size, remedy: Remedy) -> List<Remedy> {
  match remedy {
    :leave => []
    :airlock(_, _) => [:leave]
    :remove => [Remedy.leave] + airlocks_for(site, at)
  }
}

// A later remedy can make an earlier one needless, so this eases each until none can be eased.
fn ease(site: Plant, edit remedies: List<Remedy>) {
  proved require is_enough(site, remedies)
  claim is_enough(site, remedies)
  claim is_each_needed(site, remedies)

  var has_eased = true
  while has_eased {
    has_eased = false
    for at in 0..site.links.size {
      for milder in milder_than(site, at, remedies[at]) {
        trial = changed(remedies, at, milder)
        if settles(site, trial) {
          (remedies, has_eased) = (trial, true)
          break
        }
      }
    }
  }
}

// An airlock of a grade in between asks for two drops, so two of them may be needed only for each
// other. This drops each remedy that the other advised links can make up for.
fn drop_needless(site: Plant, edit remedies: List<Remedy>, edit allowance: Allowance) {
  proved require is_enough(site, remedies)
  claim is_enough(site, remedies)

  for at in 0..site.links.size {
    if remedies[at] is :leave { continue }
    others = changed(remedies, at, :leave)
    remedies =
      rearranged(site, others, edit allowance, link => others[link] is not :leave) else continue
  }
}

// Settles one chain at a time. A link is removed only if no airlocks would keep it, or the
// allowance runs out.
fn search(site: Plant, edit allowance: Allowance) -> List<Remedy> {
  claim is_enough(site, result)

  var remedies = List.filled(site.links.size, Remedy.leave)
  while pressures.find_conflict(apply(site, remedies)) is some(chain) {
    (at, remedy) = next_remedy(site, remedies, original_links(remedies, chain))
    remedies[at] = remedy
  }

  // This comes first because it keeps the best grades, where that's enough to keep a link.
  ease(site, edit remedies)
  for at in 0..site.links.size {
    if remedies[at] is not :remove { continue }
    remedies =
      rearranged(site, changed(remedies, at, :leave), edit allowance, _ => true) else continue
  }

  remedies
}

// Returns the first kind that works for an airlock at one link, beside the other `remedies`. A
// cascade works only if the rules would send air through it.
pub fn first_working_kind(site: Plant, remedies: [Remedy], at: Size, grade: Grade) -> AirlockKind? {
  require at < remedies.size and remedies.size == site.links.size
  claim if result is some(kind) {
    is_enough(site, remedies.with_item_at(at, :airlock(grade, kind)))
  }

  as_cascade = apply(with_only(site, at), [:airlock(grade, :cascade)])
  for kind in [AirlockKind.cascade, :bubble, :sink] {
    if kind is :cascade and not pressures.passes_through(as_cascade, site.spaces.size) { continue }
    if settles(site, changed(remedies, at, :airlock(grade, kind))) { return kind }
  }

  none
}

// Gives a kind to each airlock that isn't in `kept`. Later kinds only rule more out, so none of
// them can make an earlier choice the wrong one.
fn choose_kinds(site: Plant, edit remedies: List<Remedy>, kept: [Remedy]) {
  proved require is_enough(site, remedies)
  claim is_enough(site, remedies)

  for at in 0..site.links.size {
    :airlock(grade, _) = remedies[at] else continue
    if kept.get(at) is some(:airlock(_, _)) { continue }
    kind = first_working_kind(site, remedies, at, grade) else continue
    remedies[at] = :airlock(grade, kind)
  }
}

// Together the remedies leave no conflict, and each is needed, even if the search is cut short,
// though another set might be smaller. It starts from the `standing` advice if that's enough, and
// then keeps its kinds.
pub fn advise(
  site: Plant,
  standing: Advice = Advice {},
  max_checks: Int = max_door_checks,
) -> Advice {
  claim is_enough(site, result.remedies)
  claim is_each_needed(site, result.remedies)

  stands = standing.remedies.size == site.links.size and settles(site, standing.remedies)
  var allowance = Allowance(max_checks, site.links.size)
  var remedies = if stands { copy standing.remedies } else { search(site, edit allowance) }

  // Going on with a search that was cut short could make a waste of the airlocks built since.
  was_cut_short = stands and standing.is_cut_short
  if not was_cut_short { drop_needless(site, edit remedies, edit allowance) }

  // Easing may put an airlock where a link was to be removed, and that needs a kind too.
  loop {
    choose_kinds(site, edit remedies, kept: if stands { standing.remedies } else { [] })
    chosen = copy remedies
    ease(site, edit remedies)
    if remedies == chosen {
      return Advice { remedies, is_cut_short: was_cut_short or allowance.has_run_out }
    }
  }
}
