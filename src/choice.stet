// Finds the parts of a filter that are worth splitting.

import ./alternatives { alternatives_of }
import ./compromise { Obstacle }
import ./diagnosis { placing_obstacle }
import ./draft { Draft }
import ./filter { Filter }
import ./forms { term_texts }
import ./grouping { together }
import ./overlap { are_runs, run_starts }
import ./part { Part, are_spelled_by }
import ./placing { placed_alone }
import ./query { Query }
import ./service { Service }
import ./sides { are_sides_of }

// A part that one query loosens or drops, and that several might not.
internal type Choice {
  internal readonly position: Size,  // Which of the filter's parts it is.
  internal readonly whole: Filter,
  internal readonly obstacle: Obstacle,  // The OR, nesting or room that one query lacks for it.
  internal readonly alternatives: List<Part>,
  internal readonly run_starts: List<Size>,  // No record passes two alternatives of one run.
}
  claim are_sides_of(@alternatives, @whole, is_negated: false)
  claim are_runs(@run_starts, @alternatives.map(each => each.filter))

// `lowered` has the filter's parts before they went into the single query, and `placed` after.
internal fn parts_to_split(service: Service, lowered: [Part], placed: [Part]) -> List<Choice> {
  claim every choice in result {
    are_spelled_by(choice.alternatives, service)
      and choice.position < placed.size
      and choice.whole == placed[choice.position].filter
  }

  unlimited = service.without_limits()
  sent_count = placed.count(part => part.is_sent())
  var choices = List<Choice>()
  for position, part in placed {
    if part.is_exact() { continue }

    // If the limits make no difference, it's loosened for another reason, such as a loose operator.
    best = placed_alone(unlimited, Part(unlimited, part.filter)).query
    sent_in_some_shape = if part.stage is :squeezed { part.query } else { lowered[position].query }
    if sent_in_some_shape == best { continue }

    // This lowers each value of a list by itself, so it comes after the cheaper test.
    alternatives = alternatives_of(service, unlimited, part.filter) else continue
    if has_all(service, part.query, alternatives) { continue }

    obstacle = placing_obstacle(service, best, part.is_alone(sent_count))
    if obstacle is :no_conjunction { continue }
    starts = run_starts(alternatives.map(each => each.filter))
    choices.push(Choice {
      position,
      whole: part.filter,
      obstacle,
      alternatives,
      run_starts: starts,
    })
  }

  choices
}

// Whether one search for all of the alternatives would send just this query, and need a check too.
// Then what's lacking is inside one of them, where a split doesn't help.
fn has_all(service: Service, query: Query, alternatives: [Part]) -> Bool {
  proved require are_spelled_by(alternatives, service)

  if query.is_everything() { return false }
  sent = query.members(:disjunction)
  group = together(service, Draft.new().space(service), alternatives)
  wanted = group.query.members(:disjunction)
  not group.is_exact() and Set.of(sent.map(term_texts)) == Set.of(wanted.map(term_texts))
}
