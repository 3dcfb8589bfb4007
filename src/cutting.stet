// Works out which parts the single query cuts or drops for room. Their explanations don't settle
// that, since a part may be too long and still fit in another shape, or lack an operator as well.

import ./diagnosis { placing_obstacle }
import ./filter { Filter }
import ./forms { factored, implied_clauses, term_texts }
import ./gathering { with_lists }
import ./lowering { lower }
import ./part { Part }
import ./query { Query }
import ./rewriting { Space }
import ./service { Service }
import ./writing { is_allowed }

// Each part as it was placed in the single query, or if that cut it for room, as it was before.
internal fn uncut_parts(service: Service, lowered: [Part], placed: [Part]) -> List<Part> {
  require lowered.size == placed.size
  claim result.size == placed.size
    and every at, part in result { part == lowered[at] or part == placed[at] }

  sent_count = placed.count(part => part.is_sent())
  List.filled_by(placed.size, at => {
    is_alone = placed[at].is_alone(sent_count)
    if is_cut_for_room(service, lowered[at], placed[at], is_alone) {
      lowered[at]
    } else {
      placed[at]
    }
  })
}

fn is_cut_for_room(service: Service, lowered: Part, placed: Part, is_alone: Bool) -> Bool {
  if placed.is_exact() { return false }
  if placed.stage is not :squeezed {
    return with_room(service, placed.filter, is_shared: false) != lowered.query
  }

  wanted = with_room(service, with_lists(placed.filter), is_shared: not is_alone)
  if wanted == placed.query { return false }
  if placing_obstacle(service, wanted, is_alone) is :too_long { return true }

  // It couldn't all be sent however much room there was, but more of it might have been.
  sent = Set.of(placed.query.members(:conjunction).map(term_texts))
  implied_clauses(factored(wanted), service.syntax).any(clause => {
    not sent.has(term_texts(clause)) and can_share(service, clause)
  })
}

fn with_room(service: Service, filter: Filter, is_shared: Bool) -> Query {
  lower(service, Space { length: Int.max_value(), is_shared }, filter, is_negated: false).query
}

// Whether a term or an OR of terms can go with other parts, either in an AND or multiplied out.
fn can_share(service: Service, clause: Query) -> Bool {
  deepest_and = service.syntax.deepest_level(:conjunction)
  deepest_and >= 1 and is_allowed(service, clause, if deepest_and >= 2 { 1 } else { 2 })
}
