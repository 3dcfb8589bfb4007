// Puts several alternatives into one search, as lists and an OR, without loosening any of them.

import ./draft { Draft }
import ./gathering { with_lists }
import ./part { Part, all_admit, are_spelled_by }
import ./placing { place_whole, squeeze_in }
import ./query { Candidate }
import ./record { Record }
import ./rewriting { Goal, Space, rewrite }
import ./service { Service }
import ./sides { any_matches, is_any_of }

// The alternative as it would be sent if it had the draft's room to itself, or none if it can't be.
// What the service could take in full isn't loosened to make it fit.
internal fn fitted(service: Service, draft: Draft, alternative: Part) -> Part? {
  proved require draft.is_valid(service) and alternative.query.is_spelled_by(service)
  claim if result is some(part) {
    part.filter == alternative.filter and part.query.is_spelled_by(service)
  }

  var trial = copy draft
  if place_whole(service, edit trial, alternative) is not none { return alternative }

  var part = copy alternative
  squeeze_in(service, edit trial, edit part)
  if part.is_sent() and not part.fidelity.is_below(alternative.fidelity) { part } else { none }
}

// Adds as many of the alternatives as the draft can hold, starting from the first. Returns how many
// that is and their OR, or none if it can't hold one. It's quickest if the guess at that count is
// right.
internal fn add_group(
  service: Service,
  edit draft: Draft,
  alternatives: [Part],
  guess: Size,
) -> (Size, Part)? {
  require not alternatives.is_empty() and guess >= 1
  proved require draft.is_valid(service) and are_spelled_by(alternatives, service)
  claim draft.is_valid(service)
  claim if result is some((count, group)) {
    1 <= count <= alternatives.size
      and is_any_of(group.filter, alternatives[..count])
      and group.is_placed()
      and group.query.is_spelled_by(service)
      and every candidate: Candidate {
        draft.finds(candidate) == ((old draft).finds(candidate) and group.query.finds(candidate))
      }
  }

  count = largest_group(service, draft, alternatives, guess)
  group = together(service, draft.space(service), alternatives[..count])
  (count, try place_whole(service, edit draft, group))
}

// Searches outward from the guess, in steps that double and then halve. So the work depends on the
// group's size, and not on how many alternatives are left.
fn largest_group(service: Service, draft: Draft, alternatives: [Part], guess: Size) -> Size {
  proved require not alternatives.is_empty() and guess >= 1
  proved require draft.is_valid(service) and are_spelled_by(alternatives, service)
  claim 1 <= result <= alternatives.size

  var held = min(guess, alternatives.size), step = 1
  if held > 1 and not holds(service, draft, alternatives[..held]) { held = 1 }
  while step <= alternatives.size - held and holds(service, draft, alternatives[..held + step]) {
    held += step
    step *= 2
  }

  while step > 1 {
    step /= 2
    if step <= alternatives.size - held and holds(service, draft, alternatives[..held + step]) {
      held += step
    }
  }

  held
}

fn holds(service: Service, draft: Draft, alternatives: [Part]) -> Bool {
  proved require draft.is_valid(service) and are_spelled_by(alternatives, service)

  var trial = copy draft
  place_whole(service, edit trial, together(service, draft.space(service), alternatives))
    is not none
}

// The OR of the alternatives, with each run of one field's values as a list where that can be sent.
internal fn together(service: Service, space: Space, alternatives: [Part]) -> Part {
  proved require are_spelled_by(alternatives, service)
  claim is_any_of(result.filter, alternatives) and result.query.is_spelled_by(service)

  var members = List<Part>(), start = 0
  while start < alternatives.size {
    invariant 0 <= start <= alternatives.size and are_spelled_by(members, service)
    invariant every record: Record {
      if all_admit(alternatives, record) {
        all_admit(members, record)
          and any_matches(members, record) == any_matches(alternatives[..start], record)
      }
    }

    var end = start + 1
    while end < alternatives.size and can_share_list(alternatives[start], alternatives[end]) {
      end += 1
    }

    run = alternatives[start..end]
    if sent_as_list(service, space, run) is some(list) {
      members.push(list)
    } else {
      members.extend(run)
    }

    start = end
  }

  if members is [only] { only } else { Part.any_of(members) }
}

fn can_share_list(first: Part, second: Part) -> Bool {
  first.is_exact() == second.is_exact()
    and first.filter is :condition(one)
    and second.filter is :condition(other)
    and one.test is :equals(_)
    and other.test is :equals(_)
    and one.field.name == other.field.name
}

// A loose list is only used for values that would have to be checked anyway.
fn sent_as_list(service: Service, space: Space, run: [Part]) -> Part? {
  claim if result is some(list) {
    is_any_of(list.filter, run) and list.query.is_spelled_by(service)
  }

  :condition(list) = with_lists(:any(run.map(each => each.filter))) else return none
  goal = Goal { service, space, may_be_loose: not run[0].is_exact() }
  if rewrite(goal, list, is_negated: false) is none { return none }
  Part.within(service, space, :condition(list))
}
