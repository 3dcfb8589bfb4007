// Puts several alternatives into one search, as lists and an OR, without loosening any of them.

import ./draft { Draft }
import ./loosening { largest }
import ./merging { with_lists }
import ./placing { Part }
import ./rewriting { Goal, Space, rewrite }
import ./service { Service }

// The alternative as it would be sent if it had the draft's room to itself, or none if it can't be.
// What the service could take in full isn't loosened to make it fit.
internal fn fitted(service: Service, draft: Draft, alternative: Part) -> Part? {
  var trial = copy draft
  if alternative.whole_beside(service, edit trial) is not none { return alternative }

  part = alternative.squeezed_into(service, edit trial)
  if part.is_sent() and (part.is_exact or not alternative.is_exact) { part } else { none }
}

// Adds as many of the alternatives as the draft can hold, starting from the first. Returns how many
// that is and their OR, or none if it can't hold one. It's quickest if the guess at that count is
// right.
internal fn add_group(
  service: Service,
  edit draft: Draft,
  alternatives: [Part],
  guess: Size,
) -> (Size, Part)? {
  require not alternatives.is_empty() and guess >= 1

  count = largest_group(service, draft, alternatives, guess)
  group = together(service, draft.space(service), alternatives[..count])
  (count, try group.whole_beside(service, edit draft))
}

// Searches outward from the guess, in steps that double. So the work depends on the group's size,
// and not on how many alternatives are left.
fn largest_group(service: Service, draft: Draft, alternatives: [Part], guess: Size) -> Size {
  var held = min(guess, alternatives.size), step = 1
  if held > 1 and not holds(service, draft, alternatives[..held]) { held = 1 }
  while step <= alternatives.size - held and holds(service, draft, alternatives[..held + step]) {
    held += step
    step *= 2
  }

  most_extra = min(step - 1, alternatives.size - held)
  held + largest(most_extra, extra => holds(service, draft, alternatives[..held + extra]))
}

fn holds(service: Service, draft: Draft, alternatives: [Part]) -> Bool {
  var trial = copy draft
  together(service, draft.space(service), alternatives).whole_beside(service, edit trial)
    is not none
}

// The OR of the alternatives, with each run of one field's values as a list where that can be sent.
internal fn together(service: Service, space: Space, alternatives: [Part]) -> Part {
  var members = List<Part>(), start = 0
  while start < alternatives.size {
    var end = start + 1
    while end < alternatives.size and can_share_list(alternatives[start], alternatives[end]) {
      end += 1
    }

    run = alternatives[start..end]
    if as_list(service, space, run) is some(list) {
      members.push(list)
    } else {
      members.extend(run)
    }

    start = end
  }

  if members is [only] { only } else { Part.any_of(members) }
}

fn can_share_list(first: Part, second: Part) -> Bool {
  first.is_exact == second.is_exact
    and first.filter is :condition(one)
    and second.filter is :condition(other)
    and one.test is :equals(_)
    and other.test is :equals(_)
    and one.field.name == other.field.name
}

// A loose list is only used for values that would have to be checked anyway.
fn as_list(service: Service, space: Space, run: [Part]) -> Part? {
  :condition(list) = with_lists(:any(run.map(each => each.filter))) else return none
  goal = Goal { service, space, may_be_loose: not run[0].is_exact }
  if rewrite(goal, list, is_negated: false) is none { return none }
  Part.within(service, space, :condition(list))
}
