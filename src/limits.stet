// The limits of a description, in the plainest terms. The code checks them in its own way, and
// these are for the claims, so that a slip in that way can't hide in both.

part proofs/limits

import ./query { Query }
import ./service { Service }
import ./syntax { Connective, LengthUnit, Syntax }
import ./writing { is_declared, length_in }

// The service has each kind of group in the query, and nests them as deeply as the query does.
internal spec fn is_nested_as_declared(syntax: Syntax, query: Query) -> Bool {
  (syntax.conjunction is not none or not has_any(query, :conjunction))
    and (syntax.disjunction is not none or not has_any(query, :disjunction))
    and match syntax.nesting {
      :unlimited => true
      :levels(most) => is_within(query, most)
      :and_of_ors => is_within(query, 2) and not has_inside(query, :conjunction)
      :or_of_ands => is_within(query, 2) and not has_inside(query, :disjunction)
    }
}

spec fn is_within(query: Query, levels: Int) -> Bool {
  :group(_, parts) = query else return true
  levels >= 1 and every part in parts { is_within(part, levels - 1) }
}

spec fn has_any(query: Query, connective: Connective) -> Bool {
  query is :group(own, parts)
    and (own == connective or any part in parts { has_any(part, connective) })
}

spec fn has_inside(query: Query, connective: Connective) -> Bool {
  query is :group(_, parts) and any part in parts { has_any(part, connective) }
}

// If an AND can be in an OR, and an OR in an AND, then something marks both ends of each.
internal spec fn has_clear_groups(syntax: Syntax) -> Bool {
  conjunction = syntax.conjunction else return true
  disjunction = syntax.disjunction else return true
  brackets = [conjunction.open, conjunction.close, disjunction.open, disjunction.close]
  syntax.nesting is :levels(1) | :and_of_ors | :or_of_ands
    or every bracket in brackets { bracket.size > 0 }
}

// The text's length, as the standard library counts it.
internal spec fn standard_length(unit: LengthUnit, text: Str) -> Int {
  match unit {
    :bytes => text.size
    :characters => text.char_count()
    :utf16_units => text.utf16_size()
    :url_encoded_bytes => text.percent_encode().size
  }
}
