// Renders a typed filter in the query syntax of a limited search service, and returns the remainder
// that has to be checked locally. README.md has an example.

pub module

import ./src/attribute
import ./src/compromise
import ./src/condition
import ./src/description_error
import ./src/field
import ./src/filter
import ./src/operator
import ./src/plan
import ./src/quoting
import ./src/record
import ./src/service
import ./src/split
import ./src/syntax
import ./src/translation

// Building a filter, and checking a record against it.
pub type Field<T: field.Scalar> = field.Field<T>
pub type Presence = attribute.Presence
pub type Filter = filter.Filter
pub type Record = record.Record

// Looking inside a filter, such as to turn a leftover into SQL.
pub type Condition = condition.Condition
pub type Test = condition.Test
pub type Attribute = attribute.Attribute
pub type Kind = attribute.Kind
pub type Domain = attribute.Domain
pub type Value = attribute.Value

// Describing a service.
pub type Quoting = quoting.Quoting
pub type Escape = quoting.Escape
pub type Service = service.Service
pub type DescriptionError = description_error.DescriptionError
pub type DecimalPlaces = service.DecimalPlaces
pub type Operator = operator.Operator
pub type Comparison = operator.Comparison
pub type Syntax = syntax.Syntax
pub type Joiner = syntax.Joiner
pub type Nesting = syntax.Nesting
pub type Levels = syntax.Levels
pub type LengthUnit = syntax.LengthUnit

// Reading a translation.
pub type Translation = translation.Translation
pub type Search = translation.Search
pub type Compromise = compromise.Compromise
pub type Outcome = compromise.Outcome
pub type Obstacle = compromise.Obstacle

// Asking for a plan of several searches, and reading it.
pub type SearchLimit = plan.SearchLimit
pub type Plan = plan.Plan
pub type Searches = plan.Searches
pub type Split = split.Split
pub type SplitRefusal = split.SplitRefusal

// Splits a filter into a query for the service and a leftover to check its results with.
pub fn translate(wanted: Filter, target: Service) -> Translation { Translation.new(wanted, target) }

// Translates a filter into as many as `max_searches` searches. Run them all, and keep what each
// one's leftover accepts.
pub fn plan_searches(wanted: Filter, target: Service, max_searches: SearchLimit) -> Plan {
  Plan.new(wanted, target, max_searches)
}
