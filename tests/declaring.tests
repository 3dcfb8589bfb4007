// Declares a field that may be refused.

import searchfilter { Field, Operator, Quoting, Service, Syntax }

import /src/field { Scalar }

import ./services { boolean }

pub const sql = Quoting { open: "'", close: "'", escape: :doubled }

pub fn service_of<T: Scalar>(
  field: Field<T>,
  operators: [Operator],
  quoting: Quoting = Quoting {},
) -> Service {
  var service = Service(Syntax { ..boolean, quoting })
  service.declare(field, operators)
  service
}

// Returns the message, or none if the operators are accepted. A refusal has to add nothing, so the
// field can still be declared afterward.
pub fn refusal<T: Scalar>(
  field: Field<T>,
  operators: [Operator],
  quoting: Quoting = Quoting {},
) -> Text? {
  var service = Service(Syntax { ..boolean, quoting })
  service.declare(field, operators) catch error {
    service.declare(field, [Operator(:equals, "$field=$value")])
    return "{error}"
  }

  none
}
