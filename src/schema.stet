// An operator's description of an API: its record types, and what each part of a result costs.
import json { Json }
import ./problem

const name_bytes = ascii_set_where(c => c.is_letter() or c.is_digit() or c == '_' or c == '-')

// The name of a schema, a record type or a field. It has no dot, since dots join names into paths.
pub type Name = Text
  where 1 <= it.size <= 64 and it.bytes.all(c => name_bytes.has(c)),
    "must be 1 to 64 letters, digits, underscores or hyphens"

pub const max_page_size = 1_000_000

pub type PageSize = Int where 1 <= it <= max_page_size
pub type UnitCost = Int where 0 <= it <= 1_000_000

// No field or type has a default cost, so that none is free because an operator forgot to price it.
pub data Field is Json {
  cost: UnitCost,                   // for each time that the field is fetched
  record_type: Name? = none,        // none for a plain value
  max_page_size: PageSize? = none,  // none unless it's a list
}

pub data RecordType is Json {
  cost: UnitCost,  // for each record in a result
  fields: Map<Name, Field> = Map(),
}

pub data Schema is Json {
  fields: Map<Name, Field>,  // those that a request can start from
  types: Map<Name, RecordType> = Map(),
  minimum_charge: UnitCost = 0,  // for a request as a whole
}

// Whether every record and list is of a type that's declared. Types may refer to each other in a
// cycle, since a request only goes as deep as it's written.
pub fn Schema.is_complete(self) -> Bool {
  @has_types_for(@fields) and @types.all((_, record_type) => @has_types_for(record_type.fields))
}

fn Schema.has_types_for(self, fields: Map<Name, Field>) -> Bool {
  fields.all((_, field) => match field.record_type {
    some(type_name) => @types.has(type_name)
    none => field.max_page_size is none
  })
}

// Fails, and says where, unless it's complete.
pub fn Schema.check(self) {
  claim succeeds == @is_complete()

  @check_fields(@fields, "fields")
  for name, record_type in @types {
    invariant every key, done in @types { _rest.has(key) or @has_types_for(done.fields) }

    @check_fields(record_type.fields, "types.{name}.fields")
  }
}

fn Schema.check_fields(self, fields: Map<Name, Field>, parent: Str) {
  claim succeeds == @has_types_for(fields)

  for name, field in fields {
    path = "{parent}.{name}.record_type"
    if field.record_type is some(type_name) {
      if not @types.has(type_name) {
        fail problem.at(path, "unknown_type", "isn't a declared type")
      }
    } else if field.max_page_size is not none {
      fail problem.at(path, "type_needed", "is needed for a list")
    }
  }
}
