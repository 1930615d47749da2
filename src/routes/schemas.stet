// The routes by which operators describe their record types and costs.
import error
import json { Json }
import server/http { Request, Response }
import server/verbs { Verbs }
import ../access { Gateway, Operator }
import ../schema { Field, Name, RecordType, Schema, UnitCost }
import ../state { database }
import ./paging { Paging }

pub fn add_routes(edit router: http.Router<Text>) {
  router.read("GET /schemas", list)
  router.read("GET /schemas/:name", show)

  // allow(mass-assignment): every part of a schema is the operator's to set.
  router.write("PUT /schemas/:name", save)
  router.write("DELETE /schemas/:name", remove)
}

data SchemaNames { schemas: List<Text>, next: Text? }
SchemaNames is Json { writes_null = true }

fn list(_: Operator, request: Request, paging: Paging) -> SchemaNames {
  database.read(request, state => {
    page = state.schemas.all().page(paging.from, paging.limit, (name, _) => some(copy name))
    SchemaNames { schemas: page.items, next: page.next }
  })
}

// A minimum of 0 is left out. Schema can't do that itself, since it would lose an empty `types`
// too.
data ShownSchema {
  fields: Map<Name, Field>,
  types: Map<Name, RecordType>,
  minimum_charge: UnitCost = 0,
}

ShownSchema is Json { omits_defaults = true }

fn shown(take schema: Schema) -> ShownSchema {
  Schema { fields, types, minimum_charge } = take schema
  ShownSchema { fields, types, minimum_charge }
}

fn show(_: Gateway, request: Request, name: Name) -> ShownSchema {
  shown(error.found(database.read(request, state => state.schemas.get(name))))
}

fn save(operator: Operator, request: Request, name: Name, schema: Schema) -> Response {
  schema.check()
  body = json.encode(shown(schema))
  database.write(request, operator, (state, _) => {
    status: u16 = if state.schemas.has(name) { 200 } else { 201 }
    state.schemas.put(name, schema)
    http.json(status, body)
  })
}

fn remove(operator: Operator, request: Request, name: Name) -> Response {
  database.write(request, operator, (state, _) => {
    if not state.schemas.has(name) { fail error.not_found() }
    state.schemas.remove(name)
    http.empty(204)
  })
}
