// The routes by which operators describe their record types and costs.
import error
import json { Json }
import server/http { Request, Response }
import server/verbs { Verbs }
import ../access { Gateway, Operator }
import ../schema { Name, Schema }
import ../state { database }
import ./paging { Paging }

pub fn add_routes(edit router: http.Router<Text>) {
  router.read("GET /schemas", list)
  router.read("GET /schemas/:name", show)

  // allow(mass-assignment): every part of a schema is the operator's to set.
  router.write("PUT /schemas/:name", save)
  router.write("DELETE /schemas/:name", remove)
}

data SchemaNames { schemas: List<Text>, next: Text? }
SchemaNames is Json { writes_null = true }

fn list(_: Operator, request: Request, paging: Paging) -> SchemaNames {
  database.read(request, state => {
    page = state.schemas.all().page(paging.from, paging.limit, (name, _) => some(copy name))
    SchemaNames { schemas: page.items, next: page.next }
  })
}

fn show(_: Gateway, request: Request, name: Name) -> Schema {
  error.found(database.read(request, state => state.schemas.get(name)))
}

fn save(operator: Operator, request: Request, name: Name, schema: Schema) -> Response {
  schema.check()
  database.write(request, operator, (state, _) => {
    status: u16 = if state.schemas.has(name) { 200 } else { 201 }
    state.schemas.put(name, schema)
    http.json_of(status, schema)
  })
}

fn remove(operator: Operator, request: Request, name: Name) -> Response {
  database.write(request, operator, (state, _) => {
    if not state.schemas.has(name) { fail error.not_found() }
    state.schemas.remove(name)
    http.empty(204)
  })
}
