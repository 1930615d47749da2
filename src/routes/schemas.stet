// The routes by which operators describe their record types and costs.
import server/http { Request, Response }
import server/verbs { Verbs }
import ../access { Operator }
import ../schema { Name, Schema }
import ../state { database }

pub fn add_routes(edit router: http.Router<Text>) {
  // allow(mass-assignment): every part of a schema is the operator's to set.
  router.write("PUT /schemas/:name", save)
}

fn save(operator: Operator, request: Request, name: Name, schema: Schema) -> Response {
  database.write(request, operator, (state, _) => {
    status: u16 = if state.schemas.has(name) { 200 } else { 201 }
    state.schemas.put(name, schema)
    http.json_of(status, schema)
  })
}
