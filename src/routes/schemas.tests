import server/scenarios { anonymous, kill, start }
import ../samples { shop_json }
import ../scenes { client, gateway, operator, with_server }

with scenarios

test "a schema is created, survives a crash and can be replaced" {
  with_server(() => {
    expect operator().put("/schemas/shop", shop_json).status() == 201
    kill()
    start([])
    expect operator().put("/schemas/shop", shop_json).status() == 200
  })
}

test "only an operator can save a schema" {
  with_server(() => {
    expect gateway().put("/schemas/shop", shop_json).status() == 403
    expect client("stranger").put("/schemas/shop", shop_json).status() == 401
    expect anonymous().put("/schemas/shop", shop_json).status() == 401
  })
}

test "a missing or negative cost, or a bad name, is refused" {
  with_server(() => {
    for fields in [`{"a":{}}`, `{"a":{"cost":-1}}`, `{"a.b":{"cost":1}}`] {
      expect operator().put("/schemas/shop", "\{\"fields\":{fields}}").status() == 400
    }
  })
}
