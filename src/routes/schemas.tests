import server/scenarios { Reply, anonymous, kill, start }
import ../samples { customers_query, shop_json, version_query }
import ../scenes { client, gateway, operator, quote, save_minimum, with_points, with_server }

with scenarios

test "a schema is created, survives a crash and can be replaced" {
  with_server(() => {
    expect operator().put("/schemas/shop", shop_json).status() == 201
    kill()
    start([])
    expect operator().put("/schemas/shop", shop_json).status() == 200
  })
}

test "only an operator can save a schema" {
  with_server(() => {
    expect gateway().put("/schemas/shop", shop_json).status() == 403
    expect client("stranger").put("/schemas/shop", shop_json).status() == 401
    expect anonymous().put("/schemas/shop", shop_json).status() == 401
  })
}

test "a missing or negative cost, or a bad name, is refused" {
  with_server(() => {
    for fields in [`{"a":{}}`, `{"a":{"cost":-1}}`, `{"a.b":{"cost":1}}`] {
      expect operator().put("/schemas/shop", "\{\"fields\":{fields}}").status() == 400
    }
  })
}

test "a record or a list needs a declared type" {
  with_server(() => {
    misspelled = operator().put("/schemas/shop", shop_json.replace(`"Item": {`, `"Itme": {`))
    expect misspelled.status() == 422 and misspelled.text_at("error") == "unknown_type"
    expect misspelled.text_at("field") == "types.Order.fields.items.record_type"

    untyped = operator().put("/schemas/shop", `{"fields":{"a":{"cost":1,"max_page_size":5}}}`)
    expect untyped.status() == 422 and untyped.text_at("error") == "type_needed"
    expect operator().get("/schemas/shop").status() == 404
  })
}

test "schemas are read, listed in pages and removed" {
  with_server(() => {
    for name in ["shop", "old-shop"] { _ = operator().put("/schemas/{name}", shop_json) }
    expect gateway().get("/schemas/shop").int_at("types.Customer.fields.credit.cost") == 5

    first = operator().get("/schemas?limit=1")
    expect first.json_at("schemas") == `["old-shop"]`
    expect operator().get("/schemas?from={first.text_at("next")}").json_at("schemas") == `["shop"]`

    expect gateway().delete("/schemas/shop").status() == 403
    expect operator().delete("/schemas/shop").status() == 204
    expect operator().delete("/schemas/shop").status() == 404
  })
}

test "a schema with no minimum charge is shown with its empty parts written out" {
  with_server(() => {
    for (sent, expected) in [
      (`{"fields":{}}`, `{"fields":{},"types":{}}`),
      (`{"fields":{},"minimum_charge":0}`, `{"fields":{},"types":{}}`),
      (
        `{"fields":{"a":{"cost":0}},"types":{"A":{"cost":0}}}`,
        `{"fields":{"a":{"cost":0}},"types":{"A":{"cost":0,"fields":{}}}}`,
      ),
    ] {
      expect operator().put("/schemas/shop", sent).body == expected
      expect gateway().get("/schemas/shop").body == expected
    }
  })
}

fn get_shop() -> Reply { gateway().get("/schemas/shop") }

test "a schema is shown with its minimum, unless that's 0" {
  with_points(1_000, minimum: 10, () => {
    expect get_shop().int_at("minimum_charge") == 10
    kill()
    start([])
    expect get_shop().int_at("minimum_charge") == 10

    saved = if each(true, false) {
      save_minimum("0")
    } else {
      operator().put("/schemas/shop", shop_json)
    }

    expect saved.status() == 200 and saved.body == get_shop().body
    expect not get_shop().contains("minimum_charge")
    expect quote(customers_query(3)).int_at("cost") == 5
      and quote(version_query).int_at("cost") == 0
  })
}

test "a minimum is a whole number from 0 to 1,000,000" {
  with_points(1_000, minimum: 10, () => {
    before = get_shop().body
    for minimum in ["-1", "2.5", `"10"`, "null", "1000001"] {
      expect save_minimum(minimum).status() == 400
      expect get_shop().body == before
    }

    expect save_minimum("1000000").int_at("minimum_charge") == 1_000_000
    expect quote(customers_query(3)).int_at("cost") == 1_000_000
  })
}
