// Runs the built server on real sockets and files, with the largest bodies that it takes.
import json { Json }
import ./support/api
import ./support/built { expect_status, members }

data Priced is Json { cost: Int }
data Receipt is Json { id: Text, cost: Int, available: Int }
data FittedReceipt is Json { cost: Int, request: json.RawJson }
data Suggestion is Json { cost: Int, request: json.RawJson }
data Refusal is Json { available: Int, suggestion: Suggestion }
data Settlement is Json { actual_cost: Int, available: Int }

const ceiling = 100_000_000

// Just under 1 MiB. Each of a Node's fields is a list of Nodes.
fn largest_schema(minimum: Int = 0) -> Text {
  list = `{"cost":1,"record_type":"Node","max_page_size":1000000}`
  `{"fields":{`
    + members(1, list)
    + `},"types":{"Node":{"cost":1,"fields":{`
    + members(16_000, list)
    + `}}},"minimum_charge":`
    + "{minimum}}"
}

// Puts leaves below 31 levels. With 2,300 unmarked ones, a query is just under 64 KiB.
fn deep_and_wide(level: Str, leaf: Str, leaves: Size = 2_300) -> Text {
  "\{" + "\"f0\":\{{level},\"fields\":\{".repeat(31) + members(leaves, leaf) + "}}".repeat(31) + "}"
}

fn marked_query(page_size: Int, leaves: Size) -> Text {
  leaf: Text = "\{\"page_size\":{page_size},\"min_page_size\":999,\"optional\":true}"
  `{"schema":"graph","fields":` + deep_and_wide(`"page_size":1`, leaf, leaves) + "}"
}

fn main() {
  operator = built.operator()
  var server = built.start()
  api.save_schema("graph", largest_schema())
  api.set_ceiling("ann", ceiling)

  query: Text =
    `{"schema":"graph","fields":` + deep_and_wide(`"page_size":1`, `{"page_size":99999}`) + "}"
  if operator.post_json<Priced>("/quotes", query).cost != 31 * 2 + 2_300 * 100_000 {
    panic("the quote is wrong")
  }

  refused = api.submit(operator, "ann", query)
  expect_status(429, refused)
  suggestion = json.decode<Refusal>(refused.body).suggestion
  receipt = operator.post_json<Receipt>("/allowances/ann/charges", suggestion.request.text())
  if receipt.cost != suggestion.cost or receipt.available != 0 {
    panic("the suggestion isn't the best")
  }

  // The charge is really on the disk.
  built.kill(server)
  server = built.start()
  counts: Text = `{"counts":` + deep_and_wide(`"count":1`, `{"count":9}`) + "}"
  settled =
    operator.post_json<Settlement>("/allowances/ann/charges/{receipt.id}/settlement", counts)
  actual_cost = 31 * 2 + 2_300 * 10
  if settled != (Settlement { actual_cost, available: ceiling - actual_cost }) {
    panic("the refund is wrong")
  }

  // There's room for 500 of the 1,000 optional leaves, at their least pages.
  points = 31 * 2 + 500 * 1_000
  api.set_ceiling("bo", points)
  fitted =
    operator.post_json<FittedReceipt>("/allowances/bo/fitted-charges", marked_query(99_999, 1_000))
  if fitted.cost != points or fitted.request.text() != marked_query(999, 500) {
    panic("the fitted version is wrong")
  }

  // With the largest minimum, that version costs all of Cy's points, and none comes back.
  api.save_schema("graph", largest_schema(minimum: 1_000_000), status: 200)
  api.set_ceiling("cy", 1_000_000)
  least = operator.post_json<Receipt>("/allowances/cy/fitted-charges", marked_query(999, 500))
  kept = operator.post_json<Settlement>(
    "/allowances/cy/charges/{least.id}/settlement",
    `{"counts":{"f0":{"count":0}}}`,
  )
  if least.cost != 1_000_000 or kept != (Settlement { actual_cost: 1_000_000, available: 0 }) {
    panic("the minimum wasn't kept")
  }

  built.stop(server)
}
