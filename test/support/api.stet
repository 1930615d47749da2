// The server's routes, as the scripts call them. Those that are sent in bulk take a client, so that
// each task can keep a connection of its own.
import json
import uuid
import web
import ./built { expect_status, send }

pub fn save_schema(name: Str, schema: Str, status: Int = 201) {
  expect_status(status, send(built.operator(), "PUT", "/schemas/{name}", schema))
}

// The allowance doesn't refill.
pub fn set_ceiling(caller: Str, ceiling: Int, status: Int = 201) {
  limits: Text = "\{\"ceiling\":{ceiling},\"refill_per_hour\":0}"
  expect_status(status, send(built.operator(), "PUT", "/allowances/{caller}", limits))
}

pub fn expect_available(caller: Str, points: Int) {
  shown = send(built.gateway(), "GET", "/allowances/{caller}", "")
  expect_status(200, shown)
  available = json.parse(shown.body).at("available").int()
  if available != points { panic("expected {points} points, and found {available}") }
}

pub fn new_key() -> Text { "{uuid.v4(Random.bytes(16))}" }

pub fn submit(gateway: web.Client, caller: Str, query: Str, key: Str? = none) -> web.Response {
  send(gateway, "POST", "/allowances/{caller}/charges", query, key)
}

pub fn submit_fitted(
  gateway: web.Client,
  caller: Str,
  query: Str,
  key: Str? = none,
) -> web.Response {
  send(gateway, "POST", "/allowances/{caller}/fitted-charges", query, key)
}

// The charge has to have been made.
pub fn id_of(receipt: web.Response) -> Text {
  expect_status(201, receipt)
  json.parse(receipt.body).at("id").text()
}

pub fn settle(
  gateway: web.Client,
  caller: Str,
  id: Str,
  counts: Str,
  key: Str? = none,
) -> web.Response {
  send(gateway, "POST", "/allowances/{caller}/charges/{id}/settlement", counts, key)
}
