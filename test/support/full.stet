// Fills the built server's memory with open charges, and settles them.
import exec
import json
import tasks
import uuid
import web
import ./built { call, members, send }

pub const shop = """
  \{"minimum_charge": 10,
  "fields": \{"customers": \{"cost": 2, "record_type": "Customer", "max_page_size": 100}},
  "types": \{"Customer": \{"cost": 1}}}
  """

// A request, the counts that settle it, and the refund that they earn.
pub data Job { query: Text, counts: Text, refund: Int }

pub const page = Job {
  query: `{"schema":"shop","fields":{"customers":{"page_size":100}}}`,
  counts: `{"counts":{"customers":{"count":1}}}`,
  refund: 92,
}

// Has this many pages side by side.
pub fn pages(count: Size) -> Job {
  fields = members(count, `{"field":"customers","page_size":100}`)
  Job {
    query: `{"schema":"shop","fields":{` + fields + "}}",
    counts: `{"counts":{` + members(count, `{"count":1}`) + "}}",
    refund: 99 * count,
  }
}

pub const connections = 32

pub fn start(memory: Str) -> exec.Child {
  built.start([exec.Variable { name: "STET_MEMORY", value: memory }])
}

pub fn set_ceiling(caller: Str, ceiling: Int) {
  limits: Text = "\{\"ceiling\":{ceiling},\"refill_per_hour\":0}"
  _ = call(built.operator(), "PUT", "/allowances/{caller}", limits, 201)
}

fn expect_available(caller: Str, points: Int) {
  shown = json.parse(call(built.gateway(), "GET", "/allowances/{caller}", "", 200))
  available = shown.at("available").int()
  if available != points { panic("expected {points} points, and found {available}") }
}

pub fn new_key() -> Text { "{uuid.v4(Random.bytes(16))}" }

// Returns the ids of the charges that were made before each connection got 507.
fn charge_until_full(caller: Str, job: Job) -> List<Text> {
  made = tasks.map_index(connections, _ => {
    gateway = built.gateway()
    var ids = List<Text>()
    loop {
      reply = send(gateway, "POST", "/allowances/{caller}/charges", job.query)
      if reply.status == 507 { return ids }
      if reply.status != 201 { panic("a charge got {reply.status}") }
      ids.push(json.parse(reply.body).at("id").text())
    }
  })

  made.flat_map(ids => ids)
}

fn settle(gateway: web.Client, caller: Str, id: Str, job: Job, key: Str?) -> web.Response {
  path: Url = "/allowances/{caller}/charges/{id}/settlement"
  sent = key else return send(gateway, "POST", path, job.counts)
  send(gateway, "POST", path, job.counts, [("idempotency-key", sent)])
}

fn expect_refund(reply: web.Response, job: Job) {
  if reply.status != 200 { panic("a settlement got {reply.status}") }
  if json.parse(reply.body).at("refunded").int() != job.refund { panic("a refund is wrong") }
}

// Settles these charges from every connection at once. Each has to be refunded at its first try.
pub fn settle_all(caller: Str, ids: [Text], job: Job, has_keys: Bool) {
  _ = tasks.map_index(connections, first => {
    gateway = built.gateway()
    for at in first..ids.size by connections {
      key = if has_keys { some(new_key()) } else { none }
      expect_refund(settle(gateway, caller, ids[at], job, key), job)
    }
  })
}

// Bob has 20 open charges when Ann's fill the memory, and hers are settled first. To save time, Max
// can take up some of it beforehand, with wide charges of about 140 KB each.
pub fn check_refunds(memory: Str, wide_charges: Size) {
  var server = start(memory)
  gateway = built.gateway()
  _ = call(built.operator(), "PUT", "/schemas/shop", shop, 201)
  set_ceiling("bob", 10_000)
  for caller in ["ann", "max"] { set_ceiling(caller, 1_000_000_000) }

  bobs = List.filled_by(20, _ => {
    key = new_key()
    reply = send(gateway, "POST", "/allowances/bob/charges", page.query, [("idempotency-key", key)])
    json.parse(reply.body).at("id").text()
  })

  expect_available("bob", 7_960)
  wide = pages(1_300)
  for _ in 0..wide_charges {
    _ = call(gateway, "POST", "/allowances/max/charges", wide.query, 201)
  }

  anns = charge_until_full("ann", page)
  Log.line("{anns.size} small charges filled the memory")
  settle_all("ann", anns, page, has_keys: true)
  expect_available("ann", 1_000_000_000 - 10 * anns.size)
  for id in bobs {
    key = new_key()
    first = settle(gateway, "bob", id, page, key)
    expect_refund(first, page)
    again = settle(gateway, "bob", id, page, key)
    if again.status != 404 and again.body != first.body { panic("a repeat got {again.status}") }
  }

  expect_available("bob", 9_800)
  _ = exec.stop(server, :kill, 0s)
  server = start(memory)
  expect_available("bob", 9_800)
  if exec.stop(server, :term, 10s) is not :exited(0) { panic("the server didn't stop cleanly") }
}
