// Fills the built server's memory with open charges, and settles them.
import json
import tasks
import web
import ./api
import ./built { expect_status, members }

pub const shop = """
  \{"minimum_charge": 10,
  "fields": \{"customers": \{"cost": 2, "record_type": "Customer", "max_page_size": 100}},
  "types": \{"Customer": \{"cost": 1}}}
  """

// A request, the counts that settle it, and the refund that they earn.
pub data Job { query: Text, counts: Text, refund: Int }

pub const page = Job {
  query: `{"schema":"shop","fields":{"customers":{"page_size":100}}}`,
  counts: `{"counts":{"customers":{"count":1}}}`,
  refund: 92,
}

// Has this many pages side by side.
pub fn pages(count: Size) -> Job {
  fields = members(count, `{"field":"customers","page_size":100}`)
  Job {
    query: `{"schema":"shop","fields":{` + fields + "}}",
    counts: `{"counts":{` + members(count, `{"count":1}`) + "}}",
    refund: 99 * count,
  }
}

// Returns the new charge's id, or none if it got 507.
pub fn charge_unless_full(gateway: web.Client, caller: Str, query: Str) -> Text? {
  reply = api.submit(gateway, caller, query)
  if reply.status == 507 { none } else { api.id_of(reply) }
}

pub const connections = 32

// Returns the ids of the charges that were made before each connection got 507.
pub fn charge_until_full(caller: Str, job: Job) -> List<Text> {
  made = tasks.map_index(connections, _ => {
    gateway = built.gateway()
    var ids = List<Text>()
    while charge_unless_full(gateway, caller, job.query) is some(id) { ids.push(id) }

    ids
  })

  made.flat_map(ids => ids)
}

pub fn expect_refund(reply: web.Response, job: Job) {
  expect_status(200, reply)
  if json.parse(reply.body).at("refunded").int() != job.refund { panic("a refund is wrong") }
}

// Settles these charges from every connection at once. Each has to be refunded at its first try.
pub fn settle_all(caller: Str, ids: [Text], job: Job, has_keys: Bool) {
  _ = tasks.map_index(connections, first => {
    gateway = built.gateway()
    for at in first..ids.size by connections {
      key = if has_keys { some(api.new_key()) } else { none }
      expect_refund(api.settle(gateway, caller, ids[at], job.counts, key), job)
    }
  })
}
