// Fills the built server's memory with open charges, and settles them.
import json
import tasks
import web
import ./api
import ./built { expect_status, members }

pub const shop = """
  \{"minimum_charge": 10,
  "fields": \{"customers": \{"cost": 2, "record_type": "Customer", "max_page_size": 100}},
  "types": \{"Customer": \{"cost": 1}}}
  """

// A request, the counts that settle it, and the refund that they earn.
pub data Job { query: Text, counts: Text, refund: Int }

pub const page = Job {
  query: `{"schema":"shop","fields":{"customers":{"page_size":100}}}`,
  counts: `{"counts":{"customers":{"count":1}}}`,
  refund: 92,
}

// Has this many pages side by side.
pub fn pages(count: Size) -> Job {
  fields = members(count, `{"field":"customers","page_size":100}`)
  Job {
    query: `{"schema":"shop","fields":{` + fields + "}}",
    counts: `{"counts":{` + members(count, `{"count":1}`) + "}}",
    refund: 99 * count,
  }
}

pub const connections = 32

// Returns the ids of the charges that were made before each connection got 507.
fn charge_until_full(caller: Str, job: Job) -> List<Text> {
  made = tasks.map_index(connections, _ => {
    gateway = built.gateway()
    var ids = List<Text>()
    loop {
      reply = api.submit(gateway, caller, job.query)
      if reply.status == 507 { return ids }
      ids.push(api.id_of(reply))
    }
  })

  made.flat_map(ids => ids)
}

fn expect_refund(reply: web.Response, job: Job) {
  expect_status(200, reply)
  if json.parse(reply.body).at("refunded").int() != job.refund { panic("a refund is wrong") }
}

// Settles these charges from every connection at once. Each has to be refunded at its first try.
pub fn settle_all(caller: Str, ids: [Text], job: Job, has_keys: Bool) {
  _ = tasks.map_index(connections, first => {
    gateway = built.gateway()
    for at in first..ids.size by connections {
      key = if has_keys { some(api.new_key()) } else { none }
      expect_refund(api.settle(gateway, caller, ids[at], job.counts, key), job)
    }
  })
}

// Bob has 20 open charges when Ann's fill the memory, and hers are settled first. To save time, Max
// can take up some of it beforehand, with wide charges of about 140 KB each.
pub fn check_refunds(memory: Str, wide_charges: Size) {
  var server = built.start_with_memory(memory)
  gateway = built.gateway()
  api.save_schema("shop", shop)
  api.set_ceiling("bob", 10_000)
  for caller in ["ann", "max"] { api.set_ceiling(caller, 1_000_000_000) }

  bobs = List.filled_by(20, _ => api.id_of(api.submit(gateway, "bob", page.query, api.new_key())))
  api.expect_available("bob", 7_960)
  wide = pages(1_300)
  for _ in 0..wide_charges { expect_status(201, api.submit(gateway, "max", wide.query)) }

  anns = charge_until_full("ann", page)
  Log.line("{anns.size} small charges filled the memory")
  settle_all("ann", anns, page, has_keys: true)
  api.expect_available("ann", 1_000_000_000 - 10 * anns.size)
  for id in bobs {
    key = api.new_key()
    first = api.settle(gateway, "bob", id, page.counts, key)
    expect_refund(first, page)
    again = api.settle(gateway, "bob", id, page.counts, key)
    if again.status != 404 and again.body != first.body { panic("a repeat got {again.status}") }
  }

  api.expect_available("bob", 9_800)
  built.kill(server)
  server = built.start_with_memory(memory)
  api.expect_available("bob", 9_800)
  built.stop(server)
}
