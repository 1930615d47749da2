// Checks that a caller whose huge requests are refused or fitted doesn't hold up everyone else's
// writes.
import exec
import tasks
import ./support/api
import ./support/built { expect_status, members, send }

fn schema() -> Text {
  list = `"list":{"cost":1,"record_type":"Node","max_page_size":1000000}`
  free = members(5_500, `{"cost":0}`)
  "\{\"fields\":\{{list}},\"types\":\{\"Node\":\{\"cost\":1,\"fields\":\{{list},{free}}}}}"
}

// Nests lists around this many free fields.
fn query(lists: Size, free_fields: Size) -> Text {
  `{"schema":"graph","fields":{`
    + `"list":{"page_size":1000000,"fields":{`.repeat(lists)
    + members(free_fields, "\{}")
    + "}}".repeat(lists + 1)
}

// Submits the query until the deadline, and returns how many times it was refused.
fn refusals(path: Url, body: Str, deadline: MonotonicTime) -> Int {
  gateway = built.gateway()
  var count = 0
  while Clock.monotonic() < deadline {
    expect_status(429, send(gateway, "POST", path, body))
    count += 1
  }

  count
}

// Compares how fast Ann is answered with how fast Eve is, on this path.
fn check_beside(eves_path: Url) {
  // Ann's requests are refused too, so they wait their turn to write but never wait for the disk.
  deadline = Clock.monotonic() + 3s
  counts = tasks.map_index(8, i => {
    if i < 4 {
      refusals("/allowances/ann/charges", query(1, 1), deadline)
    } else {
      refusals(eves_path, query(31, 5_500), deadline)
    }
  })

  // If it queued behind Eve's connections, it would get one answer for every three or four of hers.
  // Otherwise it gets more than they do together.
  (small, huge) = (counts[..4].max() else 0, counts[4..].sum())
  Log.line("{small} small requests were answered, and {huge} huge ones")
  if 3 * small < 2 * huge { panic("small requests wait for the huge ones") }
}

fn main() {
  // Connections on one thread wait for each other anyway. So the server gets more threads than Eve
  // has connections, on any machine, and only the fastest of Ann's counts.
  server = built.start([exec.Variable { name: "STET_CORES", value: "8" }])
  api.save_schema("graph", schema())
  for caller in ["ann", "eve"] { api.set_ceiling(caller, 100) }

  check_beside("/allowances/eve/charges")

  // Nothing fits an empty allowance, so these don't make Ann wait for the disk either.
  api.set_ceiling("eve", 0, status: 200)
  check_beside("/allowances/eve/fitted-charges")

  built.stop(server)
}
