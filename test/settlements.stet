// Checks that a full memory refuses no kind of settlement: from the smallest to the largest, with
// and without keys, and many at once.
import exec
import json
import ./support/built { call, members, send }
import ./support/full { Job, connections, page, pages }

const most_fields = 6_000  // That many take just under 64 KiB.

fn wide_schema() -> Text {
  fields = members(most_fields, `{"cost":1,"record_type":"Row"}`)
  `{"types":{"Row":{"cost":1}},"fields":{` + fields + "}}"
}

fn widest() -> Job {
  Job {
    query: `{"schema":"wide","fields":{` + members(most_fields, "\{}") + "}}",
    counts: `{"counts":{` + members(most_fields, `{"count":0,"fields":{}}`) + "}}",
    refund: most_fields,
  }
}

fn with_longest_counts(job: Job) -> Job { Job { ..job, counts: job.counts.pad_end(1 << 20) } }

fn open_charges(job: Job) -> List<Text> {
  gateway = built.gateway()
  List.filled_by(connections, _ => {
    json.parse(call(gateway, "POST", "/allowances/ann/charges", job.query, 201)).at("id").text()
  })
}

// Takes whatever memory the last settlements freed.
fn fill_memory() {
  (gateway, query) = (built.gateway(), pages(1_300).query)
  loop {
    status = send(gateway, "POST", "/allowances/max/charges", query).status
    if status == 507 { return }
    if status != 201 { panic("a charge got {status}") }
  }
}

fn main() {
  server = full.start("256M")
  _ = call(built.operator(), "PUT", "/schemas/shop", full.shop, 201)
  _ = call(built.operator(), "PUT", "/schemas/wide", wide_schema(), 201)
  for caller in ["ann", "max"] { full.set_ceiling(caller, 1_000_000_000) }

  var rounds = List<(Job, Bool, List<Text>)>()
  for job in [page, pages(50), pages(1_300), widest(), with_longest_counts(widest())] {
    for has_keys in [false, true] { rounds.push((job, has_keys, open_charges(job))) }
  }

  for (job, has_keys, ids) in rounds {
    fill_memory()
    Log.line("settling with counts of {job.counts.size} bytes, and keys: {has_keys}")
    full.settle_all("ann", ids, job, has_keys)
  }

  if exec.stop(server, :term, 10s) is not :exited(0) { panic("the server didn't stop cleanly") }
}
