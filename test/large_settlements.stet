// Checks that a full memory refuses no kind of settlement: from the smallest to the largest, with
// and without keys, and many at once.
import ./support/api
import ./support/built { members }
import ./support/full { Job, connections, page, pages }

const most_fields = 6_000  // That many take just under 64 KiB.

fn wide_schema() -> Text {
  fields = members(most_fields, `{"cost":1,"record_type":"Row"}`)
  `{"types":{"Row":{"cost":1}},"fields":{` + fields + "}}"
}

fn widest() -> Job {
  Job {
    query: `{"schema":"wide","fields":{` + members(most_fields, "\{}") + "}}",
    counts: `{"counts":{` + members(most_fields, `{"count":0,"fields":{}}`) + "}}",
    refund: most_fields,
  }
}

fn with_longest_counts(job: Job) -> Job { Job { ..job, counts: job.counts.pad_end(1 << 20) } }

fn open_charges(job: Job) -> List<Text> {
  gateway = built.gateway()
  List.filled_by(connections, _ => api.id_of(api.submit(gateway, "ann", job.query)))
}

// Takes whatever memory the last settlements freed.
fn fill_memory() {
  (gateway, query) = (built.gateway(), pages(1_300).query)
  while full.charge_unless_full(gateway, "max", query) is not none {}
}

fn main() {
  server = built.start_with_memory("256M")
  api.save_schema("shop", full.shop)
  api.save_schema("wide", wide_schema())
  for caller in ["ann", "max"] { api.set_ceiling(caller, 1_000_000_000) }

  var rounds = List<(Job, Bool, List<Text>)>()
  for job in [page, pages(50), pages(1_300), widest(), with_longest_counts(widest())] {
    for has_keys in [false, true] { rounds.push((job, has_keys, open_charges(job))) }
  }

  for (job, has_keys, ids) in rounds {
    fill_memory()
    Log.line("settling with counts of {job.counts.size} bytes, and keys: {has_keys}")
    full.settle_all("ann", ids, job, has_keys)
  }

  built.stop(server)
}
