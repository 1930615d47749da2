// Compares suggestions with a slow model, which follows NOTES.md word for word. It knows nothing of
// plans, and adds up the whole request again after each change.
import ./allowance { Limits }
import ./query { Selection }
import ./samples { Api }
import ./schema { Field, Schema }

// One field of a request. They're listed in written order, outer before inner.
data Line { parent: Int?, fetch_cost: Int, record_cost: Int, least: Int, most: Int, optional: Bool }

// A version is a page size for each line, which is 0 if the field is left out.
data Model { minimum: Int, lines: List<Line> = [] }

fn Model.add(
  edit self,
  selections: Map<Name, Selection>,
  schema: Schema,
  offered: Map<Name, Field>,
  parent: Int?,
) {
  for key, selection in selections {
    field = offered[selection.field else key]
    record_type = field.record_type.map(name => copy schema.types[name])
    @lines.push(Line {
      parent,
      fetch_cost: field.cost,
      record_cost: record_type?.cost else 0,
      least: (selection.min_page_size else none) else 1,
      most: selection.page_size else 1,
      optional: (selection.optional else none) else false,
    })

    if (selection.fields, record_type) is (some(children), some(of)) {
      @add(children, schema, of.fields, @lines.size - 1)
    }
  }
}

fn Model.total(self, pages: [Int]) -> Int {
  var total = 0, records = List<Int>()
  for at, line in @lines {
    fetches = if line.parent is some(parent) { records[parent] } else { 1 }
    records.push(fetches * pages[at])
    if pages[at] > 0 {
      total += fetches * line.fetch_cost + records[at] * line.record_cost
    }
  }

  max(total, @minimum)
}

// The version with just these optional fields, whose lists are at `limit` or as near as they may
// be.
fn Model.pages(self, chosen: [Int], limit: Int) -> List<Int> {
  var pages = List<Int>()
  for at, line in @lines {
    has_parent = if line.parent is some(parent) { pages[parent] > 0 } else { true }
    is_in = has_parent and (not line.optional or chosen.has(at))
    pages.push(if is_in { limit.clamp(line.least, line.most) } else { 0 })
  }

  pages
}

fn Model.suggestion(self, budget: Int) -> List<Int>? {
  var chosen = List<Int>()
  for at, line in @lines {
    if line.optional and @total(@pages(chosen + [at], 1)) <= budget { chosen.push(at) }
  }

  // No generated page is larger than 6.
  limit = try [6, 5, 4, 3, 2, 1].first_where(limit => @total(@pages(chosen, limit)) <= budget)
  var pages = @pages(chosen, limit)
  for at, line in @lines {
    while 0 < pages[at] < line.most {
      pages[at] += 1
      if @total(pages) > budget {
        pages[at] -= 1
        break
      }
    }
  }

  if pages.sum() == 0 { none } else { pages }
}

// A second optional field can only add to the cost, so this tries none, and each by itself.
fn Model.least_cost(self) -> Int {
  versions = [@pages([], 1)] + List.filled_by(@lines.size, at => @pages([at], 1))
  costs = versions.filter(pages => pages.sum() > 0).map(pages => @total(pages))
  costs.min() else panic("a request has a field")
}

fn written_out(
  selections: Map<Name, Selection>,
  pages: [Int],
  edit at: Int,
) -> Map<Name, Selection> {
  var kept = Map<Name, Selection>()
  for key, selection in selections {
    page_size = pages[at]
    at += 1
    var cut = copy selection
    if selection.fields is some(children) { cut.fields = written_out(children, pages, edit at) }
    if page_size == 0 { continue }
    if selection.page_size is not none { cut.page_size = page_size }
    kept[key] = cut
  }

  kept
}

fn state_with(schema: Schema, points: Points) -> State {
  var state = State {}
  state.schemas.put("api", schema)
  limits = Limits { ceiling: points, refill_per_hour: 0 }
  state.allowances.put("ann", Allowance.full("1", limits, Moment.epoch()))
  state
}

test "on any schema, with any marks and minimum, a refusal has the model's suggestion and least cost" (
  api: Api,
  minimum: u8,
) {
  set_time_limit(5m)
  (schema, query) =
    (Schema { ..api.schema(), minimum_charge: each(0, Int(minimum)) }, api.marked_query())
  var model = Model { minimum: schema.minimum_charge }
  model.add(query.fields, schema, schema.fields, none)
  whole = model.total(model.lines.map(line => line.most))
  for budget in 0..whole by 1 + whole / 40 {
    refused = refusal(state_with(schema, budget), "ann", query, Moment.epoch())
      else panic("it costs more than the budget")
    expect refused.price == whole and refused.least_price == model.least_cost()
    expect (refused.suggestion is none) == (model.suggestion(budget) is none)

    pages = model.suggestion(budget) else continue
    var at = 0
    request = Query { schema: "api", fields: written_out(query.fields, pages, edit at) }
    expect json.encode_deep(refused.suggestion)
      == json.encode_deep(Suggestion { cost: model.total(pages), request })
  }
}

test "a cut request's receipt can be written again from its charge, until that expires" (api: Api) {
  (query, now) = (api.marked_query(), Moment.epoch())
  var state = state_with(api.schema(), cost.total_price(query.plan(api.schema())) / 2)
  :cut(version) = fit(state, "ann", query, now) else return
  receipt = charge(edit state, "ann", "id", version.request, now, "edge:key") else panic("it fits")

  (repeated, request) = repeat(state, "edge:key", query, now + 599s) else panic("it's open")
  expect repeated == receipt and json.encode_deep(request) == json.encode_deep(version.request)
  expect repeat(state, "other:key", query, now) is none
  expect repeat(state, "edge:key", query, now + 10m) is none
}

test "a charge that an earlier release saved with a long key can be settled" {
  (query, now) = (json.decode<Query>(samples.tags_query(59).replace("shop", "api")), Moment.epoch())
  var state = state_with(json.decode<Schema>(samples.shop_json), 100)
  _ = charge(edit state, "ann", "id", query, now, "k".repeat(8_000))

  counts = json.decode<Map<Name, Counted>>(`{"tags":{"count":9}}`)
  expect settle(edit state, "ann", "id", counts, now).available == 90
}
