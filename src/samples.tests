// A small shop, and generated schemas and requests, which the tests share.
import json
import ./cost { Branch }
import ./query { Query, Selection }
import ./schema { Field, Name, PageSize, RecordType, Schema }

// README.md's shop, at the same prices, with some more fields.
pub const shop_json = """
  \{"fields": \{
    "customers": \{"cost": 2, "record_type": "Customer", "max_page_size": 100},
    "tags": \{"cost": 1, "record_type": "Tag", "max_page_size": 1000},
    "report": \{"cost": 50},
    "version": \{"cost": 0}},
  "types": \{
    "Customer": \{"cost": 1, "fields": \{
      "name": \{"cost": 0},
      "credit": \{"cost": 5},
      "rating": \{"cost": 50},
      "orders": \{"cost": 2, "record_type": "Order", "max_page_size": 100}}},
    "Order": \{"cost": 1, "fields": \{
      "customer": \{"cost": 1, "record_type": "Customer"},
      "items": \{"cost": 2, "record_type": "Item", "max_page_size": 100}}},
    "Item": \{"cost": 1, "fields": \{"sku": \{"cost": 0}}},
    "Tag": \{"cost": 1}}}
  """

pub fn shop_query(fields: Str) -> Text { `{"schema":"shop","fields":` + fields + "}" }

pub fn shop_plan(query: Str) -> List<Branch> {
  json.decode<Query>(query).plan(json.decode<Schema>(shop_json))
}

// This is free, unless the shop has a minimum charge.
pub const version_query = shop_query(`{"version":{}}`)

// This costs one point more than its page size.
pub fn tags_query(page_size: Int) -> Text { shop_query(`{"tags":{"page_size":` + "{page_size}}}") }

// Customers and none of their fields. This costs two points more than its page size.
pub fn customers_query(page_size: Int) -> Text {
  shop_query(`{"customers":{"page_size":` + "{page_size}}}")
}

pub const page = customers_query(100)

// A settlement's counts, which say that this many records came back for one top-level key.
pub fn counted(key: Str, count: Int) -> Text { "\{\"{key}\":\{\"count\":{count}}}" }

pub const one_customer = counted("customers", 1)

// Customers, their orders and each order's items. This costs
// 2 + customers * (3 + orders * (3 + items)).
pub fn orders_query(customers: Int, orders: Int, items: Int) -> Text {
  item_list = `"items":{"page_size":` + "{items}" + `,"fields":{"sku":{}}}`
  order_list = `"orders":{"page_size":` + "{orders}" + `,"fields":{` + item_list + "}}"
  shop_query(
    `{"customers":{"page_size":` + "{customers}" + `,"fields":{"name":{},` + order_list + "}}}"
  )
}

// Customers, and then their orders and each order's customer, `rounds` times over. Every page has
// 100 records, and it's 1 + 2 * rounds levels deep.
pub fn circular_query(rounds: Int) -> Text {
  down = `"orders":{"page_size":100,"fields":{"customer":{"fields":{`.repeat(rounds)
  shop_query(`{"customers":{"page_size":100,"fields":{` + down + "}}}}".repeat(rounds) + "}}}")
}

type Small = Int where 0 <= it <= 5
type Depth = Int where 0 <= it <= 3

pub data Part { depth: Depth, fetch_cost: Small, record_cost: Small, extra_records: Small }

// A request of any shape, with numbers that are small enough for its result to be walked through.
pub data Shape { parts: List<Part> }

pub fn plan_of(shape: Shape) -> List<Branch> {
  var plan = List<Branch>()
  for at, part in shape.parts {
    Part { depth, fetch_cost, record_cost, extra_records } = part
    branch = Branch {
      key: "f{at}",
      fetch_cost,
      record_cost,
      page_size: 1 + extra_records,
      children: [],
    }

    attach(edit plan, branch, depth)
  }

  plan
}

fn attach(edit siblings: List<Branch>, take branch: Branch, depth: Int) {
  if depth == 0 or siblings.is_empty() { return siblings.push(branch) }
  last = siblings.size - 1
  attach(edit siblings[last].children, branch, depth - 1)
}

// Types, fields and keys all have these three names, so a lookup in the wrong place finds
// something.
pub type Word = a | b | c

pub type Kind = plain | record(Word) | list(Word)
pub data FieldDraft { cost: Small, kind: Kind }
pub data TypeDraft { cost: Small, fields: [FieldDraft; 3] }

pub data Pick {
  depth: Depth,
  key: Word,
  field: Word?,
  extra_records: Small,
  spare_records: Small?,  // how far its least page is below its page size, if it has that mark
  optional: Bool?,
}

// Any schema of three types, which may refer to each other, and a request that matches it.
pub data Api { fields: [FieldDraft; 3], types: [TypeDraft; 3], first: Pick, more: List<Pick> }

pub fn Api.schema(self) -> Schema {
  types = Map.of(Word.all, word => {
    draft = @types[Int(word)]
    (name_of(word), RecordType { cost: draft.cost, fields: fields_of(draft.fields) })
  })

  Schema { fields: fields_of(@fields), types }
}

fn name_of(word: Word) -> Name { word.name }

fn fields_of(drafts: [FieldDraft; 3]) -> Map<Name, Field> {
  Map.of(Word.all, word => {
    FieldDraft { cost, kind } = drafts[Int(word)]
    field = match kind {
      :plain => Field { cost }
      :record(of) => Field { cost, record_type: name_of(of) }
      :list(of) => Field { cost, record_type: name_of(of), max_page_size: 6 }
    }

    (name_of(word), field)
  })
}

pub fn Api.query(self) -> Query {
  unmarked = Api { ..self, first: @first.unmarked(), more: @more.map(pick => pick.unmarked()) }
  unmarked.marked_query()
}

fn Pick.unmarked(self) -> Pick { Pick { ..self, spare_records: none, optional: none } }

pub fn Api.marked_query(self) -> Query {
  var fields = Map<Name, Selection>()
  @select(edit fields, @fields, @first, 0)
  for pick in @more { @select(edit fields, @fields, pick, pick.depth) }

  Query { schema: "api", fields }
}

// Adds the pick below the latest record at each level, as far down as `depth` or as there are any.
fn Api.select(
  self,
  edit siblings: Map<Name, Selection>,
  offered: [FieldDraft; 3],
  pick: Pick,
  depth: Int,
) {
  if depth > 0 {
    for at in reverse 0..siblings.size {
      word = Word.from_name(siblings.value_at(at).field else siblings.key_at(at))
        else panic("it's a Word")
      of = match offered[Int(word)].kind {
        :plain => continue
        :record(of) | :list(of) => of
      }

      var children = siblings.value_at(at).fields else Map()
      @select(edit children, @types[Int(of)].fields, pick, depth - 1)
      siblings.value_at(at).fields = children
      return
    }
  }

  is_list = offered[Int(pick.field else pick.key)].kind is :list(_)
  least = pick.spare_records.map(spare => PageSize.of(1 + max(pick.extra_records - spare, 0)))
  _ = siblings.get_or_insert(name_of(pick.key), Selection {
    field: pick.field.map(word => name_of(word)),
    page_size: if is_list { 1 + pick.extra_records } else { none },
    min_page_size: if is_list { least } else { none },
    optional: pick.optional.map(optional => some(optional)),
  })
}

// An invoice export, which is no use without all 10 orders of a customer and all 20 of their items.
pub fn export(customers: Int = 100, orders: Int = 10, items: Int = 20) -> Text {
  item_list = `"items":{"page_size":` + "{items}" + `,"min_page_size":20}`
  order_list = `"orders":{"page_size":` + "{orders}" + `,"min_page_size":10,"fields":{` + item_list
  shop_query(`{"customers":{"page_size":` + "{customers}" + `,"fields":{` + order_list + "}}}}}")
}

pub fn without_least(query: Str, least: Int) -> Text {
  query.replace(",\"min_page_size\":{least}", "")
}

pub fn unmarked(query: Str) -> Text { without_least(without_least(query, 10), 20) }
