# Query Cost Allowance

This is a rate limiter for APIs that serve nested data. One request for customers, their orders and
each order's items can cost as much as a thousand simple ones, so counting requests isn't enough. This
HTTP service prices each request by its shape before it runs.

An *operator* saves a *schema*, which gives the cost in points of each field and record type. They also
give each *caller* of their API an *allowance* of points, which refills steadily up to a *ceiling*.

A *gateway* in front of the API submits each request here first. The service works out its *quote*,
which is its cost if every page comes back full, and *charges* that to the allowance. The gateway runs
the request, and then *settles* the charge by reporting how many records came back. That refunds the
unused points. If the caller can't afford a request, the refusal names its costliest branch, and
suggests a smaller version.

## Running it

    stet build
    export OPERATOR_TOKENS=olga:[REDACTED]
    export GATEWAY_TOKENS=edge:[REDACTED]
    tmp/main

Each of those settings lists `name:token` pairs, with commas between them. The server listens on `HOST`
and `PORT` (127.0.0.1:8080), and keeps its data in the folder `DATA` (data). Read
[Running it for real](#running-it-for-real) before you give it real traffic.

## An example

In another terminal, save a schema, give Ann 1,000 points, and ask for 100 customers with 50 orders each:

```sh
operator() { curl -s -H 'Authorization: Bearer [REDACTED]' "$@"; echo; }
gateway() { curl -s -H 'Authorization: Bearer [REDACTED]' "$@"; echo; }

operator -X PUT 127.0.0.1:8080/schemas/shop --json '{
  "fields": {"customers": {"cost": 2, "record_type": "Customer", "max_page_size": 100}},
  "types": {
    "Customer": {"cost": 1, "fields": {
      "name": {"cost": 0},
      "orders": {"cost": 2, "record_type": "Order", "max_page_size": 100}}},
    "Order": {"cost": 1}}}'
operator -X PUT 127.0.0.1:8080/allowances/ann --json '{"ceiling": 1000, "refill_per_hour": 60}'

gateway 127.0.0.1:8080/allowances/ann/charges --json '{"schema": "shop", "fields": {
  "customers": {"page_size": 100, "fields": {"name": {}, "orders": {"page_size": 50}}}}}'
```

That's refused with 429:

```json
{"error": "over_allowance", "message": "the request costs more than the caller's allowance holds",
 "cost": 5302, "least_cost": 6, "available": 1000, "retry_after_seconds": null,
 "costliest_branch": [{"path": "customers", "cost": 5302}, {"path": "customers.orders", "cost": 5200}],
 "suggestion": {"cost": 992, "request": {"schema": "shop", "fields": {
   "customers": {"page_size": 30, "fields": {"name": {}, "orders": {"page_size": 30}}}}}}}
```

Submit the suggestion, run it, and report that 12 customers came back, with 40 orders between them:

```sh
id=$(gateway 127.0.0.1:8080/allowances/ann/charges --json '{"schema": "shop", "fields": {
  "customers": {"page_size": 30, "fields": {"name": {}, "orders": {"page_size": 30}}}}}' | cut -d'"' -f4)
gateway 127.0.0.1:8080/allowances/ann/charges/$id/settlement --json '{"counts": {
  "customers": {"count": 12, "fields": {"orders": {"count": 40}}}}}'
# {"quoted_cost":992,"actual_cost":78,"refunded":914,"available":922}
```

Or say what may be cut, and be charged for whatever fits. The gateway must then run the receipt's
`request`, or the one that it sent if that's null:

```sh
gateway 127.0.0.1:8080/allowances/ann/fitted-charges --json '{"schema": "shop", "fields": {
  "customers": {"page_size": 100, "min_page_size": 20, "fields": {
    "name": {}, "orders": {"page_size": 50, "min_page_size": 50, "optional": true}}}}}'
# {"id":"…","cost":102,"available":820,"expires_at":"…","request":{"schema":"shop","fields":{
#   "customers":{"page_size":100,"min_page_size":20,"fields":{"name":{}}}}}}
```

Ann gains a point a minute, so `available` will be a little higher if you pause between the steps.

## The API

| Route | Who | What it does |
|-|-|-|
| `PUT`, `DELETE /schemas/:name` | operator | Saves or removes a schema |
| `PUT`, `DELETE /allowances/:caller` | operator | Sets a caller's limits, or removes the allowance |
| `GET /schemas`, `GET /allowances` | operator | Lists them. Takes `limit`, and `from`, which is the last page's `next` |
| `GET /schemas/:name`, `GET /allowances/:caller` | either | Shows one |
| `POST /quotes` | either | Gives a request's `cost` and `costliest_branch`, and charges nothing |
| `POST /allowances/:caller/charges` | either | 201 with `id`, `cost`, `available` and `expires_at`, or 429 |
| `POST /allowances/:caller/fitted-charges` | either | The same, but charges the suggestion if the whole request costs too much, and returns it as `request` |
| `POST /allowances/:caller/charges/:id/settlement` | either | Refunds the unused part of either kind, until the charge expires after ten minutes |
| `GET /healthz` | anyone | 200 while it's serving |

- **Costs.** A field's `cost` is paid each time that it's fetched, and a type's for each record. A
  field with a `record_type` is one record, or a list if it has a `max_page_size`. So one fetch costs
  at most `field cost + page size × (type cost + the fields selected from it)`.
- **A minimum.** A schema may have a `minimum_charge` beside its `fields` and `types`, as in
  `"minimum_charge": 10`. A request is then quoted the larger of that and what its fields cost, and
  isn't refunded below it. The costliest branch still shows the fields' own costs.
- **Requests.** Every list needs a `page_size`. To ask for a field twice, give it another key, as in
  `"recent": {"field": "orders", "page_size": 5}`.
- **Marks.** Two marks say what may be cut. A list's `min_page_size` is the least page that's any use,
  and is 1 by default. A field with `"optional": true` may be left out, with all that's below it. A
  *permitted version* of a request is cut only as its marks allow, and keeps a top-level field. A
  refusal's `least_cost` is the quote of the cheapest, and its `suggestion` is null if the caller can't
  afford that.
- **Counts** use the request's keys, and each is a total over the whole result. A field that's left
  out is taken to have come back full.
- **Settle every charge,** even a free one. It's *open* until then, and stands in full if it expires. A
  charge has *unpaid fields* if it has more fields than it costs in points. A caller whose open charges
  have 100,000 of them gets 429 `too_many_open_charges`.
- **Retries.** A write that repeats an `idempotency-key` header within ten minutes gets the first reply,
  and isn't done again. Using that key for another body or path gets 409 `key_reused`, and changes
  nothing. A refused write doesn't use up its key, and each gateway's or operator's keys are their own.
- **Long keys.** An idempotency key may have 255 bytes at most. Any write with a longer one gets 400
  `idempotency_key_too_long`, and changes nothing. Quotes and other reads ignore the header.
- **A full memory** gives new charges 507, but still takes settlements, with or without a key (see the
  two warnings below). If there was no room to remember a settlement's key, its repeat gets 404, as any
  settled charge does, and refunds nothing.
- **Errors** have an `error` code, a `message` and often the `field` at fault. Malformed input gets
  400, and input that doesn't match the schema or the request gets 422.

NOTES.md has the limits and the finer rules.

## Running it for real

Set `HOSTS` to the server's names if it's called by any. Every write logs its caller's name, so don't
name callers by a secret.

**Give a `minimum_charge` to any schema that allows a free request.** No allowance limits how often a
free request is sent, and each one's idempotency key and receipt take memory for ten minutes, even
once it's settled. So a caller with no points can fill the memory, and then everyone's charges get 507.

**Set the memory limit with `STET_MEMORY`,** as in `STET_MEMORY=1G`. Otherwise it's the container's
limit, or all of the machine's memory. New charges get 507 once data takes 70% of it. These figures
are measured, and rough:

| Load | What fills 256 MB | Limit that each needs |
|-|-|-|
| Small charges, settled at once, with a UUID key on both calls | 310,000 in ten minutes, or 500 a second | 0.5 MB for each one a second |
| Open charges of one field, with no key | 460,000 | 0.6 KB |
| The same, with a UUID key | 250,000 | 1.1 KB |
| Open charges of 2,600 fields | 640 | 160 bytes a field |

Add up your busiest ten minutes, and allow twice that, such as 1 GB for 1,000 small requests a second.

**Give it at least 256 MB.** It starts with less, but settlements may then have no room to work in when
the memory is full, and be refused.

**Don't add megabytes of schemas or allowances to a full memory.** An operator's writes still work then,
and use the room that's kept for settlements. The largest settlements may fail until there's room again.

**Correct the machine's clock gradually.** It decides refills and expiries, so a step either way can
cost callers points or give some away. After a step forward, a charge that was just made may be too
old to settle, and its retry is then charged again.

## What's proved, and what's tested

**SPEC.md's three promises are proved,** for every schema, request and allowance:
1. A quote is never below the actual cost of a result that respects the page sizes.
2. A suggested request fits the allowance at the moment that it's suggested.
3. Refills and refunds never lift an allowance above its ceiling.

**These are proved too:**
- **Prices.** Every valid request is quoted by the formula above, or at its minimum charge if that's more.
- **Charges.** An ordinary charge is made if and only if its caller can afford it, and is under the limit
  on unpaid fields. A charge of either kind takes exactly the quote of the request that's to be run.
- **Refusals.** A refusal has the right cost, balance, costliest branch and wait. It suggests a permitted
  version whenever one is affordable, and fitting picks such a version too.
- **Refunds.** An open charge can be settled once, with any counts that respect its pages. That refunds
  exactly the unused part, up to the ceiling, and never the minimum charge.
- **Balances.** An allowance is never below zero, and refills at exactly its rate unless the clock goes
  back. Apart from that, only its own charges, their refunds and a lower ceiling change its balance,
  until an operator removes it.
- **Roles.** Only someone who's signed in as an operator changes prices or limits.

The proofs start from a request that has been read from its JSON, and the time that they're given. They
take the store and the JSON library on trust. They cover what the server decides, so a call can still
fail with a 500, or be turned away because the server is busy or full. `stet prove --list-claims` lists
every claim. The rules for stored data, in src/state.stet, are also checked on every change.

**These are only tested:**
- Signing in, reading JSON, and saving and showing schemas and limits as the operator sent them.
- That each route passes on the right caller, request and time, and sends the right reply, with its
  errors, headers and paths. src/model.tests compares the whole server with a plain model.
- Which permitted version is suggested, and that its pages couldn't be larger. src/ledger.tests compares
  that with a slow model.
- That the version that fitting picks is then charged, or fitted again if its points have gone, and that
  a refused fitted charge takes nothing.
- That fitting doesn't slow other callers, and that other charges can't keep overtaking it.
- Counting unpaid fields, forgetting expired charges, and what happens when the clock steps.
- Retries, long keys, requests that arrive together, a full memory, crashes and disk faults.

## Checking it

These commands check the proofs, and run the tests and the scripts in test/:

    stet prove --thorough
    stet test --thorough --scripts

The scripts in slow/ try a full memory and long keys at full size, and take a few minutes. Run each by
hand, with a free port and an empty data folder:

    stet build
    DATA=$(mktemp -d) PROGRAM=$PWD/tmp/main PORT=8099 URL=http://127.0.0.1:8099 stet run slow/keys.stet
