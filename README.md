# Query Cost Allowance

A rate limiter that prices nested data requests by their shape before they run. A gateway submits
each request as a tree with page sizes. The service takes its worst-case cost from the caller's
refilling allowance, and refunds the unused part when the actual counts arrive. A refusal names the
costliest branch, and suggests a version that the caller can afford. A request can say what may be
cut, and have that version charged at once.

## Running it

    stet build
    export OPERATOR_TOKENS=olga:[REDACTED]
    export GATEWAY_TOKENS=edge:[REDACTED]
    tmp/main

Each of those settings lists `name:token` pairs, with commas between them. It listens on `HOST` and
`PORT` (127.0.0.1:8080), and keeps its data in the folder `DATA` (data). Set `HOSTS` to its names if
it's called by any. Callers' names appear in its log, so don't name them by a secret.

**Give a `minimum_charge` to any schema that allows a free request.** No allowance limits how often a
free request is sent, and each one's idempotency key and receipt take memory for ten minutes, even
once it's settled. So a caller with no points can fill the memory, and then everyone's charges get 507.

**Set the memory limit with `STET_MEMORY`,** as in `STET_MEMORY=1G`. Otherwise it's the container's
limit, or all of the machine's memory. New charges get 507 once data takes 70% of it. These figures
are measured, and rough:

| Load | What fills 256 MB | Limit that each needs |
|-|-|-|
| Small charges, settled at once, with a UUID key on both calls | 310,000 in ten minutes, or 500 a second | 0.5 MB for each one a second |
| Open charges of one field, with no key | 460,000 | 0.6 KB |
| The same, with a UUID key | 250,000 | 1.1 KB |
| Open charges of 2,600 fields | 640 | 160 bytes a field |

Add up your busiest ten minutes, and allow twice that, such as 1 GB for 1,000 small requests a second.
Give it at least 256 MB, so that settlements have room to work in when it's full.

**Correct the machine's clock gradually.** It decides refills and expiries, so a step either way can
cost callers points or give some away. After a step forward, a charge that was just made may be too
old to settle, and its retry is then charged again.

## An example

```sh
operator() { curl -s -H 'Authorization: Bearer [REDACTED]' "$@"; echo; }
gateway() { curl -s -H 'Authorization: Bearer [REDACTED]' "$@"; echo; }

operator -X PUT 127.0.0.1:8080/schemas/shop --json '{
  "fields": {"customers": {"cost": 2, "record_type": "Customer", "max_page_size": 100}},
  "types": {
    "Customer": {"cost": 1, "fields": {
      "name": {"cost": 0},
      "orders": {"cost": 2, "record_type": "Order", "max_page_size": 100}}},
    "Order": {"cost": 1}}}'
operator -X PUT 127.0.0.1:8080/allowances/ann --json '{"ceiling": 1000, "refill_per_hour": 60}'

gateway 127.0.0.1:8080/allowances/ann/charges --json '{"schema": "shop", "fields": {
  "customers": {"page_size": 100, "fields": {"name": {}, "orders": {"page_size": 50}}}}}'
```

That's refused with 429:

```json
{"error": "over_allowance", "message": "the request costs more than the caller's allowance holds",
 "cost": 5302, "least_cost": 6, "available": 1000, "retry_after_seconds": null,
 "costliest_branch": [{"path": "customers", "cost": 5302}, {"path": "customers.orders", "cost": 5200}],
 "suggestion": {"cost": 992, "request": {"schema": "shop", "fields": {
   "customers": {"page_size": 30, "fields": {"name": {}, "orders": {"page_size": 30}}}}}}}
```

Submit the suggestion, run it, and report that 12 customers came back, with 40 orders between them:

```sh
id=$(gateway 127.0.0.1:8080/allowances/ann/charges --json '{"schema": "shop", "fields": {
  "customers": {"page_size": 30, "fields": {"name": {}, "orders": {"page_size": 30}}}}}' | cut -d'"' -f4)
gateway 127.0.0.1:8080/allowances/ann/charges/$id/settlement --json '{"counts": {
  "customers": {"count": 12, "fields": {"orders": {"count": 40}}}}}'
# {"quoted_cost":992,"actual_cost":78,"refunded":914,"available":922}
```

Or say what may be cut, and be charged for whatever fits. The gateway must then run the receipt's
`request`, or the one that it sent if that's null:

```sh
gateway 127.0.0.1:8080/allowances/ann/fitted-charges --json '{"schema": "shop", "fields": {
  "customers": {"page_size": 100, "min_page_size": 20, "fields": {
    "name": {}, "orders": {"page_size": 50, "min_page_size": 50, "optional": true}}}}}'
# {"id":"…","cost":102,"available":820,"expires_at":"…","request":{"schema":"shop","fields":{
#   "customers":{"page_size":100,"min_page_size":20,"fields":{"name":{}}}}}}
```

## The API

| Route | Who | What it does |
|-|-|-|
| `PUT`, `DELETE /schemas/:name` | operator | Saves or removes a schema |
| `PUT`, `DELETE /allowances/:caller` | operator | Sets a caller's limits, or removes the allowance |
| `GET /schemas`, `GET /allowances` | operator | Lists them. Takes `limit`, and `from`, which is the last page's `next` |
| `GET /schemas/:name`, `GET /allowances/:caller` | either | Shows one |
| `POST /quotes` | either | Gives a request's `cost` and `costliest_branch`, and charges nothing |
| `POST /allowances/:caller/charges` | either | 201 with `id`, `cost`, `available` and `expires_at`, or 429 |
| `POST /allowances/:caller/fitted-charges` | either | The same, but charges the suggestion if the whole request costs too much, and returns it as `request` |
| `POST /allowances/:caller/charges/:id/settlement` | either | Refunds the unused part of either kind, until the charge expires after ten minutes |
| `GET /healthz` | anyone | 200 while it's serving |

- **Costs.** A field's `cost` is paid each time that it's fetched, and a type's for each record. A
  field with a `record_type` is one record, or a list if it has a `max_page_size`. So one fetch costs
  at most `field cost + page size × (type cost + the fields selected from it)`.
- **A minimum.** A schema may have a `minimum_charge` beside its `fields` and `types`, as in
  `"minimum_charge": 10`. A request is then quoted the larger of that and what its fields cost, and
  isn't refunded below it. The costliest branch still shows the fields' own costs.
- **Requests.** Every list needs a `page_size`. To ask for a field twice, give it another key, as in
  `"recent": {"field": "orders", "page_size": 5}`.
- **Marks.** A list's `min_page_size` is the least page that's any use, and is 1 by default. A field
  with `"optional": true` may be left out, with all that's below it. A *permitted version* of a
  request is cut only as its marks allow, and keeps a top-level field. A refusal's `least_cost` is
  the cost of the cheapest.
- **Counts** use the request's keys, and each is a total over the whole result. A field that's left
  out is taken to have come back full.
- **Settle every charge,** even a free one. A caller who leaves too many cheap ones open gets 429
  `too_many_open_charges`.
- **Retries.** A write that repeats an `idempotency-key` header within ten minutes isn't done again.
  A key may have 255 bytes at most. Any write with a longer one gets 400 `idempotency_key_too_long`,
  and changes nothing. Quotes and other reads ignore the header.
- **A full memory** gives new charges 507, but doesn't refuse settlements, with or without a key. If
  there was no room to remember a settlement's key, its repeat gets 404, as any settled charge does,
  and refunds nothing. Otherwise a repeat gets the first reply. An operator's writes can still use the
  room that's kept for settlements. So don't add megabytes of schemas or allowances to a full memory,
  or the largest settlements may fail until there's room again.
- **Errors** have an `error` code, a `message` and often the `field` at fault. Malformed input gets
  400, and input that doesn't fit the schema or the request gets 422.

NOTES.md has the limits and the finer rules.

## What's proved, and what's tested

The proofs start from a request that has been read from its JSON, and the time that they're given.
They take the store and the JSON library on trust. They cover what the server decides, so a call can
still fail with a 500, or be turned away because the server is busy or full.

A charge has *unpaid fields* if it has more fields than it costs in points. A caller whose open
charges have 100,000 of them is *at the limit*.

**Proved for every schema, request and allowance:**
- A request is priced if and only if it fits its schema, and its least pages are on lists and within
  their page sizes. Every field in it is priced, with its own page size and the schema's costs, by
  the formula above, whatever its marks. Its quote is the larger of their total and the schema's
  minimum charge.
- The quote is never below the actual cost of counts that respect the page sizes.
- An ordinary charge is made if and only if its quote is affordable and its caller isn't at the limit.
  It takes exactly the quote, and a refusal takes nothing. The receipt has the cost, the balance
  that's left and the expiry that was saved, and the charge keeps its schema's minimum.
- A refusal has the cost, the balance, the costliest branch with its costs, and the shortest wait in
  whole seconds after which refilling pays for the request. How its paths are spelled is only tested.
- A suggested request fits the schema, is quoted at the suggested cost, and fits the allowance as it
  is at that moment. It's a permitted version of the original, and there's a suggestion whenever any
  permitted version would fit.
- No permitted version costs less than `least_cost`, and there's a suggestion if and only if the
  balance is at least that.
- For a caller who isn't at the limit, fitting picks the whole request if that's affordable, or else a
  permitted version that is. It only refuses if there's none, and then the wait is the shortest that
  pays for `least_cost`.
- A fitted charge takes exactly the quote of the request that its receipt says to run, and is saved
  with just that request's fields and pages, and its schema's minimum. It's only made if that's still
  affordable and, if it was cut, still costs the same.
- The JSON of a receipt or a refusal says what was decided.
- A charge can be settled if and only if it's open and the counts respect its pages. That refunds
  exactly the unused part, up to the ceiling, closes the charge, and gives the right `quoted_cost`,
  `actual_cost`, `refunded` and `available`. The actual cost is the larger of what the counts cost and
  the charge's minimum, so the caller has paid at least that minimum even after the refund.
- Charging and settling leave every other allowance, open charge and schema alone.
- An allowance is never above its ceiling or below zero. It refills at exactly its rate, however
  often it's used, as long as the clock doesn't go back.

**Proved for every route and job, and also checked on every change as the server runs:**
- Only someone who's signed in as an operator changes prices or limits.
- A saved schema declares every type that it uses.
- Each new charge is taken from its caller's allowance, and an open charge is never edited.
- No charge is opened for a caller who's at the limit. Counting their unpaid fields is only tested.
  The limit is on fields, and not on memory, which one caller can still fill (see Running it).
- Apart from its refill, an allowance gains no more than its own unexpired charges that close in the
  same change. It loses points only to its own new charges or to a lower ceiling, and its refill is
  never put off. This leaves out an operator's making or removing an allowance.
- When a charge closes, its caller gets back no more than its cost less its minimum.

It's also proved that suggestions and costliest branches are worked out while reading the store, and
never while changing it, which every write would wait for. A caller's own charges may still wait
while one of theirs is fitted.

**Only tested:**
- Sign-in, and reading requests and counts from JSON, which includes a suggestion that's sent back.
- That schemas, their minimum charges and callers' limits are saved and shown as the operator sent them.
- That each handler passes on the right caller, request and time, and the rest of the replies:
  errors, headers, balances, lists, and the JSON of quotes and settlements. src/model.tests compares
  the whole server with a plain model.
- Which permitted version is suggested: the optional fields that stay, which pages are cut first, and
  that none could be larger. src/ledger.tests compares that with a slow model.
- That the version that fitting picks is then charged, and that a fitted charge that's refused takes
  nothing.
- That a request is fitted again if its points have gone, that its caller's other charges can't keep
  overtaking it, and that fitting doesn't slow other callers.
- That a retry gets the first receipt, and charges nothing even if that has been forgotten.
- That a full memory doesn't refuse a settlement, and that every write refuses a long key. The scripts
  in slow/ try both at full size. Run each by hand, with `PROGRAM`, `PORT` and `URL` as for test/'s.
- That a charge is forgotten when it expires and no sooner, and what happens when the clock is set
  back or forward.
- Requests that arrive together, retries, a full memory, and surviving crashes and disk faults.
