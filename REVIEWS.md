# Reviews

## 2027-01-06, at f81b5fa
I found one minor bug, which takes an unusually long idempotency key. I saw no wrong price, refund or
balance.

### Bug: with long keys, open fitted charges fill the memory for free
**Input.** Start with `STET_MEMORY=256M`. Save the schema `api` as
`{"fields": {"free": {"cost": 0}, "dear": {"cost": 1000000}, "paid": {"cost": 10}}}`. Give `eve` a
ceiling of 0, and `ann` plenty. Post this to `/allowances/eve/fitted-charges` again and again, each
time with a new `idempotency-key` of 8,000 bytes, and settle none:

    {"schema": "api", "fields": {"free": {}, "dear": {"optional": true}}}

**The right answer.** Ann's charges still get 201, and Eve is stopped before the memory is full. Rule
9 in NOTES.md says that her open charges can't fill it for free, and no page limits a key's length.

**What it did.** After 5 seconds and about 8,800 charges, which is under a tenth of her limit on unpaid
fields, Eve got 507. She kept sending for 20 seconds, and all 99 of Ann's charges for `paid` in that
time got 507 too. Ann was charged again when I tried 12 seconds after Eve had stopped. With a
`minimum_charge` of 1, filling it cost about 8,800 points. On the ordinary route, 30,000 free charges
with such keys all got 201.

**With a key of 9,000 bytes,** a fitted charge that has to be cut gets 413, "charges: an index key can't
be longer than 8192 bytes, including the row's id", and takes nothing. A key that long is accepted on
the ordinary route, and on the fitted one while the whole request is affordable. Either it should be
charged, or the key should be refused whatever the balance is.

The gateway sends the key, so this matters most if it passes on its own callers' keys.

### For the owner to decide
NOTES.md names each of these gaps. I tried them, and they could hurt a user. The memory was 256 MB.
1. **With no minimum charge, a caller with no points can have others refused, even with short keys.**
   About 24,000 free fitted charges, each with a key and settled at once, filled the memory in 30
   seconds. While they kept coming, 95 of a paying caller's 99 charges got 507. The first 2,200 had
   2,600 fields each, and the rest had 70. Should README.md tell operators always to set a minimum?
2. **So can one caller with a large allowance.** 684 open charges of 2,600 paid fields filled it, and
   another caller's charge got 507. All 684 could still be settled. Should paid fields have a limit too?
3. **A clock that's set back and then put right gives away points.** An empty allowance of 1,000 that
   refills 600 an hour was full at once, after a step of two hours back, one refused request, and the
   same step forward. Is that acceptable?
4. **A clock that jumps forward ends open charges, and forgets their keys.** After a step of an hour, a
   charge that had just been made couldn't be settled, and its retry was charged again. NOTES.md only
   describes steps back. Should it warn of this too?

### What I tried that held
- 12,000 random schemas, minimums, marked requests and balances, against a model written for this
  review. Quotes, costliest branches, least costs, suggestions, receipts and refunds all agreed, also
  across changes of prices and kills.
- 8,000 charges in twins with one key, and their settlements, from 48 connections, with two kills
  meanwhile. Each was charged once and paid its minimum, and every balance added up. Racing charges
  didn't speed up a refill.
- Every route as a stranger and as a gateway, another caller's charge, and a key that's reused for
  another caller, route or request. Odd numbers, nulls, repeated keys, and odd names and their paging.
- A schema of 1 MB, requests of 64 KB and 32 levels, and nearly 1 MiB of counts. Each took under 0.2
  seconds.
- Expiry in real time, at 598 and 600.5 seconds, after a kill and with 100,000 charges open.
- Long receipts repeated in a half-full and a full memory, after a restart and without their schema.
- A second server on the same data is refused, and data behind a link opens. A journal that's cut short
  after a clean stop is refused. One that's cut in half after a kill opens without its later charges, and
  the log says that its end was torn.
- One caller sending huge fitted charges on 16 to 900 connections. Another's charges mostly took 2 ms.
  In one of three runs at 900, the slowest took 12 seconds. Huge ordinary charges at 900 overloaded the
  server, and the other caller's then took about 1.4 seconds.

## 2027-01-06, a second review, at 76bfea7
I looked where the review above didn't. I found one bug, which takes a full memory and very many open
charges. The code hasn't changed since that review, so its bug and its four questions are still open.

### Bug: in a full memory, settlements with an idempotency key are refused, and their refunds are lost
**Input.** Start with `STET_MEMORY=256M`. Save README.md's `shop` with `"minimum_charge": 10`. Give `bob`
a ceiling of 10,000 and `ann` one of 1,000,000,000, with no refill. Every charge is for this request,
which costs 102, and every settlement has these counts:

    {"schema": "shop", "fields": {"customers": {"page_size": 100}}}
    {"counts": {"customers": {"count": 1}}}

1. Charge Bob 20 times, each with a new UUID as its `idempotency-key`.
2. Charge Ann with no key until she gets 507. That took about 500,000 charges, and under two minutes.
3. Settle all of Ann's charges, each with a new UUID as its key.
4. Settle Bob's in the same way, and retry each under its key every 30 seconds.

**The right answer.** Each settlement gets 200 and refunds 92, which leaves Bob with 9,800. Rule 5 in
NOTES.md gives back the unused part of a charge, and only *new charges* are said there to get 507.
test/memory.stet also says that settling has to work in a full memory, but it sends no key.

**What it did.** About 45,000 of Ann's settlements got 200, and the other 455,000 got 507, "there's no
room to save it". Two more rounds of retries settled only 3,000 more. Bob's 20 all got 507 on every try,
from 6 minutes after his charges until they expired, and then 404. He was left with 7,960, so he lost
1,840 points. One of Ann's refused settlements got 200 when it was sent again without its key, but
nothing tells a gateway to try that.

**How likely it is.** With a key on every charge too, it happened in one of seven runs, where 8,928 of
256,498 settlements got 507. I didn't retry those. With 20,000 small charges open, and the rest of the
memory filled by wide ones, all 20,000 were settled.

### For the owner to decide
**Ordinary paid traffic fills the memory too, even with a minimum charge.** NOTES.md only warns that the
keys of free requests take memory. I sent small charges and settled each at once, with a UUID key on both
calls. New charges got 507 after about 312,000, with next to none open. Keys last ten minutes, so 256 MB
would carry about 500 requests a second. Should README.md say how much memory a rate needs?

### What I tried that held
- Data from each earlier release (35d6f1d, 5e504e4 and 9636d0c), and from all three in turn, after a stop
  and after a kill. Schemas, receipts and the limit on unpaid fields carried over, and old charges were
  settled with no minimum. An old release refuses newer data, and leaves it usable.
- A disk that stops taking writes, by a limit on file size. Refused charges got 507 and took nothing. Once
  the limit was lifted, each retry was charged once, and the balance added up after a kill.
- 1,600 large fitted charges whose gateway hung up. The caller's next charges weren't left waiting.
- 37,000 charges of both kinds on one allowance, while its schema was repriced and removed. It added up.
- Chunked, compressed and doubled bodies, a byte order mark, exponents, keys that repeat only once they're
  unescaped, and nesting thousands deep. Empty, quoted and non-ASCII idempotency keys, and one key from two
  gateways. Retry-After at its largest, and when there's none.
- A fitted request of 32 levels with `"fields": {}` at the bottom, repeated and settled after two restarts.
- Schemas from 243 bytes to nearly 1 MB, which all served over 2,000 quotes, charges or refusals a second.
  112,000 callers, each charged and then listed. A flood of refusals didn't slow a paying caller.

I didn't try backups, or one server taking over from another.
