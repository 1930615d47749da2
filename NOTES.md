# Notes

README.md explains the terms that are used here. In the numbered rules, "I" am a caller.

## Rules that must always hold
1. A quote is never below the actual cost of a result that respects the page sizes.
2. Whatever is suggested or fitted for me is a permitted version of my request, and fits my allowance
   at that moment.
3. Refills and refunds never lift an allowance above its ceiling.
4. I'm charged the quote if I can afford it and am within rule 9, and otherwise nothing, unless I ask
   for a fitted charge. That takes exactly the quote of the version that I'm told to run, and never
   gets `over_allowance` while a permitted version is affordable. This holds however many requests
   arrive together, and no two of them spend the same points.
5. I get back exactly the part of a charge that I didn't use, up to my ceiling, and only once. Its
   minimum charge always counts as used, so I pay at least that for every request that I'm charged for.
6. A charge or a refund that was acknowledged survives a crash.
7. Only an operator can change prices, ceilings and refill rates.
8. My balance rises only by refills and refunds of my own open charges, and falls only by my own
   charges or a lower ceiling. The one exception is a clock that's set back (see below).
9. Once my open charges have 100,000 unpaid fields, I can't open another. Any request then gets 429
   `too_many_open_charges`, with no suggestion, until enough of them are settled or expire. A charge's
   unpaid fields are those of the version that was charged, at every level, less one for each point
   that it took, so a minimum charge pays for fields too. Only my allowance limits the paid ones.
10. However full the memory is, I can settle my open charge and get my refund, and only once. This has
    two limits, and past either one a settlement may be refused:
    - An operator's writes still work in a full memory, and can use up the room kept for settlements.
    - The server still starts with under 256 MB, where that room may be too small.
11. Whether my idempotency key is accepted never depends on my balance, or on whether my request is
    cut.

## Other rules

### Schemas and requests
- A field's cost, a type's cost and a minimum charge are 0 to 1,000,000, and a page size is 1 to
  1,000,000. A ceiling, an hourly refill and a count are 0 to 1,000,000,000,000. All are whole numbers.
- A name, or a field's key, is 1 to 64 ASCII letters, digits, underscores or hyphens, and an object
  can't repeat one. A caller's name is 1 to 256 bytes, with no slash or control character, and isn't
  `.` or `..`.
- A request may be 32 levels deep and 64 KiB long. Any other body may be 1 MiB. A schema is shown
  with its empty `fields` written out, so one that's near that size may be too long to send back.
- A `minimum_charge` is 0 if it's left out, and a schema is shown with it unless it's 0. A null gets 400.
- A `min_page_size` above its `page_size` gets 422 `min_over_page_size`, and one on a field that isn't
  a list gets 422 `not_a_list`. A mark that's null gets 400. Marks don't change a quote, a costliest
  branch or a whole charge.

### Allowances
- Every gateway may charge every caller. A caller with no allowance gets 404 `unknown_caller`, once
  the request is known to match its schema.
- A new allowance starts full. A lower ceiling cuts its balance at once, and a higher one adds room
  but no points.
- Allowances refill while the server is down.

### Refusals, suggestions and fitted charges
- A cost over 1,000,000,000,000 is shown as null and is never affordable.
- The costliest branch follows the costliest field at each level, and ends above the first that's
  free. Each cost includes the fields below it, and never the minimum charge. The first field wins a
  tie.
- `retry_after_seconds` is for the request as it was sent, or on the fitted route for `least_cost`.
  It's also the Retry-After header. It's null, with no header, if that cost is over the ceiling or
  the allowance doesn't refill.
- A permitted version keeps its request's order, keys and marks, and a record whose selected fields
  all go has `"fields": {}`. It has the same minimum charge too, so a caller who has less than that
  gets no suggestion, and no fitted charge.
- A suggestion reserves nothing. It's chosen in two steps, each of which goes in written order, outer
  before inner:
  1. It starts with no optional fields, and every list at its least page. Each optional field whose
     parent is in is put back, with the required fields below it, if the total is then affordable.
  2. The lists get the largest affordable limit for them all, or their least page if that's larger.
     What's left then goes to each in turn.
- A fitted charge that has to be cut is for the suggestion at a balance that the allowance held during
  the call. Only that version is settled. Fitting it doesn't hold up other callers' charges.
- If a fitted charge's points go while it's being fitted, it's fitted again, and that caller's other
  charges wait for it. One that's still waiting after 30 seconds gets 503, and isn't charged.

### Settlements
- A charge is settled at the prices and the minimum that it was quoted, even if its schema has changed
  or gone.
- Settling a charge that's expired or already settled gets 404, and so does settling one whose
  allowance was removed, even if the caller has a new one.
- Counts that overran their page sizes are refused, and the caller stays charged the quote. Counts
  that are refused leave the charge open, so they can be corrected.
- Settlements with long counts take turns. One that's still waiting after 30 seconds gets 503, and its
  charge stays open.

### Idempotency keys
- A write's key is checked after its route, sign-in and role, and before the names in its path and its
  body. Any quotation marks count towards its 255 bytes. A charge that was saved with a longer one can
  still be settled.
- A receipt is kept with its key, unless it's over 2,000 bytes and memory is half full. Such a receipt
  is still repeated while its charge is open. Once that's settled, a repeat gets 409 `already_done`,
  and charges nothing.

### Memory
- A full memory gives 507 only to a charge that would have been made. Repeats and refusals are still
  answered.
- Bodies and replies of over 64 KiB share a 32nd of the memory limit, or 2 MiB if that's more. Beyond
  that, such a body waits, and a read with such a reply gets 503.

### The clock
- Setting the machine's clock back takes no points that were saved, and refilling goes on from the
  caller's next attempt at a charge. It has four other effects:
  - A caller loses the refill since their last charge, settlement or change of limits.
  - If it's then put forward again, a caller who submitted in between is refilled for the whole step.
  - Open charges last longer by as much as the step, and count towards rule 9 meanwhile.
  - For a step of under a minute, a balance or a refusal may show less than can be charged.
- A step forward counts as time that has passed. Allowances refill for the whole step, and open
  charges and idempotency keys expire that much sooner.
