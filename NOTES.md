# Notes

## Open questions
- Should an operator's additions get 507 as soon as new charges do? They still work then, so that an
  operator can act on a full memory, but they take the room that rule 13 relies on. After 22,000 new
  allowances in a full 256 MB, settlements with 1 MB of counts got 503, and those with 50 KB worked.
- Should the server refuse to start with under 256 MB? Rule 13 isn't sure below that. In a full 64 MB,
  a few wide settlements were refused, and in 32 MB a few small ones.

## Rules that must always hold
1. A quote is never below the actual cost of a result that respects the page sizes.
2. Whatever is suggested or fitted for me is a permitted version of my request, and fits my allowance
   at that moment.
3. Refills and refunds never lift an allowance above its ceiling.
4. I'm charged the quote if I can afford it and am within rule 9, and otherwise nothing, unless I ask
   for a fitted charge. Two requests never spend the same points.
5. I get back exactly the part of a charge that I didn't use, up to my ceiling, and only once. Its
   minimum charge always counts as used.
6. A charge or a refund that was acknowledged survives a crash.
7. Only an operator can change prices, ceilings and refill rates.
8. My balance rises only by refills and refunds of my own open charges, and falls only by my own
   charges or a lower ceiling. The one exception is a clock that's set back (see below).
9. My open charges can't fill the server's memory for free. Once they have 100,000 unpaid fields, I
   can't open another.
10. A fitted charge takes exactly the quote of the version that I'm told to run. However many arrive
    together, none spends another's points, or gets `over_allowance` while a permitted version is
    affordable.
11. Every request that I'm charged for costs me at least its minimum charge, even after its refund.
12. Under a schema with no minimum charge, every answer goes by the costs of its fields and types
    alone, and the schema is shown without one.
13. However full the memory is, I can settle my open charge and get my refund, and only once.
14. Whether my idempotency key is accepted never depends on my balance, or on whether my request is
    cut.

## Other rules
- A schema's `minimum_charge` is for a request as a whole. A quote is the larger of that and what the
  fields cost, and an `actual_cost` is the larger of that and what the counts cost. It's 0 if it's
  left out, and a schema is shown with it unless it's 0. A null gets 400.
- Every version of a request has the same minimum, so `least_cost` and a suggestion's cost are never
  below it. A caller who has less than that gets no suggestion, and no fitted charge.
- A *permitted version* of a request has each list between its least page and its page size, leaves
  out only optional fields, and keeps at least one top-level field. Order, keys and marks stay. A
  record whose selected fields all go has `"fields": {}`.
- A `min_page_size` above its `page_size` gets 422 `min_over_page_size`, and one on a field that isn't
  a list gets 422 `not_a_list`. A mark that's null gets 400. Marks don't change a quote, a costliest
  branch or a whole charge.
- Every gateway may charge every caller. A caller with no allowance gets 404.
- A new allowance starts full. A lower ceiling cuts its balance at once, and a higher one adds room
  but no points.
- Allowances refill while the server is down.
- The server goes by the machine's clock. Setting that back takes no points that were saved, and
  refilling goes on from the caller's next attempt at a charge. It has four other effects:
  - A caller loses the refill since their last charge, settlement or change of limits.
  - If it's then put forward again, a caller who submitted in between is refilled for the whole step.
  - Open charges last longer by as much as the step, and count towards rule 9 meanwhile.
  - For a step of under a minute, a balance or a refusal may show less than can be charged.
- A clock that steps forward counts as time that has passed. Allowances refill for the whole step, and
  open charges and idempotency keys expire that much sooner. So a refund may be lost, and a retry may
  be charged again.
- A charge is settled at the prices and the minimum that it was quoted, even if its schema has changed
  or gone.
- A charge that expires stands in full. Settling one that's expired or already settled gets 404, and
  so does settling one whose allowance was removed, even if the caller has a new one.
- Counts that overran their page sizes are refused, and the caller stays charged the quote. Counts
  that are refused leave the charge open, so they can be corrected.
- A suggestion reserves nothing, and is null only if no permitted version is affordable. It's chosen
  in two steps, each of which goes in written order, outer before inner:
  1. It starts with no optional fields, and every list at its least page. Each optional field whose
     parent is in is put back, with the required fields below it, if the total is then affordable.
  2. The lists get the largest affordable limit for them all, or their least page if that's larger.
     What's left then goes to each in turn.
- A refusal's `least_cost` is the cost of the cheapest permitted version.
- A fitted charge is an ordinary charge for the whole request if that's affordable, or else for the
  suggestion at a balance that the allowance held during the call. Only the version that's charged
  is settled, or counts towards rule 9. Fitting it doesn't hold up other callers' charges.
- If a fitted charge's points go while it's being fitted, it's fitted again, and that caller's other
  charges wait for it. One that's still waiting after 30 seconds gets 503, and isn't charged.
- The costliest branch follows the costliest field at each level, and ends above the first that's
  free. Each cost includes the fields below it, and never the minimum charge. The first field wins a
  tie.
- A cost over 1,000,000,000,000 is shown as null and is never affordable.
- `retry_after_seconds` is for the request as it was sent, or on the fitted route for `least_cost`.
  It's also the Retry-After header. It's null, with no header, if that cost is over the ceiling or
  the allowance doesn't refill.
- A field's cost, a type's cost and a minimum charge are 0 to 1,000,000, and a page size is 1 to
  1,000,000. A ceiling, an hourly refill and a count are 0 to 1,000,000,000,000. All are whole numbers.
- A name or a key is 1 to 64 ASCII letters, digits, underscores or hyphens, and an object can't repeat
  one. A caller's name is 1 to 256 bytes, with no slash or control character, and isn't `.` or `..`.
- A request may be 32 levels deep and 64 KiB long. Any other body may be 1 MiB. A schema is shown
  with its empty `fields` written out, so one that's near that size may be too long to send back.
- A charge's unpaid fields are its number of fields, at every level, less its cost if that's smaller.
  That cost is what was charged, so a minimum charge pays for fields too. A caller at rule 9's limit
  gets 429 `too_many_open_charges` for any request, with no suggestion, until enough of their charges
  are settled or expire.
- Only allowances limit the fields that are paid for.
- Memory counts as full once data takes 70% of its limit, which keeps room for settlements to work in.
  A charge that would have been made then gets 507, and a settlement's key isn't remembered.
- Settlements with long counts take turns. One that's still waiting after 30 seconds gets 503, and its
  charge stays open.
- Bodies and replies of over 64 KiB share a 32nd of the memory limit, or 2 MiB if that's more. Beyond
  that, such a body waits, and a read with such a reply gets 503.
- With no minimum charge, a request of free fields costs nothing, so nothing limits how often it's
  sent. Its idempotency key takes memory for ten minutes. An operator avoids that by setting a minimum.
- A write's key is checked after its route, sign-in and role, and before the names in its path and its
  body. Any quotes count towards its 255 bytes. A charge that was saved with a longer one can still be
  settled.
- A receipt with an idempotency key is kept for ten minutes, unless it's over 2,000 bytes and memory is
  half full. Such a receipt is still repeated while its charge is open. Once that's settled, a repeat
  gets 409 `already_done`, and charges nothing.
- Every write logs its caller's name.
