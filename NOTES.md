# Notes

## Open questions
- **What should a refusal offer when even pages of one record cost too much?** SPEC.md speaks only
  of smaller page sizes. So no field is ever dropped, and such a refusal has no suggestion.
- **Should a result that overran its page sizes cost more than its quote?** For now its counts are
  refused, and the caller stays charged the quote.
- **Should the server keep a clock of its own?** It goes by the machine's, so setting that back has
  four effects. A clock that never goes back would end them all, but would have to be saved every few
  seconds, and would keep the points that the machine's gave while it ran ahead.
  - A caller loses the refill since their last charge, settlement or change of limits. That's the one
    exception to rule 8.
  - If it's then put forward again, a caller who submitted in between is refilled for the whole step.
  - Open charges last longer by as much as the step, and count towards rule 9 meanwhile.
  - For a step of under a minute, a balance or a refusal may show less than can be charged.
- **Is rule 9's limit right?** SPEC.md has none, but without one a caller with no points could fill
  the memory. At 100,000, one can take about 45 MB. It could be set for each allowance instead.
- **Should every request cost at least a point?** A request of free fields costs nothing, so nothing
  limits how often it's sent. Each one is still saved, and its idempotency keys take memory for ten
  minutes, even if it's settled. For now, an operator avoids that by pricing every top-level field.
- **May callers' names be in the log?** Every write logs its caller, so that an audit can tell whose
  allowance it was. If they're e-mail addresses or API keys, the log needs the same care.

## Rules that must always hold
1. A quote is never below the actual cost of a result that respects the page sizes.
2. A suggested request fits my allowance at the moment it's suggested, and differs from mine only by
   smaller page sizes.
3. Refills and refunds never lift an allowance above its ceiling.
4. I'm charged the quote if I can afford it and am within rule 9, and otherwise nothing. Two requests
   never spend the same points.
5. I get back exactly the part of a charge that I didn't use, up to my ceiling, and only once.
6. A charge or a refund that was acknowledged survives a crash.
7. Only an operator can change prices, ceilings and refill rates.
8. My balance rises only by refills and refunds of my own open charges, and falls only by my own
   charges or a lower ceiling.
9. My open charges can't fill the server's memory for free. Once they have 100,000 unpaid fields, I
   can't open another.

## Other rules
- Every gateway may charge every caller. A caller with no allowance gets 404.
- A new allowance starts full. A lower ceiling cuts its balance at once, and a higher one adds room
  but no points.
- Allowances refill while the server is down. A clock that's set back takes no points that were
  saved (see the open question). Refilling goes on from the caller's next attempt at a charge.
- A charge is settled at the prices that it was quoted, even if its schema has changed or gone.
- A charge that expires stands in full. Settling one that's expired or already settled gets 404, and
  so does settling one whose allowance was removed, even if the caller has a new one.
- Counts that are refused leave the charge open, so they can be corrected.
- A suggestion cuts the largest pages first, to one limit for them all. What's left then goes to the
  lists in the order they're written, outer before inner. It reserves nothing.
- The costliest branch follows the costliest field at each level, and ends above the first that's
  free. Each cost includes the fields below it. The first field wins a tie.
- A cost over 1,000,000,000,000 is shown as null and is never affordable.
- `retry_after_seconds` is for the request as it was sent, and is also the Retry-After header. It's
  null if the cost is over the ceiling or the allowance doesn't refill.
- A field's or a type's cost is 0 to 1,000,000, and a page size is 1 to 1,000,000. A ceiling, an
  hourly refill and a count are 0 to 1,000,000,000,000. All are whole numbers.
- A name or a key is 1 to 64 ASCII letters, digits, underscores or hyphens, and an object can't repeat
  one. A caller's name is 1 to 256 bytes, with no slash or control character, and isn't `.` or `..`.
- A request may be 32 levels deep and 64 KiB long. Any other body may be 1 MiB. A schema is shown
  with its empty `fields` written out, so one that's near that size may be too long to send back.
- A charge's unpaid fields are its number of fields, at every level, less its cost if that's smaller.
  A caller at rule 9's limit gets 429 `too_many_open_charges` for any request, with no suggestion,
  until enough of their charges are settled or expire.
- Only allowances limit the fields that are paid for. When memory is nearly full, new charges get 507.
