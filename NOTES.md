# Notes

## Open questions
- **What should a refusal offer when even pages of one record cost too much?** SPEC.md speaks only
  of smaller page sizes. So no field is ever dropped, and such a refusal has no suggestion.
- **Should a result that overran its page sizes cost more than its quote?** For now its counts are
  refused, and the caller stays charged the quote.
- **Should a caller keep what refilled just before the clock was set back?** They should lose nothing,
  but today they lose the refill since their last charge, settlement or change of limits. A refill is
  worked out from the clock and not saved, so keeping it would take a clock of the server's own. That
  would also keep the points that a clock gave while it ran ahead.

## Rules that must always hold
1. A quote is never below the actual cost of a result that respects the page sizes.
2. A suggested request fits my allowance at the moment it's suggested, and differs from mine only by
   smaller page sizes.
3. Refills and refunds never lift an allowance above its ceiling.
4. I'm charged the quote if I can afford it and am within rule 9, and otherwise nothing. Two requests
   never spend the same points.
5. I get back exactly the part of a charge that I didn't use, up to my ceiling, and only once.
6. A charge or a refund that was acknowledged survives a crash.
7. Only an operator can change prices, ceilings and refill rates.
8. My balance rises only by refills and refunds of my own open charges, and falls only by my own
   charges or a lower ceiling.
9. My open charges can't fill the server's memory for free. Once they have 100,000 unpaid fields, I
   can't open another.

## Other rules
- Every gateway may charge every caller. A caller with no allowance gets 404.
- A new allowance starts full. A lower ceiling cuts its balance at once, and a higher one adds room
  but no points.
- Allowances refill while the server is down. A clock that's set back adds no points, and takes none
  that were saved (see the open question). Refilling goes on from the caller's next request.
- A charge is settled at the prices that it was quoted, even if its schema has changed or gone.
- A charge that expires stands in full. Settling one that's expired or already settled gets 404, and
  so does settling one whose allowance was removed, even if the caller has a new one.
- Counts that are refused leave the charge open, so they can be corrected.
- A suggestion cuts the largest pages first, to one limit for them all. What's left then goes to the
  lists in the order they're written, outer before inner. It reserves nothing.
- The costliest branch follows the costliest field at each level, and ends above the first that's
  free. Each cost includes the fields below it. The first field wins a tie.
- A cost over 1,000,000,000,000 is shown as null and is never affordable.
- `retry_after_seconds` is for the request as it was sent, and is also the Retry-After header. It's
  null if the cost is over the ceiling or the allowance doesn't refill.
- A field's or a type's cost is 0 to 1,000,000, and a page size is 1 to 1,000,000. A ceiling, an
  hourly refill and a count are 0 to 1,000,000,000,000. All are whole numbers.
- A name or a key is 1 to 64 ASCII letters, digits, underscores or hyphens, and an object can't repeat
  one. A caller's name is 1 to 256 bytes, with no slash.
- A request may be 32 levels deep and 64 KiB long. Any other body may be 1 MiB.
- A charge's unpaid fields are its number of fields, at every level, less its cost if that's smaller.
  A caller at rule 9's limit gets 429 `too_many_open_charges` for any request, with no suggestion,
  until enough of their charges are settled or expire.
- Only allowances limit the fields that are paid for. When memory is nearly full, new charges get 507.
