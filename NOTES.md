# Notes

## Open questions
- **What should a refusal offer when even pages of one record cost too much?** SPEC.md speaks only
  of smaller page sizes. So no field is ever dropped, and such a refusal has no suggestion.
- **Should a result that overran its page sizes cost more than its quote?** For now its counts are
  refused, and the caller stays charged the quote.

## Rules that must always hold
1. A quote is never below the actual cost of a result that respects the page sizes.
2. A suggested request fits my allowance at the moment it's suggested, and differs from mine only by
   smaller page sizes.
3. Refills and refunds never lift an allowance above its ceiling.
4. I'm charged the quote if I can afford it, and otherwise nothing. Two requests never spend the
   same points.
5. I get back exactly the part of a charge that I didn't use, up to my ceiling, and only once.
6. A charge or a refund that was acknowledged survives a crash.
7. Only an operator can change prices, ceilings and refill rates.
