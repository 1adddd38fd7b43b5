# Notes

## Open questions
SPEC.md is a short brief, so these were decided without the owner.

- **How long after a segment ends does it still earn orders?** 30 minutes, which `--tail-minutes` changes.
- **Is "against" the slot a difference or a ratio?** A difference, in won per minute. A ratio means nothing where a slot earns nothing or loses money, and it would favor small gains at night.
- **Are reruns compared only with reruns?** No. A slot's average has both kinds, since either could fill it.
- **What if no other product has aired in a slot?** The same hour on any weekday stands in, and failing that the whole channel. The report says so.
- **Can a segment sell several products, or two segments be on air at once?** No. Split a shared show into a segment for each product.

## Rules that must always hold
1. Each order is credited exactly once: to one live segment, one rerun or background demand.
2. An order is never credited to a segment that began after it was placed, or to another product's.
3. Actual and expected returns are always shown separately.
4. Nothing is expected back that has already come back: actual and expected returns together never exceed what was sold.
5. A product is never judged against a slot average that includes its own segments.
6. A product that beats its slots by more is never ranked below one that beats them by less.
