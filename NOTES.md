# Notes

## Open questions about the spec
- **What is a card number?** The spec doesn't say. Here it's a whole number of up to 19 digits, the
  longest that a card carries, so 0042 and 42 are the same card.
- **What is in a record?** Here it's one line of text, which the engine doesn't look into.
- **What are "busy" and "quiet"?** Here they're shares of the recent requests, and not rates, so a
  store that nobody uses keeps its ranges.

## Rules that must always hold
1. Every possible card number belongs to exactly one range, even after a kill during a split.
2. Rejoining ranges never brings back an old record from outside a reference's clipped bounds.
3. A split divides the range's sampled traffic as evenly as any split could.
4. A card reads as what was last written for it, whatever was split, joined or merged since.
5. A write that was reported as done survives a kill or a power cut.
6. A split or a join rewrites no records, and no file is removed while a range still refers to it.
7. A damaged file is reported, and never read as if it were records.
