# Notes

## Open questions
- **Who sends the remote side's checks?** The spec wants checks in both directions, but names one
  command. By default the prober sends from both sides' addresses, which suits two peers on one
  machine. For two machines, a helper on the remote one sends that side's checks when it's told to.
- **What range may a priority have?** The spec gives none, but two 32-bit priorities can take the
  formula past 64 bits. We take ICE's range (RFC 8445), 1 to 2,147,483,647, and refuse the rest.
- **Which pairs are compatible?** We take those with the same component and the same IP version.
- **Which pair is nominated if several work?** We take the highest ranked, even if it answers last.

## Rules that must always hold
1. Every compatible pair is ranked, once, and no other pair is.
2. A pair's priority is exactly what the formula gives, and equal priorities are always ordered the
   same way.
3. No two checks start closer together than the pacing interval.
4. A pair is nominated only after checks on it have succeeded in both directions.
5. At most one pair is nominated for each component.
6. A pair that works is never passed over for one that ranks lower.
7. An outcome counts only for a check that was asked for.
