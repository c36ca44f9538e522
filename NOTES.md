# Notes

## Open questions
- **Are cases made before the lookups, or after?** SPEC.md says both. Here names gather by mark
  while they wait, and share a lookup. A name only enters a case after that, by mark and holder,
  since an owner's name may never be in one.
- **What if a name resembles two marks, and the owner of one holds it?** It stays out of that
  mark's cases, and enters the other's. Otherwise owning any mark would hide a name.
- **What if a lookup fails?** Nothing is confirmed, so the name enters a case that says so, even
  though it may be the owner's.
- **Is a short mark inside another word "the whole mark"?** Here it is, so `pacmen.test` is never
  dropped if Acme is a mark. Enough such names leave the backlog no room for inexact matches.

## Rules that must always hold
1. The edits that come with a name turn exactly that name into the mark.
2. A name that's confirmed as the mark owner's is never in a case about that mark.
3. A name that contains a whole mark is never dropped.
4. A name is only dropped when the backlog is full, and never while a weaker one is waiting.
5. No close match goes missing or is counted twice: it's in a case, the owner's, or dropped.
6. The lookup service is never asked faster than its limit allows.

## Other rules
