# Notes

## Open questions
- **What else can the store do?** SPEC.md names only the conditional create. Reading and clearing
  need `read`, `list` and `delete` too. We assume that each takes effect at one instant, so that a
  listing is a true snapshot. On a store whose listings lag, rule 3 wouldn't hold.
- **What does a checkpoint hold?** The data is a design *history*, so we keep all of it: a
  checkpoint is every entry so far, in one object. Clearing saves objects, and not bytes.

## Rules that must always hold
1. An acknowledged batch is never lost, changed or moved, whatever is cleared.
2. There is one history. What any server has replayed is a beginning of it.
3. A batch that's recreated under a cleared name is never acknowledged or replayed.
4. No batch of a replaced leader lands after its successor's takeover entry, and a writer that
   finds a newer takeover entry stops writing.
5. A writer is never wrong about its own write. After a lost reply it reads the object first, and a
   write that it calls rejected never turns up in the history.
6. Nothing is cleared until a published checkpoint covers it.
