# Notes

## Rules that must always hold
1. What I write to a private region is never visible in another space.
2. What I write to a shared region is visible in every space that inherited the region.
3. A fork starts with its parent's bytes and rights, and costs the same however large or varied the
   parent is.
4. A write copies only its page and the tables on the way to it, and my space reports each copy.
5. A page with only one remaining owner is written in place, without a copy.
6. Destroying every space returns every frame of memory.
7. A call that's refused changes nothing.
8. No call ever leaves more than `max_frames` frames in use. A map, an unmap, a change of rights or a
   discard is refused for frames just if it would end above that limit.
9. No access succeeds unless its space has the right that it needs, at that moment, on every page that
   it touches, and none is forbidden where its space has the right.
10. A change of rights changes no byte in any space, and no right in another. It adds at most 7 frames.
11. Pages that I've discarded are still mapped, and read as zeros from the very next access. A discard
    copies no page, and changes no byte outside its range or in another space, and no right anywhere.
12. A discard that meets a written shared page which another space maps is refused whole, as
    `:forbidden`.
13. In a space with no relatives, writing private pages and then discarding them, in any order and
    any pieces, leaves no more frames in use than before.
14. Once all my clones are destroyed, they've left nothing in use but the shared pages that they
    wrote, and the tables that lead to those.
15. A discard or a change of rights takes no time for the private pages that stay with a relative.

## Other rules
- Giving an untouched or a discarded page its first frame isn't a copy, and a write to a shared region
  never copies. A write copies a common page even if it stores the bytes that were already there.
- After a fork, a `map` or an `unmap` copies the page tables that it changes. Those two and `protect`
  copy the tables of rights in which they change a right. Giving pages the rights that they already
  have takes no frame and copies nothing.
- Each table that any call copies counts in `copied`, even if the same call returns it.
- A shared page is returned as soon as no space maps it, even if the rest of its region lives on.
- If a space unmaps what's left around its hole in a shared region, the tables that the hole made for
  its relatives stay in use until the next `destroy`, of any space.
- A range that's both out of range and unaligned fails as `:out_of_range`. A range of no bytes does
  nothing, but must still be aligned and in range.
- An access of no bytes succeeds at any address. Any other access, or a query, fails as `:unmapped`
  below 0, or at 2^48 or above.
- A returned frame is only reused for its own kind, which is a page, a page table or a table of rights.
- A table counts as a whole frame, though it takes from 72 bytes when it's sparse to 5 KiB when it's
  full. `max_frames` leaves out at most about 38 bytes for each table entry that leads into a shared
  region.
