# Notes

## Open questions
- SPEC.md says that shared regions "stay common to the whole family". Does that reach relatives that
  were forked before the region was mapped? Here it doesn't, as in Unix: a shared region is common
  to the space that mapped it and to all that are forked from it afterwards, at any remove.

## Rules that must always hold
1. What I write to a private region is never visible in another space.
2. What I write to a shared region is visible in every space that inherited the region.
3. A fork starts with its parent's bytes, and costs the same however large the parent is.
4. A write copies only its page and the tables on the way to it, and my space reports each copy.
5. A page with only one remaining owner is written in place, without a copy.
6. Destroying every space returns every frame of memory.
7. A call that's refused changes nothing.
