# Reviews

## 2027-01-07, at 6947a8f
**No bug found.**

### What I tried
All of it ran in a separate program that imports the package, and isn't committed.
- 210,000 random histories of up to four live spaces, beside a model written for this review. They
  mixed fork, destroy, map, unmap, protect, discard and writes of up to 1,100 pages, on private and
  shared ranges with edges at every level of the tables. After each call on a range, the fault, sampled
  loads, fetches and queries in every space, and the count of copied pages matched the model. Each
  history ended with no frame in use.
- Each of those calls on a range again, in a second memory filled so that it had one frame too few,
  and then just enough. It was refused and then accepted every time, and none panicked. No discard of
  private pages added more than 7 frames, and none of unwritten pages took or copied anything.
- Each call on a range, and `load64` and `store64`, at 17 extreme addresses, with sizes to match: the
  least and greatest `Int`, negative ones, and both sides of a page's end and of 2^48. None panicked,
  and no bad range was accepted.
- Discards of a gibibyte that was private, shared or mixed, with and without a fork, and in a nearly
  full memory. A whole one took 6 to 19 ms, and page by page took under 1 µs a page, on a busy machine.

### Gaps for the owner to decide
README.md or NOTES.md names each of these, so none is counted as a bug.
1. **One written shared page blocks a whole discard.** Map page 0 as private and page 1 as shared,
   store in both, and fork. Discarding both pages fails as `:forbidden` at 4,096, in the parent and in
   the child, and the private page keeps its bytes and its frame. Writing zeros to page 1 doesn't help.
   So a guest's discard can start to fail just because the guest was cloned, and with the same fault
   as a missing right. This is the open question in NOTES.md.
2. **A guest that discards all that it writes can still run out of frames.** With a limit of 100, map
   1 GiB, and at each 2 MiB store a byte and discard its page. The 97th store is refused, with 99
   frames in use and no written page, since the emptied tables stay. The ticket allows that. One
   discard of the whole gibibyte brings it down to 2.
3. **A discard in a fork can take frames and return none.** Give each 2 MiB of a gibibyte one written
   private page and one untouched shared page, and fork. The child's discard of it all goes from 1,027
   frames to 1,542, so a nearly full memory would refuse it. This is the README's 7 + *n*.
4. **The host gets nothing back until the `Memory` is dropped.** After a written gibibyte was discarded
   and its space destroyed, no frame was in use, and the process still held 1,038 MiB. Only NOTES.md
   said so.

The owner has already settled these two (ec374c3), and they behave as the README says:
- A `Space` from another `Memory` is taken for a local one. With the first space of each, the foreign
  handle loaded the other's private 42, and a discard through it erased that.
- `max_frames` doesn't bound the host's bytes. A guest that wrote pages, unmapped them and then mapped
  shared pages one by one took 18 KiB for each frame of the limit. Five million forks took 232 MiB
  under a limit of 8 frames.
