# Reviews

## 2027-01-07, at 6947a8f
**No bug found.**

### What I tried
All of it ran in a separate program that imports the package, and isn't committed.
- 210,000 random histories of up to four live spaces, beside a model written for this review. They
  mixed fork, destroy, map, unmap, protect, discard and writes of up to 1,100 pages, on private and
  shared ranges with edges at every level of the tables. After each call on a range, the fault, sampled
  loads, fetches and queries in every space, and the count of copied pages matched the model. Each
  history ended with no frame in use.
- Each of those calls on a range again, in a second memory filled so that it had one frame too few,
  and then just enough. It was refused and then accepted every time, and none panicked. No discard of
  private pages added more than 7 frames, and none of unwritten pages took or copied anything.
- Each call on a range, and `load64` and `store64`, at 17 extreme addresses, with sizes to match: the
  least and greatest `Int`, negative ones, and both sides of a page's end and of 2^48. None panicked,
  and no bad range was accepted.
- Discards of a gibibyte that was private, shared or mixed, with and without a fork, and in a nearly
  full memory. A whole one took 6 to 19 ms, and page by page took under 1 µs a page, on a busy machine.

### Gaps for the owner to decide
README.md or NOTES.md names each of these, so none is counted as a bug.
1. **One written shared page blocks a whole discard.** Map page 0 as private and page 1 as shared,
   store in both, and fork. Discarding both pages fails as `:forbidden` at 4,096, in the parent and in
   the child, and the private page keeps its bytes and its frame. Writing zeros to page 1 doesn't help.
   So a guest's discard can start to fail just because the guest was cloned, and with the same fault
   as a missing right. This is the open question in NOTES.md.
2. **A guest that discards all that it writes can still run out of frames.** With a limit of 100, map
   1 GiB, and at each 2 MiB store a byte and discard its page. The 97th store is refused, with 99
   frames in use and no written page, since the emptied tables stay. The ticket allows that. One
   discard of the whole gibibyte brings it down to 2.
3. **A discard in a fork can take frames and return none.** Give each 2 MiB of a gibibyte one written
   private page and one untouched shared page, and fork. The child's discard of it all goes from 1,027
   frames to 1,542, so a nearly full memory would refuse it. This is the README's 7 + *n*.
4. **The host gets nothing back until the `Memory` is dropped.** After a written gibibyte was discarded
   and its space destroyed, no frame was in use, and the process still held 1,038 MiB. Only NOTES.md
   said so.

The owner has already settled these two (ec374c3), and they behave as the README says:
- A `Space` from another `Memory` is taken for a local one. With the first space of each, the foreign
  handle loaded the other's private 42, and a discard through it erased that.
- `max_frames` doesn't bound the host's bytes. A guest that wrote pages, unmapped them and then mapped
  shared pages one by one took 18 KiB for each frame of the limit. Five million forks took 232 MiB
  under a limit of 8 frames.

## 2027-01-07, at e1b0849
**No bug found.** This review looked where the one above didn't.

### What I tried
None of it is committed. The first two ran on a copy of the package with counters added, and a way to
change `max_frames`. The rest ran on the package as it is, from a program that imports it.
- **Frames held while a call runs.** 300,000 random histories of up to 1,500 calls and 40 live spaces,
  usually with 0 to 15 frames to spare, beside a model of my own. No call added or held more than the
  README's table says. A fork's discard built for *n* = 2,000, in a full memory, held 2,003 over.
- **Counts of tables,** in the same histories. A lone space never copied anything, and had just the
  tables of rights that it needed. A store to a written page reported just the frames that it added.
  A private discard left no more tables than unmapping and mapping again did. The loads and the number
  of pages in use matched the model, so each first write to a shared page reached the right spaces.
- **The host's memory.** The worst guest that I could write took 24.5 KiB for each frame of the limit,
  and 27.1 KiB with rights, as the README says.
- **Large sizes.** One unaligned write and one read of 5 GiB at the top of the addresses, with a fork
  between them. A chain of a million live forks, each of which wrote a page and cut a shared region,
  in 2.3 s. Every value that I checked was right, and both ended with no frame in use.
- **Importing it.** One history gave the same answers from `stet run`, `stet build`, `stet release`
  and a Python wheel, and 200 tasks with a `Memory` each agreed with a plain loop. An importer can't
  copy a `Memory`, change its limit or build a `Space`. I didn't run a JavaScript build.

### Gaps for the owner to decide
These follow the four above. Neither breaks a stated rule, so neither is counted as a bug.

5. **A clone that unmaps part of a shared region leaves frames in use after it's destroyed.** With a
   limit of 1,000, map 4 GiB at 0 as shared and the next page as private, and store in the private
   page. That takes 5 frames. For each *i* from 0, fork, have the child unmap the page at *i* × 2 MiB,
   and destroy the child. One would expect 5 frames after each job, but there are 7, 8, 9 and so on.
   The 990th unmap is refused for frames. The parent is then alone with 996 frames and no written
   shared page, and a new clone's first private store is refused too. It also happens if the region is
   read-only, and doesn't if it's private. So short-lived guests can use up the limit for all later
   ones, by about a frame for each 2 MiB of shared region. The parent's discard of the region returned
   them, but only once no fork was alive. Neither README.md nor NOTES.md mentions this.
6. **A clone's `discard` or `protect` takes time for all the pages that stay with its parent.** Write
   every page of a private heap of 512 MiB. Then 40,000 times, which is the size of bench/sandbox.stet,
   fork, make one call on the whole heap, and destroy the child. With `discard` that took 67 s, and
   with `protect` 10 s. With `unmap` and then `map`, which `discard` is meant to replace, it took
   0.03 s. A `protect` that changes nothing costs as much as one that does. The README gives the cost
   of a discard, but doesn't say that a clone pays it too, or that `protect` grows with its range.
