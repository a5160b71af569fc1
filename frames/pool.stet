// Numbered slots under reference counts. A slot is reused once its last owner has released it.

// The counts are kept apart from the items, so that counting never pulls a page into the cache.
// `release` adds to the end of `free`, and leaves the item as it is until the slot is reused.
pub type Pool<T: Plain> {
  pub readonly items: List<T>,
  pub readonly counts: List<Size>,
  pub readonly free: List<Int>,
}
  claim @counts.size == @items.size
  // The free list has only slots with no owner, and has none of them twice.
  claim every slot in @free { 0 <= slot < @counts.size and @counts[slot] == 0 }
  claim every i in 0..@free.size {
    every j in 0..i { @free[i] != @free[j] }
  }
  // No slot is lost.
  claim @free.size == @counts.count(count => count == 0)

pub spec fn count_at(counts: [Size], slot: Int) -> Int { counts.get(slot) else 0 }

// Whether one slot's count has changed by this much, and no other's has.
spec fn Pool.counts_differ_from(self, before: Pool<T>, slot: Int, change: Int) -> Bool {
  every other: Int {
    count_at(@counts, other)
      == count_at(before.counts, other) + if other == slot { change } else { 0 }
  }
}

spec fn Pool.is_owned(self, slot: Int) -> Bool { 0 <= slot < @counts.size and @counts[slot] > 0 }

// Whether each slot that had an owner still has one, and holds what it did.
spec fn Pool.keeps_items_of(self, before: Pool<T>) -> Bool {
  every slot: Int {
    if before.is_owned(slot) {
      @is_owned(slot) and identical(@items[slot], before.items[slot])
    }
  }
}

pub fn Pool.new() -> Pool<T> { Pool { items: [], counts: [], free: [] } }

// The number of slots that have an owner.
pub fn Pool.in_use(self) -> Int {
  claim result == @counts.size - @counts.count(count => count == 0)

  @items.size - @free.size
}

pub fn Pool.owners(self, slot: Int) -> Size { @counts[slot] }

pub fn Pool.at(self, slot: Int) -> edit T { @items[slot] }

pub fn Pool.get(self, slot: Int) -> edit T? { @items.get(slot) }

// Stores an item in a slot whose only owner is the caller.
pub fn Pool.add(edit self, item: T) -> Int {
  claim not (old self).is_owned(result) and @keeps_items_of(old self)
  claim @owners(result) == 1 and identical(@at(result), item)
  claim @counts_differ_from(old self, result, 1)
  claim every other: Int {
    other == result or identical(@items.get(other), (old @items).get(other))
  }

  slot = @free.pop() else return @grow(item)
  @items[slot] = item
  @counts[slot] = 1
  slot
}

fn Pool.grow(edit self, item: T) -> Int {
  slot = @items.size
  @items.push(item)
  @counts.push(1)
  slot
}

// Does as `add` does, with a copy of an item that's in use.
pub fn Pool.add_copy(edit self, original: Int) -> Int {
  require @owners(original) > 0
  claim not (old self).is_owned(result) and @keeps_items_of(old self)
  claim @owners(result) == 1 and identical(@at(result), @at(original))
  claim @counts_differ_from(old self, result, 1)

  slot = @free.pop() else return @grow(@items[original])
  @items.copy_items(original, slot, 1)
  @counts[slot] = 1
  slot
}

pub fn Pool.retain(edit self, slot: Int) {
  require @owners(slot) > 0

  @counts[slot] += 1
}

pub fn Pool.prefetch(self, slot: Int) { @items.prefetch(slot) }

pub fn Pool.prefetch_count(self, slot: Int) { @counts.prefetch(slot) }

pub fn Pool.release(edit self, slot: Int) {
  require @owners(slot) > 0

  @counts[slot] -= 1
  if @counts[slot] == 0 { @free.push(slot) }
}
