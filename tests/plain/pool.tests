// Numbered slots under reference counts. A slot is never reused.

pub type Pool<T: Plain> { items: List<T>, counts: List<Size> }

pub fn Pool.new() -> Pool<T> { Pool { items: [], counts: [] } }

pub fn Pool.in_use(self) -> Int { @counts.count(count => count > 0) }

pub fn Pool.slots(self) -> List<u32> { List.filled_by(@items.size, slot => u32(slot)) }

pub fn Pool.owners(self, slot: u32) -> Size { @counts[slot] }

pub fn Pool.at(self, slot: u32) -> edit T { @items[slot] }

pub fn Pool.add(edit self, item: T) -> u32 {
  @items.push(item)
  @counts.push(1)
  u32(@items.size - 1)
}

pub fn Pool.unshare(edit self, original: u32) -> u32 {
  @release(original)
  @add(@items[original])
}

pub fn Pool.retain(edit self, slot: u32) { @counts[slot] += 1 }

pub fn Pool.release(edit self, slot: u32) { @counts[slot] -= 1 }
