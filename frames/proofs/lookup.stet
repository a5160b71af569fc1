// Ties the entries that a lookup finds to the sights.

part of frames

// Whether this is the page, the zeros or the gap that a probe of level 0 finds.
pub spec fn Frames.is_leaf(self, probe: Probe, entry: Entry) -> Bool {
  probe.level == 0 and stands_for(@graph, entry, 0, sight(@graph, probe).target)
}

pub spec fn Frames.has_directory(self, probe: Probe, directory: Int) -> Bool {
  sight(@graph, probe.at(directory_level)) == Sight { target: :node(directory), is_shared: false }
}

// Whether a tree comes to this entry for all of a span, without passing a cell.
pub spec fn Frames.is_entry_for(self, tree: Tree, span: Span, level: Level, entry: Entry) -> Bool {
  opaque

  claim if result { span.start < span.end }

  @is_valid()
    and span.is_in_one_entry(level)
    and @finds(Probe { tree, address: span.start, level }, entry, is_shared: false)
}

// Whether `found` is the first address of a span that's mapped, or else the first that isn't.
pub spec fn Frames.is_first(self, tree: Tree, span: Span, is_mapped: Bool, found: Int?) -> Bool {
  maps_all(@graph, tree, span.start, found else span.end, not is_mapped)
    and if found is some(address) {
      span.has(address) and (sight(@graph, sights.leaf(tree, address)) != sights.gap) == is_mapped
    }
}

pub proof fn Frames.root_is_entry_for(self, tree: Tree, span: Span) {
  require @is_valid(), span.start < span.end
  claim @is_entry_for(tree, span, root_level, @entry(:root(tree)))
    and span.is_in_one_entry(root_level)
}

proof fn Frames.child_is_entry_for(
  self,
  tree: Tree,
  span: Span,
  level: Level,
  entry: Entry,
  part: Span,
) {
  require @is_entry_for(tree, span, level, entry),
    level > 0,
    part.is_in_one_entry(level - 1),
    span.has(part.start)
  claim if entry.meaning() is :child(node) {
    @is_entry_for(tree, part, level - 1, @entry(:node(node, index_at(part.start, level - 1))))
  }

  probe = Probe { tree, address: span.start, level }
  sights.same_entry_same_sight(@graph, probe, Probe { ..probe, address: part.start })
  if entry.meaning() is :child(node) {
    @holder_is_found(probe.toward(part.start), :node(node, index_at(part.start, level - 1)))
  }
}

proof fn Frames.end_covers_span(self, tree: Tree, span: Span, level: Level, entry: Entry) {
  require @is_entry_for(tree, span, level, entry), level == 0 or entry.meaning() is not :child(_)
  claim maps_all(@graph, tree, span.start, span.end, entry != unmapped)

  prove every probe: Probe {
    if probe.tree == tree and probe.level == 0 and span.has(probe.address) {
      (sight(@graph, probe) != sights.gap) == (entry != unmapped)
    }
  } by {
    sights.same_entry_same_sight(
      @graph,
      Probe { tree, address: span.start, level },
      probe.at(level),
    )
    sights.carries_down(@graph, probe.at(level), 0)
  }
}

proof fn Frames.end_is_leaf(self, probe: Probe, entry: Entry) {
  require sight(@graph, probe).target == entry.target(probe.level)
  claim if not entry.target(probe.level).is_counted() {
    @is_leaf(probe.at(0), entry) and sight(@graph, probe.at(0)) == sight(@graph, probe)
  }

  sights.carries_down(@graph, probe, 0)
}

pub proof fn Frames.seen_is_in_use(self, probe: Probe) {
  require @is_valid(), sight(@graph, probe).target.is_counted()
  claim @count(sight(@graph, probe).target) > 0 and sight(@graph, probe).target != @new_page

  sights.seen_is_referenced(@graph, probe)
}

// The bytes of one page are the tree's, at each address in that page.
pub proof fn Frames.leaf_holds(self, probe: Probe, bytes: [u8]) {
  spec offset = probe.address % page_size

  require probe.level == 0, offset + bytes.size <= page_size
  require match sight(@graph, probe).target {
    :page(page) => 0 <= page < @pages.items.size
      and every at, byte in bytes { byte == @pages.items[page][offset + at] }
    :zeros => every byte in bytes { byte == 0 }
    else => false
  }

  claim @holds(probe.tree, probe.address, bytes)

  prove every address in probe.address..probe.address + bytes.size {
    @byte(probe.tree, address) == bytes[address - probe.address]
  } by {
    sights.same_entry_same_sight(@graph, probe, sights.leaf(probe.tree, address))
  }
}

// An address has no byte if it leads to a gap, and has zero if it leads to zeros.
pub proof fn Frames.bytes_follow_sights(self) {
  claim every probe: Probe {
    if probe.level == 0 {
      match sight(@graph, probe).target {
        :unmapped => @byte(probe.tree, probe.address) is none
        :zeros => @byte(probe.tree, probe.address) == 0
        else => true
      }
    }
  }
}
