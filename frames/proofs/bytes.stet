// Which bytes a write changes, in which trees.

part of frames

// Whether a tree may have written to this range, and has done nothing else that shows.
pub spec fn Frames.has_written(self, before: Frames, tree: Tree, start: Int, end: Int) -> Bool {
  every probe: Probe {
    if probe.level == 0 { @has_written_at(before, tree, start, end, probe) }
  }
}

spec fn Frames.has_written_at(
  self,
  before: Frames,
  tree: Tree,
  start: Int,
  end: Int,
  probe: Probe,
) -> Bool {
  was = sight(before.graph, probe)
  may_see =
    probe.tree == tree or (was.is_shared and sight(before.graph, probe.in_tree(tree)).is_shared)
  sight(@graph, probe).is_shared == was.is_shared
    and (@byte(probe.tree, probe.address) == before.byte(probe.tree, probe.address)
      or (may_see and start <= probe.address < end))
    and if sights.is_writable(before.graph, probe) {
      sight(@graph, probe) == was and sights.is_writable(@graph, probe)
    }
}

// Getting a page ready changes no byte of any tree.
pub proof fn Frames.readying_writes_nothing(self, before: Frames, scope: Probe, page: Int) {
  require before.is_valid(), @has_readied(before, scope, page)
  claim @has_written(before, scope.tree, 0, 0)

  sights.is_in_place(before.graph, scope.at(0))
  prove every probe: Probe {
    if probe.level == 0 { @has_written_at(before, scope.tree, 0, 0, probe) }
  } by {
    sights.confined_at(before.graph, @graph, scope, probe)
    if probe.tree == scope.tree and scope.at(0).covers(probe) {
      sights.same_entry_is_as_common(before.graph, scope.at(0), probe)
    }
  }
}

// Whether some of one page now has these bytes, and nothing else has changed.
pub spec fn Frames.has_stored_bytes(self, before: Frames, start: Spot, bytes: [u8]) -> Bool {
  identical(@graph, before.graph)
    and @frame_count() == before.frame_count()
    and @pages.items.size == before.pages.items.size
    and 0 <= start.page < @pages.items.size
    and every page in 0..@pages.items.size {
      every offset in 0..page_size {
        is_written = page == start.page and start.offset <= offset < start.offset + bytes.size
        @pages.items[page][offset]
          == if is_written {
            bytes[offset - start.offset]
          } else {
            before.pages.items[page][offset]
          }
      }
    }
}

// A page that isn't common is at one address only, and is in one tree only unless it's shared.
pub proof fn Frames.storing_is_writing(self, before: Frames, ours: Probe, page: Int, bytes: [u8]) {
  spec end = ours.address + bytes.size

  require before.is_valid(),
    ours.level == 0,
    sight(before.graph, ours).target == :page(page),
    not is_common(before.graph, ours)
  require @has_stored_bytes(before, layout.spot(page, ours.address), bytes),
    ours.address % page_size + bytes.size <= page_size

  claim @has_written(before, ours.tree, ours.address, end)
    and @holds(ours.tree, ours.address, bytes)

  @leaf_holds(ours, bytes)
  prove every probe: Probe {
    if probe.level == 0 { @has_written_at(before, ours.tree, ours.address, end, probe) }
  } by {
    if sight(@graph, probe).target == :page(page) {
      sights.is_hidden(@graph, ours, probe)
      sights.same_entry_same_sight(@graph, ours, probe.in_tree(ours.tree))
      prove probe.address / page_size == ours.address / page_size
    }
  }
}
