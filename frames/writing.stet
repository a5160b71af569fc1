// Gets a page ready to be written in place, by copying whatever is common on the way to it.

part of frames

// Takes ownership of the directory of a private address, and of each node on the way to it.
pub fn Frames.own_directory(edit self, tree: Int, address: Int, edit copied: Copied) -> Int {
  var node = @own_node(
    :root(tree),
    root_level,
    edit copied,
    proof_only(Probe { tree, address, level: root_level }),
  )
  for level in reverse directory_level..root_level {
    node = @own_node(
      :node(node, entry_index(address, level)),
      level,
      edit copied,
      proof_only(Probe { tree, address, level }),
    )
  }

  node
}

// Takes ownership of a shared page, by the lowest cell on the way to it. The nodes above the cell
// don't change, so they aren't copied, and those below it have no other owner.
pub fn Frames.own_shared_page(
  edit self,
  cell: Int,
  level: Level,
  address: Int,
  leaf: Entry,
  edit copied: Copied,
  probe: ProofOnly<Probe>,
) -> Int {
  if leaf.meaning() is :child(written) { return written }
  if level > 0 {
    node = @own_node(:cell(cell), level, edit copied, proof_only(probe.at(level)))
    return @own_page_below(node, level, address, leaf, edit copied, probe)
  }

  page = @pages.add(zero_page)
  @put(:cell(cell), child_entry(page), 0, probe)
  page
}

// Takes ownership of the page at an address, given a node above it that's already ours, and the
// page or the zeros that it now leads to.
pub inline fn Frames.own_page_below(
  edit self,
  top: Int,
  top_level: Level,
  address: Int,
  leaf: Entry,
  edit copied: Copied,
  probe: ProofOnly<Probe>,
) -> Int {
  // The page is copied before the nodes, so that the wait for it overlaps the wait for them.
  is_way_common = leaf != zeros and @is_way_common(top, top_level, address)
  page = @page_to_write(leaf, is_way_common, edit copied)
  if child_entry(page) != leaf { @put_page(top, top_level, address, page, edit copied, probe) }
  page
}

// Whether any node has another owner, on the way down from this one to a page.
inline fn Frames.is_way_common(self, top: Int, top_level: Level, address: Int) -> Bool {
  var node = top, is_common = false
  for level in reverse 1..top_level {
    node = @nodes.at(node)[entry_index(address, level)].slot()
    is_common |= @nodes.owners(node) > 1
  }

  @nodes.prefetch(node)  // It's about to be copied or changed, if the page is.
  is_common
}

// Puts a page in place of what's at an address, after taking ownership of each node on the way.
inline fn Frames.put_page(
  edit self,
  top: Int,
  top_level: Level,
  address: Int,
  page: Int,
  edit copied: Copied,
  probe: ProofOnly<Probe>,
) {
  var path = [top; root_level + 1]  // This has the node of each level.
  for level in reverse 1..top_level {
    path[level] = @own_node(
      :node(path[level + 1], entry_index(address, level)),
      level,
      edit copied,
      proof_only(probe.at(level)),
    )
  }

  @put(:node(path[1], entry_index(address, 0)), child_entry(page), 0, probe)

  // A new page may complete a run.
  for level in 1..min(max_run_level + 1, top_level) {
    entry = node_entry(path[level], @nodes.at(path[level]), level)
    @nodes.at(path[level + 1])[entry_index(address, level)] = entry
  }
}

// Returns a page that has a leaf's bytes, and that no other space can reach. The leaf keeps its
// count.
inline fn Frames.page_to_write(
  edit self,
  leaf: Entry,
  is_way_common: Bool,
  edit copied: Copied,
) -> Int {
  claim @pages.owners(result) == 1
  claim if leaf.meaning() is :child(page) {
    if (old @pages).owners(page) == 1 and not is_way_common {
      result == page and identical(self, old self) and copied == old copied
    } else {
      result != page
        and identical(@pages.at(result), (old @pages).at(page))
        and copied.pages == old copied.pages + 1
    }
  }

  match leaf.meaning() {
    :zeros => @pages.add(zero_page)
    :child(page) if (@pages.owners(page) == 1) & (not is_way_common) => page
    :child(page) => {
      copied.pages += 1
      @pages.retain(page)
      @pages.unshare(page)
    }
    else => panic("a span is checked before it's written")
  }
}
