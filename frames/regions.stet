// Maps and unmaps spans of whole pages.

part of frames

// Maps a span of whole pages, none of which is mapped yet.
pub fn Frames.map(
  edit self,
  holder: Holder,
  span: Span,
  sharing: Sharing,
  edit copied: Copied,
  probe: ProofOnly<Probe>,
  level: Level = root_level,
) {
  decreases level

  if span.size() == coverage(level) {
    entry = match sharing {
      :private => zeros
      :shared => cell_entry(@add_cell(zeros, level, probe))
    }

    return @put(holder, entry, level, probe)
  }

  node = @own_private_node(holder, level, edit copied, probe)
  for part in span.parts(level - 1) {
    @map(
      :node(node, entry_index(part.start, level - 1)),
      part,
      sharing,
      edit copied,
      proof_only(probe.toward(part.start)),
      level - 1,
    )
  }
}

// Unmaps whatever is mapped in a span of whole pages, and frees each node that this empties.
pub fn Frames.unmap(
  edit self,
  holder: Holder,
  span: Span,
  edit copied: Copied,
  probe: ProofOnly<Probe>,
  level: Level = root_level,
) {
  decreases level

  if span.size() == coverage(level) { return @put(holder, unmapped, level, probe) }

  // Unmapping a gap mustn't copy or make a node. In a node that's already ours, it does no harm.
  entry = @held_by(holder)
  is_owned = entry.meaning() is :child(slot) and @nodes.owners(slot) == 1
  if not is_owned and @find(entry, span, is_mapped: true, level: level) is none { return }

  node = @own_private_node(holder, level, edit copied, probe)
  for part in span.parts(level - 1) {
    @unmap(
      :node(node, entry_index(part.start, level - 1)),
      part,
      edit copied,
      proof_only(probe.toward(part.start)),
      level - 1,
    )
  }

  if @nodes.at(node).all(child => child == unmapped) { @free_empty_node(holder, node, level) }
}

// This is quicker than a `put`, since the node has no children to release.
inline fn Frames.free_empty_node(edit self, holder: Holder, node: Int, level: Level) {
  @held_by(holder) = unmapped
  @nodes.release(node)
  @tables -= Int(is_table_top(level))
}
