// Keeps a summary of what's below each node, so that a search can pass over a large node at once.
//
// A summary never leaves out what's there. A change widens each one on its way down, for what it
// may store, and a change to a span narrows those of its private nodes again on its way back.

part of frames

pub inline fn Frames.summary(self, entry: Entry, level: Level) -> Summary {
  match entry.meaning() {
    :unmapped => with_gaps
    :zeros => only_zeros
    :child(_) if level == 0 => with_pages
    :child(node) => @summaries[node]
    :cell(_) => with_cells
  }
}

// Whether the summary of a holder's node already says that it may have this.
inline fn Frames.expects(self, holder: Holder, summary: Summary) -> Bool {
  :node(node, _) = holder else return true
  @summaries[node].includes(summary)
}

// Adds to the summary of a node that only this holder refers to.
inline fn Frames.widen_summary(edit self, holder: Holder, node: Int, added: Summary) {
  require @expects(holder, added)

  @summaries[node] = @summaries[node].plus(added)
}

// Has a node's summary say just what its children's do.
fn Frames.narrow_summary(edit self, node: Int, level: Level) {
  var summary = only_zeros
  for child in @nodes.at(node) {
    summary = summary.plus(@summary(child, level - 1))
    if summary == @summaries[node] { return }
  }

  @summaries[node] = summary
}
