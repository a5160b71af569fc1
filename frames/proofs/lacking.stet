// How many frames a write to one page takes.

part of sights

// The pages and tables at or below a probe that have no frame yet, and perhaps also those that are
// common.
pub spec fn frames_lacking(graph: Graph, probe: Probe, with_copies: Bool) -> Int {
  lacking_in(graph.links, probe, with_copies)
}

spec fn lacking_in(links: Links, probe: Probe, with_copies: Bool) -> Int {
  opaque

  decreases probe.level
  claim result >= 0

  here = Int(lacks_frame(links, probe, with_copies))
  if probe.level == 0 {
    here
  } else {
    here + lacking_in(links, probe.at(probe.level - 1), with_copies)
  }
}

pub spec fn lacks_frame(links: Links, probe: Probe, with_copies: Bool) -> Bool {
  layout.is_table_top(probe.level)
    and (not walk(links, probe).target.is_counted() or (with_copies and is_common_in(links, probe)))
}

// A write to a shared page leaves the private tables above it alone.
pub spec fn frames_to_write(graph: Graph, probe: Probe) -> Int {
  frames_lacking(graph, probe, with_copies: not sight(graph, probe.at(0)).is_shared)
}

pub proof fn lack_steps_down(graph: Graph, probe: Probe, with_copies: Bool) {
  claim frames_lacking(graph, probe, with_copies)
    == Int(lacks_frame(graph.links, probe, with_copies))
      + if probe.level == 0 {
        0
      } else {
        frames_lacking(graph, probe.at(probe.level - 1), with_copies)
      }
}

pub proof fn lack_is_unchanged(before: Graph, after: Graph, probe: Probe, level: Level) {
  require changes_only_level(before, after, level), probe.level < level
  decreases probe.level
  claim frames_lacking(after, probe, true) == frames_lacking(before, probe, true)

  lack_steps_down(before, probe, true)
  lack_steps_down(after, probe, true)
  if probe.level > 0 {
    lack_is_unchanged(before, after, probe.at(probe.level - 1), level)
  }
}

// A write starts from a level that's as private or as shared as its page, and takes only what's
// lacking from there down.
pub proof fn lack_is_foreseen(graph: Graph, probe: Probe, start: Level) {
  require sight(graph, probe.at(start)).is_shared or not sight(graph, probe.at(0)).is_shared
  decreases probe.level
  claim frames_lacking(graph, probe.at(min(start, probe.level)), true)
    <= frames_to_write(graph, probe)

  if probe.level <= start { carries_down(graph, probe.at(start), probe.level) }
  if probe.level > 0 { lack_is_foreseen(graph, probe.at(probe.level - 1), start) }
}

pub proof fn writable_page_lacks_nothing(graph: Graph, probe: Probe) {
  require is_writable(graph, probe.at(0))
  decreases probe.level
  claim frames_to_write(graph, probe) == 0

  carries_down(graph, probe, 0)
  common_carries_down(graph, probe, 0)
  if probe.level > 0 {
    writable_page_lacks_nothing(graph, probe.at(probe.level - 1))
  }
}

// What's needed to count the frames at one level, from those below it.
pub proof fn write_steps_down(graph: Graph, probe: Probe) {
  spec (here, end) = (sight(graph, probe), sight(graph, probe.at(0)))
  claim frames_to_write(graph, probe)
    == Int(lacks_frame(graph.links, probe, not end.is_shared))
      + if probe.level == 0 { 0 } else { frames_to_write(graph, probe.at(probe.level - 1)) }
  claim (here.target is :node(_) or end == here) and (end.is_shared or not here.is_shared)

  carries_down(graph, probe, 0)
}
