// What holds of the sights in one Graph.

part of sights

// A sight follows from the one above it.
pub proof fn step_down(graph: Graph, probe: Probe) {
  claim sight(graph, probe)
    == if probe.level == root_level {
      through(graph.links, :root(probe.tree), false)
    } else {
      below(
        graph.links,
        sight(graph, probe.at(probe.level + 1)),
        index_at(probe.address, probe.level),
      )
    }
}

// A probe only finds what belongs at its place.
pub proof fn is_in_place(graph: Graph, probe: Probe) {
  require graph.is_valid()
  decreases root_level - probe.level

  spec seen = sight(graph, probe)
  claim seen.target is not :cell(_)
  claim if seen.target.is_counted() {
    graph.places.get(seen.target) == probe.place(seen.is_shared)
      and (seen.target is :page(_)) == (probe.level == 0)
  }

  layout.positions_nest(probe.address, probe.level)
  if probe.level < root_level { is_in_place(graph, probe.at(probe.level + 1)) }
}

pub proof fn holder_is_in_place(graph: Graph, probe: Probe, holder: Holder) {
  require graph.is_valid(), passes(graph, probe, holder)

  spec is_shared = is_shared_holder(graph, probe, holder)
  claim graph.is_at(holder, probe.place(is_shared))
  claim sight(graph, probe) == through(graph.links, holder, is_shared)
  claim not (holder is :cell(_) and graph.link(holder) is :cell(_))

  layout.positions_nest(probe.address, probe.level)
  if probe.level < root_level { is_in_place(graph, probe.at(probe.level + 1)) }
}

// All the addresses under one entry have the same sight at its level.
pub proof fn same_entry_same_sight(graph: Graph, a: Probe, b: Probe) {
  require a.tree == b.tree, a.level == b.level, a.covers(b)
  decreases root_level - a.level
  claim sight(graph, a) == sight(graph, b)

  if a.level < root_level {
    same_entry_same_sight(graph, a.at(a.level + 1), b.at(a.level + 1))
  }
}

pub proof fn same_entry_is_as_common(graph: Graph, a: Probe, b: Probe) {
  require a.tree == b.tree, a.level == b.level, a.covers(b)
  claim sight(graph, a) == sight(graph, b) and is_common(graph, a) == is_common(graph, b)

  prove every tree: Tree {
    sight(graph, a.in_tree(tree)) == sight(graph, b.in_tree(tree))
  } by {
    same_entry_same_sight(graph, a.in_tree(tree), b.in_tree(tree))
  }
}

// A way that has ended stays as it is, and one that has passed a cell stays shared.
pub proof fn carries_down(graph: Graph, probe: Probe, level: Level) {
  require level <= probe.level
  decreases probe.level - level
  claim if sight(graph, probe).target is not :node(_) {
    sight(graph, probe.at(level)) == sight(graph, probe)
  }

  claim if sight(graph, probe).is_shared { sight(graph, probe.at(level)).is_shared }

  if level < probe.level { carries_down(graph, probe, level + 1) }
}

// Two trees that have met stay together.
proof fn stay_together(graph: Graph, probe: Probe, tree: Tree, level: Level) {
  require level <= probe.level, sight(graph, probe.in_tree(tree)) == sight(graph, probe)
  decreases probe.level - level
  claim sight(graph, probe.at(level).in_tree(tree)) == sight(graph, probe.at(level))

  if level < probe.level { stay_together(graph, probe, tree, level + 1) }
}

// What's private below a common node is common too.
pub proof fn common_carries_down(graph: Graph, probe: Probe, level: Level) {
  require level <= probe.level

  spec seen = sight(graph, probe.at(level))
  claim if is_common(graph, probe) and seen.target.is_counted() and not seen.is_shared {
    is_common(graph, probe.at(level))
  }

  prove every tree: Tree {
    if sight(graph, probe.in_tree(tree)) == sight(graph, probe) {
      sight(graph, probe.at(level).in_tree(tree)) == seen
    }
  } by {
    stay_together(graph, probe, tree, level)
  }
}

// What has one reference, from a holder that isn't common, isn't common.
pub proof fn sole_child_is_ours(graph: Graph, probe: Probe, holder: Holder) {
  require graph.is_valid(), passes(graph, probe, holder), graph.references(graph.link(holder)) == 1
  require holder is not :node(_, _) or not is_common(graph, probe.at(probe.level + 1))
  claim not is_common(graph, probe)

  if sight(graph, probe).target.is_counted() and not sight(graph, probe).is_shared {
    graph.has_one_holder(holder)
    prove every tree: Tree {
      if sight(graph, probe.in_tree(tree)) == sight(graph, probe) { tree == probe.tree }
    } by {
      if probe.level < root_level { is_in_place(graph, probe.at(probe.level + 1).in_tree(tree)) }
    }
  }
}

// A private page or node that isn't common is found by no other tree, at any address.
pub proof fn is_hidden(graph: Graph, ours: Probe, theirs: Probe) {
  require graph.is_valid(),
    sight(graph, ours).target.is_counted(),
    sight(graph, theirs).target == sight(graph, ours).target
  claim ours.covers(theirs) and sight(graph, theirs) == sight(graph, ours)
  claim theirs.tree == ours.tree or sight(graph, ours).is_shared or is_common(graph, ours)

  is_in_place(graph, ours)
  is_in_place(graph, theirs)
  same_entry_same_sight(graph, theirs, ours.in_tree(theirs.tree))
}

// A run names the same page as the nodes below it.
pub proof fn run_names_its_pages(graph: Graph, probe: Probe, first: Int) {
  require graph.is_valid(), graph.first_page(sight(graph, probe).target) == first
  decreases probe.level

  spec end = sight(graph, probe.at(0))
  claim end.target is :page(page) and page == first + page_within(probe.address, probe.level)
  claim end.is_shared == sight(graph, probe).is_shared

  is_in_place(graph, probe)
  if sight(graph, probe).target is :node(node) {
    prove graph.is_run(node, first)
    next = probe.at(probe.level - 1)
    index = index_at(probe.address, next.level)
    layout.pages_nest(probe.address, next.level)
    prove graph.first_page(graph.link(:node(node, index))) is some(start)
      and start == first + index * pages_under(next.level)
    if graph.first_page(graph.link(:node(node, index))) is some(start) {
      run_names_its_pages(graph, next, start)
    }
  }
}

pub proof fn sole_page_has_sole_way(graph: Graph, probe: Probe, level: Level) {
  require probe.level == 0
  claim if is_sole(graph, probe) { is_sole(graph, probe.at(level)) }

  carries_down(graph, probe.at(level), 0)
  common_carries_down(graph, probe.at(level), 0)
}

pub proof fn empty_tree_is_all_gaps(graph: Graph, probe: Probe) {
  require sight(graph, top(probe.tree)) == gap
  claim sight(graph, probe) == gap

  carries_down(graph, probe.at(root_level), probe.level)
}
