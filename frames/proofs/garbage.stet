// What follows if no node or cell outlives its last reference.

part of sights

pub spec fn has_no_garbage(graph: Graph) -> Bool {
  every holder: Holder {
    holder is :root(_) or graph.link(holder) == :unmapped or graph.references(container(holder)) > 0
  }
}

// Some tree leads to each private holder that's in use.
proof fn is_reached(graph: Graph, holder: Holder, probe: Probe) {
  require graph.is_valid(), has_no_garbage(graph)
  require holder is not :cell(_),
    graph.link(holder) != :unmapped,
    graph.is_at(holder, probe.place(false))
  decreases root_level - probe.level
  claim any tree: Tree { arrives_privately(graph, probe.in_tree(tree), holder) }

  if holder is :node(node, _) {
    above = probe.at(probe.level + 1)
    layout.positions_nest(probe.address, probe.level)
    graph.has_a_holder(:node(node))
    prove every parent: Holder {
      if graph.link(parent) == :node(node) {
        any tree: Tree { arrives_privately(graph, probe.in_tree(tree), holder) }
      }
    } by {
      private_holder_is_in_place(graph, parent, above.place(false))
      is_reached(graph, parent, above)
    }
  }
}

spec fn arrives_privately(graph: Graph, probe: Probe, holder: Holder) -> Bool {
  opaque
  arrives(graph, probe, holder) and not is_shared_holder(graph, probe, holder)
}

proof fn private_holder_is_in_place(graph: Graph, holder: Holder, place: Place) {
  require graph.is_valid(), has_no_garbage(graph)
  require graph.link(holder).is_counted(),
    graph.places.get(graph.link(holder)) == place,
    not place.is_shared
  claim graph.is_at(holder, place) and holder is not :cell(_)

  if holder is :cell(cell) { graph.has_a_holder(:cell(cell)) }
}

// So a private page or node with several references is really in several trees.
pub proof fn several_references_are_common(graph: Graph, probe: Probe, holder: Holder) {
  require graph.is_valid(), has_no_garbage(graph), passes(graph, probe, holder)
  require not sight(graph, probe).is_shared,
    graph.link(holder).is_counted(),
    graph.references(graph.link(holder)) > 1
  claim is_common(graph, probe)

  holder_is_in_place(graph, probe, holder)
  graph.has_another_holder(holder)
  prove every other: Holder {
    if other != holder and graph.link(other) == graph.link(holder) { is_common(graph, probe) }
  } by {
    private_holder_is_in_place(graph, other, probe.place(false))
    is_reached(graph, other, probe)
    prove every tree: Tree {
      if arrives_privately(graph, probe.in_tree(tree), other) {
        tree != probe.tree and sight(graph, probe.in_tree(tree)) == sight(graph, probe)
      }
    }
  }
}

// If every tree is empty, nothing is referred to. There are no cycles, as each link leads down.
pub proof fn nothing_is_left(graph: Graph, target: Target) {
  require graph.is_valid(), has_no_garbage(graph), target.is_counted()
  require every tree: Tree { graph.link(:root(tree)) == :unmapped }
  decreases depth(graph, target)
  claim graph.references(target) == 0

  prove every holder: Holder { graph.link(holder) != target } by {
    nothing_is_left(graph, container(holder))
  }
}

spec fn depth(graph: Graph, target: Target) -> Int {
  2 * (root_level - (graph.places.get(target)?.level else 0)) + Int(target is not :cell(_))
}
