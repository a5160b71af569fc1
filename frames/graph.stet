// A picture of the trees, which only proofs use. It says what each holder refers to, and leaves out
// the counts, the bytes and how an entry is encoded. Frames is proved to agree with it.

import ./entries { Holder, Target, max_run_level }
import ./layout { Level, node_size, pages_under, root_level }

// Relatives share a page, a node or a cell only at the same addresses, so each has a single place.
// `is_shared` says that it's a cell, or is below one.
pub data Place { level: Level, position: Size, is_shared: Bool }

pub type Links = SpecMap<Holder, Target>

// `runs` has the first page of each node whose entries may say that it's a run.
pub spec data Graph { links: Links, places: SpecMap<Target, Place>, runs: SpecMap<Int, Int> }

pub spec fn Graph.empty() -> Graph {
  Graph {
    links: SpecMap<Holder, Target>(),
    places: SpecMap<Target, Place>(),
    runs: SpecMap<Int, Int>(),
  }
}

pub spec fn follow(links: Links, holder: Holder) -> Target { links.get(holder) else :unmapped }

pub spec fn Graph.link(self, holder: Holder) -> Target { follow(@links, holder) }

// The number of holders that refer to a target. These are its real owners.
pub spec fn Graph.references(self, target: Target) -> Int { count_links(@links, target) }

pub spec fn count_links(links: Links, target: Target) -> Int {
  opaque

  claim result >= 0

  links.entry_list().count(link => link.value == target)
}

// The node or the cell that a holder is part of.
pub spec fn container(holder: Holder) -> Target {
  match holder {
    :root(_) => :unmapped
    :node(node, _) => :node(node)
    :cell(cell) => :cell(cell)
  }
}

// Whether this holder is in use, and is for the entry at this place.
pub spec fn Graph.is_at(self, holder: Holder, place: Place) -> Bool {
  match holder {
    :root(_) => place == Place { level: root_level, position: 0, is_shared: false }
    :node(node, index) => @places.get(:node(node)) is some(above)
      and above.level == place.level + 1
      and above.position == place.position / node_size
      and index == place.position % node_size
      and above.is_shared == place.is_shared
    :cell(cell) => @places.get(:cell(cell)) == place
  }
}

// The level of a holder's entry, if the holder is in use.
pub spec fn Graph.level_of(self, holder: Holder) -> Level? {
  match holder {
    :root(_) => root_level
    :node(node, index) => if @places.get(:node(node)) is some(place)
        and place.level > 0
        and 0 <= index < node_size {
      place.level - 1
    } else {
      none
    }
    :cell(cell) => @places.get(:cell(cell))?.level
  }
}

// Whether a holder may refer to a target.
pub spec fn Graph.fits(self, holder: Holder, target: Target) -> Bool {
  match target {
    :unmapped => true
    :zeros => @level_of(holder) is not none
    :page(_) => @places.get(target) is some(place) and place.level == 0 and @is_at(holder, place)
    :node(_) => @places.get(target) is some(place) and place.level > 0 and @is_at(holder, place)
    :cell(_) => holder is not :cell(_)
      and @places.get(target) is some(place)
      and place.is_shared
      and (@is_at(holder, place) or @is_at(holder, Place { ..place, is_shared: false }))
  }
}

pub spec fn Graph.first_page(self, target: Target) -> Int? {
  match target {
    :page(page) => page
    :node(node) => @runs.get(node)
    else => none
  }
}

// Whether a node's children are consecutive pages, or consecutive runs, from this page on.
pub spec fn Graph.is_run(self, node: Int, first: Int) -> Bool {
  @places.get(:node(node)) is some(place)
    and 1 <= place.level <= max_run_level
    and every index in 0..node_size {
      @first_page(@link(:node(node, index))) is some(page)
        and page == first + index * pages_under(place.level - 1)
    }
}

pub spec fn Graph.is_valid(self) -> Bool { @links_fit() and @runs_hold() }

pub spec fn Graph.links_fit(self) -> Bool {
  opaque
  every holder: Holder { @fits(holder, @link(holder)) }
}

pub spec fn Graph.runs_hold(self) -> Bool {
  opaque
  every node: Int {
    if @runs.get(node) is some(first) { @is_run(node, first) }
  }
}

// Below a cell, only cells have several owners. So a shared page or node never has to be copied.
pub spec fn Graph.shares_by_cells(self) -> Bool { has_single_holders(@links, @places) }

spec fn has_single_holders(links: Links, places: SpecMap<Target, Place>) -> Bool {
  opaque
  every a: Holder {
    every b: Holder {
      if follow(links, a) == follow(links, b) and is_below_cell(places, follow(links, a)) { a == b }
    }
  }
}

pub spec fn is_below_cell(places: SpecMap<Target, Place>, target: Target) -> Bool {
  target is :page(_) | :node(_) and places.get(target) is some(place) and place.is_shared
}

// A run's children can't change, until it's no longer known as a run.
pub spec fn Graph.is_in_run(self, holder: Holder) -> Bool {
  holder is :node(node, _) and @runs.has(node)
}

// Whether nothing refers to a target, and it refers to nothing.
pub spec fn Graph.is_detached(self, target: Target) -> Bool {
  target.is_counted() and @references(target) == 0 and every holder: Holder {
    if container(holder) == target { @link(holder) == :unmapped }
  }
}

pub spec fn Graph.with_link(self, holder: Holder, target: Target) -> Graph {
  Graph { ..self, links: @links.with_entry(holder, target) }
}

pub spec fn Graph.with_place(self, target: Target, place: Place) -> Graph {
  Graph { ..self, places: @places.with_entry(target, place) }
}

pub spec fn Graph.without_place(self, target: Target) -> Graph {
  Graph { ..self, places: @places.without(target) }
}

pub spec fn Graph.with_run(self, node: Int, first: Int) -> Graph {
  Graph { ..self, runs: @runs.with_entry(node, first) }
}

pub spec fn Graph.without_run(self, node: Int) -> Graph {
  Graph { ..self, runs: @runs.without(node) }
}

// What the number of references says about the holders, and the other way round.

pub proof fn Graph.link_is_counted(self, holder: Holder) {
  claim if @link(holder) != :unmapped { @references(@link(holder)) >= 1 }
}

pub proof fn Graph.link_changes_counts(self, holder: Holder, target: Target) {
  claim every other: Target {
    if other != :unmapped {
      @with_link(holder, target).references(other)
        == @references(other) + Int(other == target) - Int(other == @link(holder))
    }
  }
}

pub proof fn Graph.has_no_holder(self, target: Target) {
  require target != :unmapped, @references(target) == 0
  claim every holder: Holder { @link(holder) != target }
}

pub proof fn Graph.has_one_holder(self, holder: Holder) {
  require @link(holder) != :unmapped, @references(@link(holder)) == 1
  claim every other: Holder {
    if @link(other) == @link(holder) { other == holder }
  }
}

pub proof fn Graph.has_a_holder(self, target: Target) {
  require @references(target) > 0
  claim any holder: Holder { @link(holder) == target }
}

pub proof fn Graph.has_another_holder(self, holder: Holder) {
  require @link(holder) != :unmapped, @references(@link(holder)) > 1
  claim any other: Holder { other != holder and @link(other) == @link(holder) }

  @link_changes_counts(holder, :unmapped)
  @with_link(holder, :unmapped).has_a_holder(@link(holder))
}

// Each kind of edit keeps a Graph valid.

pub proof fn Graph.link_keeps_valid(self, holder: Holder, target: Target) {
  require @is_valid(), @fits(holder, target), not @is_in_run(holder)
  claim @with_link(holder, target).is_valid()
  claim if @shares_by_cells() and (not is_below_cell(@places, target) or @references(target) == 0) {
    @with_link(holder, target).shares_by_cells()
  }
}

pub proof fn Graph.unplaced_is_detached(self, target: Target) {
  require @is_valid(), target.is_counted(), not @places.has(target)
  claim @is_detached(target) and not (target is :node(node) and @runs.has(node))
}

pub proof fn Graph.empty_node_is_detached(self, node: Int) {
  require @is_valid(), @references(:node(node)) == 0
  require every index in 0..node_size { @link(:node(node, index)) == :unmapped }
  claim @is_detached(:node(node))
}

pub proof fn Graph.place_keeps_valid(self, target: Target, place: Place) {
  require @is_valid(), @is_detached(target)
  claim @with_place(target, place).is_valid()
  claim if @shares_by_cells() { @with_place(target, place).shares_by_cells() }

  @has_no_holder(target)
}

pub proof fn Graph.removal_keeps_valid(self, target: Target) {
  require @is_valid(), @is_detached(target)
  claim @without_place(target).is_valid()
  claim if @shares_by_cells() { @without_place(target).shares_by_cells() }

  @has_no_holder(target)
}

pub proof fn Graph.run_keeps_valid(self, node: Int, first: Int) {
  require @is_valid(), @is_run(node, first)
  claim @with_run(node, first).is_valid()
  claim @runs.get(node) is none or @runs.get(node) == first
}

pub proof fn Graph.end_of_run_keeps_valid(self, node: Int) {
  require @is_valid(),
    every holder: Holder {
      if @link(holder) == :node(node) { not @is_in_run(holder) }
    }

  claim @without_run(node).is_valid()
}
