// Groups of funds, and how they nest under the town.
part proofs/groups_tree

import graph { Components, Graph }

import ./messages { quoted_list }
import ./order { distinct }

// A group holds these funds, and those of all the groups beneath it. With no parent, it's directly
// under the town.
pub data Group { name: Text, funds: List<Text>, parent: Text? = none }

// All that's wrong with a list of groups. Each kind has its names once, in order of first
// appearance.
pub data BadGroups {
  shared_names: List<Text> = [],
  missing_parents: List<Text> = [],
  own_ancestors: List<Text> = [],  // Empty if a name is shared, since a parent could mean either.
  repeated_funds: List<Text> = [],
  ungrouped_funds: List<Text> = [],  // These have items, and no group lists them.
}

BadGroups is Shown {
  fn text(self) -> Text {
    kinds = [
      ("names that groups share", @shared_names),
      ("parents that aren't groups", @missing_parents),
      ("groups that are their own ancestors", @own_ancestors),
      ("funds that are listed twice", @repeated_funds),
      ("funds in no group", @ungrouped_funds),
    ]

    kinds
      .filter(((_, names)) => not names.is_empty())
      .map(((kind, names)) => "{kind}: {quoted_list(names)}")
      .join("; ")
  }
}

// A place is a group's position in the caller's list, or the town, which comes after the last.
pub type Place = Int

// Groups that have been checked, as a tree of places with the town at its root.
pub type Hierarchy {
  pub readonly groups: List<Group>,
  parents: List<Place>,
  homes: Map<Text, Place>,  // The group that lists each fund.
  ranks: List<u32>,         // A group's is greater than its parent's, so there's no cycle.
}
  where parents.size == groups.size,
    ranks.size == groups.size + 1,
    every at, parent in parents { 0 <= parent <= groups.size and ranks[parent] < ranks[at] }
  // The tree is the one that the groups describe.
  claim @groups.all_distinct(group => group.name)
  claim every at, group in @groups {
    if @parents[at] == @groups.size {
      group.parent is none
    } else {
      group.parent == @groups[@parents[at]].name
    }
  }
  claim every at, group in @groups {
    every fund in group.funds { @homes.get(fund) == at }
  }
  claim every fund, at in @homes { 0 <= at < @groups.size and @groups[at].funds.has(fund) }

// `funds` are those that have items, in order of their first ones.
pub fn Hierarchy.of(groups: [Group], funds: [Text]) -> Hierarchy fails BadGroups {
  spec listed = groups.flat_map(group => group.funds)

  claim if succeeds { identical(result.groups, groups) }
  claim if succeeds {
    listed.all_distinct(fund => fund) and every fund in funds { listed.has(fund) }
  }

  claim if fails BadGroups(mistakes) { mistakes.are_in(groups, funds) }

  outline = Outline.of(groups)
  mistakes = outline.mistakes(groups, funds)
  if mistakes != (BadGroups {}) { fail mistakes }

  // No parent is missing, so only the groups that have none were put under the town.
  prove every group in groups {
    if group.parent is some(name) { outline.places.has(name) }
  }

  // A component's label is greater than that of any other that it can reach. With no cycle, each
  // place is a component of its own, and a group's edge leads to its parent, so the parent's label
  // is the lower. The graph package doesn't claim that, so Hierarchy's `where` checks it.
  Outline { parents, homes, components, .. } = take outline
  proof funds_have_one_group(groups)
  Hierarchy { groups, parents, homes, ranks: components.labels }
}

// How some groups nest, as far as that can be told before they've been checked.
type Outline {
  places: Map<Text, Place>,  // The last group with each name.
  homes: Map<Text, Place>,   // The last group that lists each fund.
  parents: List<Place>,
  tree: Graph,  // It has an edge from each group to its parent.
  components: Components,
}

fn Outline.of(groups: [Group]) -> Outline {
  claim result.is_of(groups)

  var places = Map<Text, Place>(), homes = Map<Text, Place>()
  for at, group in groups {
    invariant every done in groups[..at] {
      every fund in done.funds { homes.has(fund) }
    }

    invariant every fund, place in homes { 0 <= place < at and groups[place].funds.has(fund) }

    places[group.name] = at
    for fund in group.funds { homes[fund] = at }
  }

  // A group whose parent is missing goes under the town, so that cycles can still be looked for.
  town = groups.size
  parents: List<Place> = groups.map(group => {
    if group.parent is some(name) and places.get(name) is some(parent) { parent } else { town }
  })

  tree = Graph.filled_by(town + 1, (edges, at) => {
    if at != town { edges.add(parents[at]) }
  })

  components = tree.strongly_connected_components()
  Outline { places, homes, parents, tree, components }
}

// Every list is empty if the groups are good.
fn Outline.mistakes(self, groups: [Group], funds: [Text]) -> BadGroups {
  proved require @is_of(groups)
  claim result.are_listed_in_full(groups, funds)
  claim result.shared_names.is_empty() == groups.all_distinct(group => group.name)
  claim result.repeated_funds.is_empty()
    == groups.flat_map(group => group.funds).all_distinct(fund => fund)

  prove every name: Text {
    @places.has(name) == groups.map(group => group.name).has(name)
  }

  prove every fund: Text {
    @homes.has(fund) == groups.flat_map(group => group.funds).has(fund)
  }

  shared_names = repeated(groups.map(group => group.name))
  BadGroups {
    shared_names,
    missing_parents: tally(groups.filter_map(group => group.parent))
      .keys()
      .filter(name => not @places.has(name)),
    own_ancestors: if shared_names.is_empty() {
      @places.filter((_, at) => @tree.is_on_cycle(@components, at)).keys()
    } else {
      []
    },
    repeated_funds: repeated(groups.flat_map(group => group.funds)),
    ungrouped_funds: funds.filter(fund => not @homes.has(fund)),
  }
}

pub fn Hierarchy.town(self) -> Place { @groups.size }

// A transfer may name a fund that has no items and is in no group. Only the town holds that one.
pub fn Hierarchy.home_of(self, fund: Str) -> Place {
  claim 0 <= result <= @groups.size
  claim every at, group in @groups { (result == at) == group.funds.has(fund) }

  @homes.get(fund) else @town()
}

// The lowest group that holds both funds, or else the town.
pub fn Hierarchy.lowest_over(self, fund: Str, other_fund: Str) -> Place {
  claim never panics
  claim terminates
  claim 0 <= result <= @groups.size
  claim every place: Place {
    @is_within(result, place) == (@holds(place, fund) and @holds(place, other_fund))
  }

  var a = @home_of(fund), b = @home_of(other_fund)
  while a != b {
    decreases Int(@ranks[a]) + @ranks[b]
    invariant every place: Place {
      (@is_within(a, place) and @is_within(b, place))
        == (@holds(place, fund) and @holds(place, other_fund))
    }

    if a == @town() or b == @town() { return @town() }
    if @ranks[a] > @ranks[b] { a = @parents[a] } else { b = @parents[b] }
  }

  a
}

// The groups that hold the fund and are beneath `top`, which has to hold it too.
pub fn Hierarchy.holders_below(self, top: Place, fund: Str) -> List<Place> {
  proved require @holds(top, fund)
  claim never panics
  claim terminates
  claim result.size <= u32.max_value()
  claim result.all_distinct(place => place)
  claim every place: Place {
    result.has(place) == (@holds(place, fund) and not @is_within(top, place))
  }

  var holders = List<Place>(), at = @home_of(fund)
  while at != top {
    decreases @ranks[at]
    invariant 0 <= at <= @groups.size and holders.size + @ranks[at] <= u32.max_value()
    invariant @is_within(at, top) and @holds(at, fund)
    invariant every place: Place {
      holders.has(place) == (@holds(place, fund) and not @is_within(at, place))
    }

    proof within_is_transitive(self, @home_of(fund), at)
    holders.push(at)
    at = @parents[at]
  }

  holders
}

// The groups that hold the fund, and not the other one.
pub fn Hierarchy.holders_without(self, fund: Str, other_fund: Str) -> List<Place> {
  claim result.all_distinct(place => place)
  claim every place: Place {
    result.has(place) == (@holds(place, fund) and not @holds(place, other_fund))
  }

  @holders_below(@lowest_over(fund, other_fund), fund)
}

// The groups that hold one of the funds or both, each once.
pub fn Hierarchy.holders_of_either(self, fund: Str, other_fund: Str) -> List<Place> {
  claim result.all_distinct(place => place)
  claim every place: Place {
    result.has(place) == (place != @town() and (@holds(place, fund) or @holds(place, other_fund)))
  }

  @holders_below(@town(), fund) + @holders_without(other_fund, fund)
}

// The names that occur more than once, in order of their first appearances.
fn repeated(names: [Text]) -> List<Text> {
  claim result == repeats_in(names)
  claim result.is_empty() == names.all_distinct(name => name)

  counts = tally(names)
  counts.keys().filter(name => counts[name] > 1)
}

fn tally(names: [Text]) -> Map<Text, Int> {
  claim result.keys() == distinct(names)
  claim every name, count in result { count == names.count_of(name) }

  var counts = Map<Text, Int>()
  for at, name in names {
    invariant counts.keys() == distinct(names[..at])
    invariant every done, count in counts { count == names[..at].count_of(done) }

    counts.increment(name)
  }

  counts
}

internal spec fn BadGroups.are_in(self, groups: [Group], funds: [Text]) -> Bool {
  self != (BadGroups {}) and @are_listed_in_full(groups, funds)
}

// This leaves out `own_ancestors`, which the graph package finds.
internal spec fn BadGroups.are_listed_in_full(self, groups: [Group], funds: [Text]) -> Bool {
  names = groups.map(group => group.name)
  parents = groups.filter_map(group => group.parent)
  listed = groups.flat_map(group => group.funds)
  @shared_names == repeats_in(names)
    and @missing_parents == distinct(parents).filter(name => not names.has(name))
    and @repeated_funds == repeats_in(listed)
    and @ungrouped_funds == funds.filter(fund => not listed.has(fund))
}

spec fn repeats_in(names: [Text]) -> [Text] {
  distinct(names).filter(name => names.count_of(name) > 1)
}

// A group holds its own funds and those of all the groups beneath it, and the town holds them all.
pub spec fn Hierarchy.holds(self, place: Place, fund: Str) -> Bool {
  @is_within(@home_of(fund), place)
}

// `inner` is `outer`, or is beneath it.
pub spec fn Hierarchy.is_within(self, inner: Place, outer: Place) -> Bool {
  claim if result and inner != outer {
    0 <= outer <= @groups.size and @ranks[outer] < @ranks[inner]
  }

  claim if 0 <= inner <= @groups.size and outer == @groups.size { result }
  decreases if 0 <= inner <= @groups.size { Int(@ranks[inner]) } else { 0 }

  inner == outer or (0 <= inner < @groups.size and @is_within(@parents[inner], outer))
}

pub spec fn Hierarchy.is_directly_under(self, inner: Place, outer: Place) -> Bool {
  0 <= inner < @groups.size and @parents[inner] == outer
}
