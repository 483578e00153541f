// Groups of funds, and how they nest under the town.
import graph { Graph }

// A group holds these funds, and those of all the groups beneath it. With no parent, it's directly
// under the town.
pub data Group { name: Text, funds: List<Text>, parent: Text? = none }

// All that's wrong with a list of groups. Each kind has its names once, in order of first
// appearance.
pub data BadGroups {
  shared_names: List<Text> = [],
  missing_parents: List<Text> = [],
  own_ancestors: List<Text> = [],  // Empty if a name is shared, since a parent could mean either.
  repeated_funds: List<Text> = [],
  ungrouped_funds: List<Text> = [],  // These have items, and no group lists them.
}

BadGroups is Shown {
  fn text(self) -> Text {
    kinds = [
      ("names that groups share", @shared_names),
      ("parents that aren't groups", @missing_parents),
      ("groups that are their own ancestors", @own_ancestors),
      ("funds that are listed twice", @repeated_funds),
      ("funds in no group", @ungrouped_funds),
    ]

    // Names are compared exactly, so the quotes show one that's blank or ends in a space.
    kinds
      .filter(((_, names)) => not names.is_empty())
      .map(((kind, names)) => "{kind}: {names.map(name => "\"{name}\"").join(", ")}")
      .join("; ")
  }
}

// A place is a group's position in the caller's list, or the town, which comes after the last.
pub type Place = Int

// Groups that have been checked, as a tree of places with the town at its root.
pub type Hierarchy {
  pub readonly groups: List<Group>,
  parents: List<Place>,
  homes: Map<Text, Place>,  // The group that lists each fund.
  ranks: List<u32>,         // A group's is greater than its parent's, so there's no cycle.
}
  where parents.size == groups.size,
    ranks.size == groups.size + 1,
    every at, parent in parents { 0 <= parent <= groups.size and ranks[parent] < ranks[at] }

// `funds` are those that have items, in order of their first ones.
pub fn Hierarchy.of(groups: [Group], funds: [Text]) -> Hierarchy fails BadGroups {
  var places = Map<Text, Place>(), homes = Map<Text, Place>()
  for at, group in groups {
    places[group.name] = at
    for fund in group.funds { homes[fund] = at }
  }

  // A group whose parent is missing goes under the town, so that cycles can still be looked for.
  town = groups.size
  parents: List<Place> = groups.map(group => {
    if group.parent is some(name) and places.get(name) is some(parent) { parent } else { town }
  })

  tree = Graph.filled_by(town + 1, (edges, at) => {
    if at != town { edges.add(parents[at]) }
  })

  components = tree.strongly_connected_components()
  shared_names = repeated(groups.map(group => group.name))
  mistakes = BadGroups {
    shared_names,
    missing_parents: Set.of(groups.filter_map(group => group.parent))
      .keys()
      .filter(name => not places.has(name)),
    own_ancestors: if shared_names.is_empty() {
      places.filter((_, at) => tree.is_on_cycle(components, at)).keys()
    } else {
      []
    },
    repeated_funds: repeated(groups.flat_map(group => group.funds)),
    ungrouped_funds: funds.filter(fund => not homes.has(fund)),
  }

  if mistakes != (BadGroups {}) { fail mistakes }
  Hierarchy { groups, parents, homes, ranks: components.labels }
}

pub fn Hierarchy.town(self) -> Place { @groups.size }

// A transfer may name a fund that has no items and is in no group. Only the town holds that one.
fn Hierarchy.home_of(self, fund: Str) -> Place { @homes.get(fund) else @town() }

// The lowest group that holds both funds, or else the town.
pub fn Hierarchy.lowest_over(self, fund: Str, other_fund: Str) -> Place {
  var a = @home_of(fund), b = @home_of(other_fund)
  while a != b {
    if a == @town() or b == @town() { return @town() }
    if @ranks[a] > @ranks[b] { a = @parents[a] } else { b = @parents[b] }
  }

  a
}

// The groups that hold the fund and are beneath `top`, which has to hold it too.
pub fn Hierarchy.holders_below(self, top: Place, fund: Str) -> List<Place> {
  var holders = List<Place>(), at = @home_of(fund)
  while at != top {
    holders.push(at)
    at = @parents[at]
  }

  holders
}

// The groups that hold the fund, and not the other one.
pub fn Hierarchy.holders_without(self, fund: Str, other_fund: Str) -> List<Place> {
  @holders_below(@lowest_over(fund, other_fund), fund)
}

// The groups that hold one of the funds or both, each once.
pub fn Hierarchy.holders_of_either(self, fund: Str, other_fund: Str) -> List<Place> {
  @holders_below(@town(), fund) + @holders_without(other_fund, fund)
}

// The names that occur more than once, in order of their first appearances.
fn repeated(names: [Text]) -> List<Text> {
  var counts = Map<Text, Int>()
  for name in names { counts.increment(name) }
  counts.keys().filter(name => counts[name] > 1)
}
