// Lemmas about a hierarchy of groups.
part of groups

// What `Outline.of` establishes, for finding the mistakes and for building the tree.
spec fn Outline.is_of(self, groups: [Group]) -> Bool {
  (every name, at in @places { 0 <= at < groups.size and groups[at].name == name })
    and (every fund, at in @homes { 0 <= at < groups.size and groups[at].funds.has(fund) })
    and (every group in groups {
      @places.has(group.name) and every fund in group.funds { @homes.has(fund) }
    })
    and @parents.size == groups.size
    and every at, group in groups {
      if group.parent is some(name) and @places.get(name) is some(parent) {
        @parents[at] == parent
      } else {
        @parents[at] == groups.size
      }
    }
}

proof fn funds_have_one_group(groups: [Group]) {
  require groups.flat_map(group => group.funds).all_distinct(fund => fund)
  claim every i in 0..groups.size {
    every j in 0..i {
      every fund in groups[i].funds { not groups[j].funds.has(fund) }
    }
  }

  if groups.last() is some(last) {
    earlier = groups[..groups.size - 1]
    funds_have_one_group(earlier)
  }
}

pub proof fn within_is_transitive(hierarchy: Hierarchy, inner: Place, middle: Place) {
  require hierarchy.is_within(inner, middle)
  claim every outer: Place {
    if hierarchy.is_within(middle, outer) { hierarchy.is_within(inner, outer) }
  }
}

// What a place holds is what's at that place, and what the groups directly beneath it hold.
pub proof fn amounts_come_up<T: Exact>(
  hierarchy: Hierarchy,
  at: Place,
  items: [T],
  place_of: fn(T) -> Place,
  amount: fn(T) -> Int,
  held_by: fn(Place) -> Int,
) {
  require 0 <= at <= hierarchy.groups.size
  require every place in 0..=hierarchy.groups.size {
    held_by(place) == items.sum(item => if hierarchy.is_within(place_of(item), place) {
      amount(item)
    } else {
      0
    })
  }

  claim held_by(at)
    == items.sum(item => if place_of(item) == at { amount(item) } else { 0 })
      + range_list(0, hierarchy.groups.size)
        .sum(inner => if hierarchy.is_directly_under(inner, at) { held_by(inner) } else { 0 })

  inners = range_list(0, hierarchy.groups.size)
  prove every item in items {
    share_beneath(hierarchy, place_of(item), at, amount(item))
      == inners.sum(inner => share_through(hierarchy, place_of(item), inner, at, amount(item)))
  } by {
    one_way_up(hierarchy, place_of(item), at, amount(item))
  }

  prove every inner in inners {
    (if hierarchy.is_directly_under(inner, at) { held_by(inner) } else { 0 })
      == items.sum(item => share_through(hierarchy, place_of(item), inner, at, amount(item)))
  } by {
    cases hierarchy.is_directly_under(inner, at)
  }

  sum_by_rows_or_columns(
    items,
    inners,
    (item, inner) => share_through(hierarchy, place_of(item), inner, at, amount(item)),
    item => share_beneath(hierarchy, place_of(item), at, amount(item)),
    inner => if hierarchy.is_directly_under(inner, at) { held_by(inner) } else { 0 },
  )
  prove held_by(at)
    == items.sum(item => if place_of(item) == at { amount(item) } else { 0 })
      + items.sum(item => share_beneath(hierarchy, place_of(item), at, amount(item)))
}

spec fn share_beneath(hierarchy: Hierarchy, start: Place, at: Place, amount: Int) -> Int {
  if start != at and hierarchy.is_within(start, at) { amount } else { 0 }
}

spec fn share_through(
  hierarchy: Hierarchy,
  start: Place,
  inner: Place,
  at: Place,
  amount: Int,
) -> Int {
  if hierarchy.is_directly_under(inner, at) and hierarchy.is_within(start, inner) {
    amount
  } else {
    0
  }
}

// What's beneath a place is within exactly one of the groups that are directly beneath it.
proof fn one_way_up(hierarchy: Hierarchy, start: Place, at: Place, amount: Int) {
  decreases if 0 <= start <= hierarchy.groups.size { Int(hierarchy.ranks[start]) } else { 0 }
  claim share_beneath(hierarchy, start, at, amount) == range_list(0, hierarchy.groups.size)
    .sum(inner => share_through(hierarchy, start, inner, at, amount))

  inners = range_list(0, hierarchy.groups.size)
  if 0 <= start < hierarchy.groups.size {
    parent = hierarchy.parents[start]
    own = if parent == at { amount } else { 0 }
    one_way_up(hierarchy, parent, at, amount)
    prove inners.sum(inner => if inner == start { own } else { 0 }) == own
    prove inners.sum(inner => share_through(hierarchy, start, inner, at, amount))
      == inners.sum(inner => share_through(hierarchy, parent, inner, at, amount))
        + inners.sum(inner => if inner == start { own } else { 0 })
  }
}
