// Lemmas about a hierarchy of groups.
part of groups

proof fn funds_have_one_group(groups: [Group]) {
  require groups.flat_map(group => group.funds).all_distinct(fund => fund)
  claim every i in 0..groups.size {
    every j in 0..i {
      every fund in groups[i].funds { not groups[j].funds.has(fund) }
    }
  }

  if groups.last() is some(last) {
    earlier = groups[..groups.size - 1]
    listed = earlier.flat_map(group => group.funds)
    prove groups.flat_map(group => group.funds) == listed + last.funds
    parts_are_distinct(listed, last.funds)
    funds_have_one_group(earlier)
  }
}

proof fn parts_are_distinct(a: [Text], b: [Text]) {
  require (a + b).all_distinct(name => name)
  claim a.all_distinct(name => name) and every name in b { not a.has(name) }

  prove every i, name in a { (a + b)[i] == name }
  prove every i, name in b { (a + b)[a.size + i] == name }
}

pub proof fn within_is_transitive(hierarchy: Hierarchy, inner: Place, middle: Place) {
  require hierarchy.is_within(inner, middle)
  claim every outer: Place {
    if hierarchy.is_within(middle, outer) { hierarchy.is_within(inner, outer) }
  }
}
