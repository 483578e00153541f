fn top(name: Str, funds: [Text] = []) -> Group { Group { name, funds } }

fn under(parent: Str, name: Str, funds: [Text] = []) -> Group { Group { name, funds, parent } }

fn mistakes_in(groups: [Group], funds: [Text] = []) -> BadGroups? {
  _ = Hierarchy.of(groups, funds) catch mistakes { return mistakes }
  none
}

test "a parent may come later, a fund needn't have items, and a group may have a fund's name" {
  groups = [under("Water", "Wells", ["Water", "Parks"]), top("Water"), top("water")]
  expect mistakes_in(groups, ["Water"]) is none
}

test "one failure gives every mistake, as data and in its message" {
  groups = [
    under("B", "A", ["General"]),
    under("A", "B", ["Roads", "General"]),
    under("A", "C", ["water"]),
    under("Z", "D"),
  ]
  mistakes = mistakes_in(groups, ["General", "Roads", "Water", "Sewer"]) else panic("no failure")

  expect mistakes == BadGroups {
    missing_parents: ["Z"],
    own_ancestors: ["A", "B"],
    repeated_funds: ["General"],
    ungrouped_funds: ["Water", "Sewer"],
  }

  expect "{mistakes}".split_text("; ").list() == [
    `parents that aren't groups: "Z"`,
    `groups that are their own ancestors: "A", "B"`,
    `funds that are listed twice: "General"`,
    `funds in no group: "Water", "Sewer"`,
  ]
}

test "cycles are only looked for if no name is shared" {
  expect mistakes_in([under("A", "A")]) == BadGroups { own_ancestors: ["A"] }
  expect mistakes_in([under("A", "A"), top("A")]) == BadGroups { shared_names: ["A"] }
  expect mistakes_in([under("B", "B"), top("A"), top("A")]) == BadGroups { shared_names: ["A"] }
  expect "{BadGroups { shared_names: ["A", ""] }}" == `names that groups share: "A", ""`
}

test "names are listed once, in order of their first appearances and not of their repeats" {
  expect mistakes_in([top("B"), top("A"), top("A"), top("B"), top("A")])
    == BadGroups { shared_names: ["B", "A"] }
  expect mistakes_in([under("Z", "A"), under("Y", "B"), under("Z", "C")])
    == BadGroups { missing_parents: ["Z", "Y"] }
  expect mistakes_in([top("A", ["Water", "Roads", "Roads"]), top("B", ["Water", "Roads"])])
    == BadGroups { repeated_funds: ["Water", "Roads"] }
  expect mistakes_in([under("B", "C"), under("B", "A"), under("D", "D"), under("A", "B")])
    == BadGroups { own_ancestors: ["A", "D", "B"] }
}
