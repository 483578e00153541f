// Lemmas about lines that have been split into parts, which are funds, functions or departments.
part of totals

// The claims give a split's exact keys and entries. Sums are over lines without their positions, so
// this restates them in that form.
internal proof fn parts_have_their_lines<Part: Copy>(
  lines: Lines,
  name_of: fn(Line) -> Text,
  parts: Map<Text, Part>,
  lines_in: fn(Part) -> Lines,
) {
  require parts.keys() == distinct(lines.values().map(name_of))
  require every name, part in parts {
    identical(
      lines_in(part).entry_list(),
      lines.entry_list().filter(entry => name_of(entry.value) == name),
    )
  }

  claim every line in lines.values() { parts.has(name_of(line)) }
  claim every name, part in parts {
    identical(lines_in(part).values(), lines.values().filter(line => name_of(line) == name))
  }

  prove every name, part in parts {
    identical(lines_in(part).values(), lines.values().filter(line => name_of(line) == name))
  } by {
    values_follow_entries(lines_in(part), lines, line => name_of(line) == name)
  }
}

proof fn values_follow_entries(kept: Lines, lines: Lines, keeps: fn(Line) -> Bool) {
  require identical(kept.entry_list(), lines.entry_list().filter(entry => keeps(entry.value)))
  claim identical(kept.values(), lines.values().filter(keeps))
}
