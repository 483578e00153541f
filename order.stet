// The order of a report's entries, for claims to use.

// Each of the names once, in order of first use.
pub spec fn distinct<T: Exact>(names: [T]) -> [T] {
  claim every name in result { names.has(name) }
  claim every name in names { result.has(name) }

  last = names.last() else return []
  earlier = distinct(names[..names.size - 1])
  if earlier.has(last) { earlier } else { earlier + [last] }
}

pub proof fn one_more_name<T: Exact>(names: [T], name: T) {
  claim identical(
    distinct(names + [name]),
    if names.has(name) { distinct(names) } else { distinct(names) + [name] },
  )
}
