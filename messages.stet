// Wording that the failures' messages share.

// Names and codes are compared exactly, so the quotes show one that's blank or ends in a space.
pub fn quoted_list(names: [Text]) -> Text { names.map(name => "\"{name}\"").join(", ") }
