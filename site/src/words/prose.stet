// Joins words as a sentence would.
pub fn listed(items: [Text]) -> Text {
  if items.size <= 1 { return items.join("") }
  "{items[..items.size - 1].join(", ")} and {items[items.size - 1]}"
}

expect listed(["a"]) == "a" and listed(["a", "b"]) == "a and b"
expect listed(["a", "b", "c"]) == "a, b and c"
