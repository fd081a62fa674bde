import ../rules/samples { aged, daughter, mother, stranger }

test "a figure is named for its first look, and keeps the name" {
  var memory = Memory()
  memory.observe(1950, [mother, stranger, aged(daughter, :child)])
  memory.observe(1990, [aged(mother, :old), aged(daughter, :baby)])
  expect [0, 1, 2, 3].map(figure => nickname(memory, figure))
    == ["Copper", "Sloe", "Sprout", "Spore"]
}

test "no two figures share a name, even when the names run out" {
  var memory = Memory()
  memory.observe(1950, [mother; 6])
  names = List.filled_by(6, figure => nickname(memory, figure))
  expect names == ["Copper", "Ember", "Rosehip", "Marigold", "Copper No. 2", "Ember No. 2"]
}
